// Finds the logs that lie so near a limit that a second measurement could fall on its other side.
import ./causes { Terms }
import ./loads { Entries, Party }
import ./pricing { Kronor, Valuation }
import ./scaling { Centimetres, Log, Millimetres, Rules, max_measure }

// How far off a measurement may be, in either direction.
pub data MeasuringError { length: Centimetres, diameter: Millimetres }

pub type Measure = top | length
pub type Offset = Int where -max_measure <= it <= max_measure

// If what this party measured had been off by `offset`, it would have valued the log as `after`.
pub data Doubt {
  party: Party,
  measure: Measure,
  measured: Int,
  offset: Offset,
  before: Valuation,
  after: Valuation,
}

// A log to remeasure, by its position in the load.
pub data Mark { at: Size, doubts: List<Doubt> }

pub fn Doubt.price_change(self) -> Kronor { @after.price - @before.price }

// The most that one of the doubts would change a party's price.
pub fn Mark.stake(self) -> Kronor {
  claim every doubt in @doubts { -result <= doubt.after.price - doubt.before.price <= result }
  claim result == 0
    or any doubt in @doubts { result == (doubt.after.price - doubt.before.price).abs() }

  var most: Kronor = 0
  for doubt in @doubts { most = max(most, doubt.price_change().abs()) }
  most
}

// Returns none if no log could measure that.
fn reread(log: Log, measure: Measure, offset: Offset) -> Log? {
  // Only that measure changes, except that a butt is never thinner than its top.
  claim if result is some(other) {
    other.top == log.top + (if measure is :top { offset } else { 0 })
      and other.length == log.length + (if measure is :length { offset } else { 0 })
      and other.butt == max(log.butt, other.top)
      and other.defect_length == log.defect_length
      and other.defect_diameter == log.defect_diameter
  }

  match measure {
    :top => {
      top = try Millimetres.of(log.top + offset)
      Log { ..log, top, butt: max(log.butt, top) }
    }
    :length => Log { ..log, length: try Centimetres.of(log.length + offset) }
  }
}

fn alters(log: Log, rules: Rules, measure: Measure, offset: Offset) -> Bool {
  // The claims below rest on this function, so this says what it means without `reread`.
  claim result == match measure {
    :top => Millimetres.of(log.top + offset) is some(top)
      and rules.classes.class_of(rules.bark.sound_diameter(top, log.defect_diameter))
        != rules.class(log)
    :length => Centimetres.of(log.length + offset) is some(length)
      and rules.lengths.payable(length, log.defect_length) != rules.payable_length(log)
  }

  other = reread(log, measure, offset) else return false
  match measure {
    :top => rules.class(other) != rules.class(log)
    :length => rules.payable_length(other) != rules.payable_length(log)
  }
}

// Whether no reading between this one and what was measured alters the log.
spec fn is_nearest(log: Log, rules: Rules, measure: Measure, offset: Offset) -> Bool {
  every nearer in min(offset + 1, 0)..max(offset, 0) { not alters(log, rules, measure, nearer) }
}

// The smallest offsets that alter the log, below and above what was measured.
fn nearest_offsets(log: Log, rules: Rules, measure: Measure, error: Int) -> List<Offset> {
  require 0 <= error <= max_measure
  claim every offset in result {
    -error <= offset <= error and alters(log, rules, measure, offset)
  }

  claim if result.is_empty() {
    every offset in -error..=error { not alters(log, rules, measure, offset) }
  }

  claim every offset in result { is_nearest(log, rules, measure, offset) }
  claim every offset in -error..=error {
    if alters(log, rules, measure, offset) { result.any(found => (found < 0) == (offset < 0)) }
  }

  var offsets = List<Offset>()
  for offset in reverse -error..0 {
    if alters(log, rules, measure, offset) {
      offsets.push(offset)
      break
    }
  }

  for offset in 1..error + 1 {
    if alters(log, rules, measure, offset) {
      offsets.push(offset)
      break
    }
  }

  offsets
}

fn doubts_about(
  entries: Entries,
  terms: Terms,
  party: Party,
  measure: Measure,
  error: Int,
) -> List<Doubt> {
  log = entries.listed_by(party) else return []
  measured = match measure {
    :top => log.top
    :length => log.length
  }

  rules = match party {
    :seller => terms.seller
    :buyer => terms.buyer
  }

  nearest_offsets(log, rules, measure, error).map(offset => {
    other = reread(log, measure, offset) else panic("only a possible reading alters a log")
    before = pricing.value(log, rules, terms.prices)
    after = pricing.value(other, rules, terms.prices)
    Doubt { party, measure, measured, offset, before, after }
  })
}

spec fn could_change(log: Log, rules: Rules, error: MeasuringError) -> Bool {
  (any offset in -error.diameter..=error.diameter { alters(log, rules, :top, offset) })
    or (any offset in -error.length..=error.length { alters(log, rules, :length, offset) })
}

spec fn is_in_doubt(entries: Entries, terms: Terms, error: MeasuringError) -> Bool {
  (entries.seller is some(sellers) and could_change(sellers, terms.seller, error))
    or (entries.buyer is some(buyers) and could_change(buyers, terms.buyer, error))
}

spec fn entry_of(party: Party, entries: Entries) -> Log? {
  if party is :seller { entries.seller } else { entries.buyer }
}

spec fn rules_of(party: Party, terms: Terms) -> Rules {
  if party is :seller { terms.seller } else { terms.buyer }
}

spec fn error_of(measure: Measure, error: MeasuringError) -> Int {
  if measure is :top { error.diameter } else { error.length }
}

// Whether the reading is within its own measure's error, is the nearest that alters the log for
// the party that's named, and comes with that party's figure and values for the log.
spec fn Doubt.is_true_of(self, entries: Entries, terms: Terms, error: MeasuringError) -> Bool {
  log = entry_of(@party, entries) else return false
  rules = rules_of(@party, terms)
  -error_of(@measure, error) <= @offset <= error_of(@measure, error)
    and @measured == (if @measure is :top { log.top } else { log.length })
    and alters(log, rules, @measure, @offset)
    and is_nearest(log, rules, @measure, @offset)
    and @before == pricing.value(log, rules, terms.prices)
    and reread(log, @measure, @offset) is some(other)
    and @after == pricing.value(other, rules, terms.prices)
}

// Whether there's a doubt for each party, measure and direction in which the log could change.
spec fn leave_none_out(
  found: [Doubt],
  entries: Entries,
  terms: Terms,
  error: MeasuringError,
) -> Bool {
  every party: Party {
    every measure: Measure {
      every offset in -error_of(measure, error)..=error_of(measure, error) {
        if entry_of(party, entries) is some(log)
            and alters(log, rules_of(party, terms), measure, offset) {
          found.any(
            doubt => doubt.party == party
              and doubt.measure == measure
              and (doubt.offset < 0) == (offset < 0)
          )
        }
      }
    }
  }
}

fn doubts(entries: Entries, terms: Terms, error: MeasuringError) -> List<Doubt> {
  claim (result.size > 0) == is_in_doubt(entries, terms, error)
  claim every doubt in result { doubt.is_true_of(entries, terms, error) }
  claim leave_none_out(result, entries, terms, error)

  doubts_about(entries, terms, :seller, :top, error.diameter)
    + doubts_about(entries, terms, :seller, :length, error.length)
    + doubts_about(entries, terms, :buyer, :top, error.diameter)
    + doubts_about(entries, terms, :buyer, :length, error.length)
}

// The logs to remeasure, with the most money at stake first.
pub fn marks(logs: [Entries], terms: Terms, error: MeasuringError) -> List<Mark> {
  claim never panics
  claim every mark in result {
    mark.at < logs.size and is_in_doubt(logs[mark.at], terms, error)
  }

  claim every at, log in logs {
    if is_in_doubt(log, terms, error) { result.any(mark => mark.at == at) }
  }

  // No log is listed twice.
  claim result.all_distinct(mark => mark.at)

  // Each log comes with the readings that would alter it, and with no others.
  claim every mark in result {
    mark.doubts.size > 0
      and leave_none_out(mark.doubts, logs[mark.at], terms, error)
      and every doubt in mark.doubts { doubt.is_true_of(logs[mark.at], terms, error) }
  }

  // Nobody is sent to a log by a line that shows the same class or length before and after.
  claim every mark in result {
    every doubt in mark.doubts {
      match doubt.measure {
        :top => doubt.before.class != doubt.after.class
        :length => doubt.before.length != doubt.after.length
      }
    }
  }

  claim every i in 1..result.size { result[i - 1].comes_before(result[i]) }

  var found = List<Mark>()
  for at, log in logs {
    reasons = doubts(log, terms, error)
    if reasons.size > 0 { found.push(Mark { at, doubts: reasons }) }
  }

  by_stake(found)
}

fn by_stake(take found: List<Mark>) -> List<Mark> {
  proved require every j in 0..found.size {
    every i in 0..j { found[i].at < found[j].at }
  }

  claim is_permutation(result, old found)
  claim every i in 1..result.size { result[i - 1].comes_before(result[i]) }

  found.sort_by_int(mark => -mark.stake().units)
  found
}

// The largest stake comes first, and ties keep the load's order.
spec fn Mark.comes_before(self, other: Mark) -> Bool {
  @stake() > other.stake() or (@stake() == other.stake() and @at < other.at)
}
