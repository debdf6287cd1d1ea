// Finds the logs that lie so near a limit that a second measurement could fall on its other side.
import ./causes { Terms }
import ./pricing { Kronor, Valuation }
import ./scaling { Centimetres, Log, Millimetres, Rules, max_measure }

// How far off a measurement may be, in either direction.
pub data MeasuringError { length: Centimetres, diameter: Millimetres }

pub type Party = seller | buyer
pub type Measure = top | length

// If the measure had been off by `offset`, this party would have valued the log as `after`.
pub data Doubt { party: Party, measure: Measure, offset: Int, before: Valuation, after: Valuation }

// A log to remeasure, by its position in the load.
pub data Mark { at: Size, doubts: List<Doubt> }

pub fn Doubt.price_change(self) -> Kronor { @after.price - @before.price }

// The most that one of the doubts would change a party's price.
pub fn Mark.stake(self) -> Kronor {
  var most: Kronor = 0
  for doubt in @doubts { most = max(most, doubt.price_change().abs()) }
  most
}

// Returns none if no log could measure that.
fn reread(log: Log, measure: Measure, offset: Int) -> Log? {
  match measure {
    :top => {
      top = try Millimetres.of(log.top + offset)
      Log { ..log, top, butt: max(log.butt, top) }
    }
    :length => Log { ..log, length: try Centimetres.of(log.length + offset) }
  }
}

fn alters(log: Log, rules: Rules, measure: Measure, offset: Int) -> Bool {
  // The claims below rest on this function, so this says what it means without `reread`.
  claim result == match measure {
    :top => Millimetres.of(log.top + offset) is some(top)
      and rules.classes.class_of(rules.bark.sound_diameter(top, log.defect_diameter))
        != rules.class(log)
    :length => Centimetres.of(log.length + offset) is some(length)
      and rules.lengths.payable(length, log.defect_length) != rules.payable_length(log)
  }

  other = reread(log, measure, offset) else return false
  match measure {
    :top => rules.class(other) != rules.class(log)
    :length => rules.payable_length(other) != rules.payable_length(log)
  }
}

// The smallest offsets that alter the log, below and above what was measured.
fn nearest_offsets(log: Log, rules: Rules, measure: Measure, error: Int) -> List<Int> {
  require 0 <= error <= max_measure
  claim every offset in result {
    -error <= offset <= error and alters(log, rules, measure, offset)
  }

  claim if result.is_empty() {
    every offset in -error..=error { not alters(log, rules, measure, offset) }
  }

  var offsets = List<Int>()
  for offset in reverse -error..0 {
    if alters(log, rules, measure, offset) {
      offsets.push(offset)
      break
    }
  }

  for offset in 1..error + 1 {
    if alters(log, rules, measure, offset) {
      offsets.push(offset)
      break
    }
  }

  offsets
}

fn doubts_about(log: Log, terms: Terms, party: Party, measure: Measure, error: Int) -> List<Doubt> {
  rules = match party {
    :seller => terms.seller
    :buyer => terms.buyer
  }

  nearest_offsets(log, rules, measure, error).map(offset => {
    other = reread(log, measure, offset) else panic("only a possible reading alters a log")
    before = pricing.value(log, rules, terms.prices)
    Doubt { party, measure, offset, before, after: pricing.value(other, rules, terms.prices) }
  })
}

spec fn could_change(log: Log, rules: Rules, error: MeasuringError) -> Bool {
  (any offset in -error.diameter..=error.diameter { alters(log, rules, :top, offset) })
    or (any offset in -error.length..=error.length { alters(log, rules, :length, offset) })
}

spec fn is_in_doubt(log: Log, terms: Terms, error: MeasuringError) -> Bool {
  could_change(log, terms.seller, error) or could_change(log, terms.buyer, error)
}

fn doubts(log: Log, terms: Terms, error: MeasuringError) -> List<Doubt> {
  claim (result.size > 0) == is_in_doubt(log, terms, error)

  doubts_about(log, terms, :seller, :top, error.diameter)
    + doubts_about(log, terms, :seller, :length, error.length)
    + doubts_about(log, terms, :buyer, :top, error.diameter)
    + doubts_about(log, terms, :buyer, :length, error.length)
}

// The logs to remeasure, with the most money at stake first.
pub fn marks(logs: [Log], terms: Terms, error: MeasuringError) -> List<Mark> {
  claim never panics
  claim every mark in result {
    mark.at < logs.size and is_in_doubt(logs[mark.at], terms, error)
  }

  claim every at, log in logs {
    if is_in_doubt(log, terms, error) { result.any(mark => mark.at == at) }
  }

  var found = List<Mark>()
  for at, log in logs {
    reasons = doubts(log, terms, error)
    if reasons.size > 0 { found.push(Mark { at, doubts: reasons }) }
  }

  found.sort_by_int(mark => -mark.stake().units)
  found
}
