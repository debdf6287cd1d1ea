// Finds the logs whose two entries the measuring error can't explain.
import ./causes { ListSwap, Terms }
import ./list_swaps
import ./loads { Entries }
import ./pricing { Kronor }
import ./remeasure { MeasuringError }
import ./scaling { Log }

// What two entries can disagree about, in the order in which it's shown.
pub type Figure = listed | length_cm | top_mm | butt_mm | defect_cm | defect_mm

// A log, by its position in the load. Its amount is its share of the lists' five causes.
pub data Disagreement { at: Size, figures: List<Figure>, amount: Kronor }
  where -4_000_000_000 <= amount <= 4_000_000_000  // No log is worth more.

// Both parties may be off, in opposite directions.
fn are_too_far_apart(one: Int, other: Int, error: Int) -> Bool { (one - other).abs() > 2 * error }

fn is_disputed(figure: Figure, entries: Entries, error: MeasuringError) -> Bool {
  (some(seller), some(buyer)) = (entries.seller, entries.buyer) else return figure is :listed
  match figure {
    :listed => false
    :length_cm => are_too_far_apart(seller.length, buyer.length, error.length)
    :top_mm => are_too_far_apart(seller.top, buyer.top, error.diameter)
    :butt_mm => are_too_far_apart(seller.butt, buyer.butt, error.diameter)
    :defect_cm => seller.defect_length != buyer.defect_length
    :defect_mm => seller.defect_diameter != buyer.defect_diameter
  }
}

// Whether both parties could have measured the same log. Nobody is then accused of a wrong entry.
spec fn is_explained(entries: Entries, error: MeasuringError) -> Bool {
  any actual: Log {
    is_reading_of(entries.seller, actual, error) and is_reading_of(entries.buyer, actual, error)
  }
}

spec fn is_reading_of(entry: Log?, actual: Log, error: MeasuringError) -> Bool {
  entry is some(log)
    and -error.length <= log.length - actual.length <= error.length
    and -error.diameter <= log.top - actual.top <= error.diameter
    and -error.diameter <= log.butt - actual.butt <= error.diameter
    and log.defect_length == actual.defect_length
    and log.defect_diameter == actual.defect_diameter
}

spec fn halfway(one: Log, other: Log) -> Log {
  Log {
    ..one,
    length: (one.length + other.length) / 2,
    top: (one.top + other.top) / 2,
    butt: (one.butt + other.butt) / 2,
  }
}

fn disputed_figures(entries: Entries, error: MeasuringError) -> List<Figure> {
  claim result.is_empty() == is_explained(entries, error)

  // If any log explains both entries, the one halfway between them does.
  prove if entries.seller is some(seller)
      and entries.buyer is some(buyer)
      and not Figure.all.any(figure => is_disputed(figure, entries, error)) {
    is_reading_of(seller, halfway(seller, buyer), error)
      and is_reading_of(buyer, halfway(seller, buyer), error)
  }

  Figure.all.filter(figure => is_disputed(figure, entries, error))
}

// The largest amount comes first, whatever its sign, and ties keep the load's order.
spec fn Disagreement.comes_before(self, other: Disagreement) -> Bool {
  @amount.abs().units > other.amount.abs().units
    or (@amount.abs().units == other.amount.abs().units and @at < other.at)
}

pub fn find(logs: [Entries], terms: Terms, error: MeasuringError) -> List<Disagreement> {
  claim never panics
  claim every disagreement in result {
    disagreement.at < logs.size and not is_explained(logs[disagreement.at], error)
  }

  claim every at, log in logs {
    is_explained(log, error) or result.any(disagreement => disagreement.at == at)
  }

  claim result.all_distinct(disagreement => disagreement.at)
  claim every disagreement in result {
    disagreement.figures == disputed_figures(logs[disagreement.at], error)
      and disagreement.amount
        == ListSwap.all.sum(swap => list_swaps.share(logs[disagreement.at], terms, swap).price)
  }

  claim every i in 1..result.size { result[i - 1].comes_before(result[i]) }

  var disagreements = List<Disagreement>()
  for at, log in logs {
    figures = disputed_figures(log, error)
    if figures.size > 0 {
      disagreements.push(Disagreement {
        at,
        figures,
        amount: list_swaps.share_of_lists(log, terms),
      })
    }
  }

  by_amount(disagreements)
}

fn by_amount(take disagreements: List<Disagreement>) -> List<Disagreement> {
  proved require every j in 0..disagreements.size {
    every i in 0..j { disagreements[i].at < disagreements[j].at }
  }

  claim is_permutation(result, old disagreements)
  claim every i in 1..result.size { result[i - 1].comes_before(result[i]) }

  disagreements.sort_by_int(disagreement => -disagreement.amount.abs().units)
  disagreements
}
