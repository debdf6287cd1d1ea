// The working behind the sheet, as a spreadsheet with a row for each log.
import csv
import ./causes { Order, Terms }
import ./inputs { Load }
import ./pricing { Valuation }
import ./remeasure { Mark }

// It has the separator of the logs' file, and decimal commas if that's a semicolon, so that it
// opens in the spreadsheet that the logs came from.
pub fn text(load: Load, terms: Terms, order: Order, marks: [Mark]) -> Text {
  stakes = Map.of(marks, mark => (mark.at, mark.stake()))
  var out = csv.Writer.for_people(load.separator, [:words], line_ending: :lf)
  out.write_row(header(order))
  for at, log in load.logs {
    dispute = causes.explain([log], terms, order)
    var numbers = valuation_cells(pricing.value(log, terms.seller, terms.prices))
    numbers += valuation_cells(pricing.value(log, terms.buyer, terms.prices))
    numbers += dispute.causes.map(cause => "{cause.change.price}")
    numbers.push("{dispute.buyer.price - dispute.seller.price}")
    numbers.push(if stakes.get(at) is some(stake) { "{stake}" } else { "" })
    if load.separator == ';' { numbers = numbers.map(number => number.replace(".", ",")) }

    var row: List<Text> = [load.ids[at]]
    row += numbers
    out.write_row(row)
  }

  // Without a byte-order mark, Excel garbles å, ä and ö.
  "\u{feff}{out.take_text()}"
}

const valuation_columns: [Str] = ["class_mm", "length_cm", "m3", "kr_per_m3", "kr"]

fn header(order: Order) -> List<Text> {
  var names: List<Text> = ["id"]
  names += valuation_columns.map(column => "seller_{column}")
  names += valuation_columns.map(column => "buyer_{column}")
  names += order.map(rule => "{rule}_kr")
  names.push("difference_kr")
  names.push("remeasure_stake_kr")
  names
}

// A class is given by its bottom, since a spreadsheet could take 10-19 for a date.
fn valuation_cells(valuation: Valuation) -> List<Text> {
  (class, rate) = if valuation.class is some(known) {
    ("{known.bottom}", "{valuation.rate}")
  } else {
    ("", "")
  }

  [class, "{valuation.length}", "{valuation.volume}", rate, "{valuation.price}"]
}
