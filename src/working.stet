// The working behind the sheet, as a spreadsheet with a row for each log.
import csv
import unicode
import ./causes { Order, Terms }
import ./inputs { LogList }
import ./pricing { Kronor, Valuation }
import ./remeasure { Mark }
import ./scaling { Log }
import ./tables

// It has the separator of the logs' file, and decimal commas if that's a semicolon, so that it
// opens in the spreadsheet that the logs came from.
pub fn text(load: LogList, terms: Terms, order: Order, marks: [Mark]) -> Text {
  // The header is written first, and then one row for each log, in the file's order.
  claim if succeeds { csv.Writer.write_row.calls.size == load.logs.size + 1 }
  claim before csv.Writer.write_row(_, row) {
    at = csv.Writer.write_row.calls.size - 1
    if at < 0 {
      is_header(row, order)
    } else {
      at < load.logs.size
        and shows(row, load.ids[at], load.logs[at], terms, order)
        and adds_up(row)
        and shows_stake(row, at, marks)
    }
  }

  stakes = Map.of(marks, mark => (mark.at, mark.stake()))
  var out = csv.Writer.for_people(load.separator, [id_format(load.ids)], line_ending: :lf)
  out.write_row(header(order))
  for at, log in load.logs {
    out.write_row(log_row(load.ids[at], log, terms, order, stakes.get(at), load.separator))
  }

  // Without a byte-order mark, Excel garbles å, ä and ö.
  "\u{feff}{out.take_text()}"
}

// :codes puts a ' before nearly any id with a digit, even L1, and Excel shows it. So it's only for
// loads with an id such as MAR12, which :words would let turn into a date.
fn id_format(ids: [Text]) -> csv.ColumnFormat {
  if ids.any(id => names_a_month(id)) { :codes } else { :words }
}

const months: [Str] = [
  "januari", "january", "februari", "february", "mars", "march", "april", "maj", "may", "juni",
  "june", "juli", "july", "augusti", "september", "oktober", "october", "november", "december",
]

fn names_a_month(id: Str) -> Bool {
  word = unicode.trim_where(id, char => not unicode.is_letter(char)).lower_ascii()
  word.size >= 3 and months.any(month => month.starts_with(word))
}

// Where a reader finds the amounts in kronor.
const seller_column = 5
const buyer_column = 10
const first_cause_column = 11
const difference_column = 15
const stake_column = 16
const column_count = 17

spec fn is_header(row: [Text], order: Order) -> Bool {
  row.size == column_count
    and row[seller_column] == "seller_kr"
    and row[buyer_column] == "buyer_kr"
    and row[difference_column] == "difference_kr"
    and row[stake_column] == "remeasure_stake_kr"
    and every at, rule in order { row[first_cause_column + at].bytes == rule.name + "_kr" }
}

spec fn kronor_in(cell: Str) -> Kronor? { tables.decimal_in<Kronor>(cell) }

// Whether the row has the log's id, its two prices and its share of each cause.
spec fn shows(row: [Text], id: Str, log: Log, terms: Terms, order: Order) -> Bool {
  row.size == column_count
    and row[0] == id
    and kronor_in(row[seller_column]) == pricing.value(log, terms.seller, terms.prices).price
    and kronor_in(row[buyer_column]) == pricing.value(log, terms.buyer, terms.prices).price
    and every at in 0..4 {
      kronor_in(row[first_cause_column + at]) == causes.share(log, terms, order, at)
    }
}

// Whether the row's causes add up to its difference, which is also the buyer's price less the
// seller's.
spec fn adds_up(row: [Text]) -> Bool {
  row.size == column_count
    and kronor_in(row[difference_column]) is some(total)
    and row[first_cause_column..difference_column].sum(cell => kronor_in(cell) else 0) == total
    and (kronor_in(row[buyer_column]) else 0) - (kronor_in(row[seller_column]) else 0) == total
}

// Whether the row has the stake of the log at this position, or an empty cell if it isn't marked.
spec fn shows_stake(row: [Text], at: Int, marks: [Mark]) -> Bool {
  row.size == column_count
    and if marks.any(mark => mark.at == at) {
      marks.any(mark => mark.at == at and kronor_in(row[stake_column]) == mark.stake())
    } else {
      row[stake_column] == ""
    }
}

fn log_row(
  id: Str,
  log: Log,
  terms: Terms,
  order: Order,
  stake: Kronor?,
  separator: csv.Separator,
) -> List<Text> {
  claim if succeeds { shows(result, id, log, terms, order) and adds_up(result) }
  claim if succeeds {
    if stake is some(amount) {
      kronor_in(result[stake_column]) == amount
    } else {
      result[stake_column] == ""
    }
  }

  dispute = causes.explain([log], terms, order)
  var row: List<Text> = [id]
  row += valuation_cells(pricing.value(log, terms.seller, terms.prices), separator)
  row += valuation_cells(pricing.value(log, terms.buyer, terms.prices), separator)
  row += dispute.rule_causes.map(cause => number_cell(cause.change.price, separator))
  row.push(number_cell(dispute.buyer.price - dispute.seller.price, separator))
  row.push(if stake is some(amount) { number_cell(amount, separator) } else { "" })
  row
}

fn number_cell<D: Decimal>(number: D, separator: csv.Separator) -> Text {
  claim tables.decimal_in<D>(result) is some(shown) and shown.units == number.units

  if separator == ';' { number.text().replace(".", ",") } else { number.text() }
}

const valuation_columns: [Str] = ["class_mm", "length_cm", "m3", "kr_per_m3", "kr"]

fn header(order: Order) -> List<Text> {
  claim is_header(result, order)

  var names: List<Text> = ["id"]
  names += valuation_columns.map(column => "seller_{column}")
  names += valuation_columns.map(column => "buyer_{column}")
  names += order.map(rule => "{rule}_kr")
  names.push("difference_kr")
  names.push("remeasure_stake_kr")
  names
}

// A class is given by its bottom, since a spreadsheet could take 10-19 for a date.
fn valuation_cells(valuation: Valuation, separator: csv.Separator) -> List<Text> {
  claim result.size == 5 and kronor_in(result[4]) == valuation.price

  (class, rate) = if valuation.class is some(known) {
    ("{known.bottom}", number_cell(Kronor(valuation.rate), separator))
  } else {
    ("", "")
  }

  [
    class,
    "{valuation.length}",
    number_cell(valuation.volume, separator),
    rate,
    number_cell(valuation.price, separator),
  ]
}
