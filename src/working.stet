// The working behind the sheet, as a spreadsheet with a row for each log.
import csv
import unicode
import ./causes { Dispute, ListSwap, Rule, Terms }
import ./list_swaps
import ./loads { Entries, Load }
import ./pricing { Kronor, PriceList }
import ./remeasure { Mark }
import ./rule_swaps { Order }
import ./scaling { Log, Rules }
import ./tables

part lemmas/working

// It has the separator of the buyer's file, and decimal commas if that's a semicolon, so that it
// opens in the spreadsheet that the logs came from.
pub fn text(load: Load, terms: Terms, order: Order, marks: [Mark]) -> Text {
  // The header is written first, and then one row for each log, in the load's order.
  claim if succeeds { csv.Writer.write_row.calls.size == load.logs.size + 1 }
  claim before csv.Writer.write_row(_, row) {
    at = csv.Writer.write_row.calls.size - 1
    if at < 0 {
      is_header(row, load.has_two_lists, order)
    } else {
      at < load.logs.size
        and shows(row, load, at, terms, order)
        and adds_up(row)
        and shows_stake(row, at, marks)
    }
  }

  stakes = Map.of(marks, mark => (mark.at, mark.stake()))
  var out = csv.Writer.for_people(load.separator, [id_format(load.ids)], line_ending: :lf)
  out.write_row(header(load.has_two_lists, order))
  for at in 0..load.logs.size {
    out.write_row(log_row(load, at, terms, order, stakes.get(at)))
  }

  // Without a byte-order mark, Excel garbles å, ä and ö.
  "\u{feff}{out.take_text()}"
}

// :codes puts a ' before nearly any id with a digit, even L1, and Excel shows it. So it's only for
// loads with an id such as MAR12, which :words would let turn into a date.
fn id_format(ids: [Text]) -> csv.ColumnFormat {
  if ids.any(id => names_a_month(id)) { :codes } else { :words }
}

const months: [Str] = [
  "januari", "january", "februari", "february", "mars", "march", "april", "maj", "may", "juni",
  "june", "juli", "july", "augusti", "september", "oktober", "october", "november", "december",
]

fn names_a_month(id: Str) -> Bool {
  word = unicode.trim_where(id, char => not unicode.is_letter(char)).lower_ascii()
  word.size >= 3 and months.any(month => month.starts_with(word))
}

// Where a reader finds the amounts in kronor. After the id come each party's cells, which end with
// its price, then the lists' causes if there are two lists, the rules' causes and two closing
// cells.
const cells_per_party = 5
const seller_column = cells_per_party
const buyer_column = seller_column + cells_per_party
const first_cause_column = buyer_column + 1
const closing_cells = 2  // The difference and the stake.

spec fn first_rule_column(has_two_lists: Bool) -> Int {
  first_cause_column + if has_two_lists { ListSwap.all.size } else { 0 }
}

spec fn column_count(has_two_lists: Bool) -> Int {
  first_rule_column(has_two_lists) + Rule.all.size + closing_cells
}

spec fn difference_column(row: [Text]) -> Int { row.size - closing_cells }
spec fn stake_column(row: [Text]) -> Int { difference_column(row) + 1 }

spec fn is_header(row: [Text], has_two_lists: Bool, order: Order) -> Bool {
  row.size == column_count(has_two_lists)
    and row[seller_column] == "seller_kr"
    and row[buyer_column] == "buyer_kr"
    and row[difference_column(row)] == "difference_kr"
    and row[stake_column(row)] == "remeasure_stake_kr"
    and (not has_two_lists
      or every at, swap in ListSwap.all { row[first_cause_column + at].bytes == swap.name + "_kr" })
    and every at, rule in order {
      row[first_rule_column(has_two_lists) + at].bytes == rule.name + "_kr"
    }
}

spec fn kronor_in(cell: Str) -> Kronor? { tables.decimal_in<Kronor>(cell) }

// Whether the row has the id of the log at this position, its prices and its share of each cause.
spec fn shows(row: [Text], load: Load, position: Int, terms: Terms, order: Order) -> Bool {
  log = load.logs.get(position) else return false
  row.size == column_count(load.has_two_lists)
    and row[0] == load.ids[position]
    and shows_price(row[1..seller_column + 1], log.seller, terms.seller, terms.prices)
    and shows_price(row[seller_column + 1..buyer_column + 1], log.buyer, terms.buyer, terms.prices)
    and (not load.has_two_lists or every at, swap in ListSwap.all {
      kronor_in(row[first_cause_column + at]) == list_swaps.share(log, terms, swap).price
    })
    and every at in 0..order.size {
      kronor_in(row[first_rule_column(load.has_two_lists) + at])
        == rule_share(log, terms, order, at)
    }
}

// The rules are swapped on the buyer's list, so they cause nothing for a log that it lacks.
spec fn rule_share(log: Entries, terms: Terms, order: Order, at: Int) -> Kronor {
  require 0 <= at < order.size

  if log.buyer is some(buyers) { rule_swaps.share(buyers, terms, order, at) } else { 0 }
}

// A party pays nothing for a log that it doesn't list.
spec fn price_of(entry: Log?, rules: Rules, prices: PriceList) -> Kronor {
  if entry is some(log) { pricing.value(log, rules, prices).price } else { 0 }
}

// Whether a party's cells end with its price, or are empty if it doesn't list the log.
spec fn shows_price(cells: [Text], entry: Log?, rules: Rules, prices: PriceList) -> Bool {
  cells.size == cells_per_party
    and if entry is some(log) {
      kronor_in(cells[cells_per_party - 1]) == pricing.value(log, rules, prices).price
    } else {
      cells.all(cell => cell == "")
    }
}

// Whether the row's causes add up to its difference, which is also the buyer's price less the
// seller's.
spec fn adds_up(row: [Text]) -> Bool {
  row.size >= first_cause_column + closing_cells
    and kronor_in(row[difference_column(row)]) is some(total)
    and row[first_cause_column..difference_column(row)].sum(cell => kronor_in(cell) else 0) == total
    and (kronor_in(row[buyer_column]) else 0) - (kronor_in(row[seller_column]) else 0) == total
}

// Whether the row has the stake of the log at this position, or an empty cell if it isn't marked.
spec fn shows_stake(row: [Text], at: Int, marks: [Mark]) -> Bool {
  row.size > 0
    and if marks.any(mark => mark.at == at) {
      marks.any(mark => mark.at == at and kronor_in(row[stake_column(row)]) == mark.stake())
    } else {
      row[stake_column(row)] == ""
    }
}

fn log_row(load: Load, at: Size, terms: Terms, order: Order, stake: Kronor?) -> List<Text> {
  require at < load.logs.size
  claim if succeeds { shows(result, load, at, terms, order) and adds_up(result) }
  claim if succeeds {
    if stake is some(amount) {
      kronor_in(result[stake_column(result)]) == amount
    } else {
      result[stake_column(result)] == ""
    }
  }

  (log, separator) = (load.logs[at], load.separator)
  dispute = explain_log(log, load.has_two_lists, terms, order)
  var row: List<Text> = [load.ids[at]]
  row += valuation_cells(log.seller, terms.seller, terms.prices, separator)
  row += valuation_cells(log.buyer, terms.buyer, terms.prices, separator)
  for cause in dispute.causes() { row.push(number_cell(cause.change.price, separator)) }
  row.push(number_cell(dispute.buyer.price - dispute.seller.price, separator))
  row.push(if stake is some(amount) { number_cell(amount, separator) } else { "" })
  proof causes_add_up_along_the_row(row, dispute)
  row
}

// The dispute over a load of just this log, so its causes are the log's shares.
fn explain_log(log: Entries, has_two_lists: Bool, terms: Terms, order: Order) -> Dispute {
  proved require has_two_lists or log.seller == log.buyer
  claim if succeeds {
    result.seller.price == price_of(log.seller, terms.seller, terms.prices)
      and result.buyer.price == price_of(log.buyer, terms.buyer, terms.prices)
  }

  claim if succeeds {
    result.list_causes.size == (if has_two_lists { ListSwap.all.size } else { 0 })
      and every at, cause in result.list_causes {
        cause.change.price == list_swaps.share(log, terms, ListSwap.all[at]).price
      }
  }

  claim if succeeds {
    result.rule_causes.size == order.size and every at, cause in result.rule_causes {
      cause.change.price == rule_share(log, terms, order, at)
    }
  }

  proof one_log_is_listed_or_not(log)
  list_swaps.explain_lists_and_rules([log], has_two_lists, terms, order)
}

fn number_cell<D: Decimal>(number: D, separator: csv.Separator) -> Text {
  claim tables.decimal_in<D>(result) is some(shown) and shown.units == number.units

  if separator == ';' { number.text().replace(".", ",") } else { number.text() }
}

const valuation_columns: [Str] = ["class_mm", "length_cm", "m3", "kr_per_m3", "kr"]

fn header(has_two_lists: Bool, order: Order) -> List<Text> {
  claim is_header(result, has_two_lists, order)

  var names: List<Text> = ["id"]
  names += valuation_columns.map(column => "seller_{column}")
  names += valuation_columns.map(column => "buyer_{column}")
  if has_two_lists { names += ListSwap.all.map(swap => "{swap}_kr") }
  names += order.map(rule => "{rule}_kr")
  names.push("difference_kr")
  names.push("remeasure_stake_kr")
  names
}

// A class is given by its bottom, since a spreadsheet could take 10-19 for a date.
fn valuation_cells(
  entry: Log?,
  rules: Rules,
  prices: PriceList,
  separator: csv.Separator,
) -> List<Text> {
  require prices.covers(rules)
  claim shows_price(result, entry, rules, prices)
  claim (kronor_in(result[cells_per_party - 1]) else 0) == price_of(entry, rules, prices)

  log = entry else return ["", "", "", "", ""]
  valuation = pricing.value(log, rules, prices)
  (class, rate) = if valuation.class is some(known) {
    ("{known.bottom}", number_cell(Kronor(valuation.rate), separator))
  } else {
    ("", "")
  }

  [
    class,
    "{valuation.length}",
    number_cell(valuation.volume, separator),
    rate,
    number_cell(valuation.price, separator),
  ]
}
