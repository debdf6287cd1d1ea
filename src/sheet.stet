// The dispute sheet, as text to print and put in front of both parties.
import unicode
import ./causes { Amount, Dispute, Rule, Terms }
import ./disagreements { Disagreement, Figure }
import ./loads { Load }
import ./pricing { CubicMetres, Kronor }
import ./remeasure { Doubt, Mark, MeasuringError }
import ./scaling { Class, Log, Rules }

part lemmas/sheet

pub fn text(
  load: Load,
  terms: Terms,
  dispute: Dispute,
  error: MeasuringError,
  marks: [Mark],
) -> Text {
  claim result.contains(causes_table(dispute))
  claim result.contains(remeasuring(load, error, marks))
  claim if load.has_two_lists {
    result.contains(comparison(load, disagreements.find(load.logs, terms, error)))
  }

  var sections: List<Text> = [
    "Log volume dispute sheet for {load.logs.size.with_noun("log", "logs")}\n",
    rules_table(terms),
    causes_table(dispute),
    verdict(dispute.buyer.price - dispute.seller.price),
  ]
  if load.has_two_lists {
    sections.push(comparison(load, disagreements.find(load.logs, terms, error)))
  }

  sections.push(remeasuring(load, error, marks))

  proof joining_keeps_each_section(sections)
  sections.join("\n")
}

fn rules_table(terms: Terms) -> Text {
  var rows: List<List<Text>> = [["Rule", "Seller", "Buyer"]]
  for rule in Rule.all {
    rows.push([rule.title, describe(terms.seller, rule), describe(terms.buyer, rule)])
  }

  unicode.format_table(rows, [])
}

fn describe(rules: Rules, rule: Rule) -> Text {
  match rule {
    :bark => {
      fixed = rules.bark.fixed.text().without_trailing_zeros()
      "{fixed} mm + {rules.bark.share.text().without_trailing_zeros()}%"
    }
    :classes => {
      limits = rules.classes.limits.map(limit => "{limit}").join(" ")
      "{limits} ... mm, {rules.classes.paid} paid"
    }
    :length => {
      lengths = rules.lengths
      "{lengths.shortest} {lengths.shortest + lengths.step} ... cm, {lengths.trim} cm trim"
    }
    :shape => "{rules.shape}"
  }
}

fn causes_table(dispute: Dispute) -> Text {
  claim result == unicode.format_table(cause_rows(dispute), [:left, :right, :right])

  unicode.format_table(cause_rows(dispute), [:left, :right, :right])
}

// The number that a reader sees in a cell. A plus sign may only stand before a number above 0.
spec fn figure<D: Decimal>(cell: Str) -> D? {
  if cell.size > Size.max_items() { return none }  // Only a proof's text can be that long.
  digits = cell.strip_prefix("+") else return D.read(cell)
  if D.read(digits) is some(number) and number.units > 0 { number } else { none }
}

// Whether someone who reads the row finds this title, volume and price.
spec fn shows(row: [Text], title: [u8], volume: CubicMetres, price: Kronor) -> Bool {
  row.size == 3
    and row[0].bytes == title
    and figure<CubicMetres>(row[1]) == volume
    and figure<Kronor>(row[2]) == price
}

// Whether the causes in a column add up to the difference below them, which is also the buyer's
// figure less the seller's.
spec fn adds_up<D: Decimal>(rows: [List<Text>], column: Int) -> Bool {
  last = rows.size - 1
  rows.size >= 4
    and rows[2..last - 1].sum(row => units_in<D>(row, column)) == units_in<D>(rows[last], column)
    and units_in<D>(rows[last], column)
      == units_in<D>(rows[last - 1], column) - units_in<D>(rows[1], column)
}

spec fn units_in<D: Decimal>(row: [Text], column: Int) -> Int {
  if row.get(column) is some(cell) and figure<D>(cell) is some(number) { number.units } else { 0 }
}

fn cause_rows(dispute: Dispute) -> List<List<Text>> {
  claim result.size == dispute.list_causes.size + dispute.rule_causes.size + 4
  claim shows(
    result[1],
    "By the seller's " + what_is_swapped(dispute),
    dispute.seller.volume,
    dispute.seller.price,
  )
  claim every at, cause in dispute.list_causes {
    shows(result[at + 2], "  " + cause.swap.title, cause.change.volume, cause.change.price)
  }

  claim every at, cause in dispute.rule_causes {
    shows(
      result[dispute.list_causes.size + at + 2],
      "  " + cause.rule.title,
      cause.change.volume,
      cause.change.price,
    )
  }

  claim shows(
    result[result.size - 2],
    "By the buyer's " + what_is_swapped(dispute),
    dispute.buyer.volume,
    dispute.buyer.price,
  )
  claim shows(
    result[result.size - 1],
    "Difference",
    dispute.buyer.volume - dispute.seller.volume,
    dispute.buyer.price - dispute.seller.price,
  )

  claim adds_up<CubicMetres>(result, 1) and adds_up<Kronor>(result, 2)

  swapped = what_is_swapped(dispute)
  var rows: List<List<Text>> = [
    ["Swapping in the buyer's {swapped}, one at a time", "m³", "kr"],
    ["By the seller's {swapped}", "{dispute.seller.volume}", "{dispute.seller.price}"],
  ]
  for cause in dispute.list_causes { rows.push(change_row("  {cause.swap.title}", cause.change)) }
  for cause in dispute.rule_causes { rows.push(change_row("  {cause.rule.title}", cause.change)) }
  rows.push(["By the buyer's {swapped}", "{dispute.buyer.volume}", "{dispute.buyer.price}"])
  rows.push(change_row("Difference", dispute.buyer.minus(dispute.seller)))
  proof causes_add_up_as_shown(rows, dispute)
  rows
}

fn what_is_swapped(dispute: Dispute) -> Str {
  if dispute.list_causes.is_empty() { "rules" } else { "list and rules" }
}

fn change_row(title: Str, change: Amount) -> List<Text> {
  [title, signed(change.volume), signed(change.price)]
}

fn signed<D: Decimal>(number: D) -> Text {
  claim figure<D>(result) is some(shown) and shown.units == number.units

  if number.units > 0 { "+{number.text()}" } else { number.text() }
}

fn verdict(difference: Kronor) -> Text {
  if difference == 0 { return "The two prices are the same.\n" }
  direction = if difference < 0 { "below" } else { "above" }
  "The buyer's price is {difference.abs()} kr {direction} the seller's.\n"
}

const figure_alignments: [unicode.Align] = [:left, :left, :right, :right, :right]

fn comparison(load: Load, found: [Disagreement]) -> Text {
  claim if found.size > 0 {
    result.ends_with(unicode.format_table(comparison_rows(load, found), figure_alignments))
  }

  if found.is_empty() { return "The lists agree within the measuring error.\n" }

  count = "{found.size} of {load.logs.size}"
  "Where the lists disagree beyond the measuring error: {count}, largest amount first\n"
    + unicode.format_table(comparison_rows(load, found), figure_alignments)
}

fn comparison_rows(load: Load, found: [Disagreement]) -> List<List<Text>> {
  // Below the headings are each of these logs' rows, in order, and no others.
  claim result.size > 0 and result[1..] == found.flat_map(log => disagreement_rows(load, log))

  var rows: List<List<Text>> = [["Log", "Figure", "Seller", "Buyer", "kr"]]
  for log in found { rows += disagreement_rows(load, log) }
  rows
}

// A row for each figure, with the log's id and amount on the first.
fn disagreement_rows(load: Load, log: Disagreement) -> List<List<Text>> {
  require log.at < load.logs.size
  claim result.size == log.figures.size
  claim every at, row in result {
    row.size == 5
      and row[1] == log.figures[at].name
      and row[2] == entry_cell(load.logs[log.at].seller, log.figures[at])
      and row[3] == entry_cell(load.logs[log.at].buyer, log.figures[at])
      and if at == 0 {
        row[0] == load.ids[log.at] and figure<Kronor>(row[4]) == log.amount
      } else {
        row[0] == "" and row[4] == ""
      }
  }

  entries = load.logs[log.at]
  var rows = List<List<Text>>()
  for at, disputed in log.figures {
    rows.push([
      if at == 0 { load.ids[log.at] } else { "" },
      disputed.name,
      entry_cell(entries.seller, disputed),
      entry_cell(entries.buyer, disputed),
      if at == 0 { signed(log.amount) } else { "" },
    ])
  }

  rows
}

fn entry_cell(entry: Log?, disputed: Figure) -> Text {
  log = entry else return "no"
  match disputed {
    :listed => "yes"
    :length_cm => "{log.length}"
    :top_mm => "{log.top}"
    :butt_mm => "{log.butt}"
    :defect_cm => "{log.defect_length}"
    :defect_mm => "{log.defect_diameter}"
  }
}

const doubt_alignments: [unicode.Align] = [:left, :left, :left, :left, :left, :right]

fn remeasuring(load: Load, error: MeasuringError, marks: [Mark]) -> Text {
  claim if marks.size > 0 {
    result.ends_with(unicode.format_table(remeasuring_rows(load, marks), doubt_alignments))
  }

  within = "a measuring error of ±{error.length} cm and ±{error.diameter} mm"
  if marks.is_empty() { return "No log is worth remeasuring, given {within}.\n" }

  "Worth remeasuring, given {within}: {marks.size} of {load.logs.size}, largest stake first\n"
    + unicode.format_table(remeasuring_rows(load, marks), doubt_alignments)
}

fn remeasuring_rows(load: Load, marks: [Mark]) -> List<List<Text>> {
  // Below the headings are each marked log's rows, in order, and no others.
  claim result.size > 0 and result[1..] == marks.flat_map(mark => mark_rows(load, mark))

  var rows: List<List<Text>> = [["Log", "Measured", "If it were", "Party", "Would change", "kr"]]
  for mark in marks { rows += mark_rows(load, mark) }
  rows
}

// A row for each doubt, with the log's id on the first.
fn mark_rows(load: Load, mark: Mark) -> List<List<Text>> {
  require mark.at < load.logs.size
  claim result.size == mark.doubts.size
  claim every at, doubt in mark.doubts {
    shows_doubt(result[at], doubt) and result[at][0] == if at == 0 { load.ids[mark.at] } else { "" }
  }

  var rows = List<List<Text>>()
  for at, doubt in mark.doubts {
    id = if at == 0 { load.ids[mark.at] } else { "" }
    rows.push(doubt_row(id, doubt))
  }

  rows
}

// Whether the row has the measurement, the other reading, the party and the change in its price.
spec fn shows_doubt(row: [Text], doubt: Doubt) -> Bool {
  row.size == 6
    and row[3] == doubt.party.name
    and figure<Kronor>(row[5]) == doubt.after.price - doubt.before.price
    and match doubt.measure {
      :top => row[1] == "top {doubt.measured} mm" and row[2] == "{doubt.measured + doubt.offset} mm"
      :length =>
        row[1] == "length {doubt.measured} cm" and row[2] == "{doubt.measured + doubt.offset} cm"
    }
}

fn doubt_row(id: Str, doubt: Doubt) -> List<Text> {
  claim shows_doubt(result, doubt) and result[0] == id

  (unit, change) = match doubt.measure {
    :top => ("mm", "class {class_name(doubt.before.class)} to {class_name(doubt.after.class)}")
    :length => ("cm", "payable {doubt.before.length} to {doubt.after.length} cm")
  }

  [
    id,
    "{doubt.measure} {doubt.measured} {unit}",
    "{doubt.measured + doubt.offset} {unit}",
    "{doubt.party}",
    change,
    signed(doubt.price_change()),
  ]
}

fn class_name(class: Class?) -> Text {
  if class is some(known) { "{known}" } else { "none" }
}
