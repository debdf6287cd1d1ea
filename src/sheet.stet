// The dispute sheet, as text to print and put in front of both parties.
import unicode
import ./amounts { Amount }
import ./causes { Dispute, Rule, Terms }
import ./disagreements { Disagreement, Figure }
import ./loads { Load }
import ./pricing { CubicMetres, Kronor }
import ./remeasure { Doubt, Mark, MeasuringError }
import ./rounding { WholeKronor }
import ./scaling { Class, Log, Rules }

part lemmas/sheet, specs/sheet

// How the sheet prints money.
pub type Precision = ore | whole_kronor

pub fn text(
  load: Load,
  terms: Terms,
  dispute: Dispute,
  error: MeasuringError,
  marks: [Mark],
  precision: Precision,
) -> Text {
  claim result.contains(causes_table(as_shown(dispute, precision), precision))
  claim result.contains(remeasuring_section(load, error, marks, precision))
  claim if load.has_two_lists {
    result.contains(
      disagreements_section(load, disagreements.find(load.logs, terms, error), precision)
    )
  }

  shown = as_shown(dispute, precision)
  var sections: List<Text> = [
    "Log volume dispute sheet for {load.logs.size.with_noun("log", "logs")}\n",
    rules_table(terms),
    causes_table(shown, precision),
    verdict(dispute, shown, precision),
  ]
  if load.has_two_lists {
    sections.push(
      disagreements_section(load, disagreements.find(load.logs, terms, error), precision)
    )
  }

  sections.push(remeasuring_section(load, error, marks, precision))

  proof joining_keeps_each_section(sections)
  sections.join("\n")
}

// The causes have to add up as they're printed, so they can't be rounded a cell at a time.
fn as_shown(dispute: Dispute, precision: Precision) -> Dispute {
  claim result
    == if precision is :whole_kronor { rounding.in_whole_kronor(dispute) } else { dispute }

  match precision {
    :ore => dispute
    :whole_kronor => rounding.in_whole_kronor(dispute)
  }
}

fn rules_table(terms: Terms) -> Text {
  var rows: List<List<Text>> = [["Rule", "Seller", "Buyer"]]
  for rule in Rule.all {
    rows.push([rule.title, describe(terms.seller, rule), describe(terms.buyer, rule)])
  }

  unicode.format_table(rows, [])
}

fn describe(rules: Rules, rule: Rule) -> Text {
  match rule {
    :bark => {
      fixed = rules.bark.fixed.text().without_trailing_zeros()
      "{fixed} mm + {rules.bark.share.text().without_trailing_zeros()}%"
    }
    :classes => {
      limits = rules.classes.limits.map(limit => "{limit}").join(" ")
      "{limits} ... mm, {rules.classes.paid} paid"
    }
    :length => {
      lengths = rules.lengths
      "{lengths.shortest} {lengths.shortest + lengths.step} ... cm, {lengths.trim} cm trim"
    }
    :shape => "{rules.shape}"
  }
}

fn causes_table(dispute: Dispute, precision: Precision) -> Text {
  proved require precision is :ore or rounding.has_no_ore(dispute)
  claim result == unicode.format_table(cause_rows(dispute, precision), [:left, :right, :right])

  unicode.format_table(cause_rows(dispute, precision), [:left, :right, :right])
}

fn cause_rows(dispute: Dispute, precision: Precision) -> List<List<Text>> {
  proved require precision is :ore or rounding.has_no_ore(dispute)
  claim result.size == dispute.causes().size + 4
  claim shows(
    result[1],
    "By the seller's " + what_is_swapped(dispute),
    dispute.seller.volume,
    dispute.seller.price,
    precision,
  )
  claim every at, cause in dispute.causes() {
    shows(
      result[at + 2],
      "  " + cause.swap.title(),
      cause.change.volume,
      cause.change.price,
      precision,
    )
  }

  claim shows(
    result[result.size - 2],
    "By the buyer's " + what_is_swapped(dispute),
    dispute.buyer.volume,
    dispute.buyer.price,
    precision,
  )
  claim shows(
    result[result.size - 1],
    "Difference",
    dispute.buyer.volume - dispute.seller.volume,
    dispute.buyer.price - dispute.seller.price,
    precision,
  )

  claim adds_up(result, row => volume_in(row)) and adds_up(result, row => price_in(row, precision))

  swapped = what_is_swapped(dispute)
  var rows: List<List<Text>> = [
    ["Swapping in the buyer's {swapped}, one at a time", "m³", "kr"],
    amount_row("By the seller's {swapped}", dispute.seller, :plain, precision),
  ]
  for cause in dispute.causes() {
    rows.push(amount_row("  {cause.swap.title()}", cause.change, :signed, precision))
  }

  rows.push(amount_row("By the buyer's {swapped}", dispute.buyer, :plain, precision))
  rows.push(amount_row("Difference", dispute.buyer.minus(dispute.seller), :signed, precision))
  proof causes_add_up_as_shown(rows, dispute, precision)
  rows
}

fn what_is_swapped(dispute: Dispute) -> Str {
  if dispute.list_causes.is_empty() { "rules" } else { "list and rules" }
}

fn amount_row(title: Str, amount: Amount, sign: Sign, precision: Precision) -> List<Text> {
  claim if precision is :ore or rounding.is_whole(amount.price) {
    shows(result, title, amount.volume, amount.price, precision)
  }

  [title, number_cell(amount.volume, sign), money_cell(amount.price, sign, precision)]
}

// A total is printed plain, and a change has a plus sign if it's above 0.
type Sign = plain | signed

fn number_cell<D: Decimal>(number: D, sign: Sign) -> Text {
  claim shown_number<D>(result) is some(shown) and shown.units == number.units

  if sign is :signed and number.units > 0 { "+{number.text()}" } else { number.text() }
}

fn money_cell(amount: Kronor, sign: Sign, precision: Precision) -> Text {
  claim shows_money(result, amount, precision)

  match precision {
    :ore => number_cell(amount, sign)
    :whole_kronor => number_cell(rounding.nearest_whole(amount), sign)
  }
}

fn verdict(exact: Dispute, shown: Dispute, precision: Precision) -> Text {
  if exact.buyer.price == exact.seller.price { return "The two prices are the same.\n" }
  difference = shown.buyer.price - shown.seller.price
  if difference == 0 { return "The two prices differ by less than 1 kr.\n" }
  direction = if difference < 0 { "below" } else { "above" }
  gap = money_cell(difference.abs(), :plain, precision)
  "The buyer's price is {gap} kr {direction} the seller's.\n"
}

const figure_alignments: [unicode.Align] = [:left, :left, :right, :right, :right]

fn disagreements_section(load: Load, disagreements: [Disagreement], precision: Precision) -> Text {
  claim if disagreements.size > 0 {
    result.ends_with(
      unicode.format_table(disagreement_rows(load, disagreements, precision), figure_alignments)
    )
  }

  if disagreements.is_empty() { return "The lists agree within the measuring error.\n" }

  count = "{disagreements.size} of {load.logs.size}"
  "Where the lists disagree beyond the measuring error: {count}, largest amount first\n"
    + unicode.format_table(disagreement_rows(load, disagreements, precision), figure_alignments)
}

fn disagreement_rows(
  load: Load,
  disagreements: [Disagreement],
  precision: Precision,
) -> List<List<Text>> {
  // Below the headings are each disagreement's rows, in order, and no others.
  claim result.size > 0
    and result[1..]
      == disagreements.flat_map(disagreement => figure_rows(load, disagreement, precision))

  var rows: List<List<Text>> = [["Log", "Figure", "Seller", "Buyer", "kr"]]
  for disagreement in disagreements { rows += figure_rows(load, disagreement, precision) }
  rows
}

// A row for each figure, with the log's id and amount on the first.
fn figure_rows(load: Load, disagreement: Disagreement, precision: Precision) -> List<List<Text>> {
  require disagreement.at < load.logs.size
  claim result.size == disagreement.figures.size
  claim every at, row in result {
    row.size == 5
      and row[1] == disagreement.figures[at].name
      and row[2] == entry_cell(load.logs[disagreement.at].seller, disagreement.figures[at])
      and row[3] == entry_cell(load.logs[disagreement.at].buyer, disagreement.figures[at])
      and if at == 0 {
        row[0] == load.ids[disagreement.at] and shows_money(row[4], disagreement.amount, precision)
      } else {
        row[0] == "" and row[4] == ""
      }
  }

  entries = load.logs[disagreement.at]
  var rows = List<List<Text>>()
  for at, figure in disagreement.figures {
    rows.push([
      if at == 0 { load.ids[disagreement.at] } else { "" },
      figure.name,
      entry_cell(entries.seller, figure),
      entry_cell(entries.buyer, figure),
      if at == 0 { money_cell(disagreement.amount, :signed, precision) } else { "" },
    ])
  }

  rows
}

fn entry_cell(entry: Log?, figure: Figure) -> Text {
  log = entry else return "no"
  match figure {
    :listed => "yes"
    :length_cm => "{log.length}"
    :top_mm => "{log.top}"
    :butt_mm => "{log.butt}"
    :defect_cm => "{log.defect_length}"
    :defect_mm => "{log.defect_diameter}"
  }
}

const doubt_alignments: [unicode.Align] = [:left, :left, :left, :left, :left, :right]

fn remeasuring_section(
  load: Load,
  error: MeasuringError,
  marks: [Mark],
  precision: Precision,
) -> Text {
  claim if marks.size > 0 {
    result.ends_with(
      unicode.format_table(remeasuring_rows(load, marks, precision), doubt_alignments)
    )
  }

  within = "a measuring error of ±{error.length} cm and ±{error.diameter} mm"
  if marks.is_empty() { return "No log is worth remeasuring, given {within}.\n" }

  "Worth remeasuring, given {within}: {marks.size} of {load.logs.size}, largest stake first\n"
    + unicode.format_table(remeasuring_rows(load, marks, precision), doubt_alignments)
}

fn remeasuring_rows(load: Load, marks: [Mark], precision: Precision) -> List<List<Text>> {
  // Below the headings are each marked log's rows, in order, and no others.
  claim result.size > 0 and result[1..] == marks.flat_map(mark => mark_rows(load, mark, precision))

  var rows: List<List<Text>> = [["Log", "Measured", "If it were", "Party", "Would change", "kr"]]
  for mark in marks { rows += mark_rows(load, mark, precision) }
  rows
}

// A row for each doubt, with the log's id on the first.
fn mark_rows(load: Load, mark: Mark, precision: Precision) -> List<List<Text>> {
  require mark.at < load.logs.size
  claim result.size == mark.doubts.size
  claim every at, doubt in mark.doubts {
    shows_doubt(result[at], doubt, precision)
      and result[at][0] == if at == 0 { load.ids[mark.at] } else { "" }
  }

  var rows = List<List<Text>>()
  for at, doubt in mark.doubts {
    id = if at == 0 { load.ids[mark.at] } else { "" }
    rows.push(doubt_row(id, doubt, precision))
  }

  rows
}

fn doubt_row(id: Str, doubt: Doubt, precision: Precision) -> List<Text> {
  claim shows_doubt(result, doubt, precision) and result[0] == id

  (unit, change) = match doubt.measure {
    :top => ("mm", "class {class_name(doubt.before.class)} to {class_name(doubt.after.class)}")
    :length => ("cm", "payable {doubt.before.length} to {doubt.after.length} cm")
  }

  [
    id,
    "{doubt.measure} {doubt.measured} {unit}",
    "{doubt.measured + doubt.offset} {unit}",
    "{doubt.party}",
    change,
    money_cell(doubt.price_change(), :signed, precision),
  ]
}

fn class_name(class: Class?) -> Text {
  if class is some(known) { "{known}" } else { "none" }
}
