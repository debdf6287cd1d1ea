import ./samples { damaged, logs_header, said }

fn logs_problem(rows: Str) -> Text {
  _ = read_logs(logs_header + rows) catch e { return said(e) }
  "accepted"
}

test "logs are read, and an empty defect is none" {
  list = read_logs(logs_header + "B,428,317,365,,\nA,300,200,200,30,10\n")
  expect list.ids == ["B", "A"]
  expect list.logs == [
    samples.oak,
    Log { length: 300, top: 200, butt: 200, defect_length: 30, defect_diameter: 10 },
  ]
}

test "logs with the same figures are still separate logs" {
  list = read_logs(logs_header + "7,428,317,365,,\n07,428,317,365,0,0\n")
  expect list.ids == ["7", "07"]
  expect list.logs == [samples.oak, samples.oak]
}

test "a log isn't counted twice for a difference in its id that nobody can see" {
  expect logs_problem("Å1,428,317,365,,\nA\u{30a}1,428,317,365,,").ends_with("is already on line 2")
  expect logs_problem("L1,428,317,365,,\nL1\u{200e},428,317,365,,")
    .ends_with("is already on line 2")
  expect logs_problem("\u{200b},428,317,365,,").starts_with("2: id must be a name or a number")
}

// A part of an id, and what a reader sees there.
table IdPart      | typed: Str | seen: Str {
  a               | "A"        | "A"
  one             | "1"        | "1"
  a_ring          | "Å"        | "Å"
  a_then_ring     | "A\u{30a}" | "Å"
  space           | "1 1"      | "1 1"
  no_break_space  | "1\u{a0}1" | "1 1"
  zero_width      | "\u{200b}" | ""
  direction_mark  | "\u{200e}" | ""
  byte_order_mark | "\u{feff}" | ""
  soft_hyphen     | "\u{ad}"   | ""
}

type ShortId = List<IdPart> where it.size <= 3  // So that two are often alike.

test "ids are accepted if, and only if, a reader can tell them apart" (
  one: ShortId,
  other: ShortId,
) {
  ids = [one, other]
  rows = ids.map(id => "{id.map(part => part.typed).join("")},428,317,365,,\n")
  seen = ids.map(id => id.map(part => part.seen).join(""))
  expect (logs_problem(rows.join("")) == "accepted")
    == (seen[0] != "" and seen[1] != "" and seen[0] != seen[1])
}

fn possible(log: Log) -> Log {
  (length, top) = (max(log.length, 1), max(log.top, 1))
  Log {
    length,
    top,
    butt: max(log.butt, top),
    defect_length: min(log.defect_length, length),
    defect_diameter: min(log.defect_diameter, top),
  }
}

fn has_total(logs: [Log]) -> Bool {
  sums = (logs.sum(log => log.length), logs.sum(log => log.top), logs.sum(log => log.butt))
  logs.size >= 3 and logs.any(log => (2 * log.length, 2 * log.top, 2 * log.butt) == sums)
}

data SavedRow { log: Log, note: Text, has_gap_above: Bool }

test "a spreadsheet's rows read back, unless one is a total or a note could hide a row" (
  rows: List<SavedRow>,
) {
  separator: csv.Separator = each(',', ';')
  var out = csv.Writer.for_programs(separator)
  out.write_row(["Butt_mm", "note", "defect_mm", "ID", "top_mm", "defect_cm", "length_cm"])
  out.write_row(["365", "", "", "first", "317", "", "428"])

  var expected = LogList { ids: ["first"], logs: [samples.oak], separator }
  for at, row in rows {
    if row.has_gap_above { out.write_row(List.filled(7, Text(""))) }
    log = possible(row.log)
    out.write_row([
      "{log.butt}",
      row.note,
      "{log.defect_diameter}",
      "å{at}",
      "{log.top}",
      "{log.defect_length}",
      "{log.length}",
    ])
    expected = LogList { ids: expected.ids + ["å{at}"], logs: expected.logs + [log], separator }
  }

  list: LogList? = read_logs(out.take_text()) catch Problem(_) { none }
  could_hide_a_row =
    rows.any(row => row.note.has(separator) and (row.note.has('\n') or row.note.has('\r')))
  expect list == if could_hide_a_row or has_total(expected.logs) { none } else { expected }
}

// So that a dozen add up to a size that a log could have.
type SmallSize = Int where 2 <= it <= 400
data SmallLog { length: SmallSize, top: SmallSize, butt: SmallSize } where top + 2 <= butt
type FewLogs = List<SmallLog> where 1 <= it.size <= 12

test "a total is refused wherever it stands, and a row that's one off isn't" (
  others: FewLogs,
  position: u8,
  has_defects: Bool,
) {
  off = each((0, 0, 0), (1, 0, 0), (-1, 0, 0), (0, 1, 0), (0, -1, 0), (0, 0, 1), (0, 0, -1))
  length = others.sum(log => log.length) + off.0
  top = others.sum(log => log.top) + off.1
  butt = others.sum(log => log.butt) + off.2

  var rows = others.map(log => "{log.length},{log.top},{log.butt},,")
  at = Int(position) % (rows.size + 1)
  rows.insert(at, "{length},{top},{butt},{if has_defects { "1,1" } else { "," }}")
  var text = ""
  for number, row in rows { text.add("L{number},{row}\n") }

  if others.size >= 2 and off == (0, 0, 0) {
    expect logs_problem(text).starts_with("{at + 2}: L{at} looks like a row of totals")
  } else {
    expect logs_problem(text) == "accepted"
  }
}

test "any other mistake in a list comes before its row of totals" {
  summed = "Sum,600,400,500,,\nA,300,200,250,,\n"
  expect logs_problem(summed + "A,300,200,250,,") == "4: log A is already on line 3"
  expect logs_problem(summed + "B,300,200,250,301,").starts_with("4: defect_cm must be ")
  expect logs_problem(summed + "B,300,200,250,").starts_with("4: a row has a different number ")
  expect logs_problem("A,300,200,250,,\nB,300,200,250,,\n,600,400,500,,")
    .starts_with("4: id must be ")
  expect logs_problem("A,3000,200,250,,\nB,3000,200,250,,\nSum,6000,400,500,,")
    .starts_with("4: length_cm must be ")
}

test "a log that can't be right is refused" {
  expect logs_problem("") == "0: there are no logs"
  expect logs_problem(",428,317,365,,") == "2: id must be a name or a number, but is empty"
  expect logs_problem("A,428,317,365,,\nA,428,317,365,,") == "3: log A is already on line 2"
  expect logs_problem("A,4.28,317,365,,")
    == `2: length_cm must be a whole number from 1 to 5000, but is "4.28"`
  expect logs_problem("A,428,365,317,,")
    == `2: top_mm must be the small end, at most 317, but is "365"`
  expect logs_problem("A,428,317,365,429,")
    == `2: defect_cm must be a whole number from 0 to 428, but is "429"`
  expect logs_problem("A,428,317,365,,318")
    == `2: defect_mm must be a whole number from 0 to 317, but is "318"`
}

test "a damaged file is read or refused, with no panic" (position: u16, new_byte: u8?) {
  logs = logs_header + "A,428,317,365,30,10\n"
  _ = read_logs(damaged(logs, position, new_byte)) catch Problem(_) {}
}
