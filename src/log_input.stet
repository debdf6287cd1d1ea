// Reads a list of logs, the buyer's or the seller's.
import csv
import ./log_ids { are_distinct, as_seen }
import ./scaling { Log, max_measure }
import ./tables { Cell, Problem }

part lemmas/log_input

// One file's logs. Each log's id is at the log's position.
pub data LogList { ids: List<Text>, logs: List<Log>, separator: csv.Separator }
  where ids.size == logs.size

// The defects' columns are required, so that a misspelled heading can't make them vanish.
const log_columns: [Str] = ["id", "length_cm", "top_mm", "butt_mm", "defect_cm", "defect_mm"]

pub fn read_logs(bytes: [u8]) -> LogList {
  // Only valid logs are accepted, and the list has just those.
  claim if succeeds {
    tables.read(bytes, log_columns) returns file
      and are_valid_logs(file.rows)
      and not has_totals_row(file.rows)
      and result.is_from(file.rows)
      and are_distinct(result.ids)  // This follows from the rest, but callers don't have the rows.
  }

  // Valid logs are only refused for a row of totals, and at that row.
  claim if tables.read(bytes, log_columns) returns file and are_valid_logs(file.rows) {
    if fails Problem(problem) { is_at_totals_row(problem, file.rows) } else { succeeds }
  }

  file = tables.read(bytes, log_columns)
  list = read_each_row(file)
  refuse_totals_row(list, file.rows)
  list
}

// Whether each row has become exactly one log, with that row's id and figures.
spec fn LogList.is_from(self, rows: [tables.Row]) -> Bool {
  @logs.size == rows.size and every at, row in rows {
    row.cells.get("id") == @ids[at] and has_figures(@logs[at], row) and is_possible(@logs[at])
  }
}

spec fn id_in(row: tables.Row) -> Text { row.cells.get("id") else "" }

// Whether there are rows, and each has an id of its own and figures that a log could have.
spec fn are_valid_logs(rows: [tables.Row]) -> Bool {
  rows.size > 0
    and are_distinct(rows.map(row => id_in(row)))
    and every row in rows { as_seen(id_in(row)) != "" and describes_a_log(row) }
}

spec fn has_totals_row(rows: [tables.Row]) -> Bool {
  any at in 0..rows.size { is_totals_row(rows, at) }
}

spec fn is_at_totals_row(problem: Problem, rows: [tables.Row]) -> Bool {
  any at, row in rows { is_totals_row(rows, at) and problem.line == row.line }
}

// Whether the row at this position is the total of two or more others.
spec fn is_totals_row(rows: [tables.Row], at: Int) -> Bool {
  rows.size >= 3
    and is_sum_of_others(rows, at, "length_cm")
    and is_sum_of_others(rows, at, "top_mm")
    and is_sum_of_others(rows, at, "butt_mm")
}

spec fn is_sum_of_others(rows: [tables.Row], at: Int, column: Str) -> Bool {
  0 <= at < rows.size
    and rows[at].number(column)
      == (rows[..at] + rows[at + 1..]).sum(row => row.number(column) else 0)
}

fn read_each_row(file: tables.Table) -> LogList {
  claim succeeds == are_valid_logs(file.rows)
  claim if succeeds { result.is_from(file.rows) }

  if file.rows.is_empty() { fail Problem { message: "there are no logs" } }

  var lines = Map<Text, Int>(), ids = List<Text>(), logs = List<Log>()
  for at, row in file.rows {
    invariant lines.size == at and ids.size == at and logs.size == at
    invariant every i in 0..at { file.rows[i].cells.get("id") == ids[i] }
    invariant every i in 0..at {
      as_seen(id_in(file.rows[i])) == lines.entry_list()[i].key and lines.entry_list()[i].key != ""
    }

    invariant every i in 0..at { has_figures(logs[i], file.rows[i]) and is_possible(logs[i]) }

    id = row.cell("id")
    seen = as_seen(id.text)
    if seen.is_empty() { fail id.must_be("a name or a number") }
    if lines.get(seen) is some(earlier) {
      fail Problem { line: row.line, message: "log {id.text} is already on line {earlier}" }
    }

    lines[seen] = row.line
    ids.push(id.text)
    logs.push(read_log(row))
  }

  LogList { ids, logs, separator: file.separator }
}

// A row that equals the sum of the others is half the sum of them all.
fn refuse_totals_row(list: LogList, rows: [tables.Row]) {
  proved require list.is_from(rows)
  claim if fails Problem(problem) {
    is_at_totals_row(problem, rows)
  } else {
    not has_totals_row(rows)
  }

  if rows.size < 3 { return }
  lengths = list.logs.sum(log => log.length)
  tops = list.logs.sum(log => log.top)
  butts = list.logs.sum(log => log.butt)
  for at, log in list.logs {
    invariant every i in 0..at { not is_totals_row(rows, i) }

    proof a_total_is_half_of_each_sum(list, rows, at)
    if 2 * log.length == lengths and 2 * log.top == tops and 2 * log.butt == butts {
      fail Problem {
        line: rows[at].line,
        message: "{list.ids[at]} looks like a row of totals, since its length, top and butt are the sums of the other rows'",
      }
    }
  }
}

// Whether the log has the row's figures. An empty defect is 0.
spec fn has_figures(log: Log, row: tables.Row) -> Bool {
  row.number("length_cm") == log.length
    and row.number("top_mm") == log.top
    and row.number("butt_mm") == log.butt
    and defect_in(row, "defect_cm") == log.defect_length
    and defect_in(row, "defect_mm") == log.defect_diameter
}

spec fn defect_in(row: tables.Row, column: Str) -> Int? {
  if row.cells.get(column) == "" { 0 } else { row.number(column) }
}

// A Log's type already keeps its sizes in range, and its top no thicker than its butt.
spec fn is_possible(log: Log) -> Bool {
  log.length > 0
    and log.top > 0
    and log.defect_length <= log.length
    and log.defect_diameter <= log.top
}

spec fn describes_a_log(row: tables.Row) -> Bool {
  any log: Log { has_figures(log, row) and is_possible(log) }
}

fn read_log(row: tables.Row) -> Log {
  claim if succeeds { has_figures(result, row) and is_possible(result) }
  claim if describes_a_log(row) { succeeds }
  claim if fails Problem(problem) { problem.line == row.line }

  length = row.cell("length_cm").whole_number(1, max_measure)
  top = row.cell("top_mm").whole_number(1, max_measure)
  butt = row.cell("butt_mm").whole_number(1, max_measure)
  if top > butt {
    fail row.cell("top_mm").must_be("the small end, at most {butt}")
  }

  defect_length = read_defect(row.cell("defect_cm"), length)
  Log { length, top, butt, defect_length, defect_diameter: read_defect(row.cell("defect_mm"), top) }
}

fn read_defect(cell: Cell, whole: Int) -> Int {
  if cell.text.is_empty() { 0 } else { cell.whole_number(0, whole) }
}
