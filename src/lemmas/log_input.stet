// Lemmas for the proofs in log_input.stet.
part of log_input

proof fn a_total_is_half_of_each_sum(list: LogList, rows: [tables.Row], at: Int) {
  require list.is_from(rows) and rows.size >= 3 and 0 <= at < rows.size
  claim is_totals_row(rows, at)
    == (2 * list.logs[at].length == list.logs.sum(log => log.length)
      and 2 * list.logs[at].top == list.logs.sum(log => log.top)
      and 2 * list.logs[at].butt == list.logs.sum(log => log.butt))

  prove rows.sum(row => row.number("length_cm") else 0) == list.logs.sum(log => log.length)
  prove rows.sum(row => row.number("top_mm") else 0) == list.logs.sum(log => log.top)
  prove rows.sum(row => row.number("butt_mm") else 0) == list.logs.sum(log => log.butt)

  a_sum_of_others_is_half(rows, at, "length_cm")
  a_sum_of_others_is_half(rows, at, "top_mm")
  a_sum_of_others_is_half(rows, at, "butt_mm")
}

proof fn a_sum_of_others_is_half(rows: [tables.Row], at: Int, column: Str) {
  require 0 <= at < rows.size
  claim if rows[at].number(column) is some(own) {
    is_sum_of_others(rows, at, column) == (2 * own == rows.sum(row => row.number(column) else 0))
  }
}
