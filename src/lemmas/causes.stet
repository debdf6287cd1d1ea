// Lemmas for the proofs in causes.stet.
part of causes

import ../amounts

proof fn uncounted_logs_add_nothing(logs: [Entries], terms: Terms, swaps: Size) {
  claim total_volume(logs.filter_map(log => mixed_log(log, swaps)), terms.seller, terms.prices)
    == logs.sum(log => terms.sellers_amount(mixed_log(log, swaps)).volume)
  claim total_price(logs.filter_map(log => mixed_log(log, swaps)), terms.seller, terms.prices)
    == logs.sum(log => terms.sellers_amount(mixed_log(log, swaps)).price)

  if logs.size > 0 {
    uncounted_logs_add_nothing(logs[..logs.size - 1], terms, swaps)
  }
}
