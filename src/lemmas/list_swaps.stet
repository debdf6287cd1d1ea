// Lemmas for the proofs in list_swaps.stet.
part of list_swaps

import ../amounts

proof fn uncounted_logs_add_nothing(logs: [Entries], terms: Terms, swaps: Size) {
  claim total_volume(logs.filter_map(log => mixed_log(log, swaps)), terms.seller, terms.prices)
    == logs.sum(log => sellers_amount(mixed_log(log, swaps), terms).volume)
  claim total_price(logs.filter_map(log => mixed_log(log, swaps)), terms.seller, terms.prices)
    == logs.sum(log => sellers_amount(mixed_log(log, swaps), terms).price)

  if logs.size > 0 {
    uncounted_logs_add_nothing(logs[..logs.size - 1], terms, swaps)
  }
}
