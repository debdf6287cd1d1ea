// Lemmas for the proofs in loads.stet.
part of loads

spec fn is_entry_so_far(entry: Log?, list: LogList, count: Int, id: Str) -> Bool {
  match entry {
    none => every at, own in list.ids { at >= count or not is_same_id(own, id) }
    some(log) => any at, own in list.ids {
      at < count and is_same_id(own, id) and list.logs[at] == log
    }
  }
}

proof fn filling_a_gap_adds_one_log(logs: [Entries], at: Int, log: Log) {
  require 0 <= at < logs.size and logs[at].seller is none
  claim is_permutation(
    logs.with_item_at(at, Entries { ..logs[at], seller: log })
      .filter_map(entries => entries.listed_by(:seller)),
    logs.filter_map(entries => entries.listed_by(:seller)) + [log],
  )
}
