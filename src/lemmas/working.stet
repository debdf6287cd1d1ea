// Lemmas for the proofs in working.stet.
part of working

spec fn price_of(entry: Log?, rules: Rules, prices: PriceList) -> Kronor {
  if entry is some(log) { pricing.value(log, rules, prices).price } else { 0 }
}

proof fn one_log_is_listed_or_not(log: Entries) {
  claim if log.seller is some(own) {
    loads.list_of(:seller, [log]) == [own]
  } else {
    loads.list_of(:seller, [log]).is_empty()
  }

  claim if log.buyer is some(own) {
    loads.list_of(:buyer, [log]) == [own]
  } else {
    loads.list_of(:buyer, [log]).is_empty()
  }
}
