// Lemmas for the proofs in working.stet.
part of working

proof fn one_log_is_listed_or_not(log: Entries) {
  claim if log.seller is some(own) {
    loads.list_of(:seller, [log]) == [own]
  } else {
    loads.list_of(:seller, [log]).is_empty()
  }

  claim if log.buyer is some(own) {
    loads.list_of(:buyer, [log]) == [own]
  } else {
    loads.list_of(:buyer, [log]).is_empty()
  }
}

proof fn causes_add_up_along_the_row(row: [Text], dispute: Dispute) {
  require row.size == first_cause_column + dispute.causes().size + closing_cells
  require every at, cause in dispute.causes() {
    kronor_in(row[first_cause_column + at]) == cause.change.price
  }

  claim row[first_cause_column..difference_column(row)].sum(cell => kronor_in(cell) else 0)
    == dispute.buyer.price - dispute.seller.price
}
