// Lemmas for the proofs in rounding.stet.
part of rounding

proof fn some_amount_lags(amounts: [Kronor], rounded: [Kronor], direction: Int) {
  require amounts.size == rounded.size and (direction == 1 or direction == -1)
  claim if (amounts.sum() - rounded.sum()) * direction > 0 {
    any at in 0..amounts.size { (amounts[at] - rounded[at]) * direction > 0 }
  }

  if amounts.size > 0 {
    some_amount_lags(amounts[..amounts.size - 1], rounded[..amounts.size - 1], direction)
  }
}
