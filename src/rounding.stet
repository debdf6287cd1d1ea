// Rounds money to whole kronor.
import ./pricing { Kronor }

part lemmas/rounding

pub spec fn is_whole(amount: Kronor) -> Bool { amount.units % 100 == 0 }

// Whether this is a whole number of kronor, and less than a krona from the exact amount.
pub spec fn is_near(rounded: Kronor, exact: Kronor) -> Bool {
  is_whole(rounded) and -1 < rounded - exact < 1
}

// Whether this is the whole number of kronor nearest to the amount, with halves away from zero.
pub spec fn is_nearest(rounded: Kronor, exact: Kronor) -> Bool {
  is_whole(rounded)
    and if exact >= 0 { -0.50 < rounded - exact <= 0.50 } else { -0.50 <= rounded - exact < 0.50 }
}

pub fn nearest(amount: Kronor) -> Kronor {
  claim never panics
  claim is_nearest(result, amount)

  Kronor(amount.to_int(:half_up))
}

// Rounds each amount to the nearest krona. If those don't add up to the total, as few as possible
// go to the krona on their other side: the ones that were closest to it, and of equals the first.
pub fn adding_up_to(total: Kronor, amounts: [Kronor]) -> List<Kronor> {
  proved require is_near(total, amounts.sum())
  claim terminates
  claim result.size == amounts.size and result.sum() == total
  claim every at, amount in amounts { is_near(result[at], amount) }
  claim if amounts.map(amount => nearest(amount)).sum() == total {
    result == amounts.map(amount => nearest(amount))
  }

  var rounded = amounts.map(amount => nearest(amount))
  while rounded.sum() != total {
    invariant rounded.size == amounts.size and is_whole(rounded.sum())

    // While the sum is a krona or more from the total, some amount was rounded the other way. That
    // one can cross over and still be within a krona.
    invariant every at, amount in amounts { is_near(rounded[at], amount) }
    decreases (total.units - rounded.sum().units).abs()

    direction = if rounded.sum() < total { 1 } else { -1 }
    lags = List.filled_by(amounts.size, at => (amounts[at] - rounded[at]) * direction)
    furthest = lags.find_max_by(lag => lag) else panic("no amounts add up to a total of zero")
    prove lags[furthest] > 0 by { some_amount_lags(amounts, rounded, direction) }
    rounded[furthest] += Kronor(direction)
  }

  rounded
}
