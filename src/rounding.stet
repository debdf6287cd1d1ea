// Rounds money to whole kronor: one amount, several that have to add up, or a whole dispute.
import ./amounts { Amount }
import ./causes { Cause, Dispute, Terms }
import ./list_swaps
import ./loads { Entries, list_of }
import ./pricing { Kronor }
import ./rule_swaps { Order }

part lemmas/rounding

pub spec fn is_whole(amount: Kronor) -> Bool { amount.units % 100 == 0 }

// Whether this is a whole number of kronor, and less than a krona from the exact amount.
spec fn is_near(rounded: Kronor, exact: Kronor) -> Bool {
  is_whole(rounded) and -1 < rounded - exact < 1
}

// Whether this is the whole number of kronor nearest to the amount, with halves away from zero.
pub spec fn is_nearest(rounded: Kronor, exact: Kronor) -> Bool {
  is_whole(rounded)
    and if exact >= 0 { -0.50 < rounded - exact <= 0.50 } else { -0.50 <= rounded - exact < 0.50 }
}

// A number of kronor, which is printed with no decimals.
pub type WholeKronor = Decimal(0)

pub fn nearest_whole(amount: Kronor) -> WholeKronor { WholeKronor(amount.to_int(:half_up)) }

// The same amount as `nearest_whole`, for adding to other money.
fn nearest(amount: Kronor) -> Kronor {
  claim never panics
  claim is_nearest(result, amount)

  Kronor(nearest_whole(amount).units)
}

// Rounds each amount to the nearest krona. If those don't add up to the total, as few as possible
// go to the krona on their other side: the ones that were closest to it, and of equals the first.
fn adding_up_to(total: Kronor, amounts: [Kronor]) -> List<Kronor> {
  proved require is_near(total, amounts.sum())
  claim terminates
  claim result.size == amounts.size and result.sum() == total
  claim every at, amount in amounts { is_near(result[at], amount) }
  claim if amounts.map(amount => nearest(amount)).sum() == total {
    result == amounts.map(amount => nearest(amount))
  }

  var rounded = amounts.map(amount => nearest(amount))
  while rounded.sum() != total {
    invariant rounded.size == amounts.size and is_whole(rounded.sum())

    // While the sum is a krona or more from the total, some amount was rounded the other way. That
    // one can cross over and still be within a krona.
    invariant every at, amount in amounts { is_near(rounded[at], amount) }
    decreases (total.units - rounded.sum().units).abs()

    direction = if rounded.sum() < total { 1 } else { -1 }
    lags = List.filled_by(amounts.size, at => (amounts[at] - rounded[at]) * direction)
    furthest = lags.find_max_by(lag => lag) else panic("no amounts add up to a total of zero")
    prove lags[furthest] > 0 by { some_amount_lags(amounts, rounded, direction) }
    rounded[furthest] += Kronor(direction)
  }

  rounded
}

// The price of the buyer's list by the seller's rules, where the lists' causes meet the rules'.
fn price_between(dispute: Dispute) -> Kronor {
  dispute.buyer.price - dispute.rule_causes.sum(cause => cause.change.price)
}

pub spec fn has_no_ore(dispute: Dispute) -> Bool {
  is_whole(dispute.seller.price)
    and is_whole(dispute.buyer.price)
    and (dispute.list_causes + dispute.rule_causes).all(cause => is_whole(cause.change.price))
}

// The dispute with its money in whole kronor. It's still a Dispute, so its causes still add up.
pub fn in_whole_kronor(exact: Dispute) -> Dispute {
  claim has_no_ore(result)
  claim is_nearest(result.seller.price, exact.seller.price)
    and result.seller.volume == exact.seller.volume
  claim is_nearest(result.buyer.price, exact.buyer.price)
    and result.buyer.volume == exact.buyer.volume
  claim is_near(result.buyer.price - result.seller.price, exact.buyer.price - exact.seller.price)
  claim are_rounded_from(result.causes(), exact.causes())

  // Each group is rounded by itself, so that the seller's list has no bearing on the rules' causes.
  claim result.list_causes == causes_adding_up_to(
    nearest(price_between(exact)) - nearest(exact.seller.price),
    exact.list_causes,
  )
  claim result.rule_causes == causes_adding_up_to(
    nearest(exact.buyer.price) - nearest(price_between(exact)),
    exact.rule_causes,
  )

  seller = Amount { ..exact.seller, price: nearest(exact.seller.price) }
  buyer = Amount { ..exact.buyer, price: nearest(exact.buyer.price) }
  between = nearest(price_between(exact))
  list_causes = causes_adding_up_to(between - seller.price, exact.list_causes)
  rule_causes = causes_adding_up_to(buyer.price - between, exact.rule_causes)
  Dispute(seller, buyer, list_causes, rule_causes)
}

// Rounds one group of causes, which are at their nearest kronor if those add up to the total.
fn causes_adding_up_to(total: Kronor, exact: [Cause]) -> List<Cause> {
  proved require is_near(total, exact.sum(cause => cause.change.price))
  claim are_rounded_from(result, exact)
  claim result.sum(cause => cause.change.price) == total
  claim result.sum(cause => cause.change.volume) == exact.sum(cause => cause.change.volume)
  claim result.map(cause => cause.change.price)
    == adding_up_to(total, exact.map(cause => cause.change.price))

  prices = adding_up_to(total, exact.map(cause => cause.change.price))
  var rounded = copy exact
  for at, price in prices { rounded[at].change.price = price }
  rounded
}

spec fn are_rounded_from(rounded: [Cause], exact: [Cause]) -> Bool {
  rounded.size == exact.size and every at, cause in rounded {
    cause.swap == exact[at].swap and is_rounding_of(cause.change, exact[at].change)
  }
}

// What caused no money is still blamed for none, and no cause changes sides.
spec fn is_rounding_of(rounded: Amount, exact: Amount) -> Bool {
  rounded.volume == exact.volume
    and is_near(rounded.price, exact.price)
    and (exact.price > 0 or rounded.price <= 0)
    and (exact.price < 0 or rounded.price >= 0)
}

pub proof fn rounded_rule_causes_ignore_the_sellers_list(
  logs: [Entries],
  terms: Terms,
  order: Order,
) {
  require logs.size <= 20_000_000
  claim in_whole_kronor(list_swaps.explain_lists_and_rules(logs, true, terms, order)).rule_causes
    == in_whole_kronor(rule_swaps.explain_rules(list_of(:buyer, logs), terms, order)).rule_causes
}
