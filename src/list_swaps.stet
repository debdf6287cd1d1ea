// Swaps the seller's list for the buyer's, one part at a time, ahead of the rules.
import ./amounts { Amount, amount_of, is_total, total, total_price, total_volume }
import ./causes { Cause, Dispute, ListSwap, Terms }
import ./loads { Entries, list_of }
import ./pricing { Kronor }
import ./rule_swaps { Order }
import ./scaling { Log }

part lemmas/list_swaps

// The log once this many of the lists' swaps have been made, or none if it isn't counted then. A
// defect may be larger than this log, which leaves it with no class or no payable length.
fn mixed_log(entries: Entries, swaps: Size) -> Log? {
  claim if swaps == 0 { result == entries.seller }
  claim if swaps == ListSwap.all.size { result == entries.buyer }

  buyer = entries.buyer else return if is_made(:only_seller, swaps) { none } else { entries.seller }
  seller = entries.seller else return if is_made(:only_buyer, swaps) { buyer } else { none }
  diameters = if is_made(:measured_diameter, swaps) { buyer } else { seller }
  defects = if is_made(:defects, swaps) { buyer } else { seller }
  Log {
    length: if is_made(:measured_length, swaps) { buyer.length } else { seller.length },
    top: diameters.top,
    butt: diameters.butt,
    defect_length: defects.defect_length,
    defect_diameter: defects.defect_diameter,
  }
}

fn is_made(swap: ListSwap, swaps: Size) -> Bool { Int(swap) < swaps }

// What one swap makes of the log as it stands.
spec fn after_swap(standing: Log?, entries: Entries, swap: ListSwap) -> Log? {
  if swap is :only_seller and entries.buyer is none { return none }
  if swap is :only_buyer and entries.seller is none { return entries.buyer }
  log = try standing
  buyer = try entries.buyer
  match swap {
    :only_seller | :only_buyer => log
    :measured_length => Log { ..log, length: buyer.length }
    :measured_diameter => Log { ..log, top: buyer.top, butt: buyer.butt }
    :defects => Log {
      ..log,
      defect_length: buyer.defect_length,
      defect_diameter: buyer.defect_diameter,
    }
  }
}

pub proof fn each_swap_does_only_its_own_part(entries: Entries) {
  claim every at, swap in ListSwap.all {
    mixed_log(entries, at + 1) == after_swap(mixed_log(entries, at), entries, swap)
  }
}

// The lists are swapped under the seller's rules. A log that isn't counted is worth nothing.
fn sellers_amount(entry: Log?, terms: Terms) -> Amount {
  log = entry else return Amount { volume: 0, price: 0 }
  amount_of(log, terms.seller, terms.prices)
}

// One log's part in this swap's cause.
pub spec fn share(entries: Entries, terms: Terms, swap: ListSwap) -> Amount {
  // What the lists agree on is never blamed.
  claim if not differ_in(entries, swap) { result.volume == 0 and result.price == 0 }

  sellers_amount(mixed_log(entries, Int(swap) + 1), terms)
    .minus(sellers_amount(mixed_log(entries, Int(swap)), terms))
}

spec fn differ_in(entries: Entries, swap: ListSwap) -> Bool {
  buyer = entries.buyer else return swap is :only_seller
  seller = entries.seller else return swap is :only_buyer
  match swap {
    :only_seller | :only_buyer => false
    :measured_length => seller.length != buyer.length
    :measured_diameter => seller.top != buyer.top or seller.butt != buyer.butt
    :defects =>
      seller.defect_length != buyer.defect_length or seller.defect_diameter != buyer.defect_diameter
  }
}

// One log's part in the five causes together.
pub fn share_of_lists(entries: Entries, terms: Terms) -> Kronor {
  claim result == ListSwap.all.sum(swap => share(entries, terms, swap).price)

  sellers_amount(entries.buyer, terms).price - sellers_amount(entries.seller, terms).price
}

spec fn is_mixed_total(amount: Amount, logs: [Entries], terms: Terms, swaps: Size) -> Bool {
  amount.volume == logs.sum(log => sellers_amount(mixed_log(log, swaps), terms).volume)
    and amount.price == logs.sum(log => sellers_amount(mixed_log(log, swaps), terms).price)
}

fn mixed_total(logs: [Entries], terms: Terms, swaps: Size) -> Amount {
  claim if succeeds { is_mixed_total(result, logs, terms, swaps) }

  proof uncounted_logs_add_nothing(logs, terms, swaps)
  total(logs.filter_map(log => mixed_log(log, swaps)), terms.seller, terms.prices)
}

// Explains the whole difference: the lists' part, if there are two lists, and then the rules'.
pub fn explain_lists_and_rules(
  logs: [Entries],
  has_two_lists: Bool,
  terms: Terms,
  order: Order,
) -> Dispute {
  proved require has_two_lists or loads.all_agree(logs)
  claim never panics
  claim if logs.size <= 20_000_000 { succeeds }
  claim if succeeds {
    is_total(result.seller, list_of(:seller, logs), terms.seller, terms.prices)
      and is_total(result.buyer, list_of(:buyer, logs), terms.buyer, terms.prices)
  }

  // The seller's list has no bearing on the rules' causes.
  claim if succeeds {
    result.rule_causes == rule_swaps.explain_rules(list_of(:buyer, logs), terms, order).rule_causes
  }

  claim if succeeds {
    result.list_causes.size == if has_two_lists { 5 } else { 0 }
  }

  claim if succeeds {
    every at, cause in result.list_causes {
      cause.swap == :list(ListSwap.all[at])
        and cause.change.volume == logs.sum(log => share(log, terms, ListSwap.all[at]).volume)
        and cause.change.price == logs.sum(log => share(log, terms, ListSwap.all[at]).price)
    }
  }

  by_rules = rule_swaps.explain_rules(list_of(:buyer, logs), terms, order)
  if not has_two_lists { return by_rules }

  seller = mixed_total(logs, terms, 0)
  var so_far = seller, list_causes = List<Cause>()
  for at, swap in ListSwap.all {
    invariant is_mixed_total(so_far, logs, terms, at)
    invariant list_causes.sum(cause => cause.change.price) == so_far.price - seller.price
    invariant list_causes.sum(cause => cause.change.volume) == so_far.volume - seller.volume

    swapped = mixed_total(logs, terms, at + 1)
    list_causes.push(Cause { swap: :list(swap), change: swapped.minus(so_far) })
    so_far = swapped
  }

  prove logs.filter_map(log => mixed_log(log, 0)) == list_of(:seller, logs)
  prove logs.filter_map(log => mixed_log(log, 5)) == list_of(:buyer, logs)
  proof uncounted_logs_add_nothing(logs, terms, 0)
  proof uncounted_logs_add_nothing(logs, terms, 5)
  Dispute(seller, by_rules.buyer, list_causes, by_rules.rule_causes)
}
