// Swaps the seller's rules for the buyer's, one at a time, on one list of logs.
import ./amounts { Amount, amount_of, is_total, total, total_price, total_volume }
import ./causes { Cause, Dispute, Rule, Swap, Terms }
import ./pricing { Kronor, PriceList }
import ./scaling { Log, Rules }

// An order in which to swap the rules. It has each of them once.
pub type Order = List<Rule> where is_order(it)

fn is_order(rules: [Rule]) -> Bool {
  rules.size == 4
    and rules.has(:bark)
    and rules.has(:classes)
    and rules.has(:length)
    and rules.has(:shape)
}

pub const measuring_order: Order = [:bark, :classes, :length, :shape]

// Reads names with commas between them, such as "shape,length,classes,bark".
pub fn read_order(names: Str) -> Order? {
  claim if result is some(order) {
    order.size == names.parts(',').size
      and every at, name in names.parts(',') { order[at].name == name.trim() }
  }

  var rules = List<Rule>()
  for name in names.split(',') { rules.push(try Rule.from_name(name.trim())) }
  if is_order(rules) { rules } else { none }
}

// The buyer's version of each swapped rule, and the seller's of the others.
fn mixed_rules(terms: Terms, swapped: [Rule]) -> Rules {
  claim terms.prices.covers(result)
  claim every rule: Rule {
    have_same(result, if swapped.has(rule) { terms.buyer } else { terms.seller }, rule)
  }

  Rules {
    bark: if swapped.has(:bark) { terms.buyer.bark } else { terms.seller.bark },
    classes: if swapped.has(:classes) { terms.buyer.classes } else { terms.seller.classes },
    lengths: if swapped.has(:length) { terms.buyer.lengths } else { terms.seller.lengths },
    shape: if swapped.has(:shape) { terms.buyer.shape } else { terms.seller.shape },
  }
}

spec fn have_same(rules: Rules, other: Rules, rule: Rule) -> Bool {
  match rule {
    :bark => rules.bark == other.bark
    :classes => rules.classes == other.classes
    :length => rules.lengths == other.lengths
    :shape => rules.shape == other.shape
  }
}

// Whether this is how the logs' total changes when the rules `from` give way to the rules `to`.
spec fn is_change(change: Amount, logs: [Log], from: Rules, to: Rules, prices: PriceList) -> Bool {
  change.volume == total_volume(logs, to, prices) - total_volume(logs, from, prices)
    and change.price == total_price(logs, to, prices) - total_price(logs, from, prices)
}

// One log's part in the cause at this position of the order.
pub spec fn share(log: Log, terms: Terms, order: Order, at: Int) -> Kronor {
  require 0 <= at < order.size

  amount_of(log, mixed_rules(terms, order[..at + 1]), terms.prices).price
    - amount_of(log, mixed_rules(terms, order[..at]), terms.prices).price
}

// Explains what the rules make of one list.
pub fn explain_rules(logs: [Log], terms: Terms, order: Order) -> Dispute {
  claim never panics
  claim if logs.size <= 20_000_000 { succeeds }
  claim if succeeds {
    is_total(result.seller, logs, terms.seller, terms.prices)
      and is_total(result.buyer, logs, terms.buyer, terms.prices)
  }

  claim if succeeds {
    every cause in result.rule_causes {
      if cause.swap is :rule(rule) and have_same(terms.seller, terms.buyer, rule) {
        cause.change.price == 0 and cause.change.volume == 0
      }
    }
  }

  claim if succeeds { result.list_causes.is_empty() }

  // Each rule is listed once, in the order that was asked for.
  claim if succeeds {
    result.rule_causes.map(cause => cause.swap) == order.map(rule => Swap.rule(rule))
  }

  claim if succeeds {
    every rule: Rule {
      result.rule_causes.count(cause => cause.swap == :rule(rule)) == 1
    }
  }

  // A cause is what its own swap changes, once the rules above it have been swapped.
  claim if succeeds {
    every at, cause in result.rule_causes {
      is_change(
        cause.change,
        logs,
        mixed_rules(terms, order[..at]),
        mixed_rules(terms, order[..at + 1]),
        terms.prices,
      )
    }
  }

  // --csv prints each log's share, so its columns add up to the sheet's causes.
  claim if succeeds {
    every at, cause in result.rule_causes {
      cause.change.price == logs.sum(log => share(log, terms, order, at))
    }
  }

  seller = total(logs, terms.seller, terms.prices)
  var so_far = seller, rule_causes = List<Cause>()
  for at, rule in order {
    invariant is_total(so_far, logs, mixed_rules(terms, order[..at]), terms.prices)

    swapped = total(logs, mixed_rules(terms, order[..at + 1]), terms.prices)
    rule_causes.push(Cause { swap: :rule(rule), change: swapped.minus(so_far) })
    so_far = swapped
  }

  Dispute(seller, so_far, [], rule_causes)
}
