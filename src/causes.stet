// Explains the difference between two prices, by swapping the seller's rules for the buyer's one at
// a time.
import ./pricing { CubicMetres, Kronor, PriceList }
import ./scaling { Log, Rules }

pub data Terms { seller: Rules, buyer: Rules, prices: PriceList }
  where prices.covers(seller) and prices.covers(buyer)

pub table Rule | title: Str {
  bark         | "Bark deduction"
  classes      | "Diameter classes"
  length       | "Length rounding"
  shape        | "Shape"
}

// An order in which to swap the rules. It has each of them once.
pub type Order = List<Rule> where is_order(it)

fn is_order(rules: [Rule]) -> Bool {
  rules.size == 4
    and rules.has(:bark)
    and rules.has(:classes)
    and rules.has(:length)
    and rules.has(:shape)
}

pub const measuring_order: Order = [:bark, :classes, :length, :shape]

// Reads names with commas between them, such as "shape,length,classes,bark".
pub fn read_order(names: Str) -> Order? {
  claim if result is some(order) {
    order.size == names.parts(',').size
      and every at, name in names.parts(',') { order[at].name == name.trim() }
  }

  var rules = List<Rule>()
  for name in names.split(',') { rules.push(try Rule.from_name(name.trim())) }
  if is_order(rules) { rules } else { none }
}

pub data Amount { volume: CubicMetres, price: Kronor }

// How the volume and the price changed when this rule was swapped.
pub data Cause { rule: Rule, change: Amount }

pub type Dispute {
  pub readonly seller: Amount,
  pub readonly buyer: Amount,
  pub readonly causes: List<Cause>,
}
  // The causes add up exactly to the difference.
  claim @causes.sum(cause => cause.change.price) == @buyer.price - @seller.price
  claim @causes.sum(cause => cause.change.volume) == @buyer.volume - @seller.volume

// The logs' total doesn't fit in a number.
pub data TooLarge {}

pub fn Amount.minus(self, other: Amount) -> Amount {
  Amount { volume: @volume - other.volume, price: @price - other.price }
}

fn amount_of(log: Log, rules: Rules, prices: PriceList) -> Amount {
  require prices.covers(rules)
  claim result.volume == pricing.value(log, rules, prices).volume
  claim result.price == pricing.value(log, rules, prices).price

  valuation = pricing.value(log, rules, prices)
  Amount { volume: valuation.volume, price: valuation.price }
}

fn total(logs: [Log], rules: Rules, prices: PriceList) -> Amount {
  require prices.covers(rules)
  claim if succeeds { is_total(result, logs, rules, prices) }
  claim if succeeds { result.volume >= 0 and result.price >= 0 }
  claim if logs.size <= 20_000_000 { succeeds }

  var sum = Amount { volume: 0, price: 0 }
  for at, log in logs {
    invariant sum.volume.units <= at * 40_000_000 and sum.price.units <= at * 400_000_000_000

    amount = amount_of(log, rules, prices)
    sum.volume = sum.volume.checked_add(amount.volume) else fail TooLarge {}
    sum.price = sum.price.checked_add(amount.price) else fail TooLarge {}
  }

  sum
}

spec fn total_volume(logs: [Log], rules: Rules, prices: PriceList) -> CubicMetres {
  logs.sum(log => amount_of(log, rules, prices).volume)
}

spec fn total_price(logs: [Log], rules: Rules, prices: PriceList) -> Kronor {
  logs.sum(log => amount_of(log, rules, prices).price)
}

spec fn is_total(amount: Amount, logs: [Log], rules: Rules, prices: PriceList) -> Bool {
  amount.volume == total_volume(logs, rules, prices)
    and amount.price == total_price(logs, rules, prices)
}

// The buyer's version of each swapped rule, and the seller's of the others.
fn Terms.mixed(self, swapped: [Rule]) -> Rules {
  claim @prices.covers(result)
  claim every rule: Rule {
    have_same(result, if swapped.has(rule) { @buyer } else { @seller }, rule)
  }

  Rules {
    bark: if swapped.has(:bark) { @buyer.bark } else { @seller.bark },
    classes: if swapped.has(:classes) { @buyer.classes } else { @seller.classes },
    lengths: if swapped.has(:length) { @buyer.lengths } else { @seller.lengths },
    shape: if swapped.has(:shape) { @buyer.shape } else { @seller.shape },
  }
}

spec fn have_same(rules: Rules, other: Rules, rule: Rule) -> Bool {
  match rule {
    :bark => rules.bark == other.bark
    :classes => rules.classes == other.classes
    :length => rules.lengths == other.lengths
    :shape => rules.shape == other.shape
  }
}

// Whether this is how the logs' total changes when the rules `from` give way to the rules `to`.
spec fn is_change(change: Amount, logs: [Log], from: Rules, to: Rules, prices: PriceList) -> Bool {
  change.volume == total_volume(logs, to, prices) - total_volume(logs, from, prices)
    and change.price == total_price(logs, to, prices) - total_price(logs, from, prices)
}

// One log's part in the cause at this position of the order.
pub spec fn share(log: Log, terms: Terms, order: Order, at: Int) -> Kronor {
  require 0 <= at < order.size

  amount_of(log, terms.mixed(order[..at + 1]), terms.prices).price
    - amount_of(log, terms.mixed(order[..at]), terms.prices).price
}

pub fn explain(logs: [Log], terms: Terms, order: Order) -> Dispute {
  claim never panics
  claim if logs.size <= 20_000_000 { succeeds }
  claim if succeeds {
    is_total(result.seller, logs, terms.seller, terms.prices)
      and is_total(result.buyer, logs, terms.buyer, terms.prices)
  }

  claim if succeeds {
    every cause in result.causes {
      if have_same(terms.seller, terms.buyer, cause.rule) {
        cause.change.price == 0 and cause.change.volume == 0
      }
    }
  }

  // Each rule is listed once, in the order that was asked for.
  claim if succeeds { result.causes.map(cause => cause.rule) == order }
  claim if succeeds {
    every rule: Rule { result.causes.count(cause => cause.rule == rule) == 1 }
  }

  // A cause is what its own swap changes, once the rules above it have been swapped.
  claim if succeeds {
    every at, cause in result.causes {
      is_change(
        cause.change,
        logs,
        terms.mixed(order[..at]),
        terms.mixed(order[..at + 1]),
        terms.prices,
      )
    }
  }

  // --csv prints each log's share, so its columns add up to the sheet's causes.
  claim if succeeds {
    every at, cause in result.causes {
      cause.change.price == logs.sum(log => share(log, terms, order, at))
    }
  }

  seller = total(logs, terms.seller, terms.prices)
  var so_far = seller, causes = List<Cause>()
  for at, rule in order {
    invariant is_total(so_far, logs, terms.mixed(order[..at]), terms.prices)

    swapped = total(logs, terms.mixed(order[..at + 1]), terms.prices)
    causes.push(Cause { rule, change: swapped.minus(so_far) })
    so_far = swapped
  }

  Dispute { seller, buyer: so_far, causes }
}
