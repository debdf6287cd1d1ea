// Explains the difference between two prices, by swapping the seller's list and rules for the
// buyer's, one part at a time.
import ./amounts { Amount, amount_of, is_total, total, total_price, total_volume }
import ./pricing { Kronor, PriceList }
import ./scaling { Log, Rules }

pub data Terms { seller: Rules, buyer: Rules, prices: PriceList }
  where prices.covers(seller) and prices.covers(buyer)

// The ways in which the two lists can differ. They're swapped before the rules, in this order.
pub table ListSwap  | title: Str {
  only_seller       | "Logs only the seller lists"
  only_buyer        | "Logs only the buyer lists"
  measured_length   | "Measured lengths"
  measured_diameter | "Measured diameters"
  defects           | "Defects"
}

pub table Rule | title: Str {
  bark         | "Bark deduction"
  classes      | "Diameter classes"
  length       | "Length rounding"
  shape        | "Shape"
}

// An order in which to swap the rules. It has each of them once.
pub type Order = List<Rule> where is_order(it)

fn is_order(rules: [Rule]) -> Bool {
  rules.size == 4
    and rules.has(:bark)
    and rules.has(:classes)
    and rules.has(:length)
    and rules.has(:shape)
}

pub const measuring_order: Order = [:bark, :classes, :length, :shape]

// Reads names with commas between them, such as "shape,length,classes,bark".
pub fn read_order(names: Str) -> Order? {
  claim if result is some(order) {
    order.size == names.parts(',').size
      and every at, name in names.parts(',') { order[at].name == name.trim() }
  }

  var rules = List<Rule>()
  for name in names.split(',') { rules.push(try Rule.from_name(name.trim())) }
  if is_order(rules) { rules } else { none }
}

// One step from the seller's price toward the buyer's.
pub type Swap = list(ListSwap) | rule(Rule)

pub fn Swap.title(self) -> Str {
  match self {
    :list(swap) => swap.title
    :rule(rule) => rule.title
  }
}

// How the volume and the price changed when this swap was made.
pub data Cause { swap: Swap, change: Amount }

pub type Dispute {
  pub readonly seller: Amount,
  pub readonly buyer: Amount,
  pub readonly list_causes: List<Cause> = [],  // Empty without a list from the seller.
  pub readonly rule_causes: List<Cause>,
}
  // The causes add up exactly to the difference.
  claim @list_causes.sum(cause => cause.change.price)
      + @rule_causes.sum(cause => cause.change.price)
    == @buyer.price - @seller.price
  claim @list_causes.sum(cause => cause.change.volume)
      + @rule_causes.sum(cause => cause.change.volume)
    == @buyer.volume - @seller.volume

  // No price is negative, including the one between the lists' swaps and the rules'.
  claim @seller.price >= 0 and @buyer.price >= 0
  claim @buyer.price - @rule_causes.sum(cause => cause.change.price) >= 0

// Whoever makes a dispute has to prove that its causes add up.
pub fn Dispute.new(
  seller: Amount,
  buyer: Amount,
  take list_causes: List<Cause>,
  take rule_causes: List<Cause>,
) -> Dispute {
  proved require list_causes.sum(cause => cause.change.price)
      + rule_causes.sum(cause => cause.change.price)
    == buyer.price - seller.price
  proved require list_causes.sum(cause => cause.change.volume)
      + rule_causes.sum(cause => cause.change.volume)
    == buyer.volume - seller.volume
  proved require seller.price >= 0 and buyer.price >= 0
  proved require buyer.price - rule_causes.sum(cause => cause.change.price) >= 0

  Dispute { seller, buyer, list_causes, rule_causes }
}

// All the causes, in the order of their swaps.
pub fn Dispute.causes(self) -> List<Cause> {
  claim result == @list_causes + @rule_causes
  claim result.sum(cause => cause.change.price) == @buyer.price - @seller.price
  claim result.sum(cause => cause.change.volume) == @buyer.volume - @seller.volume

  @list_causes + @rule_causes
}

// The buyer's version of each swapped rule, and the seller's of the others.
fn Terms.mixed(self, swapped: [Rule]) -> Rules {
  claim @prices.covers(result)
  claim every rule: Rule {
    have_same(result, if swapped.has(rule) { @buyer } else { @seller }, rule)
  }

  Rules {
    bark: if swapped.has(:bark) { @buyer.bark } else { @seller.bark },
    classes: if swapped.has(:classes) { @buyer.classes } else { @seller.classes },
    lengths: if swapped.has(:length) { @buyer.lengths } else { @seller.lengths },
    shape: if swapped.has(:shape) { @buyer.shape } else { @seller.shape },
  }
}

spec fn have_same(rules: Rules, other: Rules, rule: Rule) -> Bool {
  match rule {
    :bark => rules.bark == other.bark
    :classes => rules.classes == other.classes
    :length => rules.lengths == other.lengths
    :shape => rules.shape == other.shape
  }
}

// Whether this is how the logs' total changes when the rules `from` give way to the rules `to`.
spec fn is_change(change: Amount, logs: [Log], from: Rules, to: Rules, prices: PriceList) -> Bool {
  change.volume == total_volume(logs, to, prices) - total_volume(logs, from, prices)
    and change.price == total_price(logs, to, prices) - total_price(logs, from, prices)
}

// One log's part in the cause at this position of the order.
pub spec fn share(log: Log, terms: Terms, order: Order, at: Int) -> Kronor {
  require 0 <= at < order.size

  amount_of(log, terms.mixed(order[..at + 1]), terms.prices).price
    - amount_of(log, terms.mixed(order[..at]), terms.prices).price
}

// Explains what the rules make of one list.
pub fn explain(logs: [Log], terms: Terms, order: Order) -> Dispute {
  claim never panics
  claim if logs.size <= 20_000_000 { succeeds }
  claim if succeeds {
    is_total(result.seller, logs, terms.seller, terms.prices)
      and is_total(result.buyer, logs, terms.buyer, terms.prices)
  }

  claim if succeeds {
    every cause in result.rule_causes {
      if cause.swap is :rule(rule) and have_same(terms.seller, terms.buyer, rule) {
        cause.change.price == 0 and cause.change.volume == 0
      }
    }
  }

  claim if succeeds { result.list_causes.is_empty() }

  // Each rule is listed once, in the order that was asked for.
  claim if succeeds {
    result.rule_causes.map(cause => cause.swap) == order.map(rule => Swap.rule(rule))
  }

  claim if succeeds {
    every rule: Rule {
      result.rule_causes.count(cause => cause.swap == :rule(rule)) == 1
    }
  }

  // A cause is what its own swap changes, once the rules above it have been swapped.
  claim if succeeds {
    every at, cause in result.rule_causes {
      is_change(
        cause.change,
        logs,
        terms.mixed(order[..at]),
        terms.mixed(order[..at + 1]),
        terms.prices,
      )
    }
  }

  // --csv prints each log's share, so its columns add up to the sheet's causes.
  claim if succeeds {
    every at, cause in result.rule_causes {
      cause.change.price == logs.sum(log => share(log, terms, order, at))
    }
  }

  seller = total(logs, terms.seller, terms.prices)
  var so_far = seller, causes = List<Cause>()
  for at, rule in order {
    invariant is_total(so_far, logs, terms.mixed(order[..at]), terms.prices)

    swapped = total(logs, terms.mixed(order[..at + 1]), terms.prices)
    causes.push(Cause { swap: :rule(rule), change: swapped.minus(so_far) })
    so_far = swapped
  }

  Dispute { seller, buyer: so_far, rule_causes: causes }
}
