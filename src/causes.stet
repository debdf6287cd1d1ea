// A dispute: two prices, and the causes that lead from one to the other. list_swaps.stet and
// rule_swaps.stet work the causes out.
import ./amounts { Amount }
import ./pricing { PriceList }
import ./scaling { Rules }

pub data Terms { seller: Rules, buyer: Rules, prices: PriceList }
  where prices.covers(seller) and prices.covers(buyer)

// The ways in which the two lists can differ. They're swapped before the rules, in this order.
pub table ListSwap  | title: Str {
  only_seller       | "Logs only the seller lists"
  only_buyer        | "Logs only the buyer lists"
  measured_length   | "Measured lengths"
  measured_diameter | "Measured diameters"
  defects           | "Defects"
}

pub table Rule | title: Str {
  bark         | "Bark deduction"
  classes      | "Diameter classes"
  length       | "Length rounding"
  shape        | "Shape"
}

// One step from the seller's price toward the buyer's.
pub type Swap = list(ListSwap) | rule(Rule)

pub fn Swap.title(self) -> Str {
  match self {
    :list(swap) => swap.title
    :rule(rule) => rule.title
  }
}

// How the volume and the price changed when this swap was made.
pub data Cause { swap: Swap, change: Amount }

pub type Dispute {
  pub readonly seller: Amount,
  pub readonly buyer: Amount,
  pub readonly list_causes: List<Cause>,  // Empty without a list from the seller.
  pub readonly rule_causes: List<Cause>,
}
  // The causes add up exactly to the difference.
  claim @list_causes.sum(cause => cause.change.price)
      + @rule_causes.sum(cause => cause.change.price)
    == @buyer.price - @seller.price
  claim @list_causes.sum(cause => cause.change.volume)
      + @rule_causes.sum(cause => cause.change.volume)
    == @buyer.volume - @seller.volume

  // No price is negative, including the one between the lists' swaps and the rules'.
  claim @seller.price >= 0 and @buyer.price >= 0
  claim @buyer.price - @rule_causes.sum(cause => cause.change.price) >= 0

// Whoever makes a dispute has to prove that its causes add up.
pub fn Dispute.new(
  seller: Amount,
  buyer: Amount,
  take list_causes: List<Cause>,
  take rule_causes: List<Cause>,
) -> Dispute {
  proved require list_causes.sum(cause => cause.change.price)
      + rule_causes.sum(cause => cause.change.price)
    == buyer.price - seller.price
  proved require list_causes.sum(cause => cause.change.volume)
      + rule_causes.sum(cause => cause.change.volume)
    == buyer.volume - seller.volume
  proved require seller.price >= 0 and buyer.price >= 0
  proved require buyer.price - rule_causes.sum(cause => cause.change.price) >= 0

  Dispute { seller, buyer, list_causes, rule_causes }
}

// All the causes, in the order of their swaps.
pub fn Dispute.causes(self) -> List<Cause> {
  claim result == @list_causes + @rule_causes
  claim result.sum(cause => cause.change.price) == @buyer.price - @seller.price
  claim result.sum(cause => cause.change.volume) == @buyer.volume - @seller.volume

  @list_causes + @rule_causes
}
