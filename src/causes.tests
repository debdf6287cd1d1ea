import ./samples { oak }
import ./scaling { Classes }

fn price_changes(dispute: Dispute) -> List<(Swap, Kronor)> {
  dispute.rule_causes.map(cause => (cause.swap, cause.change.price))
}

test "each cause is what one more swap changes" {
  // The buyer's bark drops the log below 300 mm, where the rate halves. The volumes along the way
  // are 0.3544, 0.3378, 0.3227, 0.3073 and 0.2463 m³.
  dispute = explain([oak], samples.terms(), measuring_order)
  expect dispute.seller == Amount { volume: 0.3544, price: 708.80 }
  expect dispute.buyer == Amount { volume: 0.2463, price: 246.30 }
  expect price_changes(dispute) == [
    (:rule(:bark), -371.00),
    (:rule(:classes), -15.10),
    (:rule(:length), -15.40),
    (:rule(:shape), -61.00),
  ]
}

test "another order moves money between the causes" {
  dispute = explain([oak], samples.terms(), [:shape, :length, :classes, :bark])
  expect dispute.buyer.price == 246.30
  expect price_changes(dispute) == [
    (:rule(:shape), -95.00),
    (:rule(:length), -29.40),
    (:rule(:classes), -19.00),
    (:rule(:bark), -319.10),
  ]
}

test "the only rule that differs gets all the blame" (logs: List<Log>, rule: Rule) {
  terms = Terms { ..samples.terms(), buyer: samples.terms().mixed([rule]) }
  dispute = explain(logs, terms, measuring_order)
  for cause in dispute.rule_causes {
    expect cause.change.price
      == if cause.swap == :rule(rule) { dispute.buyer.price - dispute.seller.price } else { 0 }
  }
}

test "a load's causes are the sums of its logs' causes" (
  logs: List<Log>,
  seller: Rules,
  buyer: Rules,
) {
  terms = Terms { seller, buyer, prices: samples.prices() }
  for at, cause in explain(logs, terms, measuring_order).rule_causes {
    expect cause.change.price
      == logs.sum(log => explain([log], terms, measuring_order).rule_causes[at].change.price)
  }
}

test "the same classes aren't blamed when they're written at greater length" (logs: List<Log>) {
  var terms = samples.terms()
  terms.seller.classes = Classes { ..terms.buyer.classes, limits: [180, 200, 220, 240] }
  expect explain(logs + [oak], terms, measuring_order).rule_causes[1]
    == Cause { swap: :rule(:classes), change: Amount { volume: 0, price: 0 } }
}

fn list_changes(seller: Log?, buyer: Log?) -> List<Kronor> {
  dispute = explain_load([Entries { seller, buyer }], true, samples.terms(), measuring_order)
  dispute.list_causes.map(cause => cause.change.price)
}

test "a log that one list lacks is valued by the seller's rules" {
  expect list_changes(oak, none) == [-708.80, 0, 0, 0, 0]
  expect list_changes(none, oak) == [0, 708.80, 0, 0, 0]
}

test "the only figure that differs gets all of the lists' blame" {
  expect list_changes(oak, oak) == [0, 0, 0, 0, 0]
  expect list_changes(oak, Log { ..oak, length: 424 }) == [0, 0, -16.80, 0, 0]
  expect list_changes(oak, Log { ..oak, top: 100 }) == [0, 0, 0, -708.80, 0]
  expect list_changes(oak, Log { ..oak, defect_length: 4 }) == [0, 0, 0, 0, -16.80]
  expect list_changes(oak, Log { ..oak, defect_diameter: 217 }) == [0, 0, 0, 0, -708.80]
}

test "a log is worth nothing while its defect is larger than it is" {
  long = Log { ..oak, length: 928, defect_length: 500 }
  expect list_changes(long, oak) == [0, 0, -708.80, 0, 708.80]

  // Its bark is 12 mm thicker than the oak's, so as much is left of both.
  thick = Log { ..oak, top: 717, butt: 765, defect_diameter: 388 }
  expect list_changes(thick, oak) == [0, 0, 0, -708.80, 708.80]
}

fn priced(price: Kronor) -> Amount { Amount { volume: 0, price } }

// The prices and causes in whole kronor, from the top of the sheet's table down.
fn rounded(seller: Kronor, by_lists: [Kronor], by_rules: [Kronor]) -> List<Kronor> {
  exact = Dispute {
    seller: priced(seller),
    buyer: priced(seller + by_lists.sum() + by_rules.sum()),
    list_causes: List.filled_by(by_lists.size, at => Cause {
      swap: :list(ListSwap.all[at]),
      change: priced(by_lists[at]),
    }),
    rule_causes: List.filled_by(by_rules.size, at => Cause {
      swap: :rule(Rule.all[at]),
      change: priced(by_rules[at]),
    }),
  }

  whole = exact.in_whole_kronor()
  [whole.seller.price] + whole.causes().map(cause => cause.change.price) + [whole.buyer.price]
}

test "in whole kronor, the causes lead from one rounded price to the other" {
  expect rounded(708.80, [], [-371.00, -15.10, -15.40, -61.00]) == [709, -371, -15, -16, -61, 246]
  expect rounded(100.49, [], [0, 0, 0.01, 0]) == [100, 0, 0, 1, 0, 101]
  expect rounded(100.50, [], [0, 0, 0.99, 0]) == [101, 0, 0, 0, 0, 101]
}

test "in whole kronor, the seller's list doesn't alter the rules' causes" {
  by_rules: List<Kronor> = [-10.40, -10.30, 0, 0]
  expect rounded(100, [], by_rules) == [100, -11, -10, 0, 0, 79]
  expect rounded(88.80, [0, 5.60, 5.60, 0, 0], by_rules) == [89, 0, 5, 6, 0, 0, -11, -10, 0, 0, 79]

  // The nearest kronor would add up here, but bark would then be -10.
  expect rounded(89.30, [0, 5.40, 5.30, 0, 0], by_rules) == [89, 0, 6, 5, 0, 0, -11, -10, 0, 0, 79]
}
