import ./samples { oak }
import ./scaling { Classes }

fn price_changes(dispute: Dispute) -> List<(Swap, Kronor)> {
  dispute.rule_causes.map(cause => (cause.swap, cause.change.price))
}

test "each cause is what one more swap changes" {
  // The buyer's bark drops the log below 300 mm, where the rate halves. The volumes along the way
  // are 0.3544, 0.3378, 0.3227, 0.3073 and 0.2463 m³.
  dispute = explain_rules([oak], samples.terms(), measuring_order)
  expect dispute.seller == Amount { volume: 0.3544, price: 708.80 }
  expect dispute.buyer == Amount { volume: 0.2463, price: 246.30 }
  expect price_changes(dispute) == [
    (:rule(:bark), -371.00),
    (:rule(:classes), -15.10),
    (:rule(:length), -15.40),
    (:rule(:shape), -61.00),
  ]
}

test "another order moves money between the causes" {
  dispute = explain_rules([oak], samples.terms(), [:shape, :length, :classes, :bark])
  expect dispute.buyer.price == 246.30
  expect price_changes(dispute) == [
    (:rule(:shape), -95.00),
    (:rule(:length), -29.40),
    (:rule(:classes), -19.00),
    (:rule(:bark), -319.10),
  ]
}

test "the only rule that differs gets all the blame" (logs: List<Log>, rule: Rule) {
  terms = Terms { ..samples.terms(), buyer: mixed_rules(samples.terms(), [rule]) }
  dispute = explain_rules(logs, terms, measuring_order)
  for cause in dispute.rule_causes {
    expect cause.change.price
      == if cause.swap == :rule(rule) { dispute.buyer.price - dispute.seller.price } else { 0 }
  }
}

test "a load's causes are the sums of its logs' causes" (
  logs: List<Log>,
  seller: Rules,
  buyer: Rules,
) {
  terms = Terms { seller, buyer, prices: samples.prices() }
  for at, cause in explain_rules(logs, terms, measuring_order).rule_causes {
    expect cause.change.price
      == logs.sum(log => explain_rules([log], terms, measuring_order).rule_causes[at].change.price)
  }
}

test "the same classes aren't blamed when they're written at greater length" (logs: List<Log>) {
  var terms = samples.terms()
  terms.seller.classes = Classes { ..terms.buyer.classes, limits: [180, 200, 220, 240] }
  expect explain_rules(logs + [oak], terms, measuring_order).rule_causes[1]
    == Cause { swap: :rule(:classes), change: Amount { volume: 0, price: 0 } }
}
