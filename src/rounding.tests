import ./causes { ListSwap, Rule }

test "an amount goes to the nearest krona, with halves away from zero" {
  expect nearest(2420.50) == 2421 and nearest(2420.49) == 2420
  expect nearest(-4.50) == -5 and nearest(-4.49) == -4
  expect nearest(-0.49) == 0
}

test "the largest amounts can be rounded" {
  expect nearest(Kronor.units(Int.max_value())) == 92_233_720_368_547_758
  expect nearest(Kronor.units(Int.min_value())) == -92_233_720_368_547_758
}

test "amounts whose nearest kronor add up are left at those" {
  expect adding_up_to(0, []) == []
  expect adding_up_to(-2, [-4.50, 0, 2.50, 0.49]) == [-5, 0, 3, 0]
}

test "the amounts that were closest to their other krona go there" {
  expect adding_up_to(7, [1.30, 2.45, 3.40]) == [1, 3, 3]
  expect adding_up_to(8, [1.30, 2.45, 3.40]) == [1, 3, 4]
  expect adding_up_to(-7, [-1.30, -2.45, -3.40]) == [-1, -3, -3]
  expect adding_up_to(3, [5.70, -2.40, 0.55]) == [6, -3, 0]
}

test "of equal amounts the first moves, and a whole one never does" {
  expect adding_up_to(5, [0, 3, 0.50, 0.50, 0.50, 0.50]) == [0, 3, 0, 0, 1, 1]
  expect adding_up_to(4, [0, 3, 0.01, 0.01]) == [0, 3, 1, 0]
}

fn priced(price: Kronor) -> Amount { Amount { volume: 0, price } }

// The prices and causes in whole kronor, from the top of the sheet's table down.
fn rounded(seller: Kronor, by_lists: [Kronor], by_rules: [Kronor]) -> List<Kronor> {
  list_causes = List.filled_by(by_lists.size, at => Cause {
    swap: :list(ListSwap.all[at]),
    change: priced(by_lists[at]),
  })

  rule_causes = List.filled_by(by_rules.size, at => Cause {
    swap: :rule(Rule.all[at]),
    change: priced(by_rules[at]),
  })

  buyer = seller + by_lists.sum() + by_rules.sum()

  whole = in_whole_kronor(Dispute(priced(seller), priced(buyer), list_causes, rule_causes))
  [whole.seller.price] + whole.causes().map(cause => cause.change.price) + [whole.buyer.price]
}

test "in whole kronor, the causes lead from one rounded price to the other" {
  expect rounded(708.80, [], [-371.00, -15.10, -15.40, -61.00]) == [709, -371, -15, -16, -61, 246]
  expect rounded(100.49, [], [0, 0, 0.01, 0]) == [100, 0, 0, 1, 0, 101]
  expect rounded(100.50, [], [0, 0, 0.99, 0]) == [101, 0, 0, 0, 0, 101]
}

test "in whole kronor, the seller's list doesn't alter the rules' causes" {
  by_rules: List<Kronor> = [-10.40, -10.30, 0, 0]
  expect rounded(100, [], by_rules) == [100, -11, -10, 0, 0, 79]
  expect rounded(88.80, [0, 5.60, 5.60, 0, 0], by_rules) == [89, 0, 5, 6, 0, 0, -11, -10, 0, 0, 79]

  // The nearest kronor would add up here, but bark would then be -10.
  expect rounded(89.30, [0, 5.40, 5.30, 0, 0], by_rules) == [89, 0, 6, 5, 0, 0, -11, -10, 0, 0, 79]
}
