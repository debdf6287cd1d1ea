test "an amount goes to the nearest krona, with halves away from zero" {
  expect nearest(2420.50) == 2421 and nearest(2420.49) == 2420
  expect nearest(-4.50) == -5 and nearest(-4.49) == -4
  expect nearest(-0.49) == 0
}

test "the largest amounts can be rounded" {
  expect nearest(Kronor.units(Int.max_value())) == 92_233_720_368_547_758
  expect nearest(Kronor.units(Int.min_value())) == -92_233_720_368_547_758
}

test "amounts whose nearest kronor add up are left at those" {
  expect adding_up_to(0, []) == []
  expect adding_up_to(-2, [-4.50, 0, 2.50, 0.49]) == [-5, 0, 3, 0]
}

test "the amounts that were closest to their other krona go there" {
  expect adding_up_to(7, [1.30, 2.45, 3.40]) == [1, 3, 3]
  expect adding_up_to(8, [1.30, 2.45, 3.40]) == [1, 3, 4]
  expect adding_up_to(-7, [-1.30, -2.45, -3.40]) == [-1, -3, -3]
  expect adding_up_to(3, [5.70, -2.40, 0.55]) == [6, -3, 0]
}

test "of equal amounts the first moves, and a whole one never does" {
  expect adding_up_to(5, [0, 3, 0.50, 0.50, 0.50, 0.50]) == [0, 3, 0, 0, 1, 1]
  expect adding_up_to(4, [0, 3, 0.01, 0.01]) == [0, 3, 1, 0]
}
