import ./samples { agreed, oak, terms }

// Under bark, its top is 304.08 mm for the buyer and 309.31 mm for the seller.
const steady = Log { length: 430, top: 323, butt: 365 }

fn reasons(log: Log, length: Centimetres, diameter: Millimetres) -> List<(Party, Measure, Int)> {
  doubts(Entries { seller: log, buyer: log }, terms(), MeasuringError { length, diameter })
    .map(doubt => (doubt.party, doubt.measure, doubt.offset))
}

test "a length is in doubt once the error reaches a step" {
  expect reasons(steady, 4, 0) == []
  expect reasons(steady, 5, 0) == [(:seller, :length, 5)]
  expect reasons(steady, 10, 0)
    == [(:seller, :length, -6), (:seller, :length, 5), (:buyer, :length, 10)]
}

test "a top is in doubt once the error reaches a class limit under bark" {
  expect reasons(steady, 0, 1) == [(:seller, :top, 1)]
  expect reasons(steady, 0, 4) == [(:seller, :top, 1)]
  expect reasons(steady, 0, 5) == [(:seller, :top, 1), (:buyer, :top, -5)]
}

test "a log that's just too thin or too short is in doubt" {
  expect reasons(Log { ..steady, top: 189 }, 0, 1) == [(:seller, :top, 1)]
  expect reasons(Log { ..steady, length: 254 }, 1, 0) == [(:seller, :length, 1)]
}

test "nothing is marked when measuring is exact" (logs: List<Entries>) {
  expect marks(logs, terms(), MeasuringError { length: 0, diameter: 0 }).is_empty()
}

test "the log with the most at stake comes first" {
  far_from_limits = Log { ..steady, top: 329 }
  found = marks(agreed([steady, far_from_limits, oak]), terms(), MeasuringError {
    length: 1,
    diameter: 2,
  })

  // With 2 mm more, the buyer pays 565.40 for the oak in place of 246.30.
  expect found.map(mark => mark.at) == [2, 0]
  expect found[0].stake() == 319.10
}

test "logs that tie keep their order, and one with nothing at stake comes last" {
  // Its payable length is in doubt, but it's too thin to be paid for.
  twig = Log { length: 255, top: 50, butt: 60 }
  found =
    marks(agreed([twig, oak, steady, oak]), terms(), MeasuringError { length: 1, diameter: 2 })
  expect found.map(mark => mark.at) == [1, 3, 2, 0]
  expect found[3].stake() == 0
}

test "any error can be tried on any log" (log: Entries, rules: Rules, error: MeasuringError) {
  for doubt in doubts(log, Terms { ..terms(), buyer: rules }, error) {
    expect (doubt.before.class, doubt.before.length) != (doubt.after.class, doubt.after.length)
  }
}

fn readings(seller: Log?, buyer: Log?) -> List<(Party, Int, Int)> {
  doubts(Entries { seller, buyer }, terms(), MeasuringError { length: 1, diameter: 2 })
    .map(doubt => (doubt.party, doubt.measured, doubt.offset))
}

test "each party's readings start from its own figures, if it lists the log" {
  expect readings(steady, oak) == [(:seller, 323, 1), (:buyer, 317, 2)]
  expect readings(steady, none) == [(:seller, 323, 1)]
  expect readings(none, oak) == [(:buyer, 317, 2)]

  // Each of these figures is only near a limit of the other party's.
  expect readings(oak, steady) == []
  expect readings(oak, none) == []
  expect readings(none, steady) == []
}
