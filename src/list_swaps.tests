import ./samples { oak }

fn list_changes(seller: Log?, buyer: Log?) -> List<Kronor> {
  dispute = explain_lists_and_rules(
    [Entries { seller, buyer }],
    true,
    samples.terms(),
    rule_swaps.measuring_order,
  )
  dispute.list_causes.map(cause => cause.change.price)
}

test "a log that one list lacks is valued by the seller's rules" {
  expect list_changes(oak, none) == [-708.80, 0, 0, 0, 0]
  expect list_changes(none, oak) == [0, 708.80, 0, 0, 0]
}

test "the only figure that differs gets all of the lists' blame" {
  expect list_changes(oak, oak) == [0, 0, 0, 0, 0]
  expect list_changes(oak, Log { ..oak, length: 424 }) == [0, 0, -16.80, 0, 0]
  expect list_changes(oak, Log { ..oak, top: 100 }) == [0, 0, 0, -708.80, 0]
  expect list_changes(oak, Log { ..oak, defect_length: 4 }) == [0, 0, 0, 0, -16.80]
  expect list_changes(oak, Log { ..oak, defect_diameter: 217 }) == [0, 0, 0, 0, -708.80]
}

test "a log is worth nothing while its defect is larger than it is" {
  long = Log { ..oak, length: 928, defect_length: 500 }
  expect list_changes(long, oak) == [0, 0, -708.80, 0, 708.80]

  // Its bark is 12 mm thicker than the oak's, so as much is left of both.
  thick = Log { ..oak, top: 717, butt: 765, defect_diameter: 388 }
  expect list_changes(thick, oak) == [0, 0, 0, -708.80, 708.80]
}
