import ./samples { oak }

// Each log has a length of its own, from `first_length` up, which shows where it came from.
fn list(ids: List<Text>, first_length: Int) -> LogList {
  logs = List.filled_by(ids.size, at => Log { ..oak, length: first_length + at })
  LogList { ids, logs, separator: ',' }
}

fn lengths(load: Load) -> List<(Int, Int)> {
  load.logs.map(log => (log.buyer?.length else 0, log.seller?.length else 0))
}

test "the load has the buyer's logs, then those that only the seller lists" {
  load = matched(list(["B", "A", "C"], 100), list(["Z", "C", "Y", "B"], 200))
  expect load.ids == ["B", "A", "C", "Z", "Y"]
  expect lengths(load) == [(100, 203), (101, 0), (102, 201), (0, 200), (0, 202)]
}

test "ids that look the same are one log, under the buyer's spelling" {
  buyer = list(["A\u{30a}1", "B 2", "C\u{200b}3", "L1", "7"], 100)
  load = matched(buyer, list(["Å1", "B\u{a0} 2", "C3", "l1", "07"], 200))
  expect load.ids == buyer.ids + ["l1", "07"]
  expect lengths(load)
    == [(100, 200), (101, 201), (102, 202), (103, 0), (104, 0), (0, 203), (0, 204)]
}

test "lists with no id in common are refused" {
  expect matched(list(["L1", "L2"], 100), list(["1", "2"], 100)) fails Problem { .. }
}
