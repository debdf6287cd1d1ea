import ./samples { oak, terms }

const error = MeasuringError { length: 1, diameter: 2 }

fn against_oak(log: Log?) -> List<Figure> {
  disputed_figures(
    each(Entries { seller: oak, buyer: log }, Entries { seller: log, buyer: oak }),
    error,
  )
}

test "twice the measuring error is explained, and no more" {
  expect against_oak(Log { length: 430, top: 313, butt: 369 }) == []
  expect against_oak(Log { ..oak, length: 431 }) == [:length_cm]
  expect against_oak(Log { ..oak, top: 312, butt: 370 }) == [:top_mm, :butt_mm]
}

test "a missing log or a different defect is never explained" {
  expect against_oak(none) == [:listed]
  expect against_oak(Log { ..oak, defect_length: 1, defect_diameter: 1 })
    == [:defect_cm, :defect_mm]
}

test "the largest amount comes first, whatever its sign, and ties keep their order" {
  logs = [
    Entries { seller: oak, buyer: Log { ..oak, length: 431 } },
    Entries { seller: oak, buyer: Log { ..oak, length: 424 } },
    Entries { seller: oak, buyer: oak },
    Entries { seller: none, buyer: oak },
    Entries { seller: oak, buyer: none },
  ]
  expect find(logs, terms(), error).map(disagreement => (disagreement.at, disagreement.amount))
    == [(3, 708.80), (4, -708.80), (1, -16.80), (0, 0)]
}
