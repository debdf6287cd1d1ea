import math { pi }
import ./samples { buyer, oak, prices, seller }

test "a cylinder is paid at the bottom of its class" {
  // 317 - 6 - 12.68 = 298.32 mm, and pi / 4 * 0.28² * 4 = 0.24630 m³.
  expect value(oak, buyer(), prices()) == Valuation {
    class: Class { bottom: 280, next: 300 },
    length: 400,
    volume: 0.2463,
    rate: 1000,
    price: 246.30,
  }
}

test "a cone runs from the middle of its class to the butt under bark" {
  // The ends are 305 and 350.05 mm, and pi / 12 * 4.2 * 0.322325 = 0.35442 m³.
  expect value(oak, seller(), prices()) == Valuation {
    class: Class { bottom: 300, next: 310 },
    length: 420,
    volume: 0.3544,
    rate: 2000,
    price: 708.80,
  }
}

test "the measured diameter can be paid for, at its class's rate" {
  var rules = buyer()
  rules.classes.paid = :measured
  expect value(oak, rules, prices()).price == 279.60  // pi / 4 * 0.29832² * 4 = 0.27959 m³
}

test "a log that's too thin or too short is worth nothing" {
  expect value(Log { ..oak, top: 190 }, buyer(), prices()) == Valuation { class: none, length: 400 }
  expect value(Log { ..oak, length: 259 }, buyer(), prices()).price == 0
}

test "a class is paid at the rate for its bottom, whatever the order of the rows" {
  rows = [
    PriceRow { from: 281, rate: 3000 },
    PriceRow { from: 0, rate: 1000 },
    PriceRow { from: 280, rate: 500 },
  ]

  // The oak is 298.32 mm for the buyer, in the class from 280 mm.
  expect value(oak, buyer(), PriceList(rows)).rate == 500
  expect value(oak, buyer(), PriceList(rows[..2])).rate == 1000
}

test "half an öre is rounded up" {
  expect value(oak, buyer(), PriceList { rows: [PriceRow { from: 0, rate: 50 }] }).price == 12.32
}

test "a volume agrees with floating point" (
  top: Millimetres,
  butt: Millimetres,
  length: Centimetres,
) {
  (r, s) = (F64(top) / 2000.0, F64(butt) / 2000.0)
  expected = pi * F64(length) / 100.0 * (r * r + r * s + s * s) / 3.0
  expect (F64(volume(Diameter(top), Diameter(butt), length)) - expected).abs() <= 0.0000500001
}

test "any log can be priced under any rules" (log: Log, rules: Rules) {
  dearest = PriceList { rows: [PriceRow { from: 0, rate: max_rate }] }
  valuation = value(log, rules, dearest)
  expect valuation.price.units == valuation.volume.units * 10_000
}
