// What a log is worth under one set of rules.
import ./scaling { Centimetres, Class, Diameter, Log, Millimetres, Rules }

pub type Kronor = Decimal(2)
pub type CubicMetres = Decimal(4)

// Kronor for a cubic metre.
pub const max_rate: Kronor = 1_000_000
pub type Rate = Kronor where 0 <= it <= max_rate

pub data PriceRow { from: Millimetres, rate: Rate }

// Both parties use the same price list.
pub type PriceList { pub readonly rows: List<PriceRow> }
  // The rows are in rising order of diameter, so no diameter has two prices.
  claim every j in 0..@rows.size {
    every i in 0..j { @rows[i].from < @rows[j].from }
  }

// The rows may come in any order.
pub fn PriceList.new(rows: [PriceRow]) -> PriceList {
  proved require rows.all_distinct(row => row.from)
  claim is_permutation(result.rows, rows)

  PriceList { rows: rows.sorted_by(row => row.from) }
}

// Whether every class of these rules has a price.
pub fn PriceList.covers(self, rules: Rules) -> Bool {
  @rows.any(row => row.from <= rules.classes.limits[0])
}

// Whether this is the rate of the row that starts nearest to the diameter, at or below it.
spec fn PriceList.charges(self, rate: Rate, diameter: Int) -> Bool {
  any row in @rows {
    row.rate == rate
      and row.from <= diameter
      and not @rows.any(other => row.from < other.from <= diameter)
  }
}

// A class has one price, which is its bottom's, so a rate only ever changes with the class.
fn PriceList.rate(self, class: Class) -> Rate {
  claim @charges(result, class.bottom)

  row = @rows.last_where(row => row.from <= class.bottom)
    else panic("the price list covers every class")
  row.rate
}

// A log with no class has no volume, rate or price.
pub data Valuation {
  class: Class?,
  length: Centimetres,
  volume: CubicMetres = 0,
  rate: Rate = 0,
  price: Kronor = 0,
} where price >= 0

// Pi, times 10^15.
const scaled_pi = 3_141_592_653_589_793

// Whether the volume is pi L (r² + rR + R²) / 3 to the nearest 0.0001 m³, with halves going up.
// That's a cone's with its tip cut off, and with equal ends it's a cylinder's.
spec fn is_volume(rounded: CubicMetres, top: Diameter, butt: Diameter, length: Int) -> Bool {
  metre = 10_000_000  // In a Diameter's units.
  squares = (top.units + butt.units) * (top.units + butt.units) - top.units * butt.units
  is_rounded(
    rounded.units,
    10_000 * 3_141_592_653_589_793 * length * squares,
    1_000_000_000_000_000 * 100 * (2 * metre) * (2 * metre) * 3,
  )
}

// Whether this is the whole number nearest to the fraction, with halves going up.
spec fn is_rounded(whole: Int, numerator: Int, denominator: Int) -> Bool {
  (2 * whole - 1) * denominator <= 2 * numerator < (2 * whole + 1) * denominator
}

// The volume of a cone with its tip cut off, pi L (d² + dD + D²) / 12.
fn volume(top: Diameter, butt: Diameter, length: Centimetres) -> CubicMetres {
  require 0 <= top <= 10_000 and 0 <= butt <= 10_000
  claim 0 <= result <= 4000
  claim is_volume(result, top, butt, length)

  squares = top.units * top.units + top.units * butt.units + butt.units * butt.units

  // The squares are in units of 10^-14 m², the length of 10^-2 m, and the result of 10^-4 m³.
  divisor: i128 = 12_000_000_000_000_000_000_000_000_000
  CubicMetres.units(Int((i128(squares) * length * scaled_pi + divisor / 2) / divisor))
}

fn paid_top(log: Log, rules: Rules, class: Class) -> Diameter {
  match rules.classes.paid {
    :bottom => Diameter(class.bottom)
    :middle => Diameter(class.bottom + class.next).div(2, :down)
    :measured => rules.bark.sound_diameter(log.top, log.defect_diameter)
  }
}

// Whether the log has this volume, in this class and at this payable length.
spec fn is_paid_volume(
  paid: CubicMetres,
  log: Log,
  rules: Rules,
  class: Class,
  length: Int,
) -> Bool {
  top = match rules.classes.paid {
    :bottom => Diameter.units(class.bottom * 10_000)
    :middle => Diameter.units((class.bottom + class.next) * 5000)
    :measured => rules.bark.sound_diameter(log.top, log.defect_diameter)
  }

  butt = rules.bark.sound_diameter(log.butt, log.defect_diameter)
  is_volume(paid, top, if rules.shape is :cone { butt } else { top }, length)
}

pub fn value(log: Log, rules: Rules, prices: PriceList) -> Valuation {
  require prices.covers(rules)
  claim never panics
  claim result.length == rules.lengths.payable(log.length, log.defect_length)
  claim result.class
    == rules.classes.class_of(rules.bark.sound_diameter(log.top, log.defect_diameter))
  claim if result.class is some(class) { prices.charges(result.rate, class.bottom) }
  claim if result.class is some(class) {
    is_paid_volume(result.volume, log, rules, class, result.length)
  }

  claim is_rounded(result.price.units, result.rate.units * result.volume.units, 10_000)
  claim 0 <= result.volume <= 4000 and 0 <= result.price <= 4_000_000_000
  claim if result.class is none or result.length == 0 { result.volume == 0 and result.price == 0 }

  length = rules.payable_length(log)
  class = rules.class(log) else return Valuation { class: none, length }
  top = paid_top(log, rules, class)
  butt = match rules.shape {
    :cylinder => top
    :cone => rules.bark.sound_diameter(log.butt, log.defect_diameter)
  }

  // The price comes from the rounded volume, so that anyone can check it from the printed figures.
  paid_volume = volume(top, butt, length)
  rate = prices.rate(class)
  price = rate.mul(paid_volume, :half_up) else panic("the ranges keep a log's price small")
  Valuation { class, length, volume: paid_volume, rate, price }
}
