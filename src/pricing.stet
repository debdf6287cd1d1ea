// What a log is worth under one set of rules.
import ./scaling { Centimetres, Class, Diameter, Log, Millimetres, Rules }

pub type Kronor = Decimal(2)
pub type CubicMetres = Decimal(4)

// Kronor for a cubic metre.
pub const max_rate: Kronor = 1_000_000
pub type Rate = Kronor where 0 <= it <= max_rate

pub data PriceRow { from: Millimetres, rate: Rate }

// Both parties use the same price list.
pub type PriceList { pub readonly rows: List<PriceRow> }
  // The rows are in rising order of diameter, so no diameter has two prices.
  claim every j in 0..@rows.size {
    every i in 0..j { @rows[i].from < @rows[j].from }
  }

// The rows may come in any order.
pub fn PriceList.new(rows: [PriceRow]) -> PriceList {
  proved require rows.all_distinct(row => row.from)
  claim is_permutation(result.rows, rows)

  PriceList { rows: rows.sorted_by(row => row.from) }
}

// Whether every class of these rules has a price.
pub fn PriceList.covers(self, rules: Rules) -> Bool {
  @rows.any(row => row.from <= rules.classes.limits[0])
}

// Whether this is the rate of the row that starts nearest to the diameter, at or below it.
spec fn PriceList.charges(self, rate: Rate, diameter: Int) -> Bool {
  any row in @rows {
    row.rate == rate
      and row.from <= diameter
      and not @rows.any(other => row.from < other.from <= diameter)
  }
}

// A class has one price, which is its bottom's, so a rate only ever changes with the class.
fn PriceList.rate(self, class: Class) -> Rate {
  claim @charges(result, class.bottom)

  row = @rows.last_where(row => row.from <= class.bottom)
    else panic("the price list covers every class")
  row.rate
}

// A log with no class has no volume, rate or price.
pub data Valuation {
  class: Class?,
  length: Centimetres,
  volume: CubicMetres = 0,
  rate: Rate = 0,
  price: Kronor = 0,
}

// Pi, times 10^15.
const scaled_pi = 3_141_592_653_589_793

// The volume of a cone with its tip cut off, pi L (d² + dD + D²) / 12, to the nearest 0.0001 m³.
// With equal ends, that's a cylinder's.
fn volume(top: Diameter, butt: Diameter, length: Centimetres) -> CubicMetres {
  require 0 <= top <= 10_000 and 0 <= butt <= 10_000
  claim result >= 0

  squares = top.units * top.units + top.units * butt.units + butt.units * butt.units

  // The squares are in units of 10^-14 m², the length of 10^-2 m, and the result of 10^-4 m³.
  divisor: i128 = 12_000_000_000_000_000_000_000_000_000
  CubicMetres.units(Int((i128(squares) * length * scaled_pi + divisor / 2) / divisor))
}

fn paid_top(log: Log, rules: Rules, class: Class) -> Diameter {
  match rules.classes.paid {
    :bottom => Diameter(class.bottom)
    :middle => Diameter(class.bottom + class.next).div(2, :down)
    :measured => rules.bark.sound_diameter(log.top, log.defect_diameter)
  }
}

pub fn value(log: Log, rules: Rules, prices: PriceList) -> Valuation {
  claim result.length == rules.lengths.payable(log.length, log.defect_length)
  claim result.class
    == rules.classes.class_of(rules.bark.sound_diameter(log.top, log.defect_diameter))
  claim if result.class is some(class) { prices.charges(result.rate, class.bottom) }
  claim result.volume >= 0 and result.price >= 0
  claim if result.class is none or result.length == 0 { result.volume == 0 and result.price == 0 }

  length = rules.payable_length(log)
  class = rules.class(log) else return Valuation { class: none, length }
  top = paid_top(log, rules, class)
  butt = match rules.shape {
    :cylinder => top
    :cone => rules.bark.sound_diameter(log.butt, log.defect_diameter)
  }

  // The price comes from the rounded volume, so that anyone can check it from the printed figures.
  paid_volume = volume(top, butt, length)
  rate = prices.rate(class)
  price = rate.mul(paid_volume, :half_up) else panic("the ranges keep a log's price small")
  Valuation { class, length, volume: paid_volume, rate, price }
}
