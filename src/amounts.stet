// The volume and the price of a log, or of a list of logs, under one set of rules.
import ./pricing { CubicMetres, Kronor, PriceList }
import ./scaling { Log, Rules }

pub data Amount { volume: CubicMetres, price: Kronor }

// The logs' total doesn't fit in a number.
pub data TooLarge {}

pub fn Amount.minus(self, other: Amount) -> Amount {
  Amount { volume: @volume - other.volume, price: @price - other.price }
}

pub fn amount_of(log: Log, rules: Rules, prices: PriceList) -> Amount {
  require prices.covers(rules)
  claim result.volume == pricing.value(log, rules, prices).volume
  claim result.price == pricing.value(log, rules, prices).price

  valuation = pricing.value(log, rules, prices)
  Amount { volume: valuation.volume, price: valuation.price }
}

pub fn total(logs: [Log], rules: Rules, prices: PriceList) -> Amount {
  require prices.covers(rules)
  claim if succeeds { is_total(result, logs, rules, prices) }
  claim if succeeds { result.volume >= 0 and result.price >= 0 }
  claim if logs.size <= 20_000_000 { succeeds }

  var sum = Amount { volume: 0, price: 0 }
  for at, log in logs {
    invariant sum.volume.units <= at * 40_000_000 and sum.price.units <= at * 400_000_000_000

    amount = amount_of(log, rules, prices)
    sum.volume = sum.volume.checked_add(amount.volume) else fail TooLarge {}
    sum.price = sum.price.checked_add(amount.price) else fail TooLarge {}
  }

  sum
}

pub spec fn total_volume(logs: [Log], rules: Rules, prices: PriceList) -> CubicMetres {
  logs.sum(log => amount_of(log, rules, prices).volume)
}

pub spec fn total_price(logs: [Log], rules: Rules, prices: PriceList) -> Kronor {
  logs.sum(log => amount_of(log, rules, prices).price)
}

pub spec fn is_total(amount: Amount, logs: [Log], rules: Rules, prices: PriceList) -> Bool {
  amount.volume == total_volume(logs, rules, prices)
    and amount.price == total_price(logs, rules, prices)
}
