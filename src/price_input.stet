// Reads the price list.
import ./pricing { Kronor, PriceList, PriceRow }
import ./rule_input { BothRules }
import ./scaling { max_measure }
import ./tables { Problem }

const price_columns: [Str] = ["from_mm", "kr_per_m3"]

// The rows may come in any order. Every class of both parties must have a price.
pub fn read_prices(bytes: [u8], rules: BothRules) -> PriceList {
  claim if succeeds { result.covers(rules.seller) and result.covers(rules.buyer) }
  claim if succeeds {
    tables.read(bytes, price_columns) returns file and are_prices_from(result, file.rows)
  }

  prices = prices_of(tables.read(bytes, price_columns).rows)
  if not prices.covers(rules.seller) or not prices.covers(rules.buyer) {
    smallest = min(rules.seller.classes.limits[0], rules.buyer.classes.limits[0])
    fail Problem { message: "there's no price for the class that starts at {smallest} mm" }
  }

  prices
}

// Whether the list has the price in each row, and no others.
spec fn are_prices_from(prices: PriceList, rows: [tables.Row]) -> Bool {
  prices.rows.size == rows.size
    and (every row in rows { prices.rows.any(price => is_price_in(price, row)) })
    and (every price in prices.rows { rows.any(row => is_price_in(price, row)) })
}

spec fn is_price_in(price: PriceRow, row: tables.Row) -> Bool {
  row.number("from_mm") == price.from and row.decimal<Kronor>("kr_per_m3") == price.rate
}

fn prices_of(rows: [tables.Row]) -> PriceList {
  claim if succeeds { are_prices_from(result, rows) }

  var lines = Map<Int, Int>(), prices = List<PriceRow>()
  for at, row in rows {
    invariant prices.size == at and every i in 0..at { is_price_in(prices[i], rows[i]) }

    from = row.cell("from_mm").whole_number(0, max_measure)
    if lines.get(from) is some(earlier) {
      fail Problem { line: row.line, message: "{from} mm already has a price on line {earlier}" }
    }

    lines[from] = row.line
    prices.push(PriceRow { from, rate: row.cell("kr_per_m3").decimal(pricing.max_rate) })
  }

  PriceList(prices)
}
