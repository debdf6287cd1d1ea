// What a reader finds in the sheet's cells. The claims in sheet.stet are stated in these terms,
// which share no code with the functions that print.
part of sheet

// The number that a reader sees in a cell. A plus sign may only stand before a number above 0.
spec fn shown_number<D: Decimal>(cell: Str) -> D? {
  if cell.size > Size.max_items() { return none }  // Only a proof's text can be that long.
  digits = cell.strip_prefix("+") else return D.read(cell)
  if D.read(digits) is some(number) and number.units > 0 { number } else { none }
}

// The money that a reader sees in a cell, in öre.
spec fn money_in(cell: Str, precision: Precision) -> Int? {
  match precision {
    :ore => (try shown_number<Kronor>(cell)).units
    :whole_kronor => (try shown_number<WholeKronor>(cell)).units * 100
  }
}

// Whether the cell has this amount, or in whole kronor the nearest to it.
spec fn shows_money(cell: Str, amount: Kronor, precision: Precision) -> Bool {
  money_in(cell, precision) is some(shown) and match precision {
    :ore => shown == amount.units
    :whole_kronor => rounding.is_nearest(Kronor.units(shown), amount)
  }
}

// Whether someone who reads the row finds this title, volume and price.
spec fn shows(
  row: [Text],
  title: [u8],
  volume: CubicMetres,
  price: Kronor,
  precision: Precision,
) -> Bool {
  row.size == 3
    and row[0].bytes == title
    and shown_number<CubicMetres>(row[1]) == volume
    and money_in(row[2], precision) == price.units
}

// Whether the causes in a column add up to the difference below them, which is also the buyer's
// figure less the seller's.
spec fn adds_up(rows: [List<Text>], column: fn([Text]) -> Int) -> Bool {
  last = rows.size - 1
  rows.size >= 4
    and rows[2..last - 1].sum(row => column(row)) == column(rows[last])
    and column(rows[last]) == column(rows[last - 1]) - column(rows[1])
}

spec fn volume_in(row: [Text]) -> Int {
  if row.get(1) is some(cell) and shown_number<CubicMetres>(cell) is some(volume) {
    volume.units
  } else {
    0
  }
}

spec fn price_in(row: [Text], precision: Precision) -> Int {
  if row.get(2) is some(cell) and money_in(cell, precision) is some(price) { price } else { 0 }
}

// Whether the row has the measurement, the other reading, the party and the change in its price.
spec fn shows_doubt(row: [Text], doubt: Doubt, precision: Precision) -> Bool {
  row.size == 6
    and row[3] == doubt.party.name
    and shows_money(row[5], doubt.after.price - doubt.before.price, precision)
    and match doubt.measure {
      :top => row[1] == "top {doubt.measured} mm" and row[2] == "{doubt.measured + doubt.offset} mm"
      :length =>
        row[1] == "length {doubt.measured} cm" and row[2] == "{doubt.measured + doubt.offset} cm"
    }
}
