import ./samples
import ./scaling { Rules }

// The proofs stop at the cells, so this reads the file as it's written.
test "the causes add up along each row, and down each column to the sheet's" (
  logs: List<Log>,
  seller: Rules,
  buyer: Rules,
) {
  separator: csv.Separator = each(',', ';')
  terms = Terms { seller, buyer, prices: samples.prices() }
  order: Order = [:length, :bark, :shape, :classes]
  load = Load { ids: List.filled_by(logs.size, at => "log, {at};"), logs, separator }

  var reader = csv.named_reader(text(load, terms, order, []), separator)
  var ids = List<Text>(), sums = List.filled(order.size, Kronor(0))
  while reader.next() {
    ids.push(reader.row[0])
    shares = order.map(rule => printed(reader, "{rule}_kr"))
    expect shares.sum() == printed(reader, "difference_kr")
    expect shares.sum() == printed(reader, "buyer_kr") - printed(reader, "seller_kr")
    for at, share in shares { sums[at] += share }
  }

  expect ids == load.ids
  expect sums == causes.explain(logs, terms, order).causes.map(cause => cause.change.price)
}

fn printed(reader: csv.Reader, column: Str) -> Kronor {
  cell = reader.get(column) else panic("the header has this column")
  Kronor.read(cell.replace(",", ".")) else panic("the cell is an amount")
}
