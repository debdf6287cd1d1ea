import ./samples
import ./scaling { Rules }

// The proofs stop at the cells, so this reads the file as it's written.
test "the causes add up along each row, and down each column to the sheet's" (
  logs: List<Log>,
  seller: Rules,
  buyer: Rules,
) {
  separator: csv.Separator = each(',', ';')
  terms = Terms { seller, buyer, prices: samples.prices() }
  order: Order = [:length, :bark, :shape, :classes]
  load = LogList { ids: List.filled_by(logs.size, at => "log, {at};"), logs, separator }

  var reader = csv.named_reader(text(load, terms, order, []), separator)
  var ids = List<Text>(), sums = List.filled(order.size, Kronor(0))
  while reader.next() {
    ids.push(reader.row[0])
    shares = order.map(rule => printed(reader, "{rule}_kr"))
    expect shares.sum() == printed(reader, "difference_kr")
    expect shares.sum() == printed(reader, "buyer_kr") - printed(reader, "seller_kr")
    for at, share in shares { sums[at] += share }
  }

  expect ids == load.ids
  expect sums == causes.explain(logs, terms, order).rule_causes.map(cause => cause.change.price)
}

fn printed_ids(ids: List<Text>) -> List<Text> {
  load = LogList { ids, logs: List.filled(ids.size, samples.oak), separator: ';' }
  rows = csv.rows(text(load, samples.terms(), causes.measuring_order, []), ';')
  rows[1..].map(row => row[0])
}

test "an id with a month and a number is marked, and no other word is" (number: u8) {
  dates = "jan feb mar apr maj may jun jul aug sep sept okt oct nov dec mars march juli augusti"
  word = each("{dates} l ma mark ek oak".words().list())
  cased = each(Text(word), word.upper_ascii())
  gap = each("", "-", " ", "/")
  id = each("{cased}{gap}{number}", "{number}{gap}{cased}")
  expect printed_ids(["L", id])[1] == if dates.words().has(word) { "'{id}" } else { id }
}

fn printed(reader: csv.Reader, column: Str) -> Kronor {
  cell = reader.get(column) else panic("the header has this column")
  Kronor.read(cell.replace(",", ".")) else panic("the cell is an amount")
}
