import ./log_input { LogList }
import ./samples

fn column_of(swap: causes.Swap) -> Text {
  match swap {
    :list(list_swap) => "{list_swap}_kr"
    :rule(rule) => "{rule}_kr"
  }
}

// The proofs stop at the cells, so this reads the file as it's written.
test "the causes add up along each row, and down each column to the sheet's" (
  logs: List<Entries>,
  seller: Rules,
  buyer: Rules,
) {
  separator: csv.Separator = each(',', ';')
  terms = Terms { seller, buyer, prices: samples.prices() }
  order: Order = [:length, :bark, :shape, :classes]
  load = samples.load(logs, each(false, true), separator)
  dispute = list_swaps.explain_lists_and_rules(load.logs, load.has_two_lists, terms, order)
  columns = dispute.causes().map(cause => (column_of(cause.swap), cause.change.price))

  var reader = csv.named_reader(text(load, terms, order, []), separator)
  var ids = List<Text>(), sums = List.filled(columns.size, Kronor(0))
  while reader.next() {
    log = load.logs[ids.size]
    ids.push(reader.row[0])
    shares = columns.map(((name, _)) => printed(reader, name))
    expect shares.sum() == printed(reader, "difference_kr")
    expect shares.sum() == price(reader, log, :buyer) - price(reader, log, :seller)
    for at, share in shares { sums[at] += share }
  }

  expect ids == load.ids
  expect sums == columns.map(((_, total)) => total)
}

fn printed_ids(ids: List<Text>) -> List<Text> {
  load =
    loads.of_one_list(LogList { ids, logs: List.filled(ids.size, samples.oak), separator: ';' })
  rows = csv.rows(text(load, samples.terms(), rule_swaps.measuring_order, []), ';')
  rows[1..].map(row => row[0])
}

test "an id with a month and a number is marked, and no other word is" (number: u8) {
  dates = "jan feb mar apr maj may jun jul aug sep sept okt oct nov dec mars march juli augusti"
  word = each("{dates} l ma mark ek oak".words().list())
  cased = each(Text(word), word.upper_ascii())
  gap = each("", "-", " ", "/")
  id = each("{cased}{gap}{number}", "{number}{gap}{cased}")
  expect printed_ids(["L", id])[1] == if dates.words().has(word) { "'{id}" } else { id }
}

fn printed(reader: csv.Reader, column: Str) -> Kronor {
  cell = reader.get(column) else panic("the header has this column")
  Kronor.read(cell.replace(",", ".")) else panic("the cell is an amount")
}

fn price(reader: csv.Reader, log: Entries, party: loads.Party) -> Kronor {
  if log.listed_by(party) is not none { return printed(reader, "{party}_kr") }
  expect reader.get("{party}_kr") == ""
  0
}
