import ./list_swaps
import ./rule_swaps
import ./samples

// The number at the end of the line, or `from_end` words before it.
fn printed<D: Decimal>(line: Str, from_end: Int) -> D {
  words = line.words().list()
  D.read(words[words.size - 1 - from_end]) else panic("the line ends with two figures")
}

// The proofs stop at the cells, so this reads the table as it's laid out.
test "the printed causes add up" (logs: List<loads.Entries>, seller: Rules, buyer: Rules) {
  terms = Terms { seller, buyer, prices: samples.prices() }
  load = samples.load(logs, has_two_lists: each(false, true))
  dispute = list_swaps.explain_lists_and_rules(
    load.logs, load.has_two_lists, terms, rule_swaps.measuring_order,
  )
  changes = dispute.causes().map(cause => cause.change)
  laid_out = causes_table(dispute, :ore)
  lines = laid_out.lines()
  end = if load.has_two_lists { 10 } else { 5 }
  expect lines.size == end + 3

  prices = lines[1..].map(line => printed<Kronor>(line, 0))
  expect prices[1..end] == changes.map(change => change.price)
  expect prices[1..end].sum() == prices[end + 1] and prices[end + 1] == prices[end] - prices[0]

  volumes = lines[1..].map(line => printed<CubicMetres>(line, 1))
  expect volumes[1..end] == changes.map(change => change.volume)
  expect volumes[1..end].sum() == volumes[end + 1] and volumes[end + 1] == volumes[end] - volumes[0]
}
