import ./samples
import ./scaling { Log }

// The number at the end of the line, or `from_end` words before it.
fn printed<D: Decimal>(line: Str, from_end: Int) -> D {
  words = line.words().list()
  D.read(words[words.size - 1 - from_end]) else panic("the line ends with two figures")
}

// The proofs stop at the cells, so this reads the table as it's laid out.
test "the printed causes add up" (logs: List<Log>, seller: Rules, buyer: Rules) {
  terms = Terms { seller, buyer, prices: samples.prices() }
  dispute = causes.explain(logs, terms, causes.measuring_order)
  laid_out = causes_table(dispute)
  lines = laid_out.lines()
  expect lines.size == 8

  prices = lines[1..].map(line => printed<Kronor>(line, 0))
  expect prices[1..5] == dispute.rule_causes.map(cause => cause.change.price)
  expect prices[1..5].sum() == prices[6] and prices[6] == prices[5] - prices[0]

  volumes = lines[1..].map(line => printed<CubicMetres>(line, 1))
  expect volumes[1..5] == dispute.rule_causes.map(cause => cause.change.volume)
  expect volumes[1..5].sum() == volumes[6] and volumes[6] == volumes[5] - volumes[0]
}
