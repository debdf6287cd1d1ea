import ./rule_input { read_rules }
import ./samples { damaged, prices_file, rules_file, said }

fn prices_problem(rows: Str) -> Text {
  _ = read_prices("from_mm,kr_per_m3\n{rows}", read_rules(rules_file)) catch e { return said(e) }
  "accepted"
}

test "prices may come in any order" {
  rules = read_rules(rules_file)
  expect read_prices(prices_file, rules) == samples.prices()
  expect read_prices("from_mm;kr_per_m3\n300;2000,00\n0;1000\n", rules) == samples.prices()
}

test "each class has exactly one price" {
  expect prices_problem("180,900") == "accepted"
  expect prices_problem(each("", "181,900"))
    == "0: there's no price for the class that starts at 180 mm"
  expect prices_problem("180,900\n180,950") == "3: 180 mm already has a price on line 2"
}

test "a damaged file is read or refused, with no panic" (position: u16, new_byte: u8?) {
  rules = read_rules(rules_file)
  _ = read_prices(damaged(prices_file, position, new_byte), rules) catch Problem(_) {}
}
