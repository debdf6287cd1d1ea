import ./samples { damaged, rules_file, said }

fn rules_problem(right: Str, wrong: Str) -> Text {
  _ = read_rules(rules_file.replace(right, wrong)) catch e { return said(e) }
  "accepted"
}

test "each party gets its own column's rules" {
  expect read_rules(rules_file) == BothRules { seller: samples.seller(), buyer: samples.buyer() }
}

test "a rule that's missing, repeated, unknown or out of range is refused" {
  expect rules_problem("bark_mm,4,6", "") == "0: there's no row for bark_mm"
  expect rules_problem("bark_percent", "bark_mm") == "3: bark_mm is already on line 2"
  expect rules_problem("shape", "form")
    .starts_with("9: rule must be one of bark_mm, bark_percent, ")
  expect rules_problem("3,4", "3,101")
    == `3: the buyer's bark_percent must be a number from 0 to 100 with at most two decimals, but is "101"`
  expect rules_problem("10,30", "0,30")
    == `7: the seller's length_step_cm must be a whole number from 1 to 5000, but is "0"`
  expect rules_problem("cone", "") == "9: the seller's shape must be cylinder or cone, but is empty"
  expect rules_problem("middle", "top").starts_with("5: the seller's paid_diameter must be ")
  expect rules_problem("180 200", each("", "180", "200 180", "180 180"))
    .starts_with("4: the buyer's class_limits_mm must be two or more rising diameters")
  expect rules_problem("180 200", "180 x").starts_with("4: each of the buyer's class_limits_mm ")
}

test "a damaged file is read or refused, with no panic" (position: u16, new_byte: u8?) {
  _ = read_rules(damaged(rules_file, position, new_byte)) catch Problem(_) {}
}
