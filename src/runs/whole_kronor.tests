// The sheet with --whole-kronor.
import server/scenarios { CommandResult }
import ../main { Run, sheet_for }
import ../samples { logs_file, oak_file, prices_file, rules_file, six_rows }

test "--whole-kronor prints the sheet's money without decimals" with scenarios {
  rows = "L1,456,271,302,,\nL2,444,301,340,,\nL3,334,262,288,,\nL4,429,272,302,,\nL5,433,211,258,,"
  run = Run { logs: logs_file(rows), options: "--whole-kronor" }
  ending = """
    Swapping in the buyer's rules, one at a time       m³    kr
    By the seller's rules                          1.1668  1549
      Bark deduction                              -0.0354   -44
      Diameter classes                            -0.0450   -58
      Length rounding                             -0.0337   -44
      Shape                                       -0.1704  -219
    By the buyer's rules                           0.8823  1184
    Difference                                    -0.2845  -365

    The buyer's price is 365 kr below the seller's.

    Worth remeasuring, given a measuring error of ±1 cm and ±2 mm: 5 of 5, largest stake first
    Log  Measured       If it were  Party   Would change               kr
    L1   top 271 mm     273 mm      seller  class 250-259 to 260-269  +13
    L4   top 272 mm     273 mm      seller  class 250-259 to 260-269  +12
    L2   length 444 cm  445 cm      seller  payable 430 to 440 cm     +10
    L3   top 262 mm     261 mm      seller  class 250-259 to 240-249   -9
         length 334 cm  335 cm      seller  payable 320 to 330 cm      +8
    L5   top 211 mm     210 mm      seller  class 200-209 to 190-199   -6
    """
  expect run.result() == sheet_for("5 logs", ending)
}

test "--whole-kronor rounds the lists' causes and the disagreements" with scenarios {
  buyers = "L1,319,340,381,,\nL2,280,321,357,,\nL3,307,305,335,,\nL4,344,281,318,,"
  sellers = "L2,288,322,357,20,\nL3,308,306,335,20,\nL4,344,288,318,20,\nL9,397,281,332,,"
  run = Run { logs: logs_file(buyers), seller_logs: logs_file(sellers), options: "--whole-kronor" }
  ending = """
    Swapping in the buyer's list and rules, one at a time       m³    kr
    By the seller's list and rules                          0.8884  1415
      Logs only the seller lists                           -0.2610  -365
      Logs only the buyer lists                            +0.2906  +639
      Measured lengths                                     -0.0082   -18
      Measured diameters                                   -0.0069   -10
      Defects                                              +0.0442   +75
      Bark deduction                                       -0.0236   -40
      Diameter classes                                     -0.0145   -26
      Length rounding                                      -0.0695  -132
      Shape                                                -0.1006  -182
    By the buyer's list and rules                           0.7389  1356
    Difference                                             -0.1495   -59

    The buyer's price is 59 kr below the seller's.

    Where the lists disagree beyond the measuring error: 5 of 5, largest amount first
    Log  Figure     Seller  Buyer    kr
    L1   listed         no    yes  +639
    L9   listed        yes     no  -365
    L3   defect_cm      20      0   +21
    L2   length_cm     288    280   +18
         defect_cm      20      0
    L4   top_mm        288    281    +8
         defect_cm      20      0

    Worth remeasuring, given a measuring error of ±1 cm and ±2 mm: 4 of 5, largest stake first
    Log  Measured       If it were  Party   Would change               kr
    L1   top 340 mm     339 mm      buyer   class 320-339 to 300-319  -60
         length 319 cm  320 cm      buyer   payable 280 to 310 cm     +53
    L2   top 322 mm     324 mm      seller  class 300-309 to 310-319  +15
    L9   top 281 mm     283 mm      seller  class 260-269 to 270-279  +12
    L4   length 344 cm  345 cm      seller  payable 310 to 320 cm      +9
    """
  expect run.result() == sheet_for("5 logs", ending)
}

test "half a krona goes away from zero, in any order of swaps" with scenarios {
  // The seller's price is 1598.50, and the shape causes -265.50.
  run = Run {
    logs: logs_file("L1,325,202,228,,\nL2,439,237,289,,"),
    prices: "from_mm,kr_per_m3\n180,5000\n",
    options: "--whole-kronor --order shape,length,classes,bark",
  }

  ending = """
    Swapping in the buyer's rules, one at a time       m³    kr
    By the seller's rules                          0.3197  1599
      Shape                                       -0.0531  -266
      Length rounding                             -0.0150   -75
      Diameter classes                            -0.0206  -103
      Bark deduction                               0.0000     0
    By the buyer's rules                           0.2310  1155
    Difference                                    -0.0887  -444

    The buyer's price is 444 kr below the seller's.

    Worth remeasuring, given a measuring error of ±1 cm and ±2 mm: 2 of 2, largest stake first
    Log  Measured       If it were  Party   Would change                kr
    L2   top 237 mm     235 mm      buyer   class 220-239 to 200-219  -132
         length 439 cm  440 cm      buyer   payable 400 to 430 cm      +57
    L1   length 325 cm  324 cm      seller  payable 320 to 310 cm      -17
    """
  expect run.result() == sheet_for("2 logs", ending)
}

test "stakes that round to the same krona are sorted by their öre" with scenarios {
  run = Run { logs: logs_file("L1,424,218,256,,\nL2,405,225,277,,"), options: "--whole-kronor" }
  ending = """
    Swapping in the buyer's rules, one at a time       m³   kr
    By the seller's rules                          0.3443  310
      Bark deduction                              -0.0070   -6
      Diameter classes                            -0.0141  -13
      Length rounding                             -0.0164  -15
      Shape                                       -0.0649  -58
    By the buyer's rules                           0.2419  218
    Difference                                    -0.1024  -92

    The buyer's price is 92 kr below the seller's.

    Worth remeasuring, given a measuring error of ±1 cm and ±2 mm: 2 of 2, largest stake first
    Log  Measured       If it were  Party   Would change           kr
    L2   length 405 cm  404 cm      seller  payable 400 to 390 cm  -4
    L1   length 424 cm  425 cm      seller  payable 410 to 420 cm  +4
    """
  expect run.result() == sheet_for("2 logs", ending)
}

const same_rules = """
  rule,seller,buyer
  bark_mm,4,4
  bark_percent,3,3
  class_limits_mm,180 190,180 190
  paid_diameter,middle,middle
  length_shortest_cm,250,250
  length_step_cm,10,10
  length_trim_cm,5,5
  shape,cone,cone
  """

test "equal prices are still the same, and an amount that becomes 0 has no sign" with scenarios {
  run = Run {
    logs: logs_file("L1,487,323,376,,\nL2,278,417,436,,"),
    rules: same_rules,
    prices: "from_mm,kr_per_m3\n180,40\n",
    options: "--whole-kronor",
  }

  stdout = """
    Log volume dispute sheet for 2 logs

    Rule              Seller                       Buyer
    Bark deduction    4 mm + 3%                    4 mm + 3%
    Diameter classes  180 190 ... mm, middle paid  180 190 ... mm, middle paid
    Length rounding   250 260 ... cm, 5 cm trim    250 260 ... cm, 5 cm trim
    Shape             cone                         cone

    Swapping in the buyer's rules, one at a time      m³  kr
    By the seller's rules                         0.7786  31
      Bark deduction                              0.0000   0
      Diameter classes                            0.0000   0
      Length rounding                             0.0000   0
      Shape                                       0.0000   0
    By the buyer's rules                          0.7786  31
    Difference                                    0.0000   0

    The two prices are the same.

    Worth remeasuring, given a measuring error of ±1 cm and ±2 mm: 2 of 2, largest stake first
    Log  Measured    If it were  Party   Would change              kr
    L1   top 323 mm  324 mm      seller  class 300-309 to 310-319   0
         top 323 mm  324 mm      buyer   class 300-309 to 310-319   0
    L2   top 417 mm  416 mm      seller  class 400-409 to 390-399   0
         top 417 mm  416 mm      buyer   class 400-409 to 390-399   0

    """
  expect run.result() == CommandResult { stdout }
}

test "prices that round to the same krona aren't called the same" with scenarios {
  run = Run {
    logs: logs_file("L1,381,346,380,,\nL2,449,429,491,,\nL3,293,350,370,,"),
    rules: same_rules.replace("bark_mm,4,4", "bark_mm,4,3.99"),
    options: "--whole-kronor",
  }

  stdout = """
    Log volume dispute sheet for 3 logs

    Rule              Seller                       Buyer
    Bark deduction    4 mm + 3%                    3.99 mm + 3%
    Diameter classes  180 190 ... mm, middle paid  180 190 ... mm, middle paid
    Length rounding   250 260 ... cm, 5 cm trim    250 260 ... cm, 5 cm trim
    Shape             cone                         cone

    Swapping in the buyer's rules, one at a time       m³    kr
    By the seller's rules                          1.2986  3470
      Bark deduction                              +0.0001     0
      Diameter classes                             0.0000     0
      Length rounding                              0.0000     0
      Shape                                        0.0000     0
    By the buyer's rules                           1.2987  3470
    Difference                                    +0.0001     0

    The two prices differ by less than 1 kr.

    Worth remeasuring, given a measuring error of ±1 cm and ±2 mm: 1 of 3, largest stake first
    Log  Measured    If it were  Party   Would change               kr
    L1   top 346 mm  344 mm      seller  class 330-339 to 320-329  -22
         top 346 mm  344 mm      buyer   class 330-339 to 320-329  -22

    """
  expect run.result() == CommandResult { stdout }
}

test "a cause goes to its other krona if the nearest wouldn't add up" with scenarios {
  // The prices are 708.80 and 246.30, and the causes -371.00, -15.10, -15.40 and -61.00.
  run = Run { logs: oak_file, prices: prices_file, options: "--whole-kronor" }
  expect run.result().stdout.contains("""
    By the seller's rules                          0.3544   709
      Bark deduction                              -0.0166  -371
      Diameter classes                            -0.0151   -15
      Length rounding                             -0.0154   -16
      Shape                                       -0.0610   -61
    By the buyer's rules                           0.2463   246
    Difference                                    -0.1081  -463
    """)
}

test "the sentence gives the difference between the printed prices" with scenarios {
  // The prices are 1.42 and 0.99.
  at_four = Run { logs: oak_file, prices: "from_mm,kr_per_m3\n0,4\n", options: "--whole-kronor" }
  expect at_four.result().stdout.contains("  0\n\nThe two prices differ by less than 1 kr.\n")

  // The prices are 0.71 and 0.49.
  at_two = Run { ..at_four, prices: "from_mm,kr_per_m3\n0,2\n" }
  expect at_two.result().stdout.contains("  -1\n\nThe buyer's price is 1 kr below the seller's.\n")

  swapped = Run { ..at_two, rules: rules_file.replace("seller,buyer", "buyer,seller") }
  expect swapped.result().stdout.contains("  +1\n\nThe buyer's price is 1 kr above the seller's.\n")
}

test "a cause in each group may move, though the nine nearest kronor add up" with scenarios {
  // The lengths cause +249.48, and the bark -469.42.
  sellers = """
    L1,300,325,366,,
    L2,353,269,303,,
    L3,471,371,440,,
    L4,310,243,270,,10
    L5,402,412,468,,
    L7,388,290,331,,

    """
  run = Run {
    logs: logs_file(six_rows),
    seller_logs: logs_file(sellers),
    options: "--whole-kronor",
  }

  ending = """
    Swapping in the buyer's list and rules, one at a time       m³     kr
    By the seller's list and rules                          1.9404   3729
      Logs only the seller lists                           -0.2620   -367
      Logs only the buyer lists                            +0.0830    +75
      Measured lengths                                     +0.1134   +250
      Measured diameters                                   -0.0132    -28
      Defects                                              -0.0357    -79
      Bark deduction                                       -0.1482   -470
      Diameter classes                                     -0.0512    -88
      Length rounding                                      -0.0498    -87
      Shape                                                -0.2786   -514
    By the buyer's list and rules                           1.2981   2421
    Difference                                             -0.6423  -1308

    The buyer's price is 1308 kr below the seller's.

    Where the lists disagree beyond the measuring error: 4 of 7, largest amount first
    Log  Figure     Seller  Buyer    kr
    L7   listed        yes     no  -367
    L1   length_cm     300    428  +224
         top_mm        325    317
    L3   defect_cm       0     30   -79
    L6   listed         no    yes   +75

    Worth remeasuring, given a measuring error of ±1 cm and ±2 mm: 3 of 7, largest stake first
    Log  Measured    If it were  Party   Would change                kr
    L1   top 325 mm  323 mm      seller  class 310-319 to 300-309   -16
         top 317 mm  319 mm      buyer   class 280-299 to 300-319  +277
    L6   top 192 mm  194 mm      buyer   class none to 180-199      +57
    L4   top 243 mm  241 mm      seller  class 220-229 to 210-219    -5
    """
  expect run.result() == sheet_for("7 logs", ending)
}
