// The sheet for one list, in kronor and öre.
import server/scenarios { CommandResult }
import ../main { Run, no_measuring_error, sheet_for }
import ../samples { logs_file, oak_file, prices_file, rules_file, six_rows }

const example_sheet: [u8] = embed "../../example/sheet.txt"

test "the example's sheet" with scenarios {
  expect Run {}.result() == CommandResult { stdout: example_sheet.utf8_lossy() }
}

test "a doubt about a length is listed in each direction" with scenarios {
  run = Run { logs: oak_file, prices: prices_file, errors: "--length-error 7 --diameter-error 0" }
  expect run.result().stdout.ends_with("""
    Log  Measured       If it were  Party   Would change               kr
    L1   length 428 cm  424 cm      seller  payable 420 to 410 cm  -16.80
         length 428 cm  435 cm      seller  payable 420 to 430 cm  +17.00

    """)
}

test "the sheet says when the buyer's price is higher, or the same" with scenarios {
  rules = rules_file.replace("seller,buyer", "buyer,seller")
  run = Run { logs: oak_file, rules, prices: prices_file, errors: no_measuring_error }
  expect run.result().stdout.contains("The buyer's price is 462.50 kr above the seller's.")
  expect Run { ..run, logs: logs_file("twig,100,30,40,,\n") }.result().stdout.ends_with("""
    The two prices are the same.

    No log is worth remeasuring, given a measuring error of ±0 cm and ±0 mm.

    """)
}

test "--order chooses the order of the swaps" with scenarios {
  run = Run { logs: oak_file, prices: prices_file, options: "--order shape,length,classes,bark" }
  expect run.result().stdout.contains("""
    By the seller's rules                          0.3544   708.80
      Shape                                       -0.0475   -95.00
      Length rounding                             -0.0147   -29.40
      Diameter classes                            -0.0095   -19.00
      Bark deduction                              -0.0364  -319.10
    By the buyer's rules                           0.2463   246.30
    """)
}

test "each file has its own separator, and a top may be paid as measured" with scenarios {
  rules = """
    rule;seller;buyer
    bark_mm;2,23;6
    bark_percent;1,61;4
    class_limits_mm;160 200 250;180 200
    paid_diameter;measured;bottom
    length_shortest_cm;0;250
    length_step_cm;1;30
    length_trim_cm;0;10
    shape;cone;cylinder

    """
  prices = "from_mm\tkr_per_m3\n300\t2200.5\n0\t650\n240\t1399.75\n"
  stdout = """
    Log volume dispute sheet for 6 logs

    Rule              Seller                             Buyer
    Bark deduction    2.23 mm + 1.61%                    6 mm + 4%
    Diameter classes  160 200 250 ... mm, measured paid  180 200 ... mm, bottom paid
    Length rounding   0 1 ... cm, 0 cm trim              250 280 ... cm, 10 cm trim
    Shape             cone                               cylinder

    Swapping in the buyer's rules, one at a time       m³        kr
    By the seller's rules                          1.9489   3762.11
      Bark deduction                              -0.1356   -681.88
      Diameter classes                            -0.1420     -3.38
      Length rounding                             -0.0946   -167.85
      Shape                                       -0.2786   -509.35
    By the buyer's rules                           1.2981   2399.65
    Difference                                    -0.6508  -1362.46

    The buyer's price is 1362.46 kr below the seller's.

    Worth remeasuring, given a measuring error of ±1 cm and ±2 mm: 6 of 6, largest stake first
    Log  Measured       If it were  Party   Would change                   kr
    L1   length 428 cm  427 cm      seller  payable 428 to 427 cm       -1.98
         length 428 cm  429 cm      seller  payable 428 to 429 cm       +1.98
         top 317 mm     319 mm      buyer   class 280-299 to 300-319  +277.32
    L6   length 282 cm  281 cm      seller  payable 282 to 281 cm       -0.19
         length 282 cm  283 cm      seller  payable 282 to 283 cm       +0.20
         top 192 mm     194 mm      buyer   class none to 180-199      +41.34
    L5   length 402 cm  401 cm      seller  payable 402 to 401 cm       -3.08
         length 402 cm  403 cm      seller  payable 402 to 403 cm       +3.30
    L3   length 471 cm  470 cm      seller  payable 441 to 440 cm       -2.64
         length 471 cm  472 cm      seller  payable 441 to 442 cm       +2.86
    L2   length 352 cm  351 cm      seller  payable 352 to 351 cm       -0.84
         length 352 cm  353 cm      seller  payable 352 to 353 cm       +0.84
    L4   length 310 cm  309 cm      seller  payable 310 to 309 cm       -0.26
         length 310 cm  311 cm      seller  payable 310 to 311 cm       +0.32

    """
  expect Run { logs: logs_file(six_rows), rules, prices }.result() == CommandResult { stdout }
}

test "a log in doubt is listed even if no money is at stake, and comes last" with scenarios {
  run = Run {
    logs: logs_file("twig,255,120,140,,\nL1,428,317,365,,\nshort,254,288,310,,\n"),
    errors: "--length-error 7 --diameter-error 6",
  }

  ending = """
    Swapping in the buyer's rules, one at a time       m³       kr
    By the seller's rules                          0.3544   779.68
      Bark deduction                              -0.0166  -306.76
      Diameter classes                            -0.0151   -21.14
      Length rounding                             -0.0154   -21.56
      Shape                                       -0.0610   -85.40
    By the buyer's rules                           0.2463   344.82
    Difference                                    -0.1081  -434.86

    The buyer's price is 434.86 kr below the seller's.

    Worth remeasuring, given a measuring error of ±7 cm and ±6 mm: 3 of 3, largest stake first
    Log    Measured       If it were  Party   Would change                   kr
    L1     top 317 mm     313 mm      seller  class 300-309 to 290-299  -298.08
           length 428 cm  424 cm      seller  payable 420 to 410 cm      -18.48
           length 428 cm  435 cm      seller  payable 420 to 430 cm      +18.70
           top 317 mm     319 mm      buyer   class 280-299 to 300-319  +277.12
    short  top 288 mm     282 mm      seller  class 270-279 to 260-269     0.00
           top 288 mm     293 mm      seller  class 270-279 to 280-289     0.00
           length 254 cm  255 cm      seller  payable 0 to 250 cm       +224.70
           length 254 cm  260 cm      buyer   payable 0 to 250 cm       +185.78
    twig   length 255 cm  254 cm      seller  payable 250 to 0 cm          0.00
           length 255 cm  260 cm      buyer   payable 0 to 250 cm          0.00
    """
  expect run.result() == sheet_for("3 logs", ending)
}

test "a cause that raises the price has a plus sign" with scenarios {
  rules = """
    rule,seller,buyer
    bark_mm,6,4
    bark_percent,4,3
    class_limits_mm,180 200,180 190
    paid_diameter,bottom,middle
    length_shortest_cm,250,250
    length_step_cm,30,10
    length_trim_cm,10,5
    shape,cylinder,cone

    """
  stdout = """
    Log volume dispute sheet for 1 log

    Rule              Seller                       Buyer
    Bark deduction    6 mm + 4%                    4 mm + 3%
    Diameter classes  180 200 ... mm, bottom paid  180 190 ... mm, middle paid
    Length rounding   250 280 ... cm, 10 cm trim   250 260 ... cm, 5 cm trim
    Shape             cylinder                     cone

    Swapping in the buyer's rules, one at a time       m³       kr
    By the seller's rules                          0.2463   344.82
      Bark deduction                              +0.0364  +277.12
      Diameter classes                            +0.0095   +20.90
      Length rounding                             +0.0147   +32.34
      Shape                                       +0.0475  +104.50
    By the buyer's rules                           0.3544   779.68
    Difference                                    +0.1081  +434.86

    The buyer's price is 434.86 kr above the seller's.

    No log is worth remeasuring, given a measuring error of ±0 cm and ±0 mm.

    """
  expect Run { logs: oak_file, rules, errors: no_measuring_error }.result()
    == CommandResult { stdout }
}
