// The sheet when the seller has a list of its own.
import server/scenarios
import ../main { Run, sheet_for }
import ../samples { buyers_rows, logs_file, sellers_rows }

test "the sheet tells the lists' causes from the rules'" with scenarios {
  run = Run { logs: logs_file(buyers_rows), seller_logs: logs_file(sellers_rows) }
  ending = """
    Swapping in the buyer's list and rules, one at a time       m³        kr
    By the seller's list and rules                          1.8005   3630.96
      Logs only the seller lists                           -0.5475  -1204.50
      Logs only the buyer lists                            +0.0830    +74.70
      Measured lengths                                     -0.0087    -19.14
      Measured diameters                                   -0.0132    -27.92
      Defects                                              -0.0357    -78.54
      Bark deduction                                       -0.1269   -422.56
      Diameter classes                                     -0.0450    -74.19
      Length rounding                                      -0.0232    -28.58
      Shape                                                -0.2048   -352.01
    By the buyer's list and rules                           0.8785   1498.22
    Difference                                             -0.9220  -2132.74

    The buyer's price is 2132.74 kr below the seller's.

    Where the lists disagree beyond the measuring error: 4 of 6, largest amount first
    Log  Figure     Seller  Buyer        kr
    L5   listed        yes     no  -1204.50
    L3   defect_cm       0     30    -78.54
    L6   listed         no    yes    +74.70
    L1   length_cm     436    428    -45.10
         top_mm        325    317

    Worth remeasuring, given a measuring error of ±1 cm and ±2 mm: 3 of 6, largest stake first
    Log  Measured    If it were  Party   Would change                   kr
    L1   top 325 mm  323 mm      seller  class 310-319 to 300-309   -23.98
         top 317 mm  319 mm      buyer   class 280-299 to 300-319  +277.12
    L6   top 192 mm  194 mm      buyer   class none to 180-199      +57.24
    L4   top 243 mm  241 mm      seller  class 220-229 to 210-219    -4.86
    """
  expect run.result() == sheet_for("6 logs", ending)
}

test "the same logs in another order agree" with scenarios {
  reversed_rows = buyers_rows.lines().reversed().join("\n")
  run = Run { logs: logs_file(buyers_rows), seller_logs: logs_file(reversed_rows) }
  ending = """
    Swapping in the buyer's list and rules, one at a time       m³       kr
    By the seller's list and rules                          1.2784  2375.56
      Logs only the seller lists                            0.0000     0.00
      Logs only the buyer lists                             0.0000     0.00
      Measured lengths                                      0.0000     0.00
      Measured diameters                                    0.0000     0.00
      Defects                                               0.0000     0.00
      Bark deduction                                       -0.1269  -422.56
      Diameter classes                                     -0.0450   -74.19
      Length rounding                                      -0.0232   -28.58
      Shape                                                -0.2048  -352.01
    By the buyer's list and rules                           0.8785  1498.22
    Difference                                             -0.3999  -877.34

    The buyer's price is 877.34 kr below the seller's.

    The lists agree within the measuring error.

    Worth remeasuring, given a measuring error of ±1 cm and ±2 mm: 3 of 5, largest stake first
    Log  Measured    If it were  Party   Would change                   kr
    L1   top 317 mm  319 mm      buyer   class 280-299 to 300-319  +277.12
    L6   top 192 mm  194 mm      buyer   class none to 180-199      +57.24
    L4   top 243 mm  241 mm      seller  class 220-229 to 210-219    -4.86
    """
  expect run.result() == sheet_for("5 logs", ending)
}

test "figures disagree once they're more than twice the error apart" with scenarios {
  run = Run {
    logs: logs_file("A,354,270,301,,\nB,349,266,301,,\nC,352,264,301,,\nD,352,266,301,,"),
    seller_logs: logs_file("D,352,266,296,,\nC,352,269,301,,\nB,352,266,301,,\nA,356,274,305,,"),
  }

  ending = """
    Swapping in the buyer's list and rules, one at a time       m³       kr
    By the seller's list and rules                          0.8010  1121.40
      Logs only the seller lists                            0.0000     0.00
      Logs only the buyer lists                             0.0000     0.00
      Measured lengths                                     -0.0061    -8.54
      Measured diameters                                   -0.0065    -9.10
      Defects                                               0.0000     0.00
      Bark deduction                                       -0.0358   -50.12
      Diameter classes                                     -0.0206   -28.84
      Length rounding                                      -0.0162   -22.68
      Shape                                                -0.1142  -159.88
    By the buyer's list and rules                           0.6016   842.24
    Difference                                             -0.1994  -279.16

    The buyer's price is 279.16 kr below the seller's.

    Where the lists disagree beyond the measuring error: 3 of 4, largest amount first
    Log  Figure     Seller  Buyer     kr
    D    butt_mm       296    301  +5.04
    B    length_cm     352    349   0.00
    C    top_mm        269    264   0.00

    Worth remeasuring, given a measuring error of ±1 cm and ±2 mm: 2 of 4, largest stake first
    Log  Measured       If it were  Party   Would change                  kr
    B    length 349 cm  350 cm      buyer   payable 310 to 340 cm     +19.04
    A    top 274 mm     272 mm      seller  class 260-269 to 250-259  -10.50
    """
  expect run.result() == sheet_for("4 logs", ending)
}

test "a defect may outgrow its log partway through the swaps" with scenarios {
  run = Run { logs: logs_file("A,282,266,301,,"), seller_logs: logs_file("A,602,266,301,320,") }
  ending = """
    Swapping in the buyer's list and rules, one at a time       m³       kr
    By the seller's list and rules                          0.1565   219.10
      Logs only the seller lists                            0.0000     0.00
      Logs only the buyer lists                             0.0000     0.00
      Measured lengths                                     -0.1565  -219.10
      Measured diameters                                    0.0000     0.00
      Defects                                              +0.1565  +219.10
      Bark deduction                                       -0.0085   -11.90
      Diameter classes                                     -0.0027    -3.78
      Length rounding                                      -0.0108   -15.12
      Shape                                                -0.0214   -29.96
    By the buyer's list and rules                           0.1131   158.34
    Difference                                             -0.0434   -60.76

    The buyer's price is 60.76 kr below the seller's.

    Where the lists disagree beyond the measuring error: 1 of 1, largest amount first
    Log  Figure     Seller  Buyer    kr
    A    length_cm     602    282  0.00
         defect_cm     320      0

    No log is worth remeasuring, given a measuring error of ±1 cm and ±2 mm.
    """
  expect run.result() == sheet_for("1 log", ending)
}

test "ids are matched as a reader sees them" with scenarios {
  run = Run {
    logs: logs_file("Å1,352,266,301,,\nL1,352,266,301,,"),
    seller_logs: logs_file("l1,352,266,301,,\nA\u{30a}1,352,266,301,,10"),
  }

  ending = """
    Swapping in the buyer's list and rules, one at a time       m³       kr
    By the seller's list and rules                          0.3799   531.86
      Logs only the seller lists                           -0.1971  -275.94
      Logs only the buyer lists                            +0.1971  +275.94
      Measured lengths                                      0.0000     0.00
      Measured diameters                                    0.0000     0.00
      Defects                                              +0.0143   +20.02
      Bark deduction                                       -0.0214   -29.96
      Diameter classes                                     -0.0068    -9.52
      Length rounding                                       0.0000     0.00
      Shape                                                -0.0584   -81.76
    By the buyer's list and rules                           0.3076   430.64
    Difference                                             -0.0723  -101.22

    The buyer's price is 101.22 kr below the seller's.

    Where the lists disagree beyond the measuring error: 3 of 3, largest amount first
    Log  Figure     Seller  Buyer       kr
    L1   listed         no    yes  +275.94
    l1   listed        yes     no  -275.94
    Å1   defect_mm      10      0   +20.02

    No log is worth remeasuring, given a measuring error of ±1 cm and ±2 mm.
    """
  expect run.result() == sheet_for("3 logs", ending)
}
