// A row of totals in a list of logs.
import server/scenarios
import ../main { Run, refusal, sheet_for }
import ../samples { logs_file, six_rows }

test "a row of totals is refused, in either list" with scenarios {
  plain = logs_file(six_rows)
  summed = plain + "Summa,2245,1801,2065,30,10\n"
  message = "Summa looks like a row of totals, since its length, top and butt are the sums of the other rows'"
  options = each("", "--csv")
  expect Run { logs: summed, options }.result() == refusal("logs.csv, line 8: {message}")
  expect Run { logs: summed, seller_logs: plain, options }.result()
    == refusal("logs.csv, line 8: {message}")
  expect Run { logs: plain, seller_logs: summed, options }.result()
    == refusal("mill.csv, line 8: {message}")
}

test "two equal logs aren't a total, nor is a row that's 1 mm from one" with scenarios {
  logs = logs_file("A,260,200,225,,\nB,270,215,240,,\nC,530,415,466,,")
  seller_logs = logs_file("A,260,200,225,,\nB,260,200,225,,")
  ending = """
    Swapping in the buyer's list and rules, one at a time       m³        kr
    By the seller's list and rules                          0.1646    148.14
      Logs only the seller lists                            0.0000      0.00
      Logs only the buyer lists                            +0.7266  +1598.52
      Measured lengths                                     +0.0033     +2.97
      Measured diameters                                   +0.0106     +9.54
      Defects                                               0.0000      0.00
      Bark deduction                                       -0.0193    -32.58
      Diameter classes                                     -0.0288    -58.16
      Length rounding                                      -0.0036     -3.24
      Shape                                                -0.1216   -239.96
    By the buyer's list and rules                           0.7318   1425.23
    Difference                                             +0.5672  +1277.09

    The buyer's price is 1277.09 kr above the seller's.

    Where the lists disagree beyond the measuring error: 2 of 3, largest amount first
    Log  Figure     Seller  Buyer        kr
    C    listed         no    yes  +1598.52
    B    length_cm     260    270    +12.51
         top_mm        200    215
         butt_mm       225    240

    Worth remeasuring, given a measuring error of ±1 cm and ±2 mm: 3 of 3, largest stake first
    Log  Measured       If it were  Party   Would change                  kr
    C    length 530 cm  529 cm      buyer   payable 520 to 490 cm     -74.80
    A    top 200 mm     199 mm      seller  class 190-199 to 180-189   -3.51
         length 260 cm  259 cm      buyer   payable 250 to 0 cm       -57.24
    B    top 200 mm     199 mm      seller  class 190-199 to 180-189   -3.51
         top 215 mm     214 mm      buyer   class 200-219 to 180-199  -13.41
    """
  expect Run { logs, seller_logs }.result() == sheet_for("3 logs", ending)
}
