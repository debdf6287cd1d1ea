// The sheet for one list, in kronor and öre.
import server/scenarios { CommandResult }
import ../main { Run, no_measuring_error }
import ../samples { logs_file, oak_file, prices_file, rules_file }

const example_sheet: [u8] = embed "../../example/sheet.txt"

test "the example's sheet" with scenarios {
  expect Run {}.result() == CommandResult { stdout: example_sheet.utf8_lossy() }
}

test "a doubt about a length is listed in each direction" with scenarios {
  run = Run { logs: oak_file, prices: prices_file, errors: "--length-error 7 --diameter-error 0" }
  expect run.result().stdout.ends_with("""
    Log  Measured       If it were  Party   Would change               kr
    L1   length 428 cm  424 cm      seller  payable 420 to 410 cm  -16.80
         length 428 cm  435 cm      seller  payable 420 to 430 cm  +17.00

    """)
}

test "the sheet says when the buyer's price is higher, or the same" with scenarios {
  rules = rules_file.replace("seller,buyer", "buyer,seller")
  run = Run { logs: oak_file, rules, prices: prices_file, errors: no_measuring_error }
  expect run.result().stdout.contains("The buyer's price is 462.50 kr above the seller's.")
  expect Run { ..run, logs: logs_file("twig,100,30,40,,\n") }.result().stdout.ends_with("""
    The two prices are the same.

    No log is worth remeasuring, given a measuring error of ±0 cm and ±0 mm.

    """)
}

test "--order chooses the order of the swaps" with scenarios {
  run = Run { logs: oak_file, prices: prices_file, options: "--order shape,length,classes,bark" }
  expect run.result().stdout.contains("""
    By the seller's rules                          0.3544   708.80
      Shape                                       -0.0475   -95.00
      Length rounding                             -0.0147   -29.40
      Diameter classes                            -0.0095   -19.00
      Bark deduction                              -0.0364  -319.10
    By the buyer's rules                           0.2463   246.30
    """)
}
