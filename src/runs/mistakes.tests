// How a mistake in a file is reported, and which is reported first.
import server/scenarios
import ../main { Run, refusal }
import ../samples { logs_file }

const lacks_a_price = "from_mm,kr_per_m3\n200,900\n"

test "a mistake is reported with its file and line, and no sheet is printed" with scenarios {
  expect Run {}.result(Run {}.arguments().replace("prices.csv", "x"))
    == refusal("x: no such file or folder")
  expect Run { prices: lacks_a_price }.result()
    == refusal("prices.csv: there's no price for the class that starts at 180 mm")

  logs = logs_file("L1,428,317,365,,\nL1,428,317,365,,\n")
  expect Run { logs, prices: lacks_a_price }.result()
    == refusal("logs.csv, line 3: log L1 is already on line 2")
}

test "the seller's list is checked like the buyer's, after the other files" with scenarios {
  expect Run { seller_logs: logs_file("L1,428,317,365,,\nL1,352,266,301,,") }.result()
    == refusal("mill.csv, line 3: log L1 is already on line 2")
  expect Run { options: "--seller-logs x" }.result() == refusal("x: no such file or folder")
  expect Run { seller_logs: logs_file("") }.result() == refusal("mill.csv: there are no logs")
  expect Run { seller_logs: logs_file(""), prices: lacks_a_price }.result()
    == refusal("prices.csv: there's no price for the class that starts at 180 mm")
}

test "lists with no id in common are refused" with scenarios {
  run = Run {
    logs: logs_file("L1,428,317,365,,\nL2,352,266,301,,"),
    seller_logs: logs_file("1,428,317,365,,\n2,352,266,301,,"),
    options: each("", "--csv"),
  }

  expect run.result() == refusal("mill.csv: this list and the buyer's have no id in common")
}

test "the smallest class needs a price at its very bottom" with scenarios {
  expect Run { prices: "from_mm,kr_per_m3\n181,900\n240,1400\n" }.result()
    == refusal("prices.csv: there's no price for the class that starts at 180 mm")
}

test "a rate with three decimals isn't guessed at" with scenarios {
  expect Run { prices: "from_mm,kr_per_m3\n180,900\n240,1.400\n" }.result() == refusal(
    "prices.csv, line 3: kr_per_m3 must be a number from 0 to 1000000 "
      + `with at most two decimals, but is "1.400"`
  )
}
