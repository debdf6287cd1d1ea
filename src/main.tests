// These tests run the real main on a simulated machine.
import server/scenarios { CommandResult, run_command, write_file }
import ./samples { logs_header, prices_file, rules_file }

const example_logs: [u8] = embed "../example/logs.csv"
const example_rules: [u8] = embed "../example/rules.csv"
const example_prices: [u8] = embed "../example/prices.csv"
const example_sheet: [u8] = embed "../example/sheet.txt"

const files = "logs.csv --rules rules.csv --prices prices.csv"
const exactly = "logs.csv --rules rules.csv --prices prices.csv --length-error 0 --diameter-error 0"

fn with_one_log(scene: fn()) {
  scenarios.run(main, autostart: false, () => {
    write_file("logs.csv", logs_header + "E1,428,317,365,,\n")
    write_file("rules.csv", rules_file)
    write_file("prices.csv", prices_file)
    scene()
  })
}

fn refusal(message: Str) -> CommandResult {
  CommandResult { exit_code: 1, stderr: "logdispute: {message}\n" }
}

test "the example's sheet" with scenarios {
  with_one_log(() => {
    write_file("logs.csv", example_logs)
    write_file("rules.csv", example_rules)
    write_file("prices.csv", example_prices)
    expect run_command("{files} --length-error 1 --diameter-error 2")
      == CommandResult { stdout: example_sheet.utf8_lossy() }
  })
}

test "a doubt about a length is listed in each direction" with scenarios {
  with_one_log(() => {
    expect run_command("{files} --length-error 7 --diameter-error 0").stdout.ends_with("""
      Log  Measured       If it were  Party   Would change               kr
      E1   length 428 cm  424 cm      seller  payable 420 to 410 cm  -16.80
           length 428 cm  435 cm      seller  payable 420 to 430 cm  +17.00

      """)
  })
}

test "the sheet says when the buyer's price is higher, or the same" with scenarios {
  with_one_log(() => {
    write_file("rules.csv", rules_file.replace("seller,buyer", "buyer,seller"))
    expect run_command(exactly).stdout
      .contains("The buyer's price is 462.50 kr above the seller's.")

    write_file("logs.csv", logs_header + "twig,100,30,40,,\n")
    expect run_command(exactly).stdout.ends_with("""
      The two prices are the same.

      No log is worth remeasuring, given a measuring error of ±0 cm and ±0 mm.

      """)
  })
}

test "a mistake is reported with its file and line, and no sheet is printed" with scenarios {
  with_one_log(() => {
    expect run_command(exactly.replace("prices.csv", "x")) == refusal("x: no such file or folder")

    write_file("prices.csv", "from_mm,kr_per_m3\n200,900\n")
    expect run_command(exactly)
      == refusal("prices.csv: there's no price for the class that starts at 180 mm")

    write_file("logs.csv", logs_header + "E1,428,317,365,,\nE1,428,317,365,,\n")
    expect run_command(exactly) == refusal("logs.csv, line 3: log E1 is already on line 2")
  })
}

test "the measuring error has to be stated" with scenarios {
  with_one_log(() => {
    errors = each("", "--length-error 1", "--length-error 1 --diameter-error=-1")
    expect run_command("{files} {errors}") is CommandResult { exit_code: 2, stdout: "", .. }
  })
}
