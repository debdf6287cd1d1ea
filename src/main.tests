// How a test runs the real main, on a simulated machine. The tests are in runs/, by subject.
import server/scenarios { CommandResult, run_command, write_file }

const example_logs: [u8] = embed "../example/logs.csv"
const example_rules: [u8] = embed "../example/rules.csv"
const example_prices: [u8] = embed "../example/prices.csv"

// One run's files and command line. Whatever a test leaves out is as in README.md's first example.
pub data Run {
  logs: Text = example_logs.utf8_lossy(),
  seller_logs: Text? = none,  // If there are any, --seller-logs names them.
  rules: Text = example_rules.utf8_lossy(),
  prices: Text = example_prices.utf8_lossy(),
  errors: Text = "--length-error 1 --diameter-error 2",
  options: Text = "",
}

pub fn Run.arguments(self) -> Text {
  lists = if @seller_logs is none { "logs.csv" } else { "logs.csv --seller-logs mill.csv" }
  "{lists} --rules rules.csv --prices prices.csv {@errors} {@options}"
}

// Each run gets a new machine, so it sees no other run's files. A test of the command line itself
// may pass its own arguments.
pub fn Run.result(self, arguments: Str? = none) -> CommandResult {
  var outcome = CommandResult {}
  scenarios.run(main, autostart: false, () => {
    write_file("logs.csv", @logs)
    if @seller_logs is some(list) { write_file("mill.csv", list) }
    write_file("rules.csv", @rules)
    write_file("prices.csv", @prices)
    outcome = run_command(arguments else @arguments())
  })

  outcome
}

pub const no_measuring_error = "--length-error 0 --diameter-error 0"

pub fn refusal(message: Str) -> CommandResult {
  CommandResult { exit_code: 1, stderr: "logdispute: {message}\n" }
}

// A sheet by the example's rules, which ends as given.
pub fn sheet_for(count: Str, ending: Str) -> CommandResult {
  beginning = """
    Log volume dispute sheet for {count}

    Rule              Seller                       Buyer
    Bark deduction    4 mm + 3%                    6 mm + 4%
    Diameter classes  180 190 ... mm, middle paid  180 200 ... mm, bottom paid
    Length rounding   250 260 ... cm, 5 cm trim    250 280 ... cm, 10 cm trim
    Shape             cone                         cylinder
    """
  CommandResult { stdout: "{beginning}\n\n{ending}\n" }
}
