// logdispute: reads the files, and prints the dispute sheet.
import cli
import io
import system
import ./amounts
import ./causes { Terms }
import ./list_swaps
import ./loads { Load }
import ./log_ids
import ./log_input
import ./price_input
import ./remeasure { MeasuringError }
import ./rule_input
import ./rule_swaps { Order }
import ./scaling { Centimetres, Millimetres }
import ./sheet
import ./tables
import ./working

// Prices the same logs by the seller's and the buyer's rules, and says which rule causes how much
// of the difference and which logs are worth remeasuring. The files are CSV.
data Options {
  logs: cli.File,  // columns: id, length_cm, top_mm, butt_mm, defect_cm, defect_mm
  seller_logs: cli.File?,  // the seller's own list, in the same form; LOGS is then the buyer's
  rules: cli.File,  // columns: rule, seller, buyer
  prices: cli.File,  // columns: from_mm, kr_per_m3
  length_error: Centimetres,  // how far off a length may be, either way
  diameter_error: Millimetres,  // how far off a diameter may be, either way
  order: Text?,  // the order in which the rules are swapped (default bark,classes,length,shape)
  csv: Bool,  // print each log's figures as CSV, in place of the sheet
  whole_kronor: Bool,  // print the sheet's money without öre (--csv keeps them)
}

Options is cli.Cli {
  logs as "LOGS"
  length_error as "--length-error CM"
  diameter_error as "--diameter-error MM"
  order as "--order RULES"
}

// Returns none if --order isn't an order.
fn Options.swap_order(self) -> Order? {
  names = @order else return rule_swaps.measuring_order
  rule_swaps.read_order(names)
}

data BadInput { message: Text }

fn read_file<T: Owned>(file: cli.File, parse: fn([u8]) -> T fails tables.Problem) -> T {
  bytes = io.read(file.path()) catch e { fail BadInput { message: "{e.unquoted()}" } }
  parse(bytes) catch problem {
    place = if problem.line is some(line) { ", line {line}" } else { "" }
    fail BadInput { message: "{file.text()}{place}: {problem.message}" }
  }
}

fn read_load(take buyers: log_input.LogList, sellers_file: cli.File?) -> Load {
  proved require log_ids.are_distinct(buyers.ids)

  file = sellers_file else return loads.of_one_list(buyers)
  read_file(file, bytes => loads.matched(buyers, log_input.read_logs(bytes)))
}

// Whether the load is made of the lists that were read. The buyer's is read first.
spec fn is_from_lists(load: Load, options: Options) -> Bool {
  readings = log_input.read_logs.calls
  if options.seller_logs is none {
    readings.size == 1 and readings[0].result is some(list) and load.is_just(list)
  } else {
    readings.size == 2
      and readings[0].result is some(buyers)
      and readings[1].result is some(sellers)
      and load.is_match_of(buyers, sellers)
  }
}

// Whether these are the logs, the rules and the prices that were read.
spec fn were_read(load: Load, terms: Terms, options: Options) -> Bool {
  is_from_lists(load, options)
    and (last rule_input.read_rules returned rules
      and rules.seller == terms.seller
      and rules.buyer == terms.buyer)
    and (last price_input.read_prices returned prices and prices == terms.prices)
}

spec fn Options.error(self) -> MeasuringError {
  MeasuringError { length: @length_error, diameter: @diameter_error }
}

fn report(options: Options, order: Order) -> Text {
  // What's printed is worked out from what was read, with the errors and the order that were given.
  claim before sheet.text(load, terms, dispute, error, marks, precision) {
    were_read(load, terms, options)
      and error == options.error()
      and marks == remeasure.marks(load.logs, terms, error)
      and dispute == list_swaps.explain_lists_and_rules(load.logs, load.has_two_lists, terms, order)
      and (precision is :whole_kronor) == options.whole_kronor
  }

  claim before working.text(load, terms, swaps, marks) {
    were_read(load, terms, options)
      and swaps == order
      and marks == remeasure.marks(load.logs, terms, options.error())
  }

  claim if succeeds {
    if options.csv {
      last working.text returned text and text == result
    } else {
      last sheet.text returned text and text == result
    }
  }

  list = read_file(options.logs, bytes => log_input.read_logs(bytes))
  rules = read_file(options.rules, bytes => rule_input.read_rules(bytes))
  prices = read_file(options.prices, bytes => price_input.read_prices(bytes, rules))
  load = read_load(list, options.seller_logs)
  terms = Terms { seller: rules.seller, buyer: rules.buyer, prices }
  error = MeasuringError { length: options.length_error, diameter: options.diameter_error }

  marks = remeasure.marks(load.logs, terms, error)
  if options.csv { return working.text(load, terms, order, marks) }
  dispute = list_swaps.explain_lists_and_rules(load.logs, load.has_two_lists, terms, order)
  precision: sheet.Precision = if options.whole_kronor { :whole_kronor } else { :ore }
  sheet.text(load, terms, dispute, error, marks, precision)
}

fn main() -> u8 {
  // A mistake in a file ends in exit code 1, and nothing is priced.
  claim never uses Stdout except [io.with_stdout, cli.read, cli.report]
  claim before io.with_stdout(_) { report returned _ }
  claim if report failed _ { result == 1 }

  // Exit code 0 means that the whole report was printed, or else the help.
  claim if result == 0 { report returned _ or cli.report called }
  claim if result == 0 {
    every report(_, _) returned output { io.printed() == output.bytes }
  }

  options = cli.read<Options>("logdispute", reject_repeats: true) catch e { return cli.report(e) }
  order = options.swap_order() else {
    problem =
      cli.invalid("logdispute", "--order must name bark, classes, length and shape, once each")
    return cli.report(problem)
  }

  output = report(options, order) catch e {
    message = match e {
      BadInput(bad) => bad.message
      amounts.TooLarge(_) => "the logs' total is too large to add up"
    }

    return io.report(1, "logdispute: {system.unquoted_line(message)}")
  }

  io.with_stdout(add => add(output)) catch e {
    return io.report(3, "logdispute: the output is incomplete: {e}")
  }

  0
}
