// Which command lines are accepted.
import server/scenarios { CommandResult }
import ../main { Run }
import ../samples { oak_file }

test "the measuring error has to be stated" with scenarios {
  errors = each("", "--length-error 1", "--length-error 1 --diameter-error=-1")
  expect Run { errors }.result() is CommandResult { exit_code: 2, stdout: "", .. }
}

test "--order can't leave a rule out or repeat one" with scenarios {
  order = each(
    "bark",
    "bark,classes,length",
    "bark,bark,length,shape",
    "bark,classes,length,shape,bark",
    "a,b,c,d",
  )
  refused = Run { options: "--order {order}" }.result()
  expect refused.exit_code == 2 and refused.stdout == ""
  expect refused.stderr.contains("--order must name")
}

test "--order can't name a swap of the lists" with scenarios {
  run = Run { seller_logs: oak_file, options: "--order defects,bark,classes,length,shape" }
  expect run.result().exit_code == 2
}

test "a second --seller-logs isn't read in place of the first" with scenarios {
  // Either file would be accepted by itself.
  refused = Run { seller_logs: oak_file, options: "--seller-logs logs.csv" }.result()
  expect refused.exit_code == 2 and refused.stdout == ""
  expect refused.stderr.contains("--seller-logs was given twice")
}

test "no option that takes a value may be repeated, even with the same value" with scenarios {
  every_option = Run { seller_logs: oak_file, options: "--order bark,classes,length,shape" }
  expect every_option.result().exit_code == 0

  arguments = every_option.arguments()
  words = arguments.words().list()
  at = 2 * each(0..6) + 1
  refused = every_option.result("{arguments} {words[at]}{each(" ", "=")}{words[at + 1]}")
  expect refused.exit_code == 2 and refused.stdout == ""
  expect refused.stderr.contains("{words[at]} was given twice")
}

test "a flag may be repeated" with scenarios {
  flag = each("--csv", "--whole-kronor")
  once = Run { options: flag }
  expect once.result().exit_code == 0 and once.result() != Run {}.result()
  expect once.result("{flag} {once.arguments()}") == once.result()
}
