// Ditto marks ("), and notes in quotes.
import server/scenarios { CommandResult }
import ../main { Run, refusal, sheet_for }

const header_with_note = "id,length_cm,top_mm,butt_mm,defect_cm,defect_mm,note\n"

// The refusal of a cell that has a line break and this separator.
fn joined(place: Str, separator: Str) -> CommandResult {
  refusal(
    "{place}: a cell holds both a line break and a {separator}. "
      + `If stray quotes ("), such as ditto marks, have joined several rows, remove them. `
      + "If it's a note of several lines, put it on one line or take out each {separator}"
  )
}

test "ditto marks don't make a log or a price vanish" with scenarios {
  prices = "from_mm,kr_per_m3,note\n0,900,oak\n240,1400,\"\n300,2200,\"\n"
  expect Run { prices }.result() == joined("prices.csv, line 3", "comma")

  logs = """
    id,length_cm,top_mm,butt_mm,defect_cm,defect_mm,note
    L1,428,317,365,,,sweep
    L2,352,266,301,,,"
    L3,471,371,440,,,"
    L4,310,243,270,,,
    """
  expect Run { logs, prices }.result() == joined("logs.csv, line 3", "comma")
}

test "ditto marks don't turn a diameter into a rate" with scenarios {
  prices = "from_mm\tkr_per_m3\n180\t900\n240\t1400\n300\t\"\n400\t\"\n"
  expect Run { prices: prices.replace("\n", each("\n", "\r\n")) }.result()
    == joined("prices.csv, line 4", "tab")
}

test "ditto marks don't hide a mistyped price" with scenarios {
  prices = "from_mm,kr_per_m3,note\n180,900,oak\n240,1400,\"\n300,SEK 2200,\"\n"
  expect Run { prices }.result() == joined("prices.csv, line 3", "comma")
}

test "ditto marks don't hide a log that lacks a comma" with scenarios {
  rows = "L1,428,317,365,,,oak\nL2,352,266,301,,,\"\nL5,402,412,468,,\"\n"
  expect Run { seller_logs: header_with_note + rows }.result()
    == joined("mill.csv, line 3", "comma")
}

test "ditto marks don't hide a log after a lone carriage return" with scenarios {
  rows = "L1,428,317,365,,,oak\nL2,352,266,301,,,\"\rL5,402,412,468,,,\"\n"
  expect Run { logs: header_with_note + rows }.result() == joined("logs.csv, line 3", "comma")
}

test "a note may have several lines, or the file's separator" with scenarios {
  rows = "L1;428;317;365;;;\"kvist, stor\r\nröta, 30 cm, 2 st\"\n"
    + "L2;352;266;301;;;\"ek; 12\"\" spricka\"\nL5;402;412;468;;;\n"
  logs = header_with_note.replace(",", ";") + rows
  ending = """
    Swapping in the buyer's rules, one at a time       m³       kr
    By the seller's rules                          1.0990  2260.12
      Bark deduction                              -0.0486  -368.60
      Diameter classes                            -0.0247   -39.54
      Length rounding                             -0.0420   -80.08
      Shape                                       -0.1640  -288.64
    By the buyer's rules                           0.8197  1483.26
    Difference                                    -0.2793  -776.86

    The buyer's price is 776.86 kr below the seller's.

    Worth remeasuring, given a measuring error of ±1 cm and ±2 mm: 1 of 3, largest stake first
    Log  Measured    If it were  Party  Would change                   kr
    L1   top 317 mm  319 mm      buyer  class 280-299 to 300-319  +277.12
    """
  expect Run { logs }.result() == sheet_for("3 logs", ending)
}
