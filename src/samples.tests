// Rules, prices, logs and files that several modules' tests share.
import csv
import ./causes { Terms }
import ./loads { Entries, Load, Party }
import ./log_input { LogList }
import ./pricing { PriceList, PriceRow }
import ./scaling { Bark, Classes, Lengths, Log, Rules }
import ./tables { Problem }

pub fn buyer() -> Rules {
  Rules {
    bark: Bark { fixed: 6, share: 4 },
    classes: Classes { limits: [180, 200], paid: :bottom },
    lengths: Lengths { shortest: 250, step: 30, trim: 10 },
    shape: :cylinder,
  }
}

pub fn seller() -> Rules {
  Rules {
    bark: Bark { fixed: 4, share: 3 },
    classes: Classes { limits: [180, 190], paid: :middle },
    lengths: Lengths { shortest: 250, step: 10, trim: 5 },
    shape: :cone,
  }
}

pub fn prices() -> PriceList {
  PriceList([PriceRow { from: 0, rate: 1000 }, PriceRow { from: 300, rate: 2000 }])
}

pub fn terms() -> Terms { Terms { seller: seller(), buyer: buyer(), prices: prices() } }

pub const oak = Log { length: 428, top: 317, butt: 365 }

// Both parties list these logs, with the same figures.
pub fn agreed(logs: [Log]) -> List<Entries> { logs.map(log => Entries { seller: log, buyer: log }) }

// The ids have both separators in them, so that they need quoting.
fn list(party: Party, logs: [Entries], separator: csv.Separator) -> LogList {
  var ids = List<Text>()
  for at, log in logs {
    if log.listed_by(party) is not none { ids.push("log, {at};") }
  }

  LogList { ids, logs: loads.list_of(party, logs), separator }
}

// Two lists get the oak as well, since they need a log in common.
pub fn load(logs: [Entries], has_two_lists: Bool, separator: csv.Separator = ',') -> Load {
  if not has_two_lists { return loads.of_one_list(list(:buyer, logs, separator)) }
  with_oak = agreed([oak]) + logs
  loads.matched(list(:buyer, with_oak, separator), list(:seller, with_oak, '|'))
}

// The same rules and prices, as files.
pub const rules_file = """
  rule,seller,buyer
  bark_mm,4,6
  bark_percent,3,4
  class_limits_mm,180 190,180 200
  paid_diameter,middle,bottom
  length_shortest_cm,250,250
  length_step_cm,10,30
  length_trim_cm,5,10
  shape,cone,cylinder
  """

pub const prices_file = "from_mm,kr_per_m3\n0,1000\n300,2000\n"
pub const logs_header = "id,length_cm,top_mm,butt_mm,defect_cm,defect_mm\n"
pub const oak_file: Text = logs_file("L1,428,317,365,,\n")

pub fn logs_file(rows: Str) -> Text { logs_header + rows }

// The logs in example/logs.csv, without their notes.
pub const six_rows = """
  L1,428,317,365,,
  L2,352,266,301,,
  L3,471,371,440,30,
  L4,310,243,270,,10
  L5,402,412,468,,
  L6,282,192,221,,

  """

// Two lists that differ in each of the five ways.
pub const buyers_rows = """
  L1,428,317,365,,
  L2,352,266,301,,
  L3,471,371,440,30,
  L4,310,243,270,,10
  L6,282,192,221,,
  """

pub const sellers_rows = """
  L5,402,412,468,,
  L4,310,243,270,,10
  L3,471,371,440,,
  L2,353,269,303,,
  L1,436,325,366,,
  """

// A problem as "LINE: MESSAGE", with 0 for a problem that has no line.
pub fn said(problem: Problem) -> Text { "{problem.line else 0}: {problem.message}" }

// The text with one byte replaced, or with no new byte, cut short there.
pub fn damaged(text: Str, position: u16, new_byte: u8?) -> List<u8> {
  var bytes = copy text.bytes
  at = Int(position) % bytes.size
  if new_byte is some(byte) { bytes[at] = byte } else { bytes.truncate(at) }
  bytes
}
