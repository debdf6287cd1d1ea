// Reads both parties' rules.
import ./scaling {
  Bark, Classes, Hundredths, Lengths, Limits, Millimetres, PaidDiameter, Rules, Shape, max_measure,
}
import ./tables { Cell, Problem }

// The rows of the rules file.
type Setting =
  | bark_mm
  | bark_percent
  | class_limits_mm
  | paid_diameter
  | length_shortest_cm
  | length_step_cm
  | length_trim_cm
  | shape

pub data BothRules { seller: Rules, buyer: Rules }

const rule_columns: [Str] = ["rule", "seller", "buyer"]

pub fn read_rules(bytes: [u8]) -> BothRules {
  claim if succeeds {
    tables.read(bytes, rule_columns) returns file and result.are_from(file.rows)
  }

  both_rules_of(tables.read(bytes, rule_columns).rows)
}

// Whether each setting has one row, each row names a setting, and each party has its own column's.
spec fn BothRules.are_from(self, rows: [tables.Row]) -> Bool {
  (every setting: Setting { rows.count(row => setting_in(row) == setting) == 1 })
    and every row in rows {
      setting_in(row) is some(setting)
        and has_setting(@seller, setting, row, "seller")
        and has_setting(@buyer, setting, row, "buyer")
    }
}

spec fn setting_in(row: tables.Row) -> Setting? {
  name = try row.cells.get("rule")
  Setting.all.first_where(setting => setting.name == name.lower_ascii())
}

spec fn has_setting(rules: Rules, setting: Setting, row: tables.Row, party: Str) -> Bool {
  text = row.cells.get(party) else return false
  match setting {
    :bark_mm => row.decimal<Hundredths>(party) == rules.bark.fixed
    :bark_percent => row.decimal<Hundredths>(party) == rules.bark.share
    :class_limits_mm => are_limits_in(rules.classes.limits, text)
    :paid_diameter => text.lower_ascii() == rules.classes.paid.name
    :length_shortest_cm => row.number(party) == rules.lengths.shortest
    :length_step_cm => row.number(party) == rules.lengths.step
    :length_trim_cm => row.number(party) == rules.lengths.trim
    :shape => text.lower_ascii() == rules.shape.name
  }
}

spec fn are_limits_in(limits: [Millimetres], text: Str) -> Bool {
  limits.size == text.word_list().size
    and every at, word in text.word_list() { tables.number_in(word) == limits[at] }
}

fn both_rules_of(file_rows: [tables.Row]) -> BothRules {
  claim if succeeds { result.are_from(file_rows) }

  var rows = Map<Setting, tables.Row>()
  for at, row in file_rows {
    invariant every i in 0..at {
      setting_in(file_rows[i]) is some(setting)
        and rows.get(setting) is some(kept)
        and identical(kept, file_rows[i])
    }

    invariant every setting: Setting {
      file_rows[..at].count(done => setting_in(done) == setting) == Int(rows.has(setting))
    }

    name = row.cell("rule")
    setting = Setting.from_name(name.text.lower_ascii())
      else fail name.must_be("one of {Setting.all.map(known => known.name).join(", ")}")
    if rows.get(setting) is some(earlier) {
      fail Problem { line: row.line, message: "{setting.name} is already on line {earlier.line}" }
    }

    rows[setting] = row
  }

  BothRules { seller: read_column("seller", rows), buyer: read_column("buyer", rows) }
}

// Reads the rules in one party's column.
fn read_column(party: Str, rows: Map<Setting, tables.Row>) -> Rules {
  claim if succeeds {
    every setting: Setting {
      rows.get(setting) is some(row) and has_setting(result, setting, row, party)
    }
  }

  bark = Bark {
    fixed: cell_of(party, rows, :bark_mm).decimal(Hundredths(max_measure)),
    share: cell_of(party, rows, :bark_percent).decimal(Hundredths(100)),
  }

  limits = read_limits(cell_of(party, rows, :class_limits_mm))
  paid_cell = cell_of(party, rows, :paid_diameter)
  paid = PaidDiameter.from_name(paid_cell.text.lower_ascii())
    else fail paid_cell.must_be("bottom, middle or measured")

  lengths = Lengths {
    shortest: cell_of(party, rows, :length_shortest_cm).whole_number(0, max_measure),
    step: cell_of(party, rows, :length_step_cm).whole_number(1, max_measure),
    trim: cell_of(party, rows, :length_trim_cm).whole_number(0, max_measure),
  }

  shape_cell = cell_of(party, rows, :shape)
  shape =
    Shape.from_name(shape_cell.text.lower_ascii()) else fail shape_cell.must_be("cylinder or cone")

  Rules { bark, classes: Classes { limits, paid }, lengths, shape }
}

fn cell_of(party: Str, rows: Map<Setting, tables.Row>, setting: Setting) -> Cell {
  row = rows.get(setting) else fail Problem { message: "there's no row for {setting.name}" }
  Cell { ..row.cell(party), name: "the {party}'s {setting.name}" }
}

fn read_limits(cell: Cell) -> Limits {
  claim if succeeds { are_limits_in(result, cell.text) }

  var limits = List<Millimetres>()
  for word in cell.text.words() {
    limits.push(
      Cell { ..cell, text: word, name: "each of {cell.name}" }.whole_number(0, max_measure)
    )
  }

  if not scaling.are_limits(limits) {
    fail cell.must_be("two or more rising diameters, such as \"180 200\"")
  }

  limits
}
