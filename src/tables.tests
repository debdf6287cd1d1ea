import ./pricing { Kronor }

const most: Kronor = 2000

fn cells(bytes: [u8]) -> List<Text> {
  read(bytes, ["a", "b"]).rows.map(row => "{row.line}: {row.cell("a").text}/{row.cell("b").text}")
}

fn cell(text: Str) -> Cell { Cell { text, name: "size", line: 2 } }

test "columns are found by name, and empty rows are skipped" {
  expect cells("B, note, A\n1,x, 2\n,,\n\n3,,4\n") == ["2: 2/1", "5: 4/3"]
}

test "other columns may share a name, and an empty row may be anywhere and of any width" {
  expect cells(each("a,b,note,Note\n1,2,x,y\n", "a,b, , \n1,2,,\n")) == ["2: 1/2"]
  expect cells(each("a,b\n1,2\n \n", "a,b\n1,2\n,,,\n")) == ["2: 1/2"]
  expect cells(";\na;b\n1;2\n") == ["3: 1/2"]
}

table Heading | typed: Str | column: Str {
  a           | "a"        | "a"
  b           | "b"        | "b"
  spaced_b    | " B\u{a0}" | "b"
  note        | "note"     | "other"
  spaces      | " "        | "other"
}

data EmptyRow { position: u8, width: u8 }

test "a file is read if, and only if, it has each needed column once" (
  headings: List<Heading>,
  empty_rows: List<EmptyRow>,
) {
  separator = each(",", ";", "\t", "|")
  var lines: List<Text> = [
    headings.map(heading => heading.typed).join(separator),
    headings.map(heading => "in {heading.column}").join(separator),
  ]
  for row in empty_rows {
    lines.insert(Int(row.position) % (lines.size + 1), " {separator.repeat(row.width)}")
  }

  if ["a", "b"].all(column => headings.count(heading => heading.column == column) == 1) {
    rows = read(lines.join("\n"), ["a", "b"]).rows
    expect rows.map(row => "{row.cell("a").text}/{row.cell("b").text}") == ["in a/in b"]
  } else {
    expect read(lines.join("\n"), ["a", "b"]) fails Problem { .. }
  }
}

test "a Swedish spreadsheet's file is read, in either encoding" {
  expect cells("\u{feff}a;b\r\nå;1,5\r\n") == ["2: å/1,5"]
  expect cells(concat(["a;b\r\n", [0xe5], ";1,5\r\n"])) == ["2: å/1,5"]
}

test "a Swedish Excel's dashes and apostrophes are kept" {
  expect cells(concat(["a;b\r\nA", [0x96], "1;Per", [0x92], "s\r\n"])) == ["2: A–1/Per’s"]
}

test "the header decides the separator, whatever a note of several lines holds" {
  expect cells("a;b;note\n1;2;\"kvist, stor\nröta, liten\nkrök, svag\nspricka, djup\"\n")
    == ["2: 1/2"]
  expect cells("a,b,note\n1,2,\"\t\n\t\n\t\n\ta\"\n") == ["2: 1/2"]
  expect cells(each("a\tb\n1\t2\n", "a|b\n1|2\n", "\"a\";\"b\"\n1;2\n")) == ["2: 1/2"]
  expect cells("a;c\n1;2\n") fails Problem { message: "the first row has no column named b", .. }
}

test "a note of several lines is refused if it has the separator" {
  expect cells("a,note,b\n1,\",,,,,\n,\",2\n") fails Problem { line: 2, .. }
  expect cells("a,b,note\n1,2,\"oak\nagreed 3 March, 2027, by phone\"\n") fails Problem {
    line: 2,
    ..,
  }
}

test "a line break and a separator may be in different cells of one row" {
  expect cells("a,b,x,y\n1,2,\"p,q\",\"r\ns\"\n") == ["2: 1/2"]
  expect cells("a,b,2026,2027,\"long\nnote\"\n1,2,,,\n") == ["3: 1/2"]
}

test "two ditto marks make one cell of the rows between them, so the file is refused" {
  figure = each("2 200", "2200 kr")
  expect cells("a,b,note\n0,900,\"\n300,{figure},\"\n") fails Problem { line: 2, .. }
}

// What a person might type in a column that we don't read, and the separators that allow it.
table Note  | typed: Str         | valid_with: Str {
  empty     | ""                 | ",;\t|"
  plain     | "rot"              | ",;\t|"
  one_line  | "\"rot;a,b|\t2\""  | ",;\t|"
  two_lines | "\"rot a b\n2\""   | ",;\t|"
  prose     | "\"rot; a, b\n2\"" | "\t|"
  ditto     | "\""               | ""
  unclosed  | "\"rot"            | ""
  inches    | "knot 2\""         | ""
}

test "each typed row is read, or the file is refused" (heading: Note, notes: List<Note>) {
  separator = each(",", ";", "\t", "|")
  note_column = each(0..3)
  var text = "", expected = List<Text>()
  for at, note in [heading] + notes {
    var line: List<Text> = if at == 0 { ["a", "b"] } else { ["{at}", "{at}.50"] }
    if at > 0 { expected.push(line.join("/")) }
    line.insert(note_column, note.typed)
    text.add("{line.join(separator)}\n")
  }

  file = read(text, ["a", "b"]) catch Problem(_) {
    expect ([heading] + notes).any(note => not note.valid_with.contains(separator))
    return
  }

  expect file.rows.map(row => "{row.cell("a").text}/{row.cell("b").text}") == expected
}

table Piece | text: Str {
  word      | "rot"
  figure    | "300"
  space     | " "
  quote     | "\"\""
  lf        | "\n"
  cr        | "\r"
  comma     | ","
  semicolon | ";"
  tab       | "\t"
  bar       | "|"
}

fn outcome(text: Str) -> Text {
  _ = cells(text) catch Problem(problem) { return "{problem.line else 0}: {problem.message}" }
  "accepted"
}

type Pieces = List<Piece> where it.size <= 6

// Files in which the cell that's tried goes between the quotes.
const places: [Str] = [
  "a,b,\"\"\n1,2,x\n",
  "\"\",a,b\nx,1,2\n",
  "a,b,note\n1,2,\"\"\n3,4,x\n",
  "a,b,note\n1,2,x\n3,4,\"\"",
  "a,b\r\n\r\n\"\",2\r\n",
  "a,b\n1,\"\"\n",
  "a,b\n1,2\n\"\",\n",
]

test "a file is refused if, and only if, a cell has a line break and its separator" (
  pieces: Pieces,
) {
  separator = each(",", ";", "\t", "|")
  (before, some(after)) =
    each(places).replace(",", separator).cut_text("\"\"") else panic("each place has quotes")
  quoted = pieces.map(piece => piece.text).join("")
  text = "{before}\"{quoted}\"{after}"

  if (pieces.has(:lf) or pieces.has(:cr)) and quoted.contains(separator) {
    expect outcome(text)
      .starts_with("{before.count("\n") + 1}: a cell holds both a line break and a ")
  } else {
    expect outcome(text) == "accepted"
  }
}

test "a header that breaks the rule on quotes still decides the separator" {
  expect outcome("a;b;\"x;\ny\"\n1,2,3,4\n5,6,7,8\n")
    .starts_with("1: a cell holds both a line break and a semicolon")
}

test "an empty row can't hold a line break and the separator either, even above the header" {
  blank = each("\"\t\n\"", "\"\r\t\"")
  expect cells("\n{blank}\na\tb\n1\t2\n") fails Problem { line: 2, .. }
  expect cells("a\tb\n1\t2\n{blank}\n") fails Problem { line: 3, .. }
  expect cells("{blank}\na|b\n1|2\n{blank}\n").size == 1
}

test "a missing column or a ragged row is a problem" {
  expect cells("a,c\n1,2\n") fails Problem {
    line: none,
    message: "the first row has no column named b",
  }

  expect cells("") fails Problem { .. }
  expect cells("a,b\n1,2\n1,2,5\n") fails Problem { line: 3, .. }
}

test "a whole number is digits, in range" {
  expect cell("12").whole_number(1, 12) == 12
  expect cell("13").whole_number(1, 12) fails Problem {
    line: 2,
    message: "size must be a whole number from 1 to 12, but is \"13\"",
  }

  expect cell(each("", "0", "+3", "-3", "3.0", "1e1", "99999999999999999999"))
    .whole_number(1, 12) fails Problem { .. }
}

test "a decimal has a point or a comma, and can't be taken for thousands" {
  expect cell(each("1.5", "1,5", "1,50")).decimal(most) == 1.5
  expect cell("2000").decimal(most) == 2000
  expect cell(each("1.500", "1,500", "1 500", "1,5.0", "", "1.", "-1", "1e2", "2000.01"))
    .decimal(most) fails Problem { .. }
}

fn utf16(ascii: Str) -> List<u8> {
  var bytes: List<u8> = [0xff, 0xfe]
  for byte in ascii.bytes { bytes.put_le16(byte) }
  bytes
}

test "UTF-16 and CR-only files are refused" {
  expect cells(utf16("a,b\n1,2\n")) fails Problem {
    message: "the first row has no column named a",
    ..,
  }

  // In UTF-16, a zero byte comes between the CR and the LF.
  expect cells(utf16("a,b\r\n1,2\r\n")) fails Problem {
    message: "a CR isn't followed by an LF",
    ..,
  }

  expect cells("a,b\r1,2\r") fails Problem { message: "a CR isn't followed by an LF", .. }
}
