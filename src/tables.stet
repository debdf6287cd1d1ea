// Reads a table that a person typed or saved from a spreadsheet, and the numbers in its cells.
import csv
import unicode

// A mistake in a file. It has no line if it's about the file as a whole.
pub data Problem { line: Int? = none, message: Text }

pub type Row { pub readonly line: Int, pub readonly cells: Map<Text, Text> }
pub data Table { rows: List<Row>, separator: csv.Separator }

// Reads a file's bytes, whatever its encoding and separator. It must have each of these columns, in
// any order. Other columns and empty rows are skipped.
pub fn read(bytes: [u8], columns: [Str]) -> Table {
  // Once the separator is known, each row is read by `next_row`, which keeps the rule on quotes.
  claim never uses csv.Reader.next except [separator_of, next_row]

  // Below the header, only `read_rows` reads a row, and the table has just what that found.
  claim never uses next_row except [read_header, read_rows]
  claim if succeeds {
    read_rows.calls.size == 1 and last read_rows returned rows and identical(result.rows, rows)
  }

  claim if succeeds {
    last read_with_separator returned file and identical(result, file)
  }

  // Excel on a Swedish computer doesn't save as UTF-8 unless it's asked to.
  text = if bytes.utf8() is some(utf8) { Text(utf8) } else { from_windows_1252(bytes) }
  read_with_separator(text, separator_of(text, columns), columns) catch csv.ParseError(e) {
    fail Problem { line: e.line, message: "{e.kind.message()}" }
  }
}

// Windows-1252 is Latin-1 but for the bytes from 0x80 to 0x9f, five of which mean nothing.
const windows_chars: [Char; 32] = [
  '€', '\u{fffd}', '‚', 'ƒ', '„', '…', '†', '‡',
  'ˆ', '‰', 'Š', '‹', 'Œ', '\u{fffd}', 'Ž', '\u{fffd}',
  '\u{fffd}', '‘', '’', '“', '”', '•', '–', '—',
  '˜', '™', 'š', '›', 'œ', '\u{fffd}', 'ž', 'Ÿ',
]

fn from_windows_1252(bytes: [u8]) -> Text {
  var text = ""
  for byte in bytes {
    text.push_char(if byte is 0x80..=0x9f { windows_chars[byte - 0x80] } else { Char(byte) })
  }

  text
}

const separators: [csv.Separator] = [',', ';', '\t', '|']

// The header decides, since a note of several lines can mislead a guess that looks at the rows.
// If it lacks a column under every separator, the guess is good enough for saying which.
fn separator_of(text: Str, columns: [Str]) -> csv.Separator {
  for separator in separators {
    names = names_under(separator, text) catch csv.ParseError(_) { continue }
    if columns.all(column => names.any(name => name == column)) { return separator }
  }

  csv.guess_separator(text)
}

// The header's names, if this were the separator. The rule on quotes isn't applied here, since it's
// about the file's real separator. A header that breaks it still decides, and is refused afterward.
fn names_under(separator: csv.Separator, text: Str) -> List<Text> {
  var reader = csv.reader(text, separator)
  while reader.next() {
    if not is_empty_row(reader.row) { return column_names(reader.row) }
  }

  []
}

fn is_empty_row(cells: [Text]) -> Bool { cells.all(cell => cell.is_blank()) }

fn column_names(cells: [Text]) -> List<Text> { cells.map(name => unicode.trim(name).lower_ascii()) }

// The columns' names are trimmed, and in lower case.
data Header { names: List<Text>, separator: csv.Separator }

// The rest of `read`, once the bytes are text and the separator is known.
fn read_with_separator(text: Str, separator: csv.Separator, columns: [Str]) -> Table {
  // A table has been read to its end, and reading never goes on past a cell that could hide a row.
  claim if succeeds {
    last csv.Reader.next returned false and result.separator == separator
  }

  claim before csv.Reader.next(current) {
    every cell in current.row { not could_hide_a_row(cell, separator) }
  }

  var reader = csv.reader(text, separator)
  names = read_header(edit reader, separator)
  for column in columns {
    match names.count(name => name == column) {
      0 => fail Problem { message: "the first row has no column named {column}" }
      1 => {}
      else => fail Problem { line: reader.line, message: "two columns are named {column}" }
    }
  }

  Table { rows: read_rows(edit reader, Header { names, separator }, columns), separator }
}

// Returns the names in the first row that isn't empty. `csv.named_reader` won't do, since it
// refuses a repeated name even in columns that we ignore.
fn read_header(edit reader: csv.Reader, separator: csv.Separator) -> List<Text> {
  proved require reader.row.is_empty()

  // Only empty rows are passed over.
  claim before csv.Reader.next(current) {
    every cell in current.row { cell.is_blank() }
  }

  while next_row(edit reader, separator) {
    if not is_empty_row(reader.row) { return column_names(reader.row) }
  }

  []
}

fn read_rows(edit reader: csv.Reader, header: Header, columns: [Str]) -> List<Row> {
  // The result has each of the reader's rows that isn't empty, once and in order, to the very end.
  claim before csv.Reader.next(_) { current_row.calls.size == csv.Reader.next.calls.size }
  claim before current_row(_, _, _) { current_row.calls.size + 1 == csv.Reader.next.calls.size }
  claim before csv.Reader.next(_) { not csv.Reader.next returned false }
  claim if succeeds {
    last csv.Reader.next returned false
      and csv.Reader.next never failed
      and next_row never failed
      and current_row never failed
  }

  claim if succeeds {
    identical(result, current_row.calls.filter_map(call => call.result else none))
  }

  var rows = List<Row>()
  while next_row(edit reader, header.separator) {
    if current_row(reader, header, columns) is some(row) { rows.push(row) }
  }

  rows
}

// Returns none if the reader's row is empty.
fn current_row(reader: csv.Reader, header: Header, columns: [Str]) -> Row? {
  claim if succeeds {
    (result is none) == every cell in reader.row { cell.is_blank() }
  }

  claim if succeeds and result is some(row) {
    row.line == reader.line and reader.row.size == header.names.size and every column in columns {
      header.names.find_where(name => name == column) is some(at)
        and row.cells.get(column) == unicode.trim(reader.row[at])
    }
  }

  claim succeeds
    == (reader.row.size == header.names.size or every cell in reader.row { cell.is_blank() })

  if is_empty_row(reader.row) { return none }
  if reader.row.size != header.names.size {
    fail Problem {
      line: reader.line,
      message: "a row has a different number of cells than the header",
    }
  }

  var cells = Map<Text, Text>()
  for column in columns {
    at = header.names.find_where(name => name == column) else panic("the header has this column")
    cells[column] = unicode.trim(reader.row[at])
  }

  Row { line: reader.line, cells }
}

// A row that's swallowed by quotes leaves a line break and a separator in the cell that took it in.
spec fn could_hide_a_row(cell: Str, separator: csv.Separator) -> Bool {
  (any byte in cell.bytes { byte == '\n' or byte == '\r' })
    and any byte in cell.bytes { byte == separator }
}

// Moves to the next row, or returns false at the end. This is the rule on quotes: a row is refused
// if, and only if, one of its cells could hide a row.
fn next_row(edit reader: csv.Reader, separator: csv.Separator) -> Bool {
  claim if succeeds and result {
    every cell in reader.row { not could_hide_a_row(cell, separator) }
  }

  claim if fails Problem(problem) {
    problem.line == reader.line and any cell in reader.row { could_hide_a_row(cell, separator) }
  }

  if not reader.next() { return false }
  if reader.row.any(cell => cell.has(separator) and (cell.has('\n') or cell.has('\r'))) {
    fail Problem { line: reader.line, message: joined_rows_message(separator) }
  }

  true
}

// To CSV, all that's between two stray quotes, such as ditto marks, is one cell. A note of several
// lines can be the very same bytes, so the message speaks of both.
fn joined_rows_message(separator: csv.Separator) -> Text {
  name = separator_name(separator)
  "a cell holds both a line break and a {name}. "
    + `If stray quotes ("), such as ditto marks, have joined several rows, remove them. `
    + "If it's a note of several lines, put it on one line or take out each {name}"
}

table separator_name(separator: csv.Separator) -> Str {
  ','  => "comma"
  ';'  => "semicolon"
  '\t' => "tab"
  '|'  => "bar"
  else => "separator"
}

// A cell's text, with what's needed to point at it.
pub data Cell { text: Text, name: Text, line: Int }

pub fn Row.cell(self, column: Str) -> Cell {
  text = @cells.get(column) else panic("the table was read with this column")
  Cell { text, name: column, line: @line }
}

pub fn Cell.must_be(self, wanted: Str) -> Problem {
  found = if @text.is_empty() { "empty" } else { "\"{@text}\"" }
  Problem { line: @line, message: "{@name} must be {wanted}, but is {found}" }
}

// What the text says, if it has digits and nothing else.
pub spec fn number_in(text: [u8]) -> Int? {
  if every byte in text { '0' <= byte <= '9' } { parsed_int(text) } else { none }
}

pub spec fn Row.number(self, column: Str) -> Int? { number_in(try @cells.get(column)) }

pub fn Cell.whole_number(self, low: Int, high: Int) -> Int {
  claim if succeeds { low <= result <= high and number_in(@text) == result }
  claim if number_in(@text) is some(number) and low <= number <= high { succeeds }
  claim if fails Problem(problem) { problem.line == @line }

  if is_digits(@text) and @text.to_int() is some(number) and low <= number <= high { return number }
  fail @must_be("a whole number from {low} to {high}")
}

// What the text says, if it's a number with a decimal point or a decimal comma.
pub spec fn decimal_in<D: Decimal>(text: Str) -> D? {
  if text.size > Size.max_items() { return none }  // Only a proof's text can be that long.
  D.read(text.replace(",", "."))
}

pub spec fn Row.decimal<D: Decimal>(self, column: Str) -> D? {
  decimal_in<D>(try @cells.get(column))
}

// Takes a decimal point or a decimal comma. Three places are refused even if they end in zeros,
// since 1.500 and 1,500 can both mean fifteen hundred.
pub fn Cell.decimal<D: Decimal>(self, high: D) -> D {
  claim if succeeds { 0 <= result.units <= high.units }
  claim if succeeds {
    decimal_in<D>(@text) is some(number) and number.units == result.units
  }

  text = @text.replace(",", ".")
  (whole, fraction) = text.cut('.')
  places = fraction else "0"
  is_plain = is_digits(whole) and is_digits(places) and places.size <= 2
  if is_plain and D.read(text) is some(number) and 0 <= number.units <= high.units { return number }
  fail @must_be(
    "a number from 0 to {high.text().without_trailing_zeros()} with at most two decimals"
  )
}

fn is_digits(text: Str) -> Bool { text.size > 0 and text.bytes.all(byte => byte.is_digit()) }
