// Reads named columns from a CSV file, which is the sheet or a log.

import csv
import system

// What's wrong with the sheet, or with a log, as a CSV file. A number is a line's, counted from 1.
pub type SheetFault =
  | missing_column(Text)
  | repeated_column(Text)
  | bad_line(Int)
  | second_header(Int)

pub SheetFault is Shown {
  fn text(self) -> Text {
    match self {
      :missing_column(name) => "has no column {name}"
      :repeated_column(name) => "has more than one column {name}"
      :bad_line(line) => "can't be read at line {line}"
      :second_header(line) => "has a second header on line {line}"
    }
  }
}

// A row under the header. Its cells are found by the names that `rows` was given.
pub type Row {
  pub readonly line: Int,
  cells: [Text],
  positions: [(Str, Size)],
  may_be_shifted: Bool,
  has_decimal_commas: Bool,
}

// Returns the trimmed cell, which is blank if the file lacks that column or the row ends before it.
pub fn Row.cell(self, column: Str) -> Str {
  for (name, at) in @positions {
    if name == column and at < @cells.size { return @cells[at].trim() }
  }

  ""
}

// Returns none unless the cell is a finite number, in a row whose cells are in their own columns.
pub fn Row.number(self, column: Str) -> F64? {
  if @may_be_shifted { return none }
  cell = @cell(column)
  number = try if @has_decimal_commas { cell.replace(",", ".").to_float() } else { cell.to_float() }
  if number.is_finite() { number } else { none }
}

// Whether the row has each of these names, in any of its cells, as a header would.
pub fn Row.has_names(self, names: [Str]) -> Bool {
  names.all(name => @cells.any(cell => is_named(unmarked(cell), name)))
}

const separators: List<csv.Separator> = [',', ';', '\t', '|']

// Pipe sizes are written as 3/4", often with no quotes around the cell.
const leniency = csv.Leniency { quotes: :allow_bare }

// Returns what `convert` makes of each row under the header, apart from blank ones. The file must
// have the `required` columns. All the names are words in lower case, joined by underscores.
pub fn rows<T: Owned>(
  bytes: [u8],
  required: [Str],
  optional: [Str],
  convert: pure fn(Row) -> T,
) -> List<T> fails SheetFault {
  // **Rule 7.** The file is read to its end.
  claim if succeeds { last csv.Reader.next returned false }

  // The file may be in an old Windows encoding. This keeps names apart, as a folder's listing does.
  text = with_line_feeds(system.decode_file_name(bytes))
  separator = find_separator(text, required)
  repaired = csv.repair(text, separator, leniency)
  if first_joined_line(repaired, separator) is some(line) { fail SheetFault.bad_line(line) }

  var reader = csv.reader(repaired, separator)
  header = read_header(edit reader)
  var positions = List<(Str, Size)>()
  for name in required {
    positions.push((name, position(header, name) else fail SheetFault.missing_column(name)))
  }

  // A number in an optional column may be the second half of a required one.
  required_positions = positions.map(((_, at)) => at)
  for name in optional {
    if position(header, name) is some(at) { positions.push((name, at)) }
  }

  var found = List<T>()
  while advance(edit reader) {
    row = Row {
      line: reader.line,
      cells: reader.row,
      positions,
      may_be_shifted: may_be_shifted(reader.row, header.size, required_positions),
      has_decimal_commas: separator != ',',
    }

    found.push(convert(row))
  }

  found
}

// Breaks inside quotes change too, so that no name or line number depends on their kind.
fn with_line_feeds(text: Str) -> Text { text.replace("\r\n", "\n").replace("\r", "\n") }

// Goes by the header alone, so that no row can change how the others are read.
fn find_separator(text: Str, columns: [Str]) -> csv.Separator {
  for separator in separators {
    repaired = csv.repair(text, separator, leniency)
    var reader = csv.reader(repaired, separator)
    header = read_header(edit reader) catch _ { continue }
    if columns.all(name => header.any(cell => is_named(cell, name))) { return separator }
  }

  // The file will be refused, and this only decides which fault is reported.
  csv.guess_separator(text)
}

// Ditto marks (") on two rows quote all that's between them, which joins the rows into one. So a
// cell with both a line break and the separator can't be trusted, in the header or in any row.
fn first_joined_line(text: Str, separator: csv.Separator) -> Size? {
  if not text.has('"') { return none }

  // Text that isn't CSV is refused when its rows are read.
  var reader = csv.reader(text, separator)
  while (reader.next() catch _ { return none }) {
    if reader.row.any(cell => cell.has('\n') and cell.has(separator)) { return reader.line }
  }

  none
}

fn read_header(edit reader: csv.Reader) -> List<Text> {
  if advance(edit reader) { reader.row } else { [] }
}

// **Rule 16.** Whether the cell has this name, whatever its case, spaces, hyphens and underscores.
// It's asked of all the sheet's cells, so it stops at the first letter that differs.
fn is_named(cell: Str, name: Str) -> Bool {
  var at = 0
  for letter in cell.chars {
    if letter.is_space() or letter is '-' | '_' { continue }
    if name.get(at) == '_' { at += 1 }
    expected = name.get(at) else return false
    if letter.lower_ascii() != Char(expected) { return false }
    at += 1
  }

  at == name.size
}

// A file that's joined to another brings its byte-order mark, after which quotes are read as text.
fn unmarked(cell: Str) -> Str {
  if cell.strip_prefix("\u{feff}") is some(rest) { rest.trim().trim_chars("\"") } else { cell }
}

// A row may be longer than the header because `7,5` was split into a 7 and a 5, which moved the
// later cells to the right. Blank cells at its end are only padding if no number can have moved.
fn may_be_shifted(cells: [Text], header_size: Size, positions: [Size]) -> Bool {
  if cells.size <= header_size { return false }
  if cells[header_size..].any(cell => not cell.is_blank()) { return true }
  cells.find_last_where(cell => cell.bytes.any(byte => byte.is_digit())) is some(last)
    and positions.all(at => at < last)
}

// Moves to the next row that isn't blank, and returns false if there's none.
fn advance(edit reader: csv.Reader) -> Bool {
  loop {
    has_row = reader.next() catch e { fail SheetFault.bad_line(e.line) }
    if not has_row or reader.row.any(cell => not cell.is_blank()) { return has_row }
  }
}

fn position(header: [Text], name: Str) -> Size? {
  if header.count(cell => is_named(cell, name)) > 1 { fail SheetFault.repeated_column(name) }
  header.find_where(cell => is_named(cell, name))
}
