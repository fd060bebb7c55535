// Reads a CSV file whose first row names its columns.
import csv
import ./names

// The failure for a file that can't be understood.
pub data Invalid { line: Int, message: Text }

pub type Row { pub readonly line: Int, cells: Map<Text, Text> }

// Returns the cell without the spaces and invisible characters around it. It may be empty.
pub fn Row.cell(self, column: Str) -> Str {
  @cells.get(column) else panic("only the columns that `rows` was given are asked for")
}

pub fn Row.required(self, column: Str) -> Str {
  if @cell(column).is_empty() { fail @invalid("the {column} cell is empty") }
  @cell(column)
}

// A record's cell would split such a name, and its parts might name something else.
pub fn Row.refuse_separators(self, name: Str) {
  if names.has_separator(name) {
    fail @invalid("\"{name}\" has a separator, so no record could name it")
  }
}

pub fn Row.invalid(self, message: Str) -> Invalid { Invalid { line: @line, message } }

// The file must have each of `columns` once, in any order. Its other columns are ignored. It may be
// several exports that were joined, each with its header.
pub fn rows(text: Str, columns: [Str]) -> List<Row> {
  read_rows(text, columns) catch csv.ParseError(e) {
    fail Invalid { line: e.line, message: "{e.kind.message()}" }
  }
}

// A `csv.named_reader` would refuse a repeated heading, even on a column that isn't wanted.
fn read_rows(text: Str, columns: [Str]) -> List<Row> {
  (unmarked, marked_lines) = without_marks(text)
  var reader = csv.reader(unmarked, ',')
  header = read_header(edit reader, columns)
  var found = List<Row>()
  while reader.next() {
    kind = kind_of(reader.row, columns)
    refuse_swallowed_row(reader, header.column_count)
    refuse_stray_mark(reader.line, kind, marked_lines)
    match kind {
      :blank => {}
      :headings => header.check_repeat(reader)
      :values => found.push(header.read_row(reader))
    }
  }

  found
}

// `positions` says where each of the wanted columns is.
data Header { column_count: Size, positions: List<(Text, Size)> }

fn read_header(edit reader: csv.Reader, columns: [Str]) -> Header {
  headings: List<Text> = if reader.next() { reader.row.map(cell => names.key(cell)) } else { [] }
  refuse_swallowed_row(reader, headings.size)
  Header {
    column_count: headings.size,
    positions: columns.map(column => ("{column}", position_of(column, headings, reader.line))),
  }
}

fn Header.read_row(self, reader: csv.Reader) -> Row {
  @check_cell_count(reader)
  var cells = Map<Text, Text>()
  for (column, at) in @positions { cells[column] = names.trim(reader.row[at]) }
  Row { line: reader.line, cells }
}

fn Header.check_repeat(self, reader: csv.Reader) {
  @check_cell_count(reader)
  if not @positions.all(((column, at)) => is_heading(reader.row[at], column)) {
    fail Invalid { line: reader.line, message: "the headings are repeated, but in other columns" }
  }
}

fn Header.check_cell_count(self, reader: csv.Reader) {
  if reader.row.size != @column_count {
    fail csv.ParseError { line: reader.line, kind: :wrong_cell_count }
  }
}

type RowKind =
  | blank     // A spreadsheet saves one as a line of commas.
  | headings  // It has every wanted heading, in any columns.
  | values

fn kind_of(row: [Text], columns: [Str]) -> RowKind {
  if row.all(cell => names.trim(cell).is_empty()) { return :blank }
  if columns.all(column => row.any(cell => is_heading(cell, column))) { :headings } else { :values }
}

// Two ditto marks are valid CSV for one cell, which holds all that's between them.
fn refuse_swallowed_row(reader: csv.Reader, column_count: Size) {
  if not reader.row.any(cell => cell.has('\n')) { return }
  if reader.row.join(",").lines().count(line => line.count(",") >= column_count - 1) >= 2 {
    reason = "two lines of this row each have enough commas for a whole row"
    fail Invalid { line: reader.line, message: "a quote may have swallowed a row, since {reason}" }
  }
}

// Each export may begin with a byte order mark, but csv allows a quote after one only on line 1.
// Returns the text without the marks that begin later quoted rows, and the lines of those rows.
fn without_marks(text: Str) -> (Text, Set<Int>) {
  var lines = List<Str>(), marked_lines = Set<Int>(), is_in_quotes = false
  for line in text.split('\n') {
    is_marked = lines.size > 0 and not is_in_quotes and line.starts_with("\u{feff}\"")
    lines.push(if is_marked { line.trim_prefix("\u{feff}") } else { line })
    if is_marked { marked_lines.add(lines.size) }
    if line.count("\"") % 2 == 1 { is_in_quotes = not is_in_quotes }
  }

  (lines.join("\n"), marked_lines)
}

// Only a header begins an export, but `without_marks` can't tell which rows are headers. So any
// other row gets the error that csv would have given it, had its mark been left before the quote.
fn refuse_stray_mark(line: Size, kind: RowKind, marked_lines: Set<Int>) {
  if marked_lines.has(line) and kind is not :headings {
    fail csv.ParseError { line, kind: :bare_quote }
  }
}

fn is_heading(cell: Str, column: Str) -> Bool {
  // A key for every cell would be slow, and most cells plainly lack one of the letters.
  has_letters = column.bytes.all(letter => cell.bytes.any(byte => byte.lower_ascii() == letter))
  (has_letters or not cell.is_ascii()) and names.key(cell) == column
}

fn position_of(column: Str, headings: [Text], line: Int) -> Size {
  if headings.count(heading => heading == column) > 1 {
    fail Invalid { line, message: "two columns are named {column}" }
  }

  headings.find_where(heading => heading == column)
    else fail Invalid { line, message: "there's no column named {column}" }
}
