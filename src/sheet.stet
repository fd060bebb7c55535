// Reads a CSV file whose first row names its columns.
import csv
import ./names

// The failure for a file that can't be understood.
pub data Invalid { line: Int, message: Text }

pub type Row { pub readonly line: Int, cells: Map<Text, Text> }

// Returns the cell without the spaces and invisible characters around it. It may be empty.
pub fn Row.cell(self, column: Str) -> Str {
  @cells.get(column) else panic("only the columns that `rows` was given are asked for")
}

pub fn Row.required(self, column: Str) -> Str {
  if @cell(column).is_empty() { fail @invalid("the {column} cell is empty") }
  @cell(column)
}

pub fn Row.invalid(self, message: Str) -> Invalid { Invalid { line: @line, message } }

// The file must have each of `columns` once, in any order. Its other columns are ignored.
pub fn rows(text: Str, columns: [Str]) -> List<Row> {
  read_rows(text, columns) catch csv.ParseError(e) {
    fail Invalid { line: e.line, message: "{e.kind.message()}" }
  }
}

// A `csv.named_reader` would refuse a repeated heading, even on a column that isn't wanted.
fn read_rows(text: Str, columns: [Str]) -> List<Row> {
  var reader = csv.reader(text, ',')
  headings: List<Text> = if reader.next() { reader.row.map(cell => names.key(cell)) } else { [] }
  positions = columns.map(column => position_of(column, headings, reader.line))

  var found = List<Row>()
  while reader.next() {
    // A spreadsheet saves a blank row as a line of commas.
    if reader.row.all(cell => names.trim(cell).is_empty()) { continue }
    if reader.row.size != headings.size {
      fail csv.ParseError { line: reader.line, kind: :wrong_cell_count }
    }

    var cells = Map<Text, Text>()
    for at, column in columns { cells[column] = names.trim(reader.row[positions[at]]) }
    found.push(Row { line: reader.line, cells })
  }

  found
}

fn position_of(column: Str, headings: [Text], line: Int) -> Size {
  if headings.count(heading => heading == column) > 1 {
    fail Invalid { line, message: "two columns are named {column}" }
  }

  headings.find_where(heading => heading == column)
    else fail Invalid { line, message: "there's no column named {column}" }
}
