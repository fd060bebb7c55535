// Reads a CSV file whose first row names its columns.
import csv
import ./names

// The failure for a file that can't be understood.
pub data Invalid { line: Int, message: Text }

pub type Row { pub readonly line: Int, cells: Map<Text, Text> }

// Returns the cell without the spaces and invisible characters around it. It may be empty.
pub fn Row.cell(self, column: Str) -> Str {
  @cells.get(column) else panic("only the columns that `rows` was given are asked for")
}

pub fn Row.required(self, column: Str) -> Str {
  if @cell(column).is_empty() { fail @invalid("the {column} cell is empty") }
  @cell(column)
}

pub fn Row.invalid(self, message: Str) -> Invalid { Invalid { line: @line, message } }

// The file must have all of `columns`, in any order. Its other columns are ignored.
pub fn rows(text: Str, columns: [Str]) -> List<Row> {
  read_rows(text, columns) catch csv.ParseError(e) {
    fail Invalid { line: e.line, message: "{e.kind.message()}" }
  }
}

fn read_rows(text: Str, columns: [Str]) -> List<Row> {
  var reader = csv.named_reader(text, ',')
  reader.rename_columns(heading => names.key(heading))
  for column in columns {
    if not reader.names.any(name => name == column) {
      fail Invalid { line: reader.line, message: "there's no column named {column}" }
    }
  }

  var found = List<Row>()
  while reader.next() {
    // A spreadsheet saves a blank row as a line of commas.
    if reader.row.all(cell => names.trim(cell).is_empty()) { continue }
    var cells = Map<Text, Text>()
    for column in columns {
      cells[column] = names.trim(reader.get(column) else panic("the header was checked"))
    }

    found.push(Row { line: reader.line, cells })
  }

  found
}
