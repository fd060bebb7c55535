test "columns are found by name, and cells are trimmed" {
  found = rows("\u{feff}Note, B ,a\r\nx, 2 ,\"1,5\"\r\n,,\r\n\r\ny,,3\r\n", ["a", "b"])
  expect found.map(row => "{row.line}:{row.cell("a")}|{row.cell("b")}") == ["2:1,5|2", "5:3|"]
  expect found[1].required("b") fails Invalid { line: 5, message: "the b cell is empty" }
}

test "a missing column is refused, even with no rows" {
  expect rows("a\n", ["a", "b"]) fails Invalid { line: 1, message: "there's no column named b" }
  expect rows("", ["a"]) fails Invalid { line: 1, message: "there's no column named a" }
}

test "broken CSV is refused with its line" {
  expect rows("a,b\n1,2\n3\n", ["a"]) fails Invalid { line: 3, .. }
  expect rows("a,b\n1,\"2\n", ["a"]) fails Invalid { line: 2, .. }
  expect rows("a,A\n", ["a"]) fails Invalid { line: 1, .. }
}

test "a cell or a row that only looks empty is empty" {
  found = rows("a\u{200b},b\n\u{a0},\u{200b}\n\u{200e}1\u{a0},\u{200b} \u{feff}\n", ["a", "b"])
  expect found.size == 1 and found[0].cell("a") == "1"
  expect found[0].required("b") fails Invalid { line: 3, message: "the b cell is empty" }
}

test "a blank line is skipped, however many cells it has" {
  expect rows("a,b\n \n,,,\n1,2\n", ["a"]).map(row => row.line) == [4]
}

test "a column that's ignored may have the same heading as another" {
  found = rows("Notes,a,Notes\nx,1,y\n", ["a"])
  expect found.map(row => "{row.cell("a")}") == ["1"]
}

type Heading = wanted | wanted_in_capitals | notes | notes_in_capitals | empty | blank
type Headings = List<Heading> where 1 <= it.size <= 5

table written(heading: Heading) -> Str {
  :wanted             => "a"
  :wanted_in_capitals => " A"
  :notes              => "notes"
  :notes_in_capitals  => "NOTES"
  :empty              => "\"\""
  :blank              => " "
}

test "a column is read exactly when it's there once, whatever the others are" (headings: Headings) {
  header = headings.map(heading => written(heading)).join(",")
  numbers = List.filled_by(headings.size, at => at)
  text = "{header}\n{numbers.map(at => "{at}").join(",")}\n"
  if numbers.filter(at => headings[at] is :wanted | :wanted_in_capitals) is [at] {
    expect rows(text, ["a"]).map(row => "{row.cell("a")}") == ["{at}"]

    // A stray comma would move the cells after it into the wrong columns.
    expect rows("{text.trim_end()},x\n", ["a"]) fails Invalid { line: 2, .. }
  } else {
    expect rows(text, ["a"]) fails Invalid { line: 1, .. }
  }
}

type Word = a | b | notes | x
data Cell { word: Word, is_in_capitals: Bool, is_quoted: Bool }
data Line { has_mark: Bool, cells: [Cell; 3] }
type Lines = List<Line> where it.size <= 5

fn Line.written(self) -> Text {
  cells = @cells.map(cell => {
    word: Text = if cell.is_in_capitals {
      " {cell.word.name.upper_ascii()}"
    } else {
      cell.word.name
    }

    if cell.is_quoted { "\"{word}\"" } else { word }
  })

  if @has_mark { "\u{feff}{cells.join(",")}" } else { cells.join(",") }
}

fn expect_only_data(lines: [Line], ending: Str) {
  text = "a,notes,b{ending}{lines.map(line => line.written()).join(ending)}"
  var expected = List<Text>()
  for at, line in lines {
    words = line.cells.map(cell => cell.word)
    if words is [:a, _, :b] { continue }

    // Only a header may have a byte order mark outside its quotes.
    if (words.has(:a) and words.has(:b)) or (line.has_mark and line.cells[0].is_quoted) {
      _ = rows(text, ["a", "b"]) catch e {
        expect e.line == at + 2
        return
      }

      panic("the file should be refused")
    }

    expected.push("{at + 2}:{words[0]}|{words[2]}")
  }

  found = rows(text, ["a", "b"]).map(row => "{row.line}:{row.cell("a")}|{row.cell("b")}")
  expect found.map(row => row.lower_ascii()) == expected
}

test "a row of headings is never data, and no other row is skipped" (lines: Lines) {
  expect_only_data(lines, each("\n", "\r\n"))
}

test "every row of three words is read, skipped or refused as it should be" {
  (is_in_capitals, is_quoted) = (each(false, true), each(false, true))
  words = [each(Word.all), each(Word.all), each(Word.all)]
  [a, b, c] =
    words.map(word => Cell { word, is_in_capitals, is_quoted }) else panic("there are three words")
  expect_only_data([Line { has_mark: each(false, true), cells: [a, b, c] }], "\n")
}

test "a repeated heading is compared as the first one is" {
  heading = each("A_DEVICE", "a_dev\u{200b}ice", "\u{ff41}\u{ff3f}device", "\u{a0}a_device\t")
  expect rows("{heading}\n{heading}\na_device\ndevice_a\n", ["a_device"]).map(row => row.line)
    == [4]
}

test "a repeated header needs as many cells as any row" {
  header = each("a,b", "a,b,notes,more")
  expect rows("a,b,notes\n{header}\n", ["a", "b"]) fails Invalid { line: 2, .. }
}

test "a header inside a quoted cell is just text" {
  text = "c,a,b\nx,\"1\n\u{feff}\"\"c\"\",a,b\n2\",3\n\u{feff}\"c\",a,b\nx,4,5\n"
  found = rows(text, ["a", "b"])
  expect found.map(row => "{row.line}:{row.cell("a")}") == ["2:1\n\u{feff}\"c\",a,b\n2", "6:4"]
}

// What someone might type in a cell, without knowing what a quote means in CSV.
table Typed | written: Str {
  nothing   | ""
  word      | "x"
  ditto     | "\""
  opening   | "\"x"
  closing   | "x\""
  quoted    | "\"x\""
}

type Column = Int where 0 <= it <= 2
type Notes = List<(Typed, Column)> where 1 <= it.size <= 5

// The first line is the header, so a quote may open there too. The last is a plain row, which shows
// how many columns the header was meant to have.
test "each line that's a whole row is read as one, or the file is refused" (notes: Notes) {
  var lines = List<Text>()
  for at, (typed, column) in notes + [(:nothing, 0)] {
    var cells: List<Text> = [if at == 0 { "a" } else { "{at + 1}" }, "", "", ""]
    cells[1 + column] = typed.written
    lines.push(cells.join(","))
  }

  found = rows(lines.join(each("\n", "\r\n")), ["a"]) catch _ {
    expect notes.any(note => note.0 is :ditto | :opening | :closing)
    return
  }

  expect found.map(row => "{row.cell("a")}") == List.filled_by(notes.size, at => "{at + 2}")
}

type Commas = Int where 0 <= it <= 4
type NoteLines = List<Commas> where 1 <= it.size <= 4

test "a real note is refused exactly when two of its row's lines have enough commas" (
  note_lines: NoteLines,
  column: Column,
) {
  ending = each("\n", "\r\n")
  note = note_lines.map(commas => "x{",x".repeat(commas)}").join(ending)
  row = "1{",".repeat(1 + column)}\"{note}\"{",".repeat(2 - column)}"
  text = "a,b,c,d{ending}{ending}{row}{ending}2,,,"
  if row.lines().count(line => line.count(",") >= 3) >= 2 {
    expect rows(text, ["a"]) fails Invalid { line: 3, .. }
  } else {
    expect rows(text, ["a"]).map(found => found.line) == [3, 3 + note_lines.size]
  }
}
