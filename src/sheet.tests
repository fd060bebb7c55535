test "columns are found by name, and cells are trimmed" {
  found = rows("\u{feff}Note, B ,a\r\nx, 2 ,\"1,5\"\r\n,,\r\n\r\ny,,3\r\n", ["a", "b"])
  expect found.map(row => "{row.line}:{row.cell("a")}|{row.cell("b")}") == ["2:1,5|2", "5:3|"]
  expect found[1].required("b") fails Invalid { line: 5, message: "the b cell is empty" }
}

test "a missing column is refused, even with no rows" {
  expect rows("a\n", ["a", "b"]) fails Invalid { line: 1, message: "there's no column named b" }
  expect rows("", ["a"]) fails Invalid { line: 1, message: "there's no column named a" }
}

test "broken CSV is refused with its line" {
  expect rows("a,b\n1,2\n3\n", ["a"]) fails Invalid { line: 3, .. }
  expect rows("a,b\n1,\"2\n", ["a"]) fails Invalid { line: 2, .. }
  expect rows("a,A\n", ["a"]) fails Invalid { line: 1, .. }
}

test "a cell or a row that only looks empty is empty" {
  found = rows("a\u{200b},b\n\u{a0},\u{200b}\n\u{200e}1\u{a0},\u{200b} \u{feff}\n", ["a", "b"])
  expect found.size == 1 and found[0].cell("a") == "1"
  expect found[0].required("b") fails Invalid { line: 3, message: "the b cell is empty" }
}

test "a column that's ignored may have the same heading as another" {
  found = rows("Notes,a,Notes\nx,1,y\n", ["a"])
  expect found.map(row => "{row.cell("a")}") == ["1"]
}
