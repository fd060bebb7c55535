// The operator's records: the links on the drawings, and the segments that carry each.
import unicode
import ./inventory
import ./names { Names }
import ./sheet { Row }

// An interface, as a record names it. The equipment may not have it.
pub data Terminal { device: Text, interface: Text }

pub data Record {
  name: Text,
  a: Terminal,
  b: Terminal,
  segments: List<Text>,  // A segment has the same spelling in every record.
  says_land: Bool,       // Its segments cell names `land`, which isn't a segment.
  protects: List<Size>,  // the positions of the records that this one is a backup for
}

const columns: [Str] = [
  "link",
  "a_device",
  "a_interface",
  "b_device",
  "b_interface",
  "segments",
  "protects",
]

pub fn Terminal.label(self) -> Text { "{@device} {@interface}" }

// No two of the records have the same name, or the same two ends.
pub fn parse(text: Str) -> List<Record> {
  rows = sheet.rows(text, columns)
  positions = positions_by_name(rows)
  var records = List<Record>(), segment_names = Names()
  var line_by_ends = Map<List<(Text, Text)>, Int>()
  for at, row in rows {
    a = Terminal { device: row.required("a_device"), interface: row.required("a_interface") }
    b = Terminal { device: row.required("b_device"), interface: row.required("b_interface") }
    ends = [inventory.key(a.device, a.interface), inventory.key(b.device, b.interface)].sorted()
    first_line = line_by_ends.get_or_insert(ends, row.line)
    if first_line != row.line { fail row.invalid("line {first_line} has the same two ends") }

    var segments = Set<Text>(), says_land = false, protects = Set<Size>()
    for name in listed(row.cell("segments")) {
      if is_stand_in(name) {
        advice = "If a route isn't fully known, leave its cell empty"
        fail row.invalid("\"{name}\" isn't a segment. {advice}")
      }

      if is_land(name) { says_land = true } else { segments.add(segment_names.spelling(name)) }
    }

    for name in listed(row.cell("protects")) {
      protected = positions.get(names.key(name)) else fail row.invalid("no link is named {name}")
      if protected == at { fail row.invalid("{name} can't protect itself") }
      protects.add(protected)
    }

    name = row.cell("link")
    records.push(Record {
      name,
      a,
      b,
      segments: segments.keys(),
      says_land,
      protects: protects.keys(),
    })
  }

  records
}

fn positions_by_name(rows: [Row]) -> Map<Text, Size> {
  var positions = Map<Text, Size>()
  for at, row in rows {
    name = row.required("link")
    refuse_separators(row, name)
    first = positions.get_or_insert(names.key(name), at)
    if first != at {
      fail row.invalid("line {rows[first].line} is also named {name}")
    }
  }

  positions
}

// The word for a route that no cable carries. It's never a segment, so it's never shared or broken.
pub fn is_land(name: Str) -> Bool { names.key(name) == "land" }

// These are written as keys, with no full stops and no punctuation at either end.
const stand_in_words: [Str] = [
  "unknown", "not known", "unsure", "tbd", "tba", "tbc", "todo", "pending", "none", "n/a", "na",
  "inconnu", "desconocido", "onbekend",
  "null", "nan", "ref", "value",  // from a database, or a spreadsheet's #REF! and #VALUE!
]

// Whether the name only says that a segment isn't known. If it were taken for a segment, its link
// would seem to survive the break of every real one.
pub fn is_stand_in(name: Str) -> Bool {
  key = names.key(name).replace(".", "")
  word = unicode.trim_where(key, c => not unicode.is_letter(c) and not unicode.is_digit(c))
  word.is_empty() or key.has('?') or stand_in_words.has(word)
}

// The names in a cell such as "S1; S2".
fn listed(cell: Str) -> List<Text> {
  var found = List<Text>()
  for part in unicode.split_where(cell, is_separator) {
    name = names.trim(part)
    if not name.is_empty() { found.push(name) }
  }

  found
}

// `listed` would split such a name, and its parts might name something else.
pub fn refuse_separators(row: Row, name: Str) {
  if name.chars.any(c => is_separator(c)) {
    fail row.invalid("\"{name}\" has a separator, so no record could name it")
  }
}

// Every kind counts, or two segments would be read as one that no other link uses.
fn is_separator(c: Char) -> Bool {
  is_semicolon = c is ';' | '\u{37e}' | '\u{fe14}' | '\u{fe54}' | '\u{ff1b}'
  is_comma = c is ',' | '\u{fe10}' | '\u{fe50}' | '\u{ff0c}'
  is_line_break = c is '\n' | '\u{b}' | '\u{c}' | '\r' | '\u{85}' | '\u{2028}' | '\u{2029}'
  is_semicolon or is_comma or is_line_break
}
