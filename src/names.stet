// People type the names of islands, devices and segments, and not always in the same way. If "s1"
// and "S1" were two segments, two links on one cable would look independent.
import unicode

// The names of one kind of thing.
pub type Names { first_spellings: Map<Text, Text> }

pub fn Names.new() -> Names { Names { first_spellings: Map() } }

// What's left of a name without its case, and with each run of spaces as one.
pub fn key(name: Str) -> Text { unicode.name_key(name.words().list().join(" ")) }

// Returns the name as it was first spelled, so that the results can be compared with ==.
pub fn Names.spelling(edit self, name: Str) -> Text {
  @first_spellings.get_or_insert(key(name), name)
}

test "a name keeps its first spelling, whatever its case, spacing or encoding of accents" {
  var names = Names()
  expect names.spelling("St Barthélemy") == "St Barthélemy"
  expect names.spelling("ST  BARTHE\u{301}LEMY") == "St Barthélemy"
  expect names.spelling("St Barts") == "St Barts"
}
