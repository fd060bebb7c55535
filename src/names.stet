// People type and paste the names of islands, devices and segments, and not always in the same way.
// If "s1" and "S1" were two segments, two links on one cable would look independent.
import unicode

// The names of one kind of thing.
pub type Names { first_spellings: Map<Text, Text> }

pub fn Names.new() -> Names { Names { first_spellings: Map() } }

// What's left of a name without its case, its typography or its invisible characters, and with each
// run of spaces as one.
pub fn key(name: Str) -> Text {
  var plain = ""
  for c in unicode.nfkd(name).chars {
    if not is_invisible(c) { plain.push_char(as_typed(c)) }
  }

  unicode.name_key(plain.words().list().join(" "))
}

// Returns the text without the spaces and invisible characters around it.
pub fn trim(text: Str) -> Str {
  unicode.trim_where(text, c => c.is_space() or is_invisible(c))
}

// Returns the name as it was first spelled, so that the results can be compared with ==.
pub fn Names.spelling(edit self, name: Str) -> Text {
  @first_spellings.get_or_insert(key(name), name)
}

// Whether a spreadsheet shows nothing for the character, not even a gap.
fn is_invisible(c: Char) -> Bool {
  not c.is_space() and (c.is_unsafe_to_print() or unicode.is_default_ignorable(c))
}

// A word processor puts its own spaces, dashes and quotes in place of the keyboard's.
table as_typed(c: Char) -> Char {
  '\u{2010}'..='\u{2015}' or '\u{2212}' => '-'
  '\u{2018}' or '\u{2019}' or '\u{2bc}' => '\''
  '\u{201c}' or '\u{201d}'              => '"'
  else                                  => if c.is_space() { ' ' } else { c }
}
