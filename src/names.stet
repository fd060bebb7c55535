// People type and paste the names of islands, devices and segments, and not always in the same way.
// If "s1" and "S1" were two segments, two links on one cable would look independent.
//
// This module says when two names are the same, what separates them, and which words aren't names.
import unicode

// The names of one kind of thing.
pub type Names { first_spellings: Map<Text, Text> }

pub fn Names.new() -> Names { Names { first_spellings: Map() } }

// What's left of a name without its case, its typography or its invisible characters, and with each
// run of spaces as one.
pub fn key(name: Str) -> Text {
  // Decomposing makes some new dashes and quotes, and takes others apart, such as ´.
  plain = retyped(unicode.nfkd(retyped(name))).words().list().join(" ")

  // French puts spaces inside its quotes, and has two ligatures that Unicode doesn't take apart.
  unicode.name_key(plain)
    .replace(" '", "'")
    .replace("' ", "'")
    .replace("œ", "oe")
    .replace("æ", "ae")
}

// Returns the text without the spaces and invisible characters around it.
pub fn trim(text: Str) -> Str {
  unicode.trim_where(text, c => c.is_space() or is_invisible(c))
}

// Returns the name as it was first spelled, so that the results can be compared with ==.
pub fn Names.spelling(edit self, name: Str) -> Text {
  @first_spellings.get_or_insert(key(name), name)
}

// Whether a spreadsheet shows nothing for the character, not even a gap.
fn is_invisible(c: Char) -> Bool {
  not c.is_space() and (c.is_unsafe_to_print() or unicode.is_default_ignorable(c))
}

// Returns the text with one kind of space, dash and quote, and no invisible characters.
fn retyped(text: Str) -> Text {
  var plain = ""
  for c in text.chars {
    if not is_invisible(c) { plain.push_char(as_typed(c)) }
  }

  plain
}

fn as_typed(c: Char) -> Char {
  if c.is_space() { ' ' } else if is_dash(c) { '-' } else if is_quote(c) { '\'' } else { c }
}

// Unicode counts the minus signs, the hyphen bullet and the swung dash as other kinds of mark.
fn is_dash(c: Char) -> Bool {
  unicode.category(c) is :dash_punctuation or c is '\u{2212}' | '\u{2d7}' | '\u{2043}' | '\u{2053}'
}

table is_quote(c: Char) -> Bool {
  '\'' or '"' or '\u{2e42}' => true
  '\u{2018}'..='\u{201f}'   => true  // curly
  '«' or '»' or '‹' or '›'  => true
  '\u{300c}'..='\u{300f}'   => true  // East Asian
  '\u{301d}'..='\u{301f}'   => true
  '`' or '´'                => true  // accents
  '\u{2bb}' or '\u{2bc}'    => true  // apostrophes that count as letters
  '\u{2032}' or '\u{2033}'  => true  // primes
  else                      => false
}

// The word for a route that no cable carries. It's never a segment, so it's never shared or broken.
pub fn is_land(name: Str) -> Bool { key(name) == "land" }

// These are written as keys, with no full stops and no punctuation at either end.
const stand_in_words: [Str] = [
  "unknown", "not known", "unsure", "tbd", "tba", "tbc", "todo", "pending", "none", "n/a", "na",
  "inconnu", "desconocido", "onbekend",
  "null", "nan", "ref", "value",  // from a database, or a spreadsheet's #REF! and #VALUE!
]

// Whether the name only says that a segment isn't known. If it were taken for a segment, its link
// would seem to survive the break of every real one.
pub fn is_stand_in(name: Str) -> Bool {
  plain = key(name).replace(".", "")
  word = unicode.trim_where(plain, c => not unicode.is_letter(c) and not unicode.is_digit(c))
  word.is_empty() or plain.has('?') or stand_in_words.has(word)
}

// The names in a cell such as "S1; S2".
pub fn split(cell: Str) -> List<Text> {
  var found = List<Text>()
  for part in unicode.split_where(cell, is_separator) {
    name = trim(part)
    if not name.is_empty() { found.push(name) }
  }

  found
}

pub fn has_separator(name: Str) -> Bool { name.chars.any(c => is_separator(c)) }

// Every kind counts, or two segments would be read as one that no other link uses.
fn is_separator(c: Char) -> Bool {
  is_semicolon = c is ';' | '\u{37e}' | '\u{fe14}' | '\u{fe54}' | '\u{ff1b}'
  is_comma = c is ',' | '\u{fe10}' | '\u{fe50}' | '\u{ff0c}'
  is_line_break = c is '\n' | '\u{b}' | '\u{c}' | '\r' | '\u{85}' | '\u{2028}' | '\u{2029}'
  is_semicolon or is_comma or is_line_break
}
