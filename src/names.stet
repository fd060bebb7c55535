// People type and paste the names of islands, devices and segments, and not always in the same way.
// If "s1" and "S1" were two segments, two links on one cable would look independent.
import unicode

// The names of one kind of thing.
pub type Names { first_spellings: Map<Text, Text> }

pub fn Names.new() -> Names { Names { first_spellings: Map() } }

// What's left of a name without its case, its typography or its invisible characters, and with each
// run of spaces as one.
pub fn key(name: Str) -> Text {
  // Decomposing makes some new dashes and quotes, and takes others apart, such as ´.
  plain = retyped(unicode.nfkd(retyped(name))).words().list().join(" ")

  // French puts spaces inside its quotes, and has two ligatures that Unicode doesn't take apart.
  unicode.name_key(plain)
    .replace(" '", "'")
    .replace("' ", "'")
    .replace("œ", "oe")
    .replace("æ", "ae")
}

// Returns the text without the spaces and invisible characters around it.
pub fn trim(text: Str) -> Str {
  unicode.trim_where(text, c => c.is_space() or is_invisible(c))
}

// Returns the name as it was first spelled, so that the results can be compared with ==.
pub fn Names.spelling(edit self, name: Str) -> Text {
  @first_spellings.get_or_insert(key(name), name)
}

// Whether a spreadsheet shows nothing for the character, not even a gap.
fn is_invisible(c: Char) -> Bool {
  not c.is_space() and (c.is_unsafe_to_print() or unicode.is_default_ignorable(c))
}

// Returns the text with one kind of space, dash and quote, and no invisible characters.
fn retyped(text: Str) -> Text {
  var plain = ""
  for c in text.chars {
    if not is_invisible(c) { plain.push_char(as_typed(c)) }
  }

  plain
}

fn as_typed(c: Char) -> Char {
  if c.is_space() { ' ' } else if is_dash(c) { '-' } else if is_quote(c) { '\'' } else { c }
}

// Unicode counts the minus signs, the hyphen bullet and the swung dash as other kinds of mark.
fn is_dash(c: Char) -> Bool {
  unicode.category(c) is :dash_punctuation or c is '\u{2212}' | '\u{2d7}' | '\u{2043}' | '\u{2053}'
}

table is_quote(c: Char) -> Bool {
  '\'' or '"' or '\u{2e42}' => true
  '\u{2018}'..='\u{201f}'   => true  // curly
  '«' or '»' or '‹' or '›'  => true
  '\u{300c}'..='\u{300f}'   => true  // East Asian
  '\u{301d}'..='\u{301f}'   => true
  '`' or '´'                => true  // accents
  '\u{2bb}' or '\u{2bc}'    => true  // apostrophes that count as letters
  '\u{2032}' or '\u{2033}'  => true  // primes
  else                      => false
}
