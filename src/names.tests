test "a name keeps its first spelling, whatever its case, spacing or encoding of accents" {
  var names = Names()
  expect names.spelling("St Barthélemy") == "St Barthélemy"
  expect names.spelling("ST  BARTHE\u{301}LEMY") == "St Barthélemy"
  expect names.spelling("St Barts") == "St Barts"
}

test key {
  "East\u{a0}1"                        => "east 1"
  "East 1\u{200b}"                     => "east 1"
  "East \u{200b} 1"                    => "east 1"
  "Ea\u{ad}st\0 1"                     => "east 1"
  "East\u{2011}1 \u{2013} spur"        => "east-1 - spur"
  "St John\u{2019}s \u{201c}B\u{201d}" => "st john's'b'"
  "Paci\u{fb01}c \u{ff11}"             => "pacific 1"
}

test "an invisible character doesn't part a letter from its accent" {
  expect key("Barthe\u{200b}\u{301}lemy") == key("Barthélemy")
}

test "names that read differently stay apart" {
  all = ["East 1", "East 2", "East 11", "East 1 1", "East-1", "East1", "Éast 1"]
  expect Set.of(all.map(name => key(name))).size == all.size
}

test "no space and no invisible character in Unicode makes another name" {
  for code in 0..=0x10ffff {
    c = Char.of(u32(code)) else continue
    if c.is_space() {
      expect key("{c}East{c}1{c}") == "east 1" and trim("{c}a{c}") == "a"
    } else if unicode.is_default_ignorable(c) or unicode.category(c) is :control {
      expect key("{c}Ea{c}st {c} 1{c}") == "east 1" and trim("{c} {c}a{c}") == "a"
    }
  }
}

fn chars_with(property: Str) -> List<Char> {
  ranges = unicode.property_ranges(property) else panic("Unicode has that property")
  var found = List<Char>()
  for at in 0..ranges.size by 2 {
    for code in ranges[at]..=ranges[at + 1] {
      found.push(Char.of(u32(code)) else panic("that's a character"))
    }
  }

  found
}

test "no kind of dash makes another name" {
  for c in chars_with("Dash") + "\u{2043}\u{2d7}".char_list() {
    expect key("East{c}1") == key("East-1")
  }
}

// Accents and primes are often typed for quotes, and French puts spaces inside its own.
test "no kind of quote makes another name" {
  for c in chars_with("Quotation_Mark") + "`´ʻʼ′\u{2033}".char_list() {
    expect key("John{c}s") == key("John's") and key("John{c}s") != key("Johns")
    expect key("Spur {c}B{c} 1") == key("Spur \"B\" 1")
    expect key("Spur {c}\u{a0}B\u{a0}{c} 1") == key("Spur \"B\" 1")
  }
}

test "no ligature makes another name" {
  for c in "æÆœŒĳĲﬀﬁﬂﬃﬄﬅﬆ".chars {
    expect ["ae", "oe", "ij", "ff", "fi", "fl", "ffi", "ffl", "st"].has(key("{c}"))
  }
}

test "every form of a comma or a semicolon in Unicode separates names" {
  for code in 0..=0x10ffff {
    c = Char.of(u32(code)) else continue
    if unicode.nfkd("{c}")[..] is "," | ";" { expect split("S1{c}S2") == ["S1", "S2"] }
  }
}
