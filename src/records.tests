import ./testing/inputs { parse_records }

test "a record has its segments, in one spelling, and the links that it protects" {
  found = parse_records([
    "spare,a,e1,b,e1, North 1 ;S2;s2; ,MAIN; other",
    "main,a,e0,b,e0,\"north  1, S3\ns2\",",
    "other,a,e0,c,e0,,",
  ])
  expect found[0] == Record {
    name: "spare",
    a: Terminal { device: "a", interface: "e1" },
    b: Terminal { device: "b", interface: "e1" },
    segments: ["North 1", "S2"],
    says_land: false,
    protects: [1, 2],
  }

  expect found[1].segments == ["North 1", "S3", "S2"] and found[1].protects == []
  expect found[2].segments == []
}

test "records that contradict each other are refused" {
  (row, message) = each(
    ("MAIN,a,e1,b,e1,S2,", "line 2 is also named MAIN"),
    ("spare,B,e0,a,E0,S2,", "line 2 has the same two ends"),
    ("spare,a,e1,b,e1,S2,mane", "no link is named mane"),
    ("spare,a,e1,b,e1,S2,spare", "spare can't protect itself"),
    (",a,e1,b,e1,S2,", "the link cell is empty"),
    ("spare,a,e1,b,,S2,", "the b_interface cell is empty"),
  )
  expect parse_records(["main,a,e0,b,e0,S1,", row]) fails sheet.Invalid { line: 3, message }
}

test "every kind of line break separates names" {
  gap = each("\n", "\r", "\r\n", "\u{b}", "\u{c}", "\u{85}", "\u{2028}", "\u{2029}")
  found = parse_records([
    "spare,a,e1,b,e1,\"S1{gap}\u{200b}{gap}S2\",\"main{gap}other\"",
    "main,a,e0,b,e0,,",
    "other,a,e2,b,e2,,",
  ])
  expect found[0].segments == ["S1", "S2"] and found[0].protects == [1, 2]
}

// What's between the two words of a link's name.
table Joint  | written: Str | is_separator: Bool {
  space      | " "          | false
  slash      | "/"          | false
  comma      | ", "         | true
  semicolon  | ";"          | true
  wide_comma | "\u{ff0c}"   | true
  greek      | "\u{37e}"    | true
  line_feed  | " 1\n"       | true
  paragraph  | " 2\u{2029}" | true
}

// A link, and whether the backup's record names it.
type Links = List<(Joint, Bool)> where it.size <= 3

test "a backup protects just the links that it names, unless a name is refused" (links: Links) {
  var rows = List<Text>(), wanted = List<Text>()
  for at, (joint, is_named) in links {
    name = "main{joint.written}old {at}"
    rows.push("\"{name}\",a,e{at},b,e{at},S1,")
    if is_named { wanted.push(name) }
  }

  // A name's parts may be links too.
  parts: List<Text> = each([], ["main", "main 1", "main 2", "old 0", "old 1", "old 2"])
  rows += parts.map(name => "{name},c,{name},d,{name},S1,")
  rows.push("spare,a,e9,b,e9,S2,\"{wanted.join(";")}\"")
  if links.find_where(link => link.0.is_separator) is some(at) {
    expect parse_records(rows) fails sheet.Invalid { line: at + 2, .. }
  } else {
    found = parse_records(rows)
    expect found[found.size - 1].protects.map(at => found[at].name) == wanted
  }
}

test "no link's name can have a character that protects splits on" {
  for code in 0..=0x10ffff {
    c = Char.of(u32(code)) else continue
    if names.split("a{c}b").size > 1 {
      expect parse_records([
        "spare,a,e1,b,e1,S2,\"a{c}b\"",
        "\"a{c}b\",a,e0,b,e0,S1,",
      ]) fails sheet.Invalid { line: 3 + Int(c == '\n'), .. }
    }
  }
}

type Dress = plain | capitals | full_stop | round | square | invisible

table dressed(dress: Dress, name: Str) -> Text {
  :plain     | _ => name
  :capitals  | _ => name.upper_ascii()
  :full_stop | _ => "{name}."
  :round     | _ => "({name})"
  :square    | _ => "[ {name} ]"
  :invisible | _ => "{name[..1]}\u{200b}{name[1..]}"
}

// What people and their spreadsheets write when they don't know a segment, or aren't sure of it.
const stand_ins: [Str] = [
  "?", "???", "-", "--", "...", "*", "East 1?", "unknown", "not known", "unsure", "tbd", "t.b.d.",
  "tba", "tbc", "todo", "pending", "none", "n/a", "n.a.", "null", "NaN", "#N/A", "#REF!", "#VALUE!",
  "inconnu", "desconocido", "onbekend",
]

// Some of these look like stand-ins.
const real_names: [Str] = ["7", "X", "#4", "N-A", "TBD-2", "Nonesuch Bay", "Nassau", "s海"]

type Route = List<(Bool, u8, Dress)> where 1 <= it.size <= 4

test "a route is read only if all that it lists are segments" (route: Route) {
  written = route.map(((is_real, pick, dress)) => {
    choices = if is_real { real_names } else { stand_ins }
    dressed(dress, choices[Int(pick) % choices.size])
  })

  row = "main,a,e0,b,e0,{written.join("; ")},"
  if route.all(each => each.0) {
    expect parse_records([row])[0].segments.map(name => names.key(name))
      == Set.of(written.map(name => names.key(name))).keys()
  } else {
    expect parse_records([row]) fails sheet.Invalid { line: 2, .. }
  }
}

test "each stand-in is refused, even beside a real segment" {
  name = dressed(each(Dress.all), stand_ins[each(0..stand_ins.size)])
  expect parse_records(["main,a,e0,b,e0,S1; {name},"]) fails sheet.Invalid { line: 2, .. }
}
