import ./testing/inputs { parse_list }

test "a list may have only a header" {
  expect parse_list([]).segments == []
  expect SegmentList.parse("") fails sheet.Invalid { .. }
}

test "a segment that's listed again with the same ends counts once, as first spelled" {
  again = each("east  1,NEVIS,bu 1", "EAST\u{a0}1,BU 1,Nevis")
  list = parse_list(["East 1,Nevis,BU 1", "Loop,Saba,Saba", again])
  expect list.segments.map(segment => segment.name) == ["East 1", "Loop"]
  expect list.find("east 1") == Segment { name: "East 1", a: "nevis", b: "bu 1" }
  expect list.find("East-1") is none
}

test "a segment that's listed again with other ends is refused" {
  ends = each("Nevis,Cuba", "Cuba,Saba", "Nevis,Nevis", "Saba,Saba")
  expect parse_list(["West,Nevis,Saba", "", "East,Nevis,Saba", "east,{ends}"]) fails sheet.Invalid {
    line: 5,
    message: "line 4 lists east with other ends",
  }
}

test "an empty name or a stand-in is refused in every column" {
  name = each("", " \u{200b}", "TBD", "(Unknown)", "BU 1?", "-")
  row = each("{name},Nevis,Saba", "West,{name},Saba", "West,Nevis,{name}")
  expect parse_list(["East,Nevis,Saba", row]) fails sheet.Invalid { line: 3, .. }
}

test "a separator is refused in a segment's name, but not in an end's" {
  name = each("A;B", "A;", "A,B", "A\nB", "A\u{2028}B", "A\u{ff1b}B")
  expect parse_list(["\"{name}\",Nevis,Saba"]) fails sheet.Invalid { line: 2, .. }
  expect parse_list(["East 1/2,\"{name}\",\"{name}\""]).segments.size == 1
}

test "land is refused as a segment's name, but not as an end's or a part of one" {
  name = each("land", " LAND", "ｌa\u{200b}nd")
  expect parse_list(["East,Nevis,Saba", "{name},Nevis,Nevis"]) fails sheet.Invalid { line: 3, .. }
  expect parse_list(["Land End,{name},{name}"]).segments.size == 1
}

fn mismatch_of(route: Str, start: Str, goal: Str) -> Mismatch? {
  list = parse_list([
    "East,Nevis,BU",
    "West,Saba,bu",
    "Spur,BU,Cuba",
    "Reef,Aruba,Bonaire",
    "Loop,Nevis,Nevis",
  ])
  list.mismatch(route.words().map(word => "{word}"), start, goal)
}

test "a route may be in any order, run either way and have branches" {
  route = each("East West", "west EAST", "Spur West Loop East")
  (start, goal) = each(("Nevis", "Saba"), ("SABA", "nevis"))
  expect mismatch_of(route, start, goal) is none
}

test "a route gets the first mismatch that applies, with its own order and spelling" {
  expect mismatch_of("Zed Reef alpha", "Nevis", "Saba") == :unlisted(["Zed", "alpha"])
  expect mismatch_of("Reef East Spur", "Nevis", "Saba") == :does_not_lead
  expect mismatch_of("LOOP West reef Spur", "Cuba", "Saba") == :stray(["LOOP", "reef"])
}

test "a route within one island has to touch it" {
  expect mismatch_of(each("Loop", "East", "Spur East"), "Nevis", "Nevis") is none
  island = each("Saba", "Atlantis")
  expect mismatch_of("Loop", island, island) == :stray(["Loop"])
}
