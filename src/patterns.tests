fn matched(patterns: Str, candidates: [Str]) -> Text {
  parsed = Patterns.parse(patterns)
  candidates.filter(name => parsed.matches(name)).join(", ")
}

test "a name matches whole, unless it ends in a star" {
  expect matched("lo0,mgmt*", ["lo0", "lo0.1", "lo", "mgm", "mgmt", "mgmt0", "re-mgmt0"])
    == "lo0, mgmt, mgmt0"
}

test "any other star is an ordinary character" {
  expect matched("v*10,*0", ["v*10", "vlan10", "v*100", "*0", "lo0"]) == "v*10, *0"
  expect matched("v**,**", ["v*", "v*1", "v1", "*1", "1"]) == "v*, v*1, *1"
}

test "case, typography and invisible characters don't count" {
  patterns = each(" LO0 , Ge-* ", "l\u{200b}o0,\u{a0}ge\u{2013}*\u{200b}", "ｌｏ０，ge-＊")
  expect matched(patterns, ["Lo0", "lo 0", "GE\u{2011}1", "ge1"]) == "Lo0, GE\u{2011}1"
  expect matched("ΒΑΣ*", ["βαση"]) == "βαση"
}

test "an accent counts, however it's encoded" {
  candidates: [Str] = ["re0", "réseau", "re\u{301}gie"]
  expect matched("re*", candidates) == "re0"
  expect matched(each("ré*", "re\u{301}*"), candidates) == "réseau, re\u{301}gie"
}

test "a space before the star is part of the beginning" {
  expect matched("port *", ["Port  1", "port 'A'", "port1", "port"]) == "Port  1, port 'A'"
}

test "an empty name or a lone star is refused" {
  expect Patterns.parse(each("", " ", "lo0,", ",lo0", "a,,b", "a,\u{200b},b")) fails :empty_name
  expect Patterns.parse(each("*", "lo0, * ", "\u{200b}*,lo0")) fails :lone_star
}
