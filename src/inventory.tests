import ./testing/inputs { parse_interfaces }

test "the rows of one interface are gathered, and a repeated one counts once" {
  found = parse_interfaces([
    "Nevis,nev,e0,10.0.0.1/30",
    "nevis,NEV,e1,junk",
    "Nevis,Nev,E0,2001:db8::1/127",
    "Nevis,nev,e0,2001:DB8:0::1/127",
  ])
  expect found.interfaces.map(each => "{each.island} {each.label()}")
    == ["Nevis nev e0", "Nevis nev e1"]
  expect found.interfaces[0].addresses.map(each => each.text) == ["10.0.0.1/30", "2001:db8::1/127"]
  expect found.interfaces[1].addresses == [] and found.interfaces[1].unreadable == ["junk"]
  expect found.find("NEV", "E1") == 1 and found.find("nev", "e2") is none
}

test "a device is on one island" {
  expect parse_interfaces([
    "Nevis,r1,e0,10.0.0.1/30", "Saba,r1,e1,10.0.0.5/30",
  ]) fails sheet.Invalid { line: 3, message: "r1 is on both Nevis and Saba" }
}

test "an interface needs an island, a device and a name" {
  row = each(",r1,e0,10.0.0.1/30", "Nevis, ,e0,10.0.0.1/30", "Nevis,r1,,10.0.0.1/30")
  expect parse_interfaces([row]) fails sheet.Invalid { line: 2, .. }
}
