// These tests draw the two files, and read the printed report as a user would.
import ./testing/inputs { link_rows, parse_interfaces, parse_records }
import ./testing/reports { Entry, Report }

pub type Few = Int where 0 <= it <= 3
type Spelling = plain | capitals | no_break | zero_width

table spelled(spelling: Spelling, name: Str) -> Text {
  :plain      | _ => name
  :capitals   | _ => name.upper_ascii()
  :no_break   | _ => name.replace(" ", "\u{a0}")
  :zero_width | _ => name.replace(" ", "\u{200b} ")
}

// The report, with its names in the plain spelling.
pub fn print_report(settings: [Text], drawings: [Text], hub: Text?) -> Report {
  found = Audit.of(parse_interfaces(settings), parse_records(drawings), none, hub, none)
  var plain = text(found).replace("\u{a0}", " ").replace("\u{200b}", "")
  for word in ["isle", "router", "port", "east", "link"] {
    plain = plain.replace(word.upper_ascii(), word)
  }

  // The exit code agrees with what's printed.
  printed = Report.parse(plain)
  expect found.is_clean()
    == (printed == Report { hub: printed.hub, documented: printed.documented })
  printed
}

data Port { device: Few, number: Few, spelling: Spelling }
type Cell = ipv4(host: Few, host_bits: Few) | ipv6(host: Few, host_bits: Few) | empty | junk
type Drawing = missing | no_segments | complete

// Stray addresses seldom make a link, so there are also pairs, each on a subnet of its own.
type Setting = stray(Port, Cell) | pair(Port, Port, Drawing)
type Settings = List<Setting> where 1 <= it.size <= 8

fn Port.cells(self) -> Text { spelled(@spelling, "router {@device},port {@number}") }
fn Port.place(self) -> Text { "router {@device} port {@number} (isle {@device / 2})" }

fn Port.row(self, address: Str) -> Text {
  island = spelled(@spelling, "isle {@device / 2}")
  "{island},{@cells()},{address}"
}

fn Cell.written(self) -> Text {
  match self {
    :ipv4(host, host_bits) => "10.0.0.{host}/{32 - host_bits}"
    :ipv6(host, host_bits) => "fd00::{host}/{128 - host_bits}"
    :empty => ""
    :junk => "dhcp"
  }
}

test "each interface in the file is printed in exactly one link or fault" (settings: Settings) {
  var rows = List<Text>(), places = Set<Text>(), drawings = Map<List<Text>, Text>()
  for at, setting in settings {
    match setting {
      :stray(port, cell) => {
        rows.push(port.row(cell.written()))
        places.add(port.place())
      }
      :pair(a, b, drawing) => {
        rows += [a.row("10.1.{at}.0/31"), b.row("10.1.{at}.1/31")]
        ends = [a.place(), b.place()].sorted()
        places.extend(ends)
        route = if drawing is :complete { "east" } else { "" }
        if drawing is not :missing {
          drawings[ends] = "link {at},{a.cells()},{b.cells()},{route},"
        }
      }
    }
  }

  printed = print_report(rows, drawings.values(), none)
  listed = (printed.documented + printed.undocumented + printed.faults).join([]).join("\n")
  for each in places { expect listed.count(each) == 1 }
  expect listed.count("router") == places.size
}

pub type Segments = List<Few> where it.size <= 3

table Separator   | written: Str {
  semicolon       | "; "
  comma           | ","
  line_feed       | "\n"
  carriage_return | "\r"
}

// A link and its record. It protects each other link whose position is true in `protects`.
data DrawnLink {
  a: Few,
  b: Few,
  segments: Segments,
  protects: [Bool; 7],
  spelling: Spelling,
  separator: Separator,
}

type DrawnLinks = List<DrawnLink> where 1 <= it.size <= 7

fn DrawnLink.cell(self, word: Str, numbers: [Int]) -> Text {
  listed = numbers.map(number => spelled(@spelling, "{word} {number}"))
  "\"{listed.join(@separator.written)}\""
}

fn protected_by(at: Size, links: [DrawnLink]) -> List<Int> {
  List
    .filled_by(links.size, other => Int(other))
    .filter(other => other != at and links[at].protects[other])
}

// The hub is where the first link starts.
fn print_links(links: [DrawnLink]) -> Report {
  var rows = List<Text>(), drawings = List<Text>()
  for at, link in links {
    rows += link_rows(at, "isle {link.a}", "isle {link.b}").map(row => spelled(link.spelling, row))
    route = link.cell("east", link.segments.map(segment => Int(segment)))
    protects = link.cell("link", protected_by(at, links))
    drawings.push("link {at},a{at},e0,b{at},e0,{route},{protects}")
  }

  print_report(rows, drawings, "isle {links[0].a}")
}

test "each segment that a backup shares with a link it protects is printed" (links: DrawnLinks) {
  var expected = List<Text>()
  for at, link in links {
    for other in protected_by(at, links) {
      shared = Set.of(link.segments).keys().filter(each => links[other].segments.has(each))
      listed = shared.map(each => "east {each}").join(", ")
      if shared.size > 0 {
        expected.push("link {at}, for link {other}: both run over {listed}")
      }
    }
  }

  expect print_links(links).backups.filter(line => line.contains("both run over")) == expected
}

// The islands that are joined to the hub by links whose recorded routes avoid the segment.
fn survivors(links: [DrawnLink], segment: Few) -> Set<Few> {
  var joined = Set.of([links[0].a])
  for _ in links {
    for link in links.filter(each => each.segments.size > 0 and not each.segments.has(segment)) {
      if joined.has(link.a) or joined.has(link.b) { joined.extend([link.a, link.b]) }
    }
  }

  joined
}

test "each island that may not survive a break is printed, and no other" (links: DrawnLinks) {
  printed = print_links(links)
  for segment in 0..4 {
    loss = printed.breaks.first_where(entry => entry[0] == "east {segment}") else []
    warnings = (printed.stranded + loss).join("\n")
    safe = survivors(links, segment)
    for link in links {
      for island in [link.a, link.b] {
        expect warnings.contains("isle {island}") != safe.has(island)
      }
    }
  }
}

// One of the names in a record's segments cell.
type Word = land | land_in_capitals | land_in_disguise | blank | north | land_end
type Words = List<Word> where it.size <= 3

table written(word: Word) -> Str {
  :land             => "land"
  :land_in_capitals => " LAND "
  :land_in_disguise => "ｌa\u{200b}nd"
  :blank            => "\u{200b}"
  :north            => "north"
  :land_end         => "land end"
}

test "a link is documented exactly when it names a segment, or land within one island" (
  words: Words,
) {
  far_island = each("nevis", "saba")
  cell = words.map(word => "{written(word)}").join(";")
  printed = print_report(
    ["nevis,a,e0,10.0.0.0/31", "{far_island},b,e0,10.0.0.1/31"],
    ["main,a,e0,b,e0,{cell},"],
    "nevis",
  )

  segments = Set.of(words).keys().filter(word => word is :north | :land_end)
  ends = "a e0 (nevis) - b e0 ({far_island}) on 10.0.0.0/31"
  expected: Entry = if segments != [] {
    ["main over {segments.map(word => "{written(word)}").join(", ")}", ends]
  } else if far_island != "nevis" {
    [ends, "its record, main, has no segments"]
  } else if words.all(word => word is :blank) {
    [ends, "its record, main, has no segments, and doesn't say \"land\""]
  } else {
    ["main over land", ends]
  }

  expect printed.documented + printed.undocumented == [expected]
  expect not printed.breaks.any(entry => entry[0].lower_ascii() == "land")
}
