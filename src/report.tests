// These tests draw the two files, and read the printed report as a user would.
import random
import ./testing/inputs { parse_interfaces, parse_records }
import ./testing/reports { Entry, Report }

type Few = Int where 0 <= it <= 3
type Spelling = plain | capitals | no_break | zero_width

table spelled(spelling: Spelling, name: Str) -> Text {
  :plain      | _ => name
  :capitals   | _ => name.upper_ascii()
  :no_break   | _ => name.replace(" ", "\u{a0}")
  :zero_width | _ => name.replace(" ", "\u{200b} ")
}

// The report, with its names in the plain spelling.
fn print_report(settings: [Text], drawings: [Text], hub: Text?) -> Report {
  found = Audit.of(parse_interfaces(settings), parse_records(drawings), none, hub)
  var plain = text(found).replace("\u{a0}", " ").replace("\u{200b}", "")
  for word in ["isle", "router", "port", "east", "link"] {
    plain = plain.replace(word.upper_ascii(), word)
  }

  // The exit code agrees with what's printed.
  printed = Report.parse(plain)
  expect found.is_clean()
    == (printed == Report { hub: printed.hub, documented: printed.documented })
  printed
}

data Port { device: Few, number: Few, spelling: Spelling }
type Cell = ipv4(host: Few, host_bits: Few) | ipv6(host: Few, host_bits: Few) | empty | junk
type Drawing = missing | no_segments | complete

// Stray addresses seldom make a link, so there are also pairs, each on a subnet of its own.
type Setting = stray(Port, Cell) | pair(Port, Port, Drawing)
type Settings = List<Setting> where 1 <= it.size <= 8

fn Port.cells(self) -> Text { spelled(@spelling, "router {@device},port {@number}") }
fn Port.place(self) -> Text { "router {@device} port {@number} (isle {@device / 2})" }

fn Port.row(self, address: Str) -> Text {
  island = spelled(@spelling, "isle {@device / 2}")
  "{island},{@cells()},{address}"
}

fn Cell.written(self) -> Text {
  match self {
    :ipv4(host, host_bits) => "10.0.0.{host}/{32 - host_bits}"
    :ipv6(host, host_bits) => "fd00::{host}/{128 - host_bits}"
    :empty => ""
    :junk => "dhcp"
  }
}

test "each interface in the file is printed in exactly one link or fault" (settings: Settings) {
  var rows = List<Text>(), places = Set<Text>(), drawings = Map<List<Text>, Text>()
  for at, setting in settings {
    match setting {
      :stray(port, cell) => {
        rows.push(port.row(cell.written()))
        places.add(port.place())
      }
      :pair(a, b, drawing) => {
        rows += [a.row("10.1.{at}.0/31"), b.row("10.1.{at}.1/31")]
        ends = [a.place(), b.place()].sorted()
        places.extend(ends)
        route = if drawing is :complete { "east" } else { "" }
        if drawing is not :missing {
          drawings[ends] = "link {at},{a.cells()},{b.cells()},{route},"
        }
      }
    }
  }

  printed = print_report(rows, drawings.values(), none)
  listed = (printed.documented + printed.undocumented + printed.faults).join([]).join("\n")
  for each in places { expect listed.count(each) == 1 }
  expect listed.count("router") == places.size
}

type Segments = List<Few> where it.size <= 3

table Separator   | written: Str {
  semicolon       | "; "
  comma           | ","
  line_feed       | "\n"
  carriage_return | "\r"
}

// A link and its record. It protects each other link whose position is true in `protects`.
data Cable {
  a: Few,
  b: Few,
  segments: Segments,
  protects: [Bool; 7],
  spelling: Spelling,
  separator: Separator,
}

type Cables = List<Cable> where 1 <= it.size <= 7

fn Cable.cell(self, word: Str, numbers: [Int]) -> Text {
  listed = numbers.map(number => spelled(@spelling, "{word} {number}"))
  "\"{listed.join(@separator.written)}\""
}

fn protected_by(at: Size, cables: [Cable]) -> List<Int> {
  List
    .filled_by(cables.size, other => Int(other))
    .filter(other => other != at and cables[at].protects[other])
}

// The hub is where the first cable starts.
fn print_cables(cables: [Cable]) -> Report {
  var rows = List<Text>(), drawings = List<Text>()
  for at, cable in cables {
    rows.push(spelled(cable.spelling, "isle {cable.a},a{at},e0,10.0.{at}.0/31"))
    rows.push(spelled(cable.spelling, "isle {cable.b},b{at},e0,10.0.{at}.1/31"))
    route = cable.cell("east", cable.segments.map(segment => Int(segment)))
    protects = cable.cell("link", protected_by(at, cables))
    drawings.push("link {at},a{at},e0,b{at},e0,{route},{protects}")
  }

  print_report(rows, drawings, "isle {cables[0].a}")
}

test "each segment that a backup shares with a link it protects is printed" (cables: Cables) {
  var expected = List<Text>()
  for at, cable in cables {
    for other in protected_by(at, cables) {
      shared = Set.of(cable.segments).keys().filter(each => cables[other].segments.has(each))
      listed = shared.map(each => "east {each}").join(", ")
      if shared.size > 0 {
        expected.push("link {at}, for link {other}: both run over {listed}")
      }
    }
  }

  expect print_cables(cables).backups.filter(line => line.contains("both run over")) == expected
}

// The islands that are joined to the hub by links whose recorded routes avoid the segment.
fn survivors(cables: [Cable], segment: Few) -> Set<Few> {
  var joined = Set.of([cables[0].a])
  for _ in cables {
    for cable in cables.filter(each => each.segments.size > 0 and not each.segments.has(segment)) {
      if joined.has(cable.a) or joined.has(cable.b) { joined.extend([cable.a, cable.b]) }
    }
  }

  joined
}

test "each island that may not survive a break is printed, and no other" (cables: Cables) {
  printed = print_cables(cables)
  for segment in 0..4 {
    loss = printed.breaks.first_where(entry => entry[0] == "east {segment}") else []
    warnings = (printed.stranded + loss).join("\n")
    safe = survivors(cables, segment)
    for cable in cables {
      for island in [cable.a, cable.b] {
        expect warnings.contains("isle {island}") != safe.has(island)
      }
    }
  }
}

type Isle = Int where 0 <= it <= 6
type Paper = right | stale | lost

// A link and its record. It's a backup for every other link that has a record.
data Leg { a: Isle, b: Isle, segments: Segments, says_land: Bool, paper: Paper }
type Legs = List<Leg> where 1 <= it.size <= 10

fn Leg.is_documented(self) -> Bool {
  @paper is :right and (@segments.size > 0 or (@says_land and @a == @b))
}

// The model: every way from the last visited island to the goal, as the positions of its legs.
fn all_ways(legs: [Leg], visited: [Isle], goal: Isle) -> List<List<Size>> {
  here = visited[visited.size - 1]
  if here == goal { return [[]] }
  var found = List<List<Size>>()
  for at, leg in legs {
    next = if leg.a == here { leg.b } else { leg.a }
    if leg.is_documented() and (leg.a == here or leg.b == here) and not visited.has(next) {
      for rest in all_ways(legs, visited + [next], goal) { found.push(rest + [at]) }
    }
  }

  found
}

fn named(segments: [Few]) -> Text { Set.of(segments).map(each => "east {each}").join(", ") }

fn model_reason(legs: [Leg], spare: Size, main: Size) -> Text? {
  shared = legs[spare].segments.filter(each => legs[main].segments.has(each))
  if shared.size > 0 { return "both run over {named(shared)}" }
  for at in [spare, main] {
    if legs[at].paper is :stale { return "the equipment has no link leg {at}" }
    if not legs[at].is_documented() { return "the route of leg {at} is unknown" }
  }

  (a, b) = (legs[main].a, legs[main].b)
  if a == b { return none }
  through = all_ways(legs, [a], b).filter(way => way.has(spare))
  if through.is_empty() {
    return "it's on no documented way between isle {a} and isle {b}"
  }

  on_all = legs[main].segments.filter(
    each => through.all(way => way.any(at => legs[at].segments.has(each)))
  )
  if on_all.is_empty() { return none }
  "every documented way through it runs over {named(on_all)}"
}

// The records, and the ends in each, are in the opposite order to the interfaces.
fn expect_model_reasons(legs: [Leg]) {
  var rows = List<Text>(), drawings = List<Text>(), expected = List<Text>()
  for at, leg in legs {
    rows += ["isle {leg.a},a{at},e0,10.0.{at}.0/31", "isle {leg.b},b{at},e0,10.0.{at}.1/31"]
  }

  recorded = List.filled_by(legs.size, at => at).filter(at => legs[at].paper is not :lost)
  for spare in reverse recorded {
    others = recorded.filter(at => at != spare)
    port = if legs[spare].paper is :stale { "e9" } else { "e0" }
    protects = others.map(at => "leg {at}").join(";")
    land = if legs[spare].says_land { "; land" } else { "" }
    route = named(legs[spare].segments) + land
    drawings.push("leg {spare},b{spare},{port},a{spare},e0,\"{route}\",{protects}")
    for main in others {
      reason = model_reason(legs, spare, main) else continue
      expected.push("leg {spare}, for leg {main}: {reason}")
    }
  }

  expect print_report(rows, drawings, none).backups == expected
}

test "a backup is printed exactly when trying every way shows that it should be" (legs: Legs) {
  expect_model_reasons(legs)
}

// Generated legs are seldom documented and distinct enough to make a long way.
test "backups match the model in a mesh whose links are nearly all documented" (seed: u64) {
  var rng = random.new(seed), legs = List<Leg>()
  for _ in 0..7 + rng.below(6) {
    legs.push(Leg {
      a: rng.below(7),
      b: rng.below(7),
      segments: List.filled_by(1 + rng.below(2), _ => Few(rng.below(4))),
      says_land: rng.below(4) == 0,
      paper: if rng.below(12) == 0 { :lost } else { :right },
    })
  }

  expect_model_reasons(legs)
}

// One of the names in a record's segments cell.
type Word = land | land_in_capitals | land_in_disguise | blank | north | land_end
type Words = List<Word> where it.size <= 3

table written(word: Word) -> Str {
  :land             => "land"
  :land_in_capitals => " LAND "
  :land_in_disguise => "ｌa\u{200b}nd"
  :blank            => "\u{200b}"
  :north            => "north"
  :land_end         => "land end"
}

test "a link is documented exactly when it names a segment, or land within one island" (
  words: Words,
) {
  far_island = each("nevis", "saba")
  cell = words.map(word => "{written(word)}").join(";")
  printed = print_report(
    ["nevis,a,e0,10.0.0.0/31", "{far_island},b,e0,10.0.0.1/31"],
    ["main,a,e0,b,e0,{cell},"],
    "nevis",
  )

  segments = Set.of(words).keys().filter(word => word is :north | :land_end)
  ends = "a e0 (nevis) - b e0 ({far_island}) on 10.0.0.0/31"
  expected: Entry = if segments != [] {
    ["main over {segments.map(word => "{written(word)}").join(", ")}", ends]
  } else if far_island != "nevis" {
    [ends, "its record, main, has no segments"]
  } else if words.all(word => word is :blank) {
    [ends, "its record, main, has no segments, and doesn't say \"land\""]
  } else {
    ["main over land", ends]
  }

  expect printed.documented + printed.undocumented == [expected]
  expect not printed.breaks.any(entry => entry[0].lower_ascii() == "land")
}
