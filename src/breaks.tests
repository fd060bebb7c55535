import ./pairing
import ./testing/inputs { parse_interfaces, parse_records }

type Island = Int where 0 <= it <= 4
type Segment = s1 | s2 | s3
type Segments = List<Segment> where it.size <= 3

// A link, whose `segments` are none if it has no record.
data Wire { a: Island, b: Island, segments: Segments? }
type Wires = List<Wire> where it.size <= 9

// Writes the two files for five islands, named 0 to 4, and takes them through every stage.
fn assess_wires(wires: [Wire], hub_name: Text?) -> Exposure {
  var settings = List<Text>(), drawings = List<Text>()
  for island in 0..5 {
    settings.push("{island},a{island},loopback,10.9.9.{island}/32")
  }

  for at, wire in wires {
    settings.push("{wire.a},a{wire.a},e{at},10.0.{at}.0/31")
    settings.push("{wire.b},b{wire.b},e{at},10.0.{at}.1/31")
    segments = wire.segments else continue
    route = segments.map(segment => segment.name).join(";")
    drawings.push("w{at},a{wire.a},e{at},b{wire.b},e{at},{route},")
  }

  equipment = parse_interfaces(settings)
  links = pairing.pair(equipment.interfaces).links
  routed = routes.compare(equipment, links, parse_records(drawings), none).links
  assess(equipment.interfaces, routed, hub_name)
}

fn Wire.is_documented(self) -> Bool { @segments is some(segments) and segments.size > 0 }
fn Wire.runs_over(self, segment: Segment) -> Bool { @segments is some(all) and all.has(segment) }

// The model: the islands that these wires don't join to the hub.
fn stranded(wires: [Wire], hub: Int) -> List<Text> {
  var joined = Set.of([hub])
  for _ in 0..5 {
    for wire in wires {
      if joined.has(wire.a) { joined.add(wire.b) }
      if joined.has(wire.b) { joined.add(wire.a) }
    }
  }

  [0, 1, 2, 3, 4].filter(island => not joined.has(island)).map(island => "{island}")
}

fn without(all: [Text], others: [Text]) -> List<Text> { all.filter(each => not others.has(each)) }

test "the islands that are named match a plain model" (wires: Wires, hub: Island) {
  unreachable = stranded(wires, hub)
  undocumented = stranded(wires.filter(wire => wire.is_documented()), hub)
  var breaks = List<Break>()
  for segment in Segment.all {
    left = wires.filter(wire => not wire.runs_over(segment))
    lost = stranded(left, hub)
    maybe_lost = stranded(left.filter(wire => wire.is_documented()), hub)
    cut_off = without(lost, unreachable)
    at_risk = without(maybe_lost, lost + undocumented)
    if cut_off + at_risk != [] {
      breaks.push(Break { segment: segment.name, cut_off, at_risk })
    }
  }

  found = assess_wires(wires, "{hub}")
  expect found.unreachable == unreachable and found.unsure == without(undocumented, unreachable)
  expect found.breaks.sorted_by(each => each.segment[..]) == breaks
}

fn wire(a: Island, b: Island) -> Wire { Wire { a, b, segments: none } }

test "the usual hub has the most neighbors, not the most links, and the first wins a tie" {
  parallel = [wire(0, 1), wire(0, 1), wire(0, 1), wire(0, 0)]
  expect assess_wires(parallel + [wire(2, 3), wire(3, 4)], none).hub == "3"
  expect assess_wires([wire(4, 2)], none).hub == "2"
  expect assess_wires([], none).hub == "0"
}

test "there has to be a hub" {
  expect assess_wires([], "Atlantis") fails :unknown_island("Atlantis")
  expect assess([], [], none) fails :no_islands
}

// An island that's unsure always comes with an undocumented link, so no exit code can show this.
test "any island that's named is an exposure" {
  nothing = Exposure { hub: "Nevis", unreachable: [], unsure: [], breaks: [] }
  expect nothing.is_none()
  expect not Exposure { ..nothing, unreachable: ["Saba"] }.is_none()
  expect not Exposure { ..nothing, unsure: ["Saba"] }.is_none()
  loss = each(
    Break { segment: "S1", cut_off: ["Saba"], at_risk: [] },
    Break { segment: "S1", cut_off: [], at_risk: ["Saba"] },
  )
  expect not Exposure { ..nothing, breaks: [loss] }.is_none()
}
