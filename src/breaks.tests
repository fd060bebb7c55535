import ./pairing
import ./testing/inputs { parse_interfaces, parse_records }

type Island = Int where 0 <= it <= 4
type Segment = s1 | s2 | s3
type Segments = List<Segment> where it.size <= 3

// A link, whose `segments` are none if it has no record.
data DrawnLink { a: Island, b: Island, segments: Segments? }
type DrawnLinks = List<DrawnLink> where it.size <= 9

// Writes the two files for five islands, named 0 to 4, and takes them through every stage.
fn assess_links(links: [DrawnLink], hub_name: Text?) -> Exposure {
  var settings = List<Text>(), drawings = List<Text>()
  for island in 0..5 {
    settings.push("{island},a{island},loopback,10.9.9.{island}/32")
  }

  for at, link in links {
    settings.push("{link.a},a{link.a},e{at},10.0.{at}.0/31")
    settings.push("{link.b},b{link.b},e{at},10.0.{at}.1/31")
    segments = link.segments else continue
    route = segments.map(segment => segment.name).join(";")
    drawings.push("w{at},a{link.a},e{at},b{link.b},e{at},{route},")
  }

  equipment = parse_interfaces(settings)
  paired = pairing.pair(equipment.interfaces)
  routed = routes.compare(equipment, paired, parse_records(drawings), none).links
  assess(equipment.interfaces, routed, hub_name)
}

fn DrawnLink.is_documented(self) -> Bool { @segments is some(segments) and segments.size > 0 }

fn DrawnLink.runs_over(self, segment: Segment) -> Bool {
  @segments is some(all) and all.has(segment)
}

// The model: the islands that these links don't join to the hub.
fn stranded(links: [DrawnLink], hub: Int) -> List<Text> {
  var joined = Set.of([hub])
  for _ in 0..5 {
    for link in links {
      if joined.has(link.a) { joined.add(link.b) }
      if joined.has(link.b) { joined.add(link.a) }
    }
  }

  [0, 1, 2, 3, 4].filter(island => not joined.has(island)).map(island => "{island}")
}

fn without(all: [Text], others: [Text]) -> List<Text> { all.filter(each => not others.has(each)) }

test "the islands that are named match a plain model" (links: DrawnLinks, hub: Island) {
  unreachable = stranded(links, hub)
  undocumented = stranded(links.filter(link => link.is_documented()), hub)
  var breaks = List<Break>()
  for segment in Segment.all {
    left = links.filter(link => not link.runs_over(segment))
    lost = stranded(left, hub)
    maybe_lost = stranded(left.filter(link => link.is_documented()), hub)
    cut_off = without(lost, unreachable)
    at_risk = without(maybe_lost, lost + undocumented)
    if cut_off + at_risk != [] {
      breaks.push(Break { segment: segment.name, cut_off, at_risk })
    }
  }

  found = assess_links(links, "{hub}")
  expect found.unreachable == unreachable and found.unsure == without(undocumented, unreachable)
  expect found.breaks.sorted_by(each => each.segment[..]) == breaks
}

fn unrecorded(a: Island, b: Island) -> DrawnLink { DrawnLink { a, b, segments: none } }

test "the usual hub has the most neighbors, not the most links, and the first wins a tie" {
  parallel = [unrecorded(0, 1), unrecorded(0, 1), unrecorded(0, 1), unrecorded(0, 0)]
  expect assess_links(parallel + [unrecorded(2, 3), unrecorded(3, 4)], none).hub == "3"
  expect assess_links([unrecorded(4, 2)], none).hub == "2"
  expect assess_links([], none).hub == "0"
}

test "there has to be a hub" {
  expect assess_links([], "Atlantis") fails :unknown_island("Atlantis")
  expect assess([], [], none) fails :no_islands
}

// An island that's unsure always comes with an undocumented link, so no exit code can show this.
test "any island that's named is an exposure" {
  nothing = Exposure { hub: "Nevis", unreachable: [], unsure: [], breaks: [] }
  expect nothing.is_none()
  expect not Exposure { ..nothing, unreachable: ["Saba"] }.is_none()
  expect not Exposure { ..nothing, unsure: ["Saba"] }.is_none()
  loss = each(
    Break { segment: "S1", cut_off: ["Saba"], at_risk: [] },
    Break { segment: "S1", cut_off: [], at_risk: ["Saba"] },
  )
  expect not Exposure { ..nothing, breaks: [loss] }.is_none()
}
