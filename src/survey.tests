// These tests draw all three files, and compare the printed report with a plain model.
import random
import ./audit { Audit }
import ./backups { Verdict }
import ./report
import ./testing/inputs { link_rows, parse_interfaces, parse_list, parse_records }
import ./testing/reports { Entry, Report }

// Places below this number are islands, and the rest are junctions.
const island_count = 4

// A listed segment. Its number is its position in the list.
data DrawnSegment { a: Int, b: Int }

// A link and its record. It's a backup for the link before it, if `is_backup`.
data DrawnLink {
  a: Int,
  b: Int,
  route: List<Int>,
  says_land: Bool,
  is_stale: Bool,
  is_backup: Bool,
}

data Network { segments: List<DrawnSegment>, links: List<DrawnLink> }

// Routes that were drawn freely would seldom be right, so each is a walk, and a few are then
// spoiled.
fn draw_link(edit rng: random.Rng, listed: [DrawnSegment], start: Int) -> DrawnLink {
  var here = start, walked = Set<Int>(), goal = start, route = List<Int>()
  for _ in 0..1 + rng.below(3) {
    onward = numbers_of(listed).filter(at => listed[at].a == here or listed[at].b == here)
    next = rng.choice(onward) else break
    walked.add(next)
    here = if listed[next].a == here { listed[next].b } else { listed[next].a }
    if here < island_count {
      goal = here
      route = walked.keys()
    }
  }

  rng.shuffle(edit route)
  if rng.below(10) == 0 { _ = route.pop() }
  while rng.below(6) == 0 { _ = route.push_unique(rng.below(listed.size + 2)) }
  DrawnLink {
    a: start,
    b: goal,
    route,
    says_land: rng.below(2) == 0,
    is_stale: rng.below(20) == 0,
    is_backup: rng.below(2) == 0,
  }
}

fn draw(seed: u64) -> Network {
  var rng = random.new(seed)
  listed = List.filled_by(rng.below(10), _ => DrawnSegment { a: rng.below(6), b: rng.below(6) })
  links = List.filled_by(1 + rng.below(8), _ => {
    start = rng.below(island_count)
    draw_link(edit rng, listed, start)
  })

  Network { segments: listed, links }
}

fn numbers_of(listed: [DrawnSegment]) -> List<Int> { List.filled_by(listed.size, at => Int(at)) }
fn named(word: Str, numbers: [Int]) -> Text { numbers.map(each => "{word} {each}").join(", ") }

// The hub is where the first link starts. The list spells its names in capitals.
fn Network.audit(self, has_list: Bool) -> Audit {
  var settings = List<Text>(), drawings = List<Text>(), rows = List<Text>()
  for at, segment in @segments { rows.push("EAST {at},ISLE {segment.a},ISLE {segment.b}") }
  for at, link in @links {
    settings += link_rows(at, "Isle {link.a}", "Isle {link.b}")
    port = if link.is_stale { "e9" } else { "e0" }
    protects = if link.is_backup and at > 0 { "Link {at - 1}" } else { "" }
    land = if link.says_land { "Land; " } else { "" }
    route = "{land}{named("East", link.route)}"
    drawings.push("Link {at},b{at},{port},a{at},e0,\"{route}\",{protects}")
  }

  list: SegmentList? = if has_list { parse_list(rows) } else { none }
  Audit.of(parse_interfaces(settings), parse_records(drawings), list, "Isle {@links[0].a}", none)
}

fn printed(found: Audit) -> Report { Report.parse(report.text(found)) }

// The model: the places that these segments join to the start.
fn Network.joined(self, start: Int, numbers: [Int]) -> Set<Int> {
  var places = Set.of([start])
  for _ in numbers {
    for segment in numbers.map(at => @segments[at]) {
      if places.has(segment.a) or places.has(segment.b) { places.extend([segment.a, segment.b]) }
    }
  }

  places
}

fn Network.reason(self, link: DrawnLink) -> Text? {
  if link.route.is_empty() and link.a != link.b { return "has no segments" }
  if link.route.is_empty() and not link.says_land {
    return "has no segments, and doesn't say \"land\""
  }

  unlisted = link.route.filter(at => at >= @segments.size)
  if unlisted != [] {
    return "names segments that aren't listed: {named("East", unlisted)}"
  }

  places = @joined(link.b, link.route)
  if not places.has(link.a) { return "doesn't lead from Isle {link.a} to Isle {link.b}" }
  stray =
    link.route.filter(at => not places.has(@segments[at].a) and not places.has(@segments[at].b))
  if stray != [] { return "has stray segments: {named("East", stray)}" }
  none
}

fn Network.documents(self, link: DrawnLink) -> Bool { not link.is_stale and @reason(link) is none }

test "a record is doubted exactly when the model says so, and for its reason" (seed: u64) {
  network = draw(seed)
  var expected = List<Text>()
  for at, link in network.links {
    reason = network.reason(link) else continue
    if not link.is_stale { expected.push("its record, Link {at}, {reason}") }
  }

  entries = printed(network.audit(has_list: true)).undocumented
  expect entries.flat_map(entry => copy entry[1..]) == expected
}

test "an island is isolated exactly when the list joins it only with the segment" (seed: u64) {
  network = draw(seed)
  hub = network.links[0].a
  all = numbers_of(network.segments)
  var islands = Set<Int>(), expected = List<Entry>()
  for link in network.links { islands.extend([link.a, link.b]) }
  for broken in all {
    left = network.joined(hub, all.filter(at => at != broken))
    lost = islands.keys().filter(each => network.joined(hub, all).has(each) and not left.has(each))
    if lost != [] {
      expected.push(["EAST {broken}", "isolates {named("Isle", lost)}"])
    }
  }

  expect printed(network.audit(has_list: true)).isolations == expected
}

test "a segment is called unused exactly when no documented link runs over it" (seed: u64) {
  network = draw(seed)
  documented = network.links.filter(link => network.documents(link))
  unused = numbers_of(network.segments).filter(at => not documented.any(link => link.route.has(at)))
  expect printed(network.audit(has_list: true)).unused == unused.map(at => "EAST {at}")
}

test "a doubted link is trusted no more than one with no record" (seed: u64) {
  network = draw(seed)
  links = network.links.map(link => DrawnLink { ..link, is_stale: not network.documents(link) })
  expected = Network { ..network, links }.audit(has_list: false)
  found = network.audit(has_list: true)
  expect printed(found).documented == printed(expected).documented
  expect found.exposure == expected.exposure
  expect verdicts(found) == verdicts(expected)
}

// A stale record and an unknown route count as the same verdict.
fn verdicts(found: Audit) -> List<Verdict> {
  found.backups.map(backup => {
    if backup.verdict is :stale(name) { Verdict.no_route(name) } else { backup.verdict }
  })
}

test "a list never makes a reported backup pass, or a network with findings clean" (seed: u64) {
  network = draw(seed)
  before = network.audit(has_list: false)
  after = network.audit(has_list: true)
  expect before.is_clean() or not after.is_clean()
  expect before.backups.size == after.backups.size
  for at, backup in before.backups {
    expect backup.verdict is :reliable or after.backups[at].verdict is not :reliable
    if backup.verdict is :shared(_) { expect after.backups[at] == backup }
  }
}

test "the drawn networks have every kind of finding, and some have none" {
  audits = List.filled_by(100, seed => draw(u64(seed)).audit(has_list: true))
  reports = audits.map(found => report.text(found)).join("")
  for words in ["aren't listed", "doesn't lead", "stray", "isolates", "no documented way between"] {
    expect reports.contains(words)
  }

  expect audits.any(found => found.is_clean())
  expect audits.any(found => verdicts(found).has(:reliable))
}
