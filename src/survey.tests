// These tests draw all three files, and compare the printed report with a plain model.
import random
import ./audit { Audit }
import ./backups { Verdict }
import ./report
import ./testing/inputs { parse_interfaces, parse_list, parse_records }
import ./testing/reports { Entry, Report }

// Places below this number are islands, and the rest are junctions.
const island_count = 4

// A listed segment. Its number is its position in the list.
data Cable { a: Int, b: Int }

// A link and its record. It's a backup for the link before it, if `is_backup`.
data Leg { a: Int, b: Int, route: List<Int>, says_land: Bool, is_stale: Bool, is_backup: Bool }
data Network { cables: List<Cable>, legs: List<Leg> }

// Routes that were drawn freely would seldom be right, so each is a walk, and a few are then
// spoiled.
fn draw_leg(edit rng: random.Rng, listed: [Cable], start: Int) -> Leg {
  var here = start, walked = Set<Int>(), goal = start, route = List<Int>()
  for _ in 0..1 + rng.below(3) {
    onward = numbers_of(listed).filter(at => listed[at].a == here or listed[at].b == here)
    next = rng.choice(onward) else break
    walked.add(next)
    here = if listed[next].a == here { listed[next].b } else { listed[next].a }
    if here < island_count {
      goal = here
      route = walked.keys()
    }
  }

  rng.shuffle(edit route)
  if rng.below(10) == 0 { _ = route.pop() }
  while rng.below(6) == 0 { _ = route.push_unique(rng.below(listed.size + 2)) }
  Leg {
    a: start,
    b: goal,
    route,
    says_land: rng.below(2) == 0,
    is_stale: rng.below(20) == 0,
    is_backup: rng.below(2) == 0,
  }
}

fn draw(seed: u64) -> Network {
  var rng = random.new(seed)
  listed = List.filled_by(rng.below(10), _ => Cable { a: rng.below(6), b: rng.below(6) })
  legs = List.filled_by(1 + rng.below(8), _ => {
    start = rng.below(island_count)
    draw_leg(edit rng, listed, start)
  })

  Network { cables: listed, legs }
}

fn numbers_of(listed: [Cable]) -> List<Int> { List.filled_by(listed.size, at => Int(at)) }
fn named(word: Str, numbers: [Int]) -> Text { numbers.map(each => "{word} {each}").join(", ") }

// The hub is where the first leg starts. The list spells its names in capitals.
fn Network.audit(self, has_list: Bool) -> Audit {
  var settings = List<Text>(), drawings = List<Text>(), rows = List<Text>()
  for at, cable in @cables { rows.push("EAST {at},ISLE {cable.a},ISLE {cable.b}") }
  for at, leg in @legs {
    settings.push("Isle {leg.a},a{at},e0,10.0.{at}.0/31\nIsle {leg.b},b{at},e0,10.0.{at}.1/31")
    port = if leg.is_stale { "e9" } else { "e0" }
    protects = if leg.is_backup and at > 0 { "Leg {at - 1}" } else { "" }
    land = if leg.says_land { "Land; " } else { "" }
    route = "{land}{named("East", leg.route)}"
    drawings.push("Leg {at},b{at},{port},a{at},e0,\"{route}\",{protects}")
  }

  list: SegmentList? = if has_list { parse_list(rows) } else { none }
  Audit.of(parse_interfaces(settings), parse_records(drawings), list, "Isle {@legs[0].a}")
}

fn printed(found: Audit) -> Report { Report.parse(report.text(found)) }

// The model: the places that these segments join to the start.
fn Network.joined(self, start: Int, numbers: [Int]) -> Set<Int> {
  var places = Set.of([start])
  for _ in numbers {
    for cable in numbers.map(at => @cables[at]) {
      if places.has(cable.a) or places.has(cable.b) { places.extend([cable.a, cable.b]) }
    }
  }

  places
}

fn Network.reason(self, leg: Leg) -> Text? {
  if leg.route.is_empty() and leg.a != leg.b { return "has no segments" }
  if leg.route.is_empty() and not leg.says_land {
    return "has no segments, and doesn't say \"land\""
  }

  unlisted = leg.route.filter(at => at >= @cables.size)
  if unlisted != [] {
    return "names segments that aren't listed: {named("East", unlisted)}"
  }

  places = @joined(leg.b, leg.route)
  if not places.has(leg.a) { return "doesn't lead from Isle {leg.a} to Isle {leg.b}" }
  stray = leg.route.filter(at => not places.has(@cables[at].a) and not places.has(@cables[at].b))
  if stray != [] { return "has stray segments: {named("East", stray)}" }
  none
}

fn Network.documents(self, leg: Leg) -> Bool { not leg.is_stale and @reason(leg) is none }

test "a record is doubted exactly when the model says so, and for its reason" (seed: u64) {
  network = draw(seed)
  var expected = List<Text>()
  for at, leg in network.legs {
    reason = network.reason(leg) else continue
    if not leg.is_stale { expected.push("its record, Leg {at}, {reason}") }
  }

  entries = printed(network.audit(has_list: true)).undocumented
  expect entries.flat_map(entry => copy entry[1..]) == expected
}

test "an island is isolated exactly when the list joins it only with the segment" (seed: u64) {
  network = draw(seed)
  hub = network.legs[0].a
  all = numbers_of(network.cables)
  var islands = Set<Int>(), expected = List<Entry>()
  for leg in network.legs { islands.extend([leg.a, leg.b]) }
  for broken in all {
    left = network.joined(hub, all.filter(at => at != broken))
    lost = islands.keys().filter(each => network.joined(hub, all).has(each) and not left.has(each))
    if lost != [] {
      expected.push(["EAST {broken}", "isolates {named("Isle", lost)}"])
    }
  }

  expect printed(network.audit(has_list: true)).isolations == expected
}

test "a segment is called unused exactly when no documented link runs over it" (seed: u64) {
  network = draw(seed)
  documented = network.legs.filter(leg => network.documents(leg))
  unused = numbers_of(network.cables).filter(at => not documented.any(leg => leg.route.has(at)))
  expect printed(network.audit(has_list: true)).unused == unused.map(at => "EAST {at}")
}

test "a doubted link is trusted no more than one with no record" (seed: u64) {
  network = draw(seed)
  legs = network.legs.map(leg => Leg { ..leg, is_stale: not network.documents(leg) })
  expected = Network { ..network, legs }.audit(has_list: false)
  found = network.audit(has_list: true)
  expect printed(found).documented == printed(expected).documented
  expect found.exposure == expected.exposure
  expect verdicts(found) == verdicts(expected)
}

// A stale record and an unknown route count as the same verdict.
fn verdicts(found: Audit) -> List<Verdict> {
  found.backups.map(backup => {
    if backup.verdict is :stale(name) { Verdict.no_route(name) } else { backup.verdict }
  })
}

test "a list never makes a reported backup pass, or a network with findings clean" (seed: u64) {
  network = draw(seed)
  before = network.audit(has_list: false)
  after = network.audit(has_list: true)
  expect before.is_clean() or not after.is_clean()
  expect before.backups.size == after.backups.size
  for at, backup in before.backups {
    expect backup.verdict is :separate or after.backups[at].verdict is not :separate
    if backup.verdict is :shared(_) { expect after.backups[at] == backup }
  }
}

test "the drawn networks have every kind of finding, and some have none" {
  audits = List.filled_by(100, seed => draw(u64(seed)).audit(has_list: true))
  reports = audits.map(found => report.text(found)).join("")
  for words in ["aren't listed", "doesn't lead", "stray", "isolates", "no documented way between"] {
    expect reports.contains(words)
  }

  expect audits.any(found => found.is_clean())
  expect audits.any(found => verdicts(found).has(:separate))
}
