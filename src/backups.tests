import random
import ./pairing { Link }
import ./report { Few, Segments, print_report }
import ./testing/inputs { link_rows, parse_records }

// A link within one island needs no way, so only the records and their standings count.
fn judge_on_land(rows: [Text], standings: [Standing]) -> List<Backup> {
  interfaces = ["a", "b"].map(device => Interface { island: "Nevis", device, name: "e0" })
  link = Link { a: 0, b: 1, subnets: [] }
  links = [
    RoutedLink { link, status: :documented("main", :land) },
    RoutedLink { link, status: :unrouted("main", :land_not_said) },
  ]
  judge_all(parse_records(rows), standings, interfaces, links)
}

fn verdict(spare: Str, main: Str, standings: [Standing]) -> Verdict {
  rows: List<Text> = ["spare,a,e1,b,e1,{spare},main", "main,a,e0,b,e0,{main},"]
  [backup] = judge_on_land(rows, standings) else panic("there's one backup")
  expect backup.name == "spare" and backup.protects == "main"
  backup.verdict
}

const live: Standing = :live(0)
const unrouted: Standing = :live(1)
const gone: Standing = :stale(:missing, :in_fault)

test "a backup on other segments is reliable" {
  expect verdict("S1;S2", "S3;S12", [live, live]) == :reliable
}

test "a shared segment is found anywhere in the routes, however it's spelled" {
  standings = [each(live, gone), each(live, gone)]
  expect verdict("S1;S2;S3", "s3;S4; s2", standings) == :shared(["S2", "S3"])
}

test "a backup isn't trusted unless both links are there and have routes" {
  expect verdict("S1", "S2", [gone, live]) == :stale("spare")
  expect verdict("S1", "S2", [live, gone]) == :stale("main")
  expect verdict("", "S2", [unrouted, live]) == :no_route("spare")
  expect verdict("S1", "", [live, unrouted]) == :no_route("main")
}

test "every backup is judged against every link that it protects" {
  rows: List<Text> = [
    "north,a,e0,b,e0,S1,spare",
    "spare,a,e1,b,e1,S2;S3,north;south;old",
    "south,a,e2,b,e2,S3,",
    "old,a,e3,b,e3,S4,",
  ]
  expect judge_on_land(rows, [live, live, live, gone]) == [
    Backup { name: "north", protects: "spare", verdict: :reliable },
    Backup { name: "spare", protects: "north", verdict: :reliable },
    Backup { name: "spare", protects: "south", verdict: :shared(["S3"]) },
    Backup { name: "spare", protects: "old", verdict: :stale("old") },
  ]
}

// The rest of these tests draw a network, and compare its printed backups with a plain model.
type Isle = Int where 0 <= it <= 6
type Paper = right | stale | lost

// A link and its record. It's a backup for every other link that has a record.
data DrawnLink { a: Isle, b: Isle, segments: Segments, says_land: Bool, paper: Paper }
type DrawnLinks = List<DrawnLink> where 1 <= it.size <= 10

fn DrawnLink.is_documented(self) -> Bool {
  @paper is :right and (@segments.size > 0 or (@says_land and @a == @b))
}

// The model: every way from the last visited island to the goal, as the positions of its links.
fn all_ways(links: [DrawnLink], visited: [Isle], goal: Isle) -> List<List<Size>> {
  here = visited[visited.size - 1]
  if here == goal { return [[]] }
  var found = List<List<Size>>()
  for at, link in links {
    next = if link.a == here { link.b } else { link.a }
    if link.is_documented() and (link.a == here or link.b == here) and not visited.has(next) {
      for rest in all_ways(links, visited + [next], goal) { found.push(rest + [at]) }
    }
  }

  found
}

fn named(segments: [Few]) -> Text { Set.of(segments).map(each => "east {each}").join(", ") }

fn model_reason(links: [DrawnLink], spare: Size, main: Size) -> Text? {
  shared = links[spare].segments.filter(each => links[main].segments.has(each))
  if shared.size > 0 { return "both run over {named(shared)}" }
  for at in [spare, main] {
    if links[at].paper is :stale { return "the equipment has no link link {at}" }
    if not links[at].is_documented() { return "the route of link {at} is unknown" }
  }

  (a, b) = (links[main].a, links[main].b)
  if a == b { return none }
  through = all_ways(links, [a], b).filter(way => way.has(spare))
  if through.is_empty() {
    return "it's on no documented way between isle {a} and isle {b}"
  }

  on_all = links[main].segments.filter(
    each => through.all(way => way.any(at => links[at].segments.has(each)))
  )
  if on_all.is_empty() { return none }
  "every documented way through it runs over {named(on_all)}"
}

// The records, and the ends in each, are in the opposite order to the interfaces.
fn expect_model_reasons(links: [DrawnLink]) {
  var rows = List<Text>(), drawings = List<Text>(), expected = List<Text>()
  for at, link in links { rows += link_rows(at, "isle {link.a}", "isle {link.b}") }

  recorded = List.filled_by(links.size, at => at).filter(at => links[at].paper is not :lost)
  for spare in reverse recorded {
    others = recorded.filter(at => at != spare)
    port = if links[spare].paper is :stale { "e9" } else { "e0" }
    protects = others.map(at => "link {at}").join(";")
    land = if links[spare].says_land { "; land" } else { "" }
    route = named(links[spare].segments) + land
    drawings.push("link {spare},b{spare},{port},a{spare},e0,\"{route}\",{protects}")
    for main in others {
      reason = model_reason(links, spare, main) else continue
      expected.push("link {spare}, for link {main}: {reason}")
    }
  }

  expect print_report(rows, drawings, none).backups == expected
}

test "a backup is printed exactly when trying every way shows that it should be" (
  links: DrawnLinks,
) {
  expect_model_reasons(links)
}

// Generated links are seldom documented and distinct enough to make a long way.
test "backups match the model in a mesh whose links are nearly all documented" (seed: u64) {
  var rng = random.new(seed), links = List<DrawnLink>()
  for _ in 0..7 + rng.below(6) {
    links.push(DrawnLink {
      a: rng.below(7),
      b: rng.below(7),
      segments: List.filled_by(1 + rng.below(2), _ => Few(rng.below(4))),
      says_land: rng.below(4) == 0,
      paper: if rng.below(12) == 0 { :lost } else { :right },
    })
  }

  expect_model_reasons(links)
}
