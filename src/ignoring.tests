import random
import ./audit { Audit }
import ./report
import ./testing/inputs { parse_interfaces }
import ./testing/reports { Report }

fn ignoring_lo(interfaces: [Text]) -> List<Text> {
  found = pair(pairing.on_own_devices(interfaces), Patterns.parse("lo"))
  pairing.outline(found) + ["ignored {found.ignored.keys()}"]
}

test "an interface that matches is ignored, unless it's in a link" {
  expect ignoring_lo([
    "lo x",
    "lo 10.0.0.0/31",
    "e0 10.0.0.1/31",
    "e0 x",
    "lo 10.0.0.9/30 fd00::/128",
  ]) == ["1-2 on 1", "[3] unreadable:x", "ignored [0, 4]"]
}

test "what's left of a fault is judged afresh" {
  expect ignoring_lo(["lo 10.0.0.1/24", "e0 10.0.0.2/30"]) == ["[1] orphan", "ignored [0]"]
  expect ignoring_lo(["e0 10.0.0.1/24", "e0 10.0.0.2/30", "lo 10.0.0.3/32"])
    == ["[0, 1] mismatched_masks", "ignored [2]"]
  expect ignoring_lo(["lo 10.0.0.0/31 fd00::/127", "e0 10.0.0.1/31", "e0 x", "e0 fd00::1/127"])
    == ["[1] orphan", "[2] unreadable:x", "[3] orphan", "ignored [0]"]
}

test "a pair that was only spoiled on another subnet becomes a link" {
  expect ignoring_lo([
    "e0 10.0.0.0/31 10.9.0.1/24",
    "e0 10.0.0.1/31",
    "lo 10.9.0.2/30",
    "lo 10.9.0.3/30",
  ]) == ["0-1 on 1", "ignored [2, 3]"]
}

test "ignoring a third end doesn't make a pair of the other two" {
  third = each("10.0.0.2/30", "10.0.0.3/32", "10.0.0.3/24", "10.0.0.2", "010.0.0.02/30")
  expect ignoring_lo(["e0 10.0.0.1/30", "e0 x", "e0 10.0.0.2/30", "lo {third}"])
    == ["[0, 2] third end on 10.0.0.0/30", "[1] unreadable:x", "ignored [3]"]
}

test "an ignored /30 still takes in the ends of the /31s that it overlaps" {
  expect ignoring_lo(["e0 10.0.0.0/31", "e0 10.0.0.1/31", "lo 10.0.0.2/30"])
    == ["[0, 1] third end on 10.0.0.0/30", "ignored [2]"]
  expect ignoring_lo(["e0 10.0.0.0/31 10.0.0.2/31", "e0 10.0.0.1/31 10.0.0.3/31", "lo 10.0.0.2/30"])
    == ["[0, 1] third end on 10.0.0.0/30", "ignored [2]"]
}

test "three ends on one /31 don't spoil its neighbor" {
  crowd: List<Text> = ["lo 10.0.0.2/31", "lo 10.0.0.3/31", "lo 10.0.0.3/31"]
  expect ignoring_lo(crowd + ["e0 10.0.0.0/31", "e0 10.0.0.1/31"])
    == ["3-4 on 1", "ignored [0, 1, 2]"]
}

// The rest of these tests draw a file, and compare its report with that of one with rows deleted.
data Row { device: Int, name: Text, host: Int, length: Int }

const port_names: [Str] = ["e0", "lo0", "lo1", "mgmt0", "mgmt1"]
const lengths: [Int] = [24, 30, 30, 31, 32, 99]

fn Row.place(self) -> Text { "r{@device} {@name} (Nevis)" }
fn Row.is_named(self) -> Bool { @name == "lo0" or @name.starts_with("mgmt") }

fn Row.covers(self, host: Int) -> Bool {
  (@length == 30 and @host / 4 == host / 4) or (@length == 31 and @host / 2 == host / 2)
}

fn draw_row(edit rng: random.Rng, host: Int, length: Int) -> Row {
  Row { device: rng.below(4), name: port_names[rng.below(port_names.size)], host, length }
}

// Some good pairs, and some stray addresses among them. No row is repeated.
fn draw(seed: u64) -> List<Row> {
  var rng = random.new(seed), rows = List<Row>()
  for block in 0..1 + rng.below(3) {
    (first, length) = if rng.below(2) == 0 { (block * 4, 31) } else { (block * 4 + 1, 30) }
    for host in first..first + 2 { rows.push(draw_row(edit rng, host, length)) }
  }

  for _ in 0..rng.below(5) {
    (host, length) = (rng.below(12), lengths[rng.below(lengths.size)])
    rows.push_unique(draw_row(edit rng, host, length))
  }

  rng.shuffle(edit rows)
  rows
}

// There are no records, so every link is undocumented, and is printed on one line.
fn print_report(rows: [Row], ignore: Patterns?) -> Report {
  var lines = rows.map(row => "Nevis,r{row.device},{row.name},10.0.0.{row.host}/{row.length}")
  lines.push("Nevis,last,e0,")  // A file with no interfaces left would be refused.
  Report.parse(report.text(Audit.of(parse_interfaces(lines), [], none, none, ignore)))
}

fn print_ignoring(rows: [Row]) -> Report { print_report(rows, Patterns.parse("lo0,mgmt*")) }

// Whether a printed link has an address on a small subnet that has more than two of the rows.
fn is_guess(link: Str, rows: [Row]) -> Bool {
  ends = rows.filter(row => link.contains(row.place()) and row.length is 30 | 31)
  rows.any(subnet => {
    ends.any(end => subnet.covers(end.host)) and rows.count(row => subnet.covers(row.host)) > 2
  })
}

fn expect_model(rows: [Row]) {
  linked = print_report(rows, none).undocumented.map(link => link[0]).join("")
  places = Set.of(rows.filter(row => row.is_named()).map(row => row.place())).keys()
  ignored = places.filter(place => not linked.contains(place))
  deleted = print_report(rows.filter(row => not ignored.has(row.place())), none)

  found = print_ignoring(rows)
  expect found.ignored == ignored
  expect found.undocumented == deleted.undocumented.filter(link => not is_guess(link[0], rows))
  expect found.faults.filter(fault => not fault[0].contains("counting ignored")) == deleted.faults
  expect found.undocumented.size + found.faults.size
    == deleted.undocumented.size + deleted.faults.size
}

test "ignoring is like deleting the rows, but never pairs two of three ends" (seed: u64) {
  expect_model(draw(seed))
}

test "each interface is printed once, and no link is lost" (seed: u64) {
  rows = draw(seed)
  found = print_ignoring(rows)
  ignored = try found.ignored
  listed = ((found.undocumented + found.faults).join([]) + ignored).join("\n")
  for row in rows { expect listed.count(row.place()) == 1 }
  for link in print_report(rows, none).undocumented {
    expect found.undocumented.any(kept => kept[0].starts_with(link[0].cut_text(" on ").0))
  }
}

test "the model holds of drawn files that gain a link, and of those that are denied one" {
  var gained = 0, denied = 0
  for seed in 0..1000 {
    rows = draw(u64(seed))
    expect_model(rows)
    found = print_ignoring(rows)
    gained += found.undocumented.size - print_report(rows, none).undocumented.size
    denied += found.faults.count(fault => fault[0].contains("counting ignored"))
  }

  expect gained > 0 and denied > 0
}
