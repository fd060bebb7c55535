import ./pairing { Link }
import ./testing/inputs { parse_records }

// A link within one island needs no way, so only the records and their standings count.
fn judge_on_land(rows: [Text], standings: [Standing]) -> List<Backup> {
  interfaces = ["a", "b"].map(device => Interface { island: "Nevis", device, name: "e0" })
  link = Link { a: 0, b: 1, subnets: [] }
  links = [RoutedLink { link, record_name: "main", route: :over([]) }]
  judge_all(parse_records(rows), standings, interfaces, links)
}

fn verdict(spare: Str, main: Str, standings: [Standing]) -> Verdict {
  rows: List<Text> = ["spare,a,e1,b,e1,{spare},main", "main,a,e0,b,e0,{main},"]
  [backup] = judge_on_land(rows, standings) else panic("there's one backup")
  expect backup.name == "spare" and backup.protects == "main"
  backup.verdict
}

const live: Standing = :live(0, :over([]))
const gone: Standing = :stale(:missing, :in_fault)

test "links on different segments are separate" {
  expect verdict("S1;S2", "S3;S12", [live, live]) == :separate
}

test "a shared segment is found anywhere in the routes, however it's spelled" {
  standings = [each(live, gone), each(live, gone)]
  expect verdict("S1;S2;S3", "s3;S4; s2", standings) == :shared(["S2", "S3"])
}

test "a backup isn't trusted unless both links are there and have routes" {
  expect verdict("S1", "S2", [gone, live]) == :stale("spare")
  expect verdict("S1", "S2", [live, gone]) == :stale("main")
  expect verdict("", "S2", [:live(0, :unknown), live]) == :no_route("spare")
  expect verdict("S1", "", [live, :live(0, :unknown)]) == :no_route("main")
}

test "every backup is judged against every link that it protects" {
  rows: List<Text> = [
    "north,a,e0,b,e0,S1,spare",
    "spare,a,e1,b,e1,S2;S3,north;south;old",
    "south,a,e2,b,e2,S3,",
    "old,a,e3,b,e3,S4,",
  ]
  expect judge_on_land(rows, [live, live, live, gone]) == [
    Backup { name: "north", protects: "spare", verdict: :separate },
    Backup { name: "spare", protects: "north", verdict: :separate },
    Backup { name: "spare", protects: "south", verdict: :shared(["S3"]) },
    Backup { name: "spare", protects: "old", verdict: :stale("old") },
  ]
}
