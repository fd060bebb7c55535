import ./pairing
import ./testing/inputs { parse_interfaces, parse_records }

fn compare_with(rows: [Text]) -> Comparison {
  equipment = parse_interfaces([
    "Nevis,nev,e0,10.0.0.0/31",
    "Saba,sab,e0,10.0.0.1/31",
    "Saba,sab,e1,10.0.0.2/31",
    "Saba,sab2,e0,10.0.0.3/31",
    "Nevis,nev,e1,10.0.0.4/31",
  ])
  compare(equipment, pairing.pair(equipment.interfaces), parse_records(rows), none)
}

test "a record matches its link from either end, in any case" {
  ends = each("nev,e0,sab,e0", "SAB,E0,Nev,e0")
  found = compare_with(["main,{ends},S1;S2,"])
  expect found.standings == [:live(0)]
  expect found.links[0].status == :documented("main", :over(["S1", "S2"]))
  expect found.links[1].status == :unrecorded
}

test "a record of land documents only a link within an island" {
  found = compare_with(["sea,nev,e0,sab,e0,land,", "patch,sab,e1,sab2,e0,land,"])
  expect found.links.map(link => link.status)
    == [:unrouted("sea", :no_segments), :documented("patch", :land)]
}

test "a record that names nothing documents no link" {
  found = compare_with(["sea,nev,e0,sab,e0,,", "patch,sab,e1,sab2,e0,,"])
  expect found.links.map(link => link.status)
    == [:unrouted("sea", :no_segments), :unrouted("patch", :land_not_said)]
}

test "a stale record says what became of its ends, and gives no link its route" {
  found =
    compare_with(["moved,nev,e0,sab,e1,S1,", "gone,nev,e1,sab,e9,S1,", "loop,nev,e0,nev,e0,S1,"])
  expect found.standings == [
    :stale(:linked_to(1), :linked_to(3)),
    :stale(:in_fault, :missing),
    :stale(:linked_to(1), :linked_to(1)),
  ]
  expect found.links.all(link => link.status == :unrecorded)
}
