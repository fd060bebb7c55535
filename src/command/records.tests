// Which links the records document, with no list of segments, and which records are stale.
import server/scenarios { run_command }
import /src/testing/reports { Report }
import /src/testing/tool {
  expect_finding, expect_report, refusal, sound_links, with_tool, write_interfaces, write_records,
  write_rerouted_network,
}

with scenarios

test "a link is undocumented if it has no record, or no segments" {
  with_tool(() => {
    write_interfaces(sound_links)
    write_records(["Spare,anu-r1,xe-1,skb-r1,xe-1,,"])
    expected = """
      Undocumented links: 2
        anu-r1 xe-0 (Antigua) - skb-r1 xe-0 (St Kitts) on 10.20.0.0/31
        anu-r1 xe-1 (Antigua) - skb-r1 xe-1 (St Kitts) on 10.20.0.4/30
          its record, Spare, has no segments

      """
    expect_finding(expected)
  })
}

test "a route that only looks empty is unknown too" {
  with_tool(() => {
    write_rerouted_network("S1", "\u{200b}")
    expect_finding("  Spare, for Main: the route of Spare is unknown\n")
    expect_finding("  S1\n    may cut off St Kitts, leaving only undocumented ways\n")
  })
}

test "a word that stands in for a route isn't taken for a segment" {
  word = each("TBD", "unknown", "?")
  route = each("{word}", "South; {word}")
  with_tool(() => {
    write_rerouted_network("North", route)
    advice = "If a route isn't fully known, leave its cell empty"
    expect run_command("in records")
      == refusal("records: line 3: \"{word}\" isn't a segment. {advice}")
  })
}

test "a stale record says what became of its ends" {
  with_tool(() => {
    write_interfaces(sound_links)
    write_records([
      "Main,anu-r1,xe-0,skb-r1,xe-0,S1,",
      "Spare,anu-r1,xe-1,skb-r1,xe-1,S2,",
      "Old,anu-r1,xe-0,skb-r1,xe-7,S1,",
    ])
    expected = """
      Stale records: 1
        Old
          anu-r1 xe-0 is linked to skb-r1 xe-0
          skb-r1 xe-7 isn't on the equipment

      """
    expect_finding(expected)
  })
}

test "records whose ends are crossed document no link, but can still share a segment" {
  with_tool(() => {
    write_interfaces(sound_links)
    write_records([
      "Main,anu-r1,xe-0,skb-r1,xe-1,North,",
      "Spare,anu-r1,xe-1,skb-r1,xe-0,South; north,Main",
    ])
    expect_report("in records", 1, Report {
      hub: "Antigua",
      undocumented: [
        ["anu-r1 xe-0 (Antigua) - skb-r1 xe-0 (St Kitts) on 10.20.0.0/31"],
        ["anu-r1 xe-1 (Antigua) - skb-r1 xe-1 (St Kitts) on 10.20.0.4/30"],
      ],
      stale: [
        ["Main", "anu-r1 xe-0 is linked to skb-r1 xe-0", "skb-r1 xe-1 is linked to anu-r1 xe-1"],
        ["Spare", "anu-r1 xe-1 is linked to skb-r1 xe-1", "skb-r1 xe-0 is linked to anu-r1 xe-0"],
      ],
      backups: ["Spare, for Main: both run over North"],
      stranded: ["St Kitts depends on undocumented links, so any break may cut it off"],
    })
  })
}

test "a record doesn't connect an island that the equipment doesn't" {
  with_tool(() => {
    write_interfaces(["Nevis,nev,e0,10.0.0.1/30", "Saba,sab,e0,10.0.0.5/30"])
    write_records(["main,nev,e0,sab,e0,S1,"])
    expect_finding("Islands with no documented way to Nevis: 1\n  Saba is cut off already\n")
  })
}
