// A route over land has to be written out, and is a route only within one island.
import server/scenarios { CommandResult, run_command }
import /src/testing/reports { Report }
import /src/testing/tool {
  expect_report, refusal, sound_report, with_tool, write_interfaces, write_list, write_records,
  write_sound_network,
}

with scenarios

test "a link within an island needs no segment if it says land" {
  with_tool(() => {
    write_interfaces(["Nevis,nev,e0,10.0.0.0/31", "Nevis,nev2,e0,10.0.0.1/31"])
    write_records(["patch,nev,e0,nev2,e0,land,"])
    result = run_command("in records")
    expect result.exit_code == 0 and result.stdout.contains("  patch over land\n")
  })
}

test "an unknown route within one island doesn't pass as land" {
  with_tool(() => {
    write_interfaces([
      "Antigua,anu-r1,xe-0,10.20.0.0/31",
      "St Kitts,skb-r1,xe-0,10.20.0.1/31",
      "Antigua,anu-r1,xe-1,10.20.0.5/30",
      "St Kitts,skb-r1,xe-1,10.20.0.6/30",
      "Antigua,anu-r1,ge-0,10.21.0.0/31",
      "Antigua,anu-r2,ge-0,10.21.0.1/31",
      "Antigua,anu-r1,ge-1,10.21.0.2/31",
      "Antigua,anu-r2,ge-1,10.21.0.3/31",
    ])
    write_records([
      "Main,anu-r1,xe-0,skb-r1,xe-0,North,",
      "Spare,anu-r1,xe-1,skb-r1,xe-1,South,Main",
      "Coast,anu-r1,ge-0,anu-r2,ge-0,Festoon,",
      "Coast 2,anu-r1,ge-1,anu-r2,ge-1,,Coast",
    ])
    expect_report("in records", 1, Report {
      hub: "Antigua",
      undocumented: [
        [
          "anu-r1 ge-1 (Antigua) - anu-r2 ge-1 (Antigua) on 10.21.0.2/31",
          "its record, Coast 2, has no segments, and doesn't say \"land\"",
        ],
      ],
      backups: ["Coast 2, for Coast: the route of Coast 2 is unknown"],
      documented: sound_report.documented
        + [["Coast over Festoon", "anu-r1 ge-0 (Antigua) - anu-r2 ge-0 (Antigua) on 10.21.0.0/31"]],
    })
  })
}

test "land is never a segment, and is a route only within one island" {
  with_tool(() => {
    write_interfaces([
      "Antigua,anu-r1,xe-0,10.20.0.0/31",
      "St Kitts,skb-r1,xe-0,10.20.0.1/31",
      "Antigua,anu-r1,xe-1,10.20.0.5/30",
      "St Kitts,skb-r1,xe-1,10.20.0.6/30",
      "Antigua,anu-r1,ge-0,10.21.0.0/31",
      "Antigua,anu-r2,ge-0,10.21.0.1/31",
      "Antigua,anu-r1,ge-1,10.21.0.2/31",
      "Antigua,anu-r2,ge-1,10.21.0.3/31",
      "Antigua,anu-r1,ge-2,10.21.0.4/31",
      "Antigua,anu-r2,ge-2,10.21.0.5/31",
      "Antigua,anu-r1,xe-2,10.20.2.0/31",
      "St Kitts,skb-r1,xe-2,10.20.2.1/31",
    ])
    write_records([
      "Main,anu-r1,xe-0,skb-r1,xe-0,land; North,",
      "Spare,anu-r1,xe-1,skb-r1,xe-1,South; Land,Main",
      "Coast,anu-r1,ge-0,anu-r2,ge-0,Festoon,",
      "Road,anu-r1,ge-1,anu-r2,ge-1,land,Coast",
      "Patch,anu-r1,ge-2,anu-r2,ge-2,LAND,Road; Main",
      "Bridge,anu-r1,xe-2,skb-r1,xe-2,land,",
    ])
    write_list(["North,Antigua,St Kitts", "South,Antigua,St Kitts", "Festoon,Antigua,Antigua"])
    expect_report("--segments list in records", 1, Report {
      hub: "Antigua",
      undocumented: [
        [
          "anu-r1 xe-2 (Antigua) - skb-r1 xe-2 (St Kitts) on 10.20.2.0/31",
          "its record, Bridge, has no segments",
        ],
      ],
      backups: ["Patch, for Main: it's on no documented way between Antigua and St Kitts"],
      isolations: [],
      unused: [],
      documented: sound_report.documented + [
        ["Coast over Festoon", "anu-r1 ge-0 (Antigua) - anu-r2 ge-0 (Antigua) on 10.21.0.0/31"],
        ["Road over land", "anu-r1 ge-1 (Antigua) - anu-r2 ge-1 (Antigua) on 10.21.0.2/31"],
        ["Patch over land", "anu-r1 ge-2 (Antigua) - anu-r2 ge-2 (Antigua) on 10.21.0.4/31"],
      ],
    })
  })
}

test "a list with only a header leaves a link over land documented" {
  with_tool(() => {
    write_interfaces(["Nevis,nev,e0,10.0.0.0/31", "Nevis,nev2,e0,10.0.0.1/31"])
    write_records(["patch,nev,e0,nev2,e0,land,"])
    write_list([])
    more = "\nBreaks that leave no cable to Nevis: none\n\nSegments with no documented link: none\n"
    expected = run_command("in records").stdout + more
    expect run_command("--segments list in records") == CommandResult { stdout: expected }
  })
}

test "a listed segment can't be named land" {
  with_tool(() => {
    write_sound_network()
    write_list([
      "North,Antigua,St Kitts",
      "South,Antigua,St Kitts",
      "Festoon,Antigua,Antigua",
      "Land,Antigua,Antigua",
    ])
    expect run_command("--segments list in records")
      == refusal("list: line 5: \"Land\" means a route over land, so no segment can have that name")
  })
}
