// These tests run the real main, and the real Go code, on a simulated machine.
import server/scenarios { run_command, write_file }
import ./testing/reports { Report }
import ./testing/tool {
  expect_finding, expect_report, refusal, sound_links, sound_records, sound_report, with_tool,
  write_interfaces, write_list, write_records, write_rerouted_network, write_sound_network,
}

with scenarios

const third_link: [Str] = ["Antigua,anu-r1,xe-2,fd00::/127", "St Kitts,skb-r1,xe-2,fd00::1/127"]

// The report has six sections for findings, and the other five have to be empty.
fn expect_only_finding(expected: Str) {
  expect_finding(expected)
  report = run_command("in records").stdout
  (_documented, findings) = report.cut_text("\n\n")
  expect findings?.count(": none\n") == 5
}

test "a network with nothing to mend exits with 0" {
  with_tool(() => {
    write_rerouted_network("S1;S2", "S3")
    expect_report("in records", 0, Report {
      hub: "Antigua",
      documented: [
        ["Main over S1, S2", "anu-r1 xe-0 (Antigua) - skb-r1 xe-0 (St Kitts) on 10.20.0.0/31"],
        ["Spare over S3", "anu-r1 xe-1 (Antigua) - skb-r1 xe-1 (St Kitts) on 10.20.0.4/30"],
      ],
    })
  })
}

test "a break is reported from the hub's side, with no backup declared" {
  with_tool(() => {
    write_interfaces(sound_links)
    write_records(["Main,anu-r1,xe-0,skb-r1,xe-0,S1;S2,", "Other,anu-r1,xe-1,skb-r1,xe-1,S2;S3,"])
    expect_finding("Breaks that cut islands off from Antigua: 1\n  S2\n    cuts off St Kitts\n")
    expect run_command("--hub 'st kitts' in records").stdout
      .ends_with("St Kitts: 1\n  S2\n    cuts off Antigua\n")
    expect run_command("--hub Cuba in records") == refusal("--hub: no interface is on Cuba")
  })
}

test "an undocumented link isn't trusted to survive a break" {
  with_tool(() => {
    write_interfaces(sound_links)
    write_records(["Main,anu-r1,xe-0,skb-r1,xe-0,S1,"])
    expect_finding("  S1\n    may cut off St Kitts, leaving only undocumented ways\n")
    write_records([])
    expect_finding("  St Kitts depends on undocumented links, so any break may cut it off\n")
  })
}

test "a backup that shares a segment isn't all well, even if no island is at risk" {
  with_tool(() => {
    write_interfaces(sound_links + third_link)
    write_records([
      "Main,anu-r1,xe-0,skb-r1,xe-0,S1,",
      "Other,anu-r1,xe-1,skb-r1,xe-1,S2,",
      "Spare,anu-r1,xe-2,skb-r1,xe-2,S2,Main",
    ])
    expect run_command("in records").exit_code == 0
    write_records([
      "Main,anu-r1,xe-0,skb-r1,xe-0,S1,",
      "Other,anu-r1,xe-1,skb-r1,xe-1,S2,",
      "Spare,anu-r1,xe-2,skb-r1,xe-2,S2,Main;Other",
    ])
    expect_only_finding("  Spare, for Other: both run over S2\n")
  })
}

test "an undocumented link isn't all well, even if no island needs it" {
  third = each("", "Third,anu-r1,xe-2,skb-r1,xe-2,,")
  with_tool(() => {
    write_interfaces(sound_links + third_link)
    write_records(["Main,anu-r1,xe-0,skb-r1,xe-0,S1,", "Spare,anu-r1,xe-1,skb-r1,xe-1,S2,", third])
    expect_only_finding("Undocumented links: 1\n")
  })
}

test "an island that's cut off already isn't all well, even if its records are right" {
  with_tool(() => {
    write_interfaces([
      "Nevis,nev,e0,10.0.0.0/31",
      "Nevis,nev2,e0,10.0.0.1/31",
      "Saba,sab,e0,10.0.0.2/31",
      "Saba,sab2,e0,10.0.0.3/31",
    ])
    write_records(["one,nev,e0,nev2,e0,land,", "two,sab,e0,sab2,e0,land,"])
    expect_only_finding("  Saba is cut off already\n")
  })
}

test "a fault isn't all well, even on the only island" {
  with_tool(() => {
    write_interfaces(["Nevis,nev,e0,10.0.0.0/31"])
    write_records([])
    expect_only_finding("Faults: 1\n")
  })
}

test "the help names each file's columns" {
  with_tool(() => {
    lines = run_command("--help").stdout.lines()
    expect lines.any(line => line.contains("INTERFACES") and line.contains("island,device"))
    expect lines.any(line => line.contains("RECORDS") and line.contains("segments,protects"))
    expect lines.any(line => line.contains("--segments FILE") and line.contains("a_end,b_end"))
    expect lines.any(line => line.contains("--ignore NAMES") and line.contains("lo0,mgmt*"))
  })
}

test "a route that the list doesn't bear out is unknown, and the report says why" {
  (route, reason) = each(
    ("S-2;S1 b", "names segments that aren't listed: S-2, S1 b"),
    ("Far", "doesn't lead from Antigua to St Kitts"),
    ("far;S2", "has stray segments: far"),
    ("", "has no segments"),
  )
  with_tool(() => {
    write_interfaces(sound_links)
    write_records([
      "Main,anu-r1,xe-0,skb-r1,xe-0,S1,",
      "Spare,skb-r1,xe-1,anu-r1,xe-1,{route},Main",
    ])
    write_list(["S1,Antigua,St Kitts", "S2,Antigua,St Kitts", "Far,Cuba,Aruba"])
    result = run_command("--segments list in records")
    expect result.exit_code == 1
    expect result.stdout.contains("    its record, Spare, {reason}\n")
    expect result.stdout.contains("  Spare, for Main: the route of Spare is unknown\n")
    expect result.stdout.contains(
      "  S1\n    may cut off St Kitts, leaving only undocumented ways\n"
    )
  })
}

test "the last two sections spell segments as the list does, and islands as today" {
  with_tool(() => {
    write_interfaces(sound_links + ["Cuba,cub,xe-0,", "Aruba,aru,xe-0,", "Bonaire,bon,xe-0,"])
    write_records(["Main,anu-r1,xe-0,skb-r1,xe-0,s1,", "Old,anu-r1,xe-7,skb-r1,xe-7,Tail,"])
    write_list([
      "Tail,ARUBA,cuba",
      "S1,st kitts,ANTIGUA",
      "Far,Bonaire,BU 2",
      "Stub,BU 1,Antigua",
      "S2,St Kitts,Aruba",
    ])
    expected = """
      Breaks that cut islands off from Antigua: 1
        s1
          may cut off St Kitts, leaving only undocumented ways

      Breaks that leave no cable to Antigua: 3
        Tail
          isolates Cuba
        S1
          isolates St Kitts, Cuba, Aruba
        S2
          isolates Cuba, Aruba

      Segments with no documented link: 4
        Tail
        Far
        Stub
        S2

      """
    expect run_command("--segments list in records").stdout.ends_with(expected)
  })
}

test "a backup over a misspelled segment doesn't pass" {
  with_tool(() => {
    write_interfaces([
      "Antigua,anu-r1,e0,10.0.0.0/31",
      "Nevis,nev-r1,e0,10.0.0.1/31",
      "Antigua,anu-r1,e1,10.0.0.2/31",
      "Nevis,nev-r1,e1,10.0.0.3/31",
    ])
    write_records(["Main,anu-r1,e0,nev-r1,e0,ECFS 1,", "Spare,nev-r1,e1,anu-r1,e1,ECFS-1,Main"])
    write_list(["ECFS 1,Antigua,Nevis"])
    expect_report("--segments list in records", 1, Report {
      hub: "Antigua",
      undocumented: [
        [
          "anu-r1 e1 (Antigua) - nev-r1 e1 (Nevis) on 10.0.0.2/31",
          "its record, Spare, names segments that aren't listed: ECFS-1",
        ],
      ],
      backups: ["Spare, for Main: the route of Spare is unknown"],
      breaks: [["ECFS 1", "may cut off Nevis, leaving only undocumented ways"]],
      isolations: [["ECFS 1", "isolates Nevis"]],
      unused: [],
      documented: [["Main over ECFS 1", "anu-r1 e0 (Antigua) - nev-r1 e0 (Nevis) on 10.0.0.0/31"]],
    })
  })
}

test "a backup whose record forgets the shared spur doesn't pass" {
  with_tool(() => {
    write_interfaces([
      "Antigua,anu-r1,e0,10.0.0.0/31",
      "Montserrat,mni-r1,e0,10.0.0.1/31",
      "Guadeloupe,ptp-r1,e1,10.0.0.2/31",
      "Montserrat,mni-r1,e1,10.0.0.3/31",
      "Antigua,anu-r1,e2,10.0.0.4/31",
      "Guadeloupe,ptp-r1,e2,10.0.0.5/31",
    ])
    write_records([
      "Main,anu-r1,e0,mni-r1,e0,East 1; Montserrat spur,",
      "Spare,mni-r1,e1,ptp-r1,e1,East 2,Main",
      "Trunk,anu-r1,e2,ptp-r1,e2,West,",
    ])
    write_list([
      "East 1,Antigua,BU 1",
      "East 2,BU 1,Guadeloupe",
      "Montserrat spur,BU 1,Montserrat",
      "West,Antigua,Guadeloupe",
    ])
    expect_report("--segments list in records", 1, Report {
      hub: "Antigua",
      undocumented: [
        [
          "ptp-r1 e1 (Guadeloupe) - mni-r1 e1 (Montserrat) on 10.0.0.2/31",
          "its record, Spare, doesn't lead from Guadeloupe to Montserrat",
        ],
      ],
      backups: ["Spare, for Main: the route of Spare is unknown"],
      breaks: [
        ["East 1", "may cut off Montserrat, leaving only undocumented ways"],
        ["Montserrat spur", "may cut off Montserrat, leaving only undocumented ways"],
        ["West", "may cut off Guadeloupe, leaving only undocumented ways"],
      ],
      isolations: [["Montserrat spur", "isolates Montserrat"]],
      unused: ["East 2"],
      documented: [
        [
          "Main over East 1, Montserrat spur",
          "anu-r1 e0 (Antigua) - mni-r1 e0 (Montserrat) on 10.0.0.0/31",
        ],
        ["Trunk over West", "anu-r1 e2 (Antigua) - ptp-r1 e2 (Guadeloupe) on 10.0.0.4/31"],
      ],
    })
  })
}

test "a branch, a festoon and a spare cable are nothing to mend, but an empty route is" {
  with_tool(() => {
    write_interfaces([
      "Antigua,anu-r1,e0,10.0.0.0/31",
      "Guadeloupe,ptp-r1,e0,10.0.0.1/31",
      "Antigua,anu-r1,e1,10.0.0.2/31",
      "Guadeloupe,ptp-r1,e1,10.0.0.3/31",
      "Antigua,anu-r1,e2,10.0.0.4/31",
      "Antigua,anu-r2,e2,10.0.0.5/31",
      "Guadeloupe,ptp-r1,e3,10.0.0.6/31",
      "Guadeloupe,ptp-r2,e3,10.0.0.7/31",
    ])
    others: [Str] = [
      "Main,anu-r1,e0,ptp-r1,e0,East 2; Montserrat spur; East 1,",
      "Spare,ptp-r1,e1,anu-r1,e1,West,Main",
      "Coast,ptp-r2,e3,ptp-r1,e3,Festoon,",
    ]
    list = """
      b_end,km,segment,a_end
      BU 1,40,EAST 1,antigua
      bu  1,70,East 2,Guadeloupe
      Montserrat,20,Montserrat spur,BU 1
      Antigua,150,Old Line,Guadeloupe
      b_end,km,segment,a_end
      Guadeloupe,130,West,Antigua
      Guadeloupe,150,OLD LINE,Antigua
      Guadeloupe,30,Festoon,Guadeloupe
      """
    write_file("list", list)
    patch = "anu-r1 e2 (Antigua) - anu-r2 e2 (Antigua) on 10.0.0.4/31"
    clean = Report {
      hub: "Antigua",
      isolations: [],
      unused: ["Old Line"],
      documented: [
        [
          "Main over East 2, Montserrat spur, East 1",
          "anu-r1 e0 (Antigua) - ptp-r1 e0 (Guadeloupe) on 10.0.0.0/31",
        ],
        ["Spare over West", "anu-r1 e1 (Antigua) - ptp-r1 e1 (Guadeloupe) on 10.0.0.2/31"],
        ["Patch over land", patch],
        ["Coast over Festoon", "ptp-r1 e3 (Guadeloupe) - ptp-r2 e3 (Guadeloupe) on 10.0.0.6/31"],
      ],
    }

    write_records(others + ["Patch,anu-r1,e2,anu-r2,e2,land,"])
    expect_report("--segments list in records", 0, clean)

    write_records(others + ["Patch,anu-r1,e2,anu-r2,e2,,"])
    expect_report("--segments list in records", 1, Report {
      ..clean,
      undocumented: [[patch, "its record, Patch, has no segments, and doesn't say \"land\""]],
      documented: clean.documented.filter(entry => not entry.has(patch)),
    })
  })
}

test "each link gets the first reason that applies, even within one island" {
  with_tool(() => {
    write_interfaces([
      "Antigua,anu-r1,e0,10.0.0.0/31",
      "Nevis,nev-r1,e0,10.0.0.1/31",
      "Antigua,anu-r1,e1,10.0.0.2/31",
      "Nevis,nev-r1,e1,10.0.0.3/31",
      "Antigua,anu-r1,e2,10.0.0.4/31",
      "Antigua,anu-r2,e2,10.0.0.5/31",
      "Nevis,nev-r1,e3,10.0.0.6/31",
      "Antigua,anu-r1,e3,10.0.0.7/31",
      "Nevis,nev-r1,e4,10.0.0.8/31",
      "Antigua,anu-r1,e4,10.0.0.9/31",
    ])
    write_records([
      "Main,anu-r1,e0,nev-r1,e0,North,",
      "Spare,nev-r1,e1,anu-r1,e1,South; West; Reef,Main",
      "Patch,anu-r1,e2,anu-r2,e2,South,",
      "Third,anu-r1,e3,nev-r1,e3,Zed; South; Alpha,",
      "Fourth,nev-r1,e4,anu-r1,e4,South,",
    ])
    write_list([
      "Reef,Dominica,Martinique",
      "North,Antigua,Nevis",
      "West,Nevis,Antigua",
      "South,Guadeloupe,Dominica",
    ])
    expect_report("--segments list in records", 1, Report {
      hub: "Antigua",
      undocumented: [
        [
          "anu-r1 e1 (Antigua) - nev-r1 e1 (Nevis) on 10.0.0.2/31",
          "its record, Spare, has stray segments: South, Reef",
        ],
        [
          "anu-r1 e2 (Antigua) - anu-r2 e2 (Antigua) on 10.0.0.4/31",
          "its record, Patch, has stray segments: South",
        ],
        [
          "nev-r1 e3 (Nevis) - anu-r1 e3 (Antigua) on 10.0.0.6/31",
          "its record, Third, names segments that aren't listed: Zed, Alpha",
        ],
        [
          "nev-r1 e4 (Nevis) - anu-r1 e4 (Antigua) on 10.0.0.8/31",
          "its record, Fourth, doesn't lead from Nevis to Antigua",
        ],
      ],
      backups: ["Spare, for Main: the route of Spare is unknown"],
      breaks: [["North", "may cut off Nevis, leaving only undocumented ways"]],
      isolations: [],
      unused: ["Reef", "West", "South"],
      documented: [["Main over North", "anu-r1 e0 (Antigua) - nev-r1 e0 (Nevis) on 10.0.0.0/31"]],
    })
  })
}

test "a doubted link is on no way, but its unlisted segment is still shared" {
  with_tool(() => {
    write_interfaces([
      "Antigua,anu-r1,e0,10.0.0.0/31",
      "Nevis,nev-r1,e0,10.0.0.1/31",
      "Antigua,anu-r1,e1,10.0.0.2/31",
      "Saba,sab-r1,e1,10.0.0.3/31",
      "Saba,sab-r1,e2,10.0.0.4/31",
      "Nevis,nev-r1,e2,10.0.0.5/31",
      "Saba,sab-r1,e3,10.0.0.6/31",
      "Nevis,nev-r1,e3,10.0.0.7/31",
    ])
    write_records([
      "Main,anu-r1,e0,nev-r1,e0,North,",
      "Hop,sab-r1,e1,anu-r1,e1,Bank,Main",
      "Onward,sab-r1,e2,nev-r1,e2,Chanel,",
      "Twin,nev-r1,e3,sab-r1,e3,Chanel,Onward",
      "Gone,anu-r1,e8,nev-r1,e8,Lost,",
    ])
    write_list(["North,Antigua,Nevis", "Bank,Antigua,Saba", "Channel,Saba,Nevis"])
    expect_report("--segments list in records", 1, Report {
      hub: "Antigua",
      undocumented: [
        [
          "sab-r1 e2 (Saba) - nev-r1 e2 (Nevis) on 10.0.0.4/31",
          "its record, Onward, names segments that aren't listed: Chanel",
        ],
        [
          "sab-r1 e3 (Saba) - nev-r1 e3 (Nevis) on 10.0.0.6/31",
          "its record, Twin, names segments that aren't listed: Chanel",
        ],
      ],
      stale: [["Gone", "anu-r1 e8 isn't on the equipment", "nev-r1 e8 isn't on the equipment"]],
      backups: [
        "Hop, for Main: it's on no documented way between Antigua and Nevis",
        "Twin, for Onward: both run over Chanel",
      ],
      breaks: [
        ["North", "may cut off Nevis, leaving only undocumented ways"],
        ["Bank", "may cut off Saba, leaving only undocumented ways"],
      ],
      isolations: [],
      unused: ["Channel"],
      documented: [
        ["Main over North", "anu-r1 e0 (Antigua) - nev-r1 e0 (Nevis) on 10.0.0.0/31"],
        ["Hop over Bank", "anu-r1 e1 (Antigua) - sab-r1 e1 (Saba) on 10.0.0.2/31"],
      ],
    })
  })
}

test "isolation is from the chosen hub, and names no junction or unlisted island" {
  with_tool(() => {
    write_interfaces([
      "Antigua,anu-r1,xe-0,10.20.0.0/31",
      "St Kitts,skb-r1,xe-0,10.20.0.1/31",
      "St Kitts,skb-r1,xe-1,10.20.0.2/31",
      "Guadeloupe,ptp-r1,xe-0,10.20.0.3/31",
      "Antigua,anu-r1,xe-1,10.20.0.5/30",
      "Antigua,anu-r1,xe-1,2001:db8:20::4/127",
      "Guadeloupe,ptp-r1,xe-1,10.20.0.6/30",
      "Guadeloupe,ptp-r1,xe-1,2001:db8:20::5/127",
      "Antigua,anu-r1,xe-2,10.20.0.8/31",
      "Montserrat,mni-r1,xe-0,10.20.0.9/31",
      "Guadeloupe,ptp-r1,xe-2,10.20.0.10/31",
      "Montserrat,mni-r1,xe-1,10.20.0.11/31",
      "St Kitts,skb-r1,xe-2,10.20.0.12/31",
      "Nevis,nev-r1,xe-0,10.20.0.13/31",
      "Antigua,anu-r1,xe-3,10.20.0.14/31",
      "Nevis,nev-r1,xe-1,10.20.0.15/31",
      "Guadeloupe,ptp-r1,xe-3,10.20.0.17/30",
      "Dominica,dom-r1,xe-0,10.20.0.18/29",
      "St Kitts,skb-r1,xe-3,10.20.0.21/30",
      "Antigua,anu-r1,xe-4,10.20.0.25/30",
      "Dominica,dom-r1,xe-1,10.20.0.26/30",
      "Nevis,nev-r1,xe-2,10.20.0.26/30",
    ])
    write_records([
      "ANU-SKB,anu-r1,xe-0,skb-r1,xe-0,North,",
      "SKB-PTP,skb-r1,xe-1,ptp-r1,xe-0,West,",
      "ANU-PTP,anu-r1,xe-1,ptp-r1,xe-1,East 1; East 2,",
      "ANU-MNI,anu-r1,xe-2,mni-r1,xe-0,East 1; Montserrat spur,",
      "PTP-MNI,ptp-r1,xe-2,mni-r1,xe-1,East 2; Montserrat spur,ANU-MNI",
      "SKB-NEV,skb-r1,xe-2,nev-r1,xe-0,Narrows,",
      "PTP-DOM,ptp-r1,xe-3,dom-r1,xe-0,South,",
    ])
    write_list([
      "NARROWS,St Kitts,Nevis",
      "North,Antigua,St Kitts",
      "West,St Kitts,Guadeloupe",
      "East 1,Antigua,BU 1",
      "East 2,BU 1,Guadeloupe",
      "Montserrat spur,BU 1,Montserrat",
      "Stub,BU 1,BU 2",
    ])
    expect_report("--hub Montserrat --segments list in records", 1, Report {
      hub: "Montserrat",
      undocumented: [["anu-r1 xe-3 (Antigua) - nev-r1 xe-1 (Nevis) on 10.20.0.14/31"]],
      faults: [
        [
          "mismatched masks on 10.20.0.16/30",
          "ptp-r1 xe-3 (Guadeloupe) 10.20.0.17/30",
          "dom-r1 xe-0 (Dominica) 10.20.0.18/29",
        ],
        ["orphaned end on 10.20.0.20/30", "skb-r1 xe-3 (St Kitts) 10.20.0.21/30"],
        [
          "more than two ends on 10.20.0.24/30",
          "anu-r1 xe-4 (Antigua) 10.20.0.25/30",
          "dom-r1 xe-1 (Dominica) 10.20.0.26/30",
          "nev-r1 xe-2 (Nevis) 10.20.0.26/30",
        ],
      ],
      stale: [["PTP-DOM", "ptp-r1 xe-3 is in a fault", "dom-r1 xe-0 is in a fault"]],
      backups: ["PTP-MNI, for ANU-MNI: both run over Montserrat spur"],
      stranded: ["Dominica is cut off already"],
      breaks: [
        ["Montserrat spur", "cuts off Antigua, St Kitts, Guadeloupe, Nevis"],
        ["Narrows", "may cut off Nevis, leaving only undocumented ways"],
      ],
      isolations: [
        ["NARROWS", "isolates Nevis"],
        ["Montserrat spur", "isolates Antigua, St Kitts, Guadeloupe, Nevis"],
      ],
      unused: ["Stub"],
      documented: [
        ["ANU-SKB over North", "anu-r1 xe-0 (Antigua) - skb-r1 xe-0 (St Kitts) on 10.20.0.0/31"],
        ["SKB-PTP over West", "skb-r1 xe-1 (St Kitts) - ptp-r1 xe-0 (Guadeloupe) on 10.20.0.2/31"],
        [
          "ANU-PTP over East 1, East 2",
          "anu-r1 xe-1 (Antigua) - ptp-r1 xe-1 (Guadeloupe) on 10.20.0.4/30, 2001:db8:20::4/127",
        ],
        [
          "ANU-MNI over East 1, Montserrat spur",
          "anu-r1 xe-2 (Antigua) - mni-r1 xe-0 (Montserrat) on 10.20.0.8/31",
        ],
        [
          "PTP-MNI over East 2, Montserrat spur",
          "ptp-r1 xe-2 (Guadeloupe) - mni-r1 xe-1 (Montserrat) on 10.20.0.10/31",
        ],
        ["SKB-NEV over Narrows", "skb-r1 xe-2 (St Kitts) - nev-r1 xe-0 (Nevis) on 10.20.0.12/31"],
      ],
    })
  })
}

test "--ignore refuses an empty name and a lone star" {
  with_tool(() => {
    write_sound_network()
    expect run_command("--ignore lo0,,mgmt0 in records") == refusal("--ignore: a name is empty")
    expect run_command("--ignore '' in records") == refusal("--ignore: a name is empty")
    expect run_command("--ignore 'lo0,*' in records")
      == refusal("--ignore: a lone * would match every interface")
  })
}

test "a third end spoils a pair even if it's ignored" {
  with_tool(() => {
    write_interfaces(sound_links + ["St Kitts,skb-r2,mgmt0,10.20.0.6/30"])
    write_records(sound_records)
    expected = """
      Faults: 1
        more than two ends on 10.20.0.4/30, counting ignored interfaces
          anu-r1 xe-1 (Antigua) 10.20.0.5/30
          skb-r1 xe-1 (St Kitts) 10.20.0.6/30

      Stale records: 1
      """
    result = run_command("--ignore mgmt0 in records")
    expect result.exit_code == 1 and result.stdout.contains(expected)
    expect result.stdout.ends_with("Ignored interfaces: 1\n  skb-r2 mgmt0 (St Kitts)\n")
  })
}

test "an island whose interfaces are all ignored can be the hub" {
  with_tool(() => {
    write_interfaces(sound_links + ["Statia,eux,lo0,10.9.0.1/32"])
    write_records([])
    chosen = run_command("--ignore lo0 --hub Statia in records")
    expect chosen.exit_code == 1 and chosen.stdout.contains("no documented way to Statia: 2")

    write_interfaces(["Statia,eux,lo0,10.9.0.1/32"])
    alone = run_command("--ignore lo0 in records")
    expect alone.exit_code == 0 and alone.stdout.contains("no documented way to Statia: none")
  })
}

test "a sound network exits with 0 once its loopbacks and LAN ports are ignored" {
  with_tool(() => {
    write_interfaces(
      [
        "Antigua,anu-r1,lo0,10.255.0.1/32",
        "Antigua,anu-r1,lo0,2001:db8:ff::1/128",
        "Antigua,anu-r1,mgmt0,192.168.1.1/24",
      ]
        + sound_links
        + [
          "St Kitts,skb-r1,Lo0,10.255.0.2/32",
          "St Kitts,skb-r1,MGMT,dhcp",
          "St Kitts,skb-r1,mgmt1,",
        ]
    )
    write_records(sound_records)
    expect_report("--ignore 'lo0,mgmt*' in records", 0, Report {
      ..sound_report,
      ignored: [
        "anu-r1 lo0 (Antigua)",
        "anu-r1 mgmt0 (Antigua)",
        "skb-r1 Lo0 (St Kitts)",
        "skb-r1 MGMT (St Kitts)",
        "skb-r1 mgmt1 (St Kitts)",
      ],
    })
  })
}

test "a fault whose name doesn't match is still reported" {
  with_tool(() => {
    write_interfaces(
      sound_links + [
        "Antigua,anu-r1,lo0,10.255.0.1/32",
        "Antigua,anu-r1,lo0.1,10.255.1.1/32",
        "Antigua,anu-r1,vlan10,192.168.10.1/24",
        "St Kitts,skb-r1,xe-2,10.20.0.9/30",
      ]
    )
    write_records(sound_records)
    expect_report("--ignore 'v*10, LO0' in records", 1, Report {
      ..sound_report,
      faults: [
        ["not on a point-to-point subnet", "anu-r1 lo0.1 (Antigua) 10.255.1.1/32"],
        ["not on a point-to-point subnet", "anu-r1 vlan10 (Antigua) 192.168.10.1/24"],
        ["orphaned end on 10.20.0.8/30", "skb-r1 xe-2 (St Kitts) 10.20.0.9/30"],
      ],
      ignored: ["anu-r1 lo0 (Antigua)"],
    })
  })
}

test "a link stays in the report, though its interfaces match" {
  with_tool(() => {
    write_interfaces(
      sound_links + [
        "Antigua,anu-r1,mgmt0,10.30.0.0/31",
        "Antigua,anu-r2,mgmt0,10.30.0.1/31",
        "St Kitts,skb-r1,mgmt0,10.30.0.5/30",
      ]
    )
    write_records(sound_records)
    expect_report("--ignore 'mgmt*,xe-0' in records", 1, Report {
      ..sound_report,
      undocumented: [["anu-r1 mgmt0 (Antigua) - anu-r2 mgmt0 (Antigua) on 10.30.0.0/31"]],
      ignored: ["skb-r1 mgmt0 (St Kitts)"],
    })
  })
}

test "an ignored end leaves an orphan, and its record is stale" {
  with_tool(() => {
    write_interfaces(
      sound_links + [
        "Antigua,anu-r1,mgmt0,10.30.0.1/24",
        "Antigua,anu-r2,ge-0,10.30.0.2/30",
      ]
    )
    write_records(sound_records + ["Office,anu-r1,mgmt0,anu-r2,ge-0,,"])
    expect_report("--ignore mgmt0 in records", 1, Report {
      ..sound_report,
      faults: [["orphaned end on 10.30.0.0/30", "anu-r2 ge-0 (Antigua) 10.30.0.2/30"]],
      stale: [["Office", "anu-r1 mgmt0 is ignored", "anu-r2 ge-0 is in a fault"]],
      ignored: ["anu-r1 mgmt0 (Antigua)"],
    })
  })
}

test "ignored rows still give the islands, their order and the spellings" {
  with_tool(() => {
    write_interfaces(
      ["Nevis,nev-r1,lo0,10.255.0.3/32", "ST KITTS,SKB-R1,lo0,10.255.0.2/32"] + sound_links
    )
    write_records(sound_records)
    write_list(["North,Antigua,St Kitts", "South,Antigua,St Kitts", "Narrows,St Kitts,Nevis"])
    expect_report("--ignore lo0 --segments list in records", 1, Report {
      hub: "ST KITTS",
      stranded: ["Nevis is cut off already"],
      isolations: [["Narrows", "isolates Nevis"]],
      unused: ["Narrows"],
      ignored: ["nev-r1 lo0 (Nevis)", "SKB-R1 lo0 (ST KITTS)"],
      documented: [
        ["Main over North", "anu-r1 xe-0 (Antigua) - SKB-R1 xe-0 (ST KITTS) on 10.20.0.0/31"],
        ["Spare over South", "anu-r1 xe-1 (Antigua) - SKB-R1 xe-1 (ST KITTS) on 10.20.0.4/30"],
      ],
    })
  })
}

test "a name that matches nothing leaves the last section empty" {
  with_tool(() => {
    write_sound_network()
    expect_report("--ignore lo0 in records", 0, Report { ..sound_report, ignored: [] })
  })
}

test "every --ignore counts, and notes may have quotes and line breaks" {
  with_tool(() => {
    rows: [Str] = [
      "island,device,interface,address,notes",
      "Antigua,anu-r1,xe-0,10.20.0.0/31,\"Rack 4, shelf 2\nchecked, relabeled, sealed, signed\"",
      `St Kitts,skb-r1,xe-0,10.20.0.1/31,""""`,
      `Antigua,anu-r1,xe-1,10.20.0.5/30,""""`,
      "St Kitts,skb-r1,xe-1,10.20.0.6/30,",
      "Antigua,anu-r1,lo0,10.255.0.1/32,",
      "Antigua,anu-r1,mgmt0,192.168.1.1/24,",
      "St Kitts,skb-r1,vlan10,192.168.10.1/24,",
    ]
    write_file("in", rows.join("\n"))
    write_records(sound_records)
    expect_report("--ignore lo0 --ignore 'mgmt*,vlan10' in records", 0, Report {
      ..sound_report,
      ignored: ["anu-r1 lo0 (Antigua)", "anu-r1 mgmt0 (Antigua)", "skb-r1 vlan10 (St Kitts)"],
    })
  })
}

test "two --ignore options are as one with their names joined" {
  choices: [Str] = ["lo0", "mgmt*,vlan10", "", "*"]
  (first, second) = (choices[each(0..4)], choices[each(0..4)])
  with_tool(() => {
    write_interfaces(sound_links + ["Antigua,anu-r1,lo0,", "Antigua,anu-r1,mgmt0,"])
    write_records(sound_records)
    expect run_command("--ignore '{first}' in records --ignore='{second}'")
      == run_command("--ignore '{first},{second}' in records")
  })
}

test "a second --hub or --segments is refused, even with the same value" {
  (option, first, second) = each(
    ("--hub", "Antigua", "Antigua"),
    ("--hub", "Antigua", "'St Kitts'"),
    ("--segments", "list", "list"),
    ("--segments", "missing", "list"),
  )
  with_tool(() => {
    write_sound_network()
    write_list(["North,Antigua,St Kitts", "South,Antigua,St Kitts", "Festoon,Antigua,Antigua"])
    result = run_command("{option} {first} {option} {second} in records")
    expect result.exit_code == 2 and result.stdout == ""
    expect result.stderr.contains("{option} was given twice")
  })
}
