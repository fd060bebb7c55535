// How --segments checks the routes in the records.
import server/scenarios { run_command, write_file }
import /src/testing/reports { Report }
import /src/testing/tool {
  expect_report, sound_links, with_tool, write_interfaces, write_list, write_records,
}

with scenarios

test "a route that the list doesn't bear out is unknown, and the report says why" {
  (route, reason) = each(
    ("S-2;S1 b", "names segments that aren't listed: S-2, S1 b"),
    ("Far", "doesn't lead from Antigua to St Kitts"),
    ("far;S2", "has stray segments: far"),
    ("", "has no segments"),
  )
  with_tool(() => {
    write_interfaces(sound_links)
    write_records([
      "Main,anu-r1,xe-0,skb-r1,xe-0,S1,",
      "Spare,skb-r1,xe-1,anu-r1,xe-1,{route},Main",
    ])
    write_list(["S1,Antigua,St Kitts", "S2,Antigua,St Kitts", "Far,Cuba,Aruba"])
    result = run_command("--segments list in records")
    expect result.exit_code == 1
    expect result.stdout.contains("    its record, Spare, {reason}\n")
    expect result.stdout.contains("  Spare, for Main: the route of Spare is unknown\n")
    expect result.stdout.contains(
      "  S1\n    may cut off St Kitts, leaving only undocumented ways\n"
    )
  })
}

test "each link gets the first reason that applies, even within one island" {
  with_tool(() => {
    write_interfaces([
      "Antigua,anu-r1,e0,10.0.0.0/31",
      "Nevis,nev-r1,e0,10.0.0.1/31",
      "Antigua,anu-r1,e1,10.0.0.2/31",
      "Nevis,nev-r1,e1,10.0.0.3/31",
      "Antigua,anu-r1,e2,10.0.0.4/31",
      "Antigua,anu-r2,e2,10.0.0.5/31",
      "Nevis,nev-r1,e3,10.0.0.6/31",
      "Antigua,anu-r1,e3,10.0.0.7/31",
      "Nevis,nev-r1,e4,10.0.0.8/31",
      "Antigua,anu-r1,e4,10.0.0.9/31",
    ])
    write_records([
      "Main,anu-r1,e0,nev-r1,e0,North,",
      "Spare,nev-r1,e1,anu-r1,e1,South; West; Reef,Main",
      "Patch,anu-r1,e2,anu-r2,e2,South,",
      "Third,anu-r1,e3,nev-r1,e3,Zed; South; Alpha,",
      "Fourth,nev-r1,e4,anu-r1,e4,South,",
    ])
    write_list([
      "Reef,Dominica,Martinique",
      "North,Antigua,Nevis",
      "West,Nevis,Antigua",
      "South,Guadeloupe,Dominica",
    ])
    expect_report("--segments list in records", 1, Report {
      hub: "Antigua",
      undocumented: [
        [
          "anu-r1 e1 (Antigua) - nev-r1 e1 (Nevis) on 10.0.0.2/31",
          "its record, Spare, has stray segments: South, Reef",
        ],
        [
          "anu-r1 e2 (Antigua) - anu-r2 e2 (Antigua) on 10.0.0.4/31",
          "its record, Patch, has stray segments: South",
        ],
        [
          "nev-r1 e3 (Nevis) - anu-r1 e3 (Antigua) on 10.0.0.6/31",
          "its record, Third, names segments that aren't listed: Zed, Alpha",
        ],
        [
          "nev-r1 e4 (Nevis) - anu-r1 e4 (Antigua) on 10.0.0.8/31",
          "its record, Fourth, doesn't lead from Nevis to Antigua",
        ],
      ],
      backups: ["Spare, for Main: the route of Spare is unknown"],
      breaks: [["North", "may cut off Nevis, leaving only undocumented ways"]],
      isolations: [],
      unused: ["Reef", "West", "South"],
      documented: [["Main over North", "anu-r1 e0 (Antigua) - nev-r1 e0 (Nevis) on 10.0.0.0/31"]],
    })
  })
}

test "a branch, a festoon and a spare cable are nothing to mend, but an empty route is" {
  with_tool(() => {
    write_interfaces([
      "Antigua,anu-r1,e0,10.0.0.0/31",
      "Guadeloupe,ptp-r1,e0,10.0.0.1/31",
      "Antigua,anu-r1,e1,10.0.0.2/31",
      "Guadeloupe,ptp-r1,e1,10.0.0.3/31",
      "Antigua,anu-r1,e2,10.0.0.4/31",
      "Antigua,anu-r2,e2,10.0.0.5/31",
      "Guadeloupe,ptp-r1,e3,10.0.0.6/31",
      "Guadeloupe,ptp-r2,e3,10.0.0.7/31",
    ])
    others: List<Text> = [
      "Main,anu-r1,e0,ptp-r1,e0,East 2; Montserrat spur; East 1,",
      "Spare,ptp-r1,e1,anu-r1,e1,West,Main",
      "Coast,ptp-r2,e3,ptp-r1,e3,Festoon,",
    ]
    list = """
      b_end,km,segment,a_end
      BU 1,40,EAST 1,antigua
      bu  1,70,East 2,Guadeloupe
      Montserrat,20,Montserrat spur,BU 1
      Antigua,150,Old Line,Guadeloupe
      b_end,km,segment,a_end
      Guadeloupe,130,West,Antigua
      Guadeloupe,150,OLD LINE,Antigua
      Guadeloupe,30,Festoon,Guadeloupe
      """
    write_file("list", list)
    patch = "anu-r1 e2 (Antigua) - anu-r2 e2 (Antigua) on 10.0.0.4/31"
    clean = Report {
      hub: "Antigua",
      isolations: [],
      unused: ["Old Line"],
      documented: [
        [
          "Main over East 2, Montserrat spur, East 1",
          "anu-r1 e0 (Antigua) - ptp-r1 e0 (Guadeloupe) on 10.0.0.0/31",
        ],
        ["Spare over West", "anu-r1 e1 (Antigua) - ptp-r1 e1 (Guadeloupe) on 10.0.0.2/31"],
        ["Patch over land", patch],
        ["Coast over Festoon", "ptp-r1 e3 (Guadeloupe) - ptp-r2 e3 (Guadeloupe) on 10.0.0.6/31"],
      ],
    }

    write_records(others + ["Patch,anu-r1,e2,anu-r2,e2,land,"])
    expect_report("--segments list in records", 0, clean)

    write_records(others + ["Patch,anu-r1,e2,anu-r2,e2,,"])
    expect_report("--segments list in records", 1, Report {
      ..clean,
      undocumented: [[patch, "its record, Patch, has no segments, and doesn't say \"land\""]],
      documented: clean.documented.filter(entry => not entry.has(patch)),
    })
  })
}

test "a backup over a misspelled segment doesn't pass" {
  with_tool(() => {
    write_interfaces([
      "Antigua,anu-r1,e0,10.0.0.0/31",
      "Nevis,nev-r1,e0,10.0.0.1/31",
      "Antigua,anu-r1,e1,10.0.0.2/31",
      "Nevis,nev-r1,e1,10.0.0.3/31",
    ])
    write_records(["Main,anu-r1,e0,nev-r1,e0,ECFS 1,", "Spare,nev-r1,e1,anu-r1,e1,ECFS-1,Main"])
    write_list(["ECFS 1,Antigua,Nevis"])
    expect_report("--segments list in records", 1, Report {
      hub: "Antigua",
      undocumented: [
        [
          "anu-r1 e1 (Antigua) - nev-r1 e1 (Nevis) on 10.0.0.2/31",
          "its record, Spare, names segments that aren't listed: ECFS-1",
        ],
      ],
      backups: ["Spare, for Main: the route of Spare is unknown"],
      breaks: [["ECFS 1", "may cut off Nevis, leaving only undocumented ways"]],
      isolations: [["ECFS 1", "isolates Nevis"]],
      unused: [],
      documented: [["Main over ECFS 1", "anu-r1 e0 (Antigua) - nev-r1 e0 (Nevis) on 10.0.0.0/31"]],
    })
  })
}

test "a backup whose record forgets the shared spur doesn't pass" {
  with_tool(() => {
    write_interfaces([
      "Antigua,anu-r1,e0,10.0.0.0/31",
      "Montserrat,mni-r1,e0,10.0.0.1/31",
      "Guadeloupe,ptp-r1,e1,10.0.0.2/31",
      "Montserrat,mni-r1,e1,10.0.0.3/31",
      "Antigua,anu-r1,e2,10.0.0.4/31",
      "Guadeloupe,ptp-r1,e2,10.0.0.5/31",
    ])
    write_records([
      "Main,anu-r1,e0,mni-r1,e0,East 1; Montserrat spur,",
      "Spare,mni-r1,e1,ptp-r1,e1,East 2,Main",
      "Trunk,anu-r1,e2,ptp-r1,e2,West,",
    ])
    write_list([
      "East 1,Antigua,BU 1",
      "East 2,BU 1,Guadeloupe",
      "Montserrat spur,BU 1,Montserrat",
      "West,Antigua,Guadeloupe",
    ])
    expect_report("--segments list in records", 1, Report {
      hub: "Antigua",
      undocumented: [
        [
          "ptp-r1 e1 (Guadeloupe) - mni-r1 e1 (Montserrat) on 10.0.0.2/31",
          "its record, Spare, doesn't lead from Guadeloupe to Montserrat",
        ],
      ],
      backups: ["Spare, for Main: the route of Spare is unknown"],
      breaks: [
        ["East 1", "may cut off Montserrat, leaving only undocumented ways"],
        ["Montserrat spur", "may cut off Montserrat, leaving only undocumented ways"],
        ["West", "may cut off Guadeloupe, leaving only undocumented ways"],
      ],
      isolations: [["Montserrat spur", "isolates Montserrat"]],
      unused: ["East 2"],
      documented: [
        [
          "Main over East 1, Montserrat spur",
          "anu-r1 e0 (Antigua) - mni-r1 e0 (Montserrat) on 10.0.0.0/31",
        ],
        ["Trunk over West", "anu-r1 e2 (Antigua) - ptp-r1 e2 (Guadeloupe) on 10.0.0.4/31"],
      ],
    })
  })
}

test "a doubted link is on no way, but its unlisted segment is still shared" {
  with_tool(() => {
    write_interfaces([
      "Antigua,anu-r1,e0,10.0.0.0/31",
      "Nevis,nev-r1,e0,10.0.0.1/31",
      "Antigua,anu-r1,e1,10.0.0.2/31",
      "Saba,sab-r1,e1,10.0.0.3/31",
      "Saba,sab-r1,e2,10.0.0.4/31",
      "Nevis,nev-r1,e2,10.0.0.5/31",
      "Saba,sab-r1,e3,10.0.0.6/31",
      "Nevis,nev-r1,e3,10.0.0.7/31",
    ])
    write_records([
      "Main,anu-r1,e0,nev-r1,e0,North,",
      "Hop,sab-r1,e1,anu-r1,e1,Bank,Main",
      "Onward,sab-r1,e2,nev-r1,e2,Chanel,",
      "Twin,nev-r1,e3,sab-r1,e3,Chanel,Onward",
      "Gone,anu-r1,e8,nev-r1,e8,Lost,",
    ])
    write_list(["North,Antigua,Nevis", "Bank,Antigua,Saba", "Channel,Saba,Nevis"])
    expect_report("--segments list in records", 1, Report {
      hub: "Antigua",
      undocumented: [
        [
          "sab-r1 e2 (Saba) - nev-r1 e2 (Nevis) on 10.0.0.4/31",
          "its record, Onward, names segments that aren't listed: Chanel",
        ],
        [
          "sab-r1 e3 (Saba) - nev-r1 e3 (Nevis) on 10.0.0.6/31",
          "its record, Twin, names segments that aren't listed: Chanel",
        ],
      ],
      stale: [["Gone", "anu-r1 e8 isn't on the equipment", "nev-r1 e8 isn't on the equipment"]],
      backups: [
        "Hop, for Main: it's on no documented way between Antigua and Nevis",
        "Twin, for Onward: both run over Chanel",
      ],
      breaks: [
        ["North", "may cut off Nevis, leaving only undocumented ways"],
        ["Bank", "may cut off Saba, leaving only undocumented ways"],
      ],
      isolations: [],
      unused: ["Channel"],
      documented: [
        ["Main over North", "anu-r1 e0 (Antigua) - nev-r1 e0 (Nevis) on 10.0.0.0/31"],
        ["Hop over Bank", "anu-r1 e1 (Antigua) - sab-r1 e1 (Saba) on 10.0.0.2/31"],
      ],
    })
  })
}
