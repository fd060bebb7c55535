// Which backups can't be relied on, and why.
import server/scenarios { run_command }
import /src/testing/reports { Entry, Report }
import /src/testing/tool {
  expect_finding, expect_report, refusal, sound_links, with_tool, write_interfaces, write_records,
  write_rerouted_network,
}

with scenarios

test "a backup that can't be relied on is reported with the reason" {
  (spare, reason) = each(
    ("Spare,anu-r1,xe-1,skb-r1,xe-1,S3;s2,Main", "both run over S2"),
    ("Spare,anu-r1,xe-1,skb-r1,xe-7,S3,Main", "the equipment has no link Spare"),
    ("Spare,anu-r1,xe-1,skb-r1,xe-1,,Main", "the route of Spare is unknown"),
  )
  with_tool(() => {
    write_interfaces(sound_links)
    write_records(["Main,anu-r1,xe-0,skb-r1,xe-0,S1;S2,", spare])
    expect_finding("Backups that can't be relied on: 1\n  Spare, for Main: {reason}\n")
  })
}

test "a shared segment isn't hidden by characters that can't be seen" {
  route = each("East\u{a0}1", "East 1\u{200b}", "\"West\rEast 1\"")
  with_tool(() => {
    write_rerouted_network("East 1", route)
    expect_finding("  Spare, for Main: both run over East 1\n")
    expect_finding("  East 1\n    cuts off St Kitts\n")
  })
}

test "a shared segment isn't hidden by typography" {
  (route, retyped) = each(
    ("St John's spur", "St John´s spur"),
    ("Spur 'B'", "Spur «\u{a0}B\u{a0}»"),
    ("Sacré-Coeur", "Sacré-Cœur"),
    ("East 1", "West\u{ff1b}East 1"),
  )
  with_tool(() => {
    write_rerouted_network(route, retyped)
    expect_finding("  Spare, for Main: both run over {route}\n")
    expect_finding("  {route}\n    cuts off St Kitts\n")
  })
}

test "a backup isn't checked against the parts of a link's name" {
  with_tool(() => {
    write_interfaces(
      sound_links + [
        "Antigua,anu-r1,xe-2,10.20.2.0/31",
        "St Kitts,skb-r1,xe-2,10.20.2.1/31",
        "Antigua,anu-r1,xe-3,10.20.3.0/31",
        "St Kitts,skb-r1,xe-3,10.20.3.1/31",
      ]
    )
    write_records([
      "Main,anu-r1,xe-0,skb-r1,xe-0,North,",
      "Old,anu-r1,xe-1,skb-r1,xe-1,South,",
      "\"Main, old\",anu-r1,xe-2,skb-r1,xe-2,West,",
      "Spare,anu-r1,xe-3,skb-r1,xe-3,West,\"Main, old\"",
    ])
    expect run_command("in records")
      == refusal("records: line 4: \"Main, old\" has a separator, so no record could name it")
  })
}

test "a patch is no backup for a link between islands, and has no route unless it says land" {
  with_tool(() => {
    write_interfaces([
      "Antigua,anu,e0,10.0.0.0/31",
      "Nevis,nev,e0,10.0.0.1/31",
      "Antigua,anu,e1,10.0.0.5/30",
      "Nevis,nev,e1,10.0.0.6/30",
      "Antigua,anu,e2,10.0.0.8/31",
      "Antigua,anu2,e0,10.0.0.9/31",
    ])
    others: List<Text> = ["Main,anu,e0,nev,e0,East,", "Other,anu,e1,nev,e1,West,"]
    documented: List<Entry> = [
      ["Main over East", "anu e0 (Antigua) - nev e0 (Nevis) on 10.0.0.0/31"],
      ["Other over West", "anu e1 (Antigua) - nev e1 (Nevis) on 10.0.0.4/30"],
    ]
    patch = "anu e2 (Antigua) - anu2 e0 (Antigua) on 10.0.0.8/31"

    write_records(others + ["Patch,anu,e2,anu2,e0,land,Main"])
    expect_report("in records", 1, Report {
      hub: "Antigua",
      backups: ["Patch, for Main: it's on no documented way between Antigua and Nevis"],
      documented: documented + [["Patch over land", patch]],
    })

    write_records(others + ["Patch,anu,e2,anu2,e0,,Main"])
    expect_report("in records", 1, Report {
      hub: "Antigua",
      undocumented: [[patch, "its record, Patch, has no segments, and doesn't say \"land\""]],
      backups: ["Patch, for Main: the route of Patch is unknown"],
      documented,
    })
  })
}

test "a dead end is no backup" {
  with_tool(() => {
    write_interfaces([
      "Antigua,anu,e0,10.0.0.0/31",
      "Nevis,nev,e0,10.0.0.1/31",
      "Antigua,anu,e1,10.0.0.5/30",
      "Nevis,nev,e1,10.0.0.6/30",
      "Antigua,anu,e2,10.0.0.8/31",
      "Saba,sab,e0,10.0.0.9/31",
      "Antigua,anu,e3,10.0.0.10/31",
      "Saba,sab,e1,10.0.0.11/31",
    ])
    write_records([
      "Main,nev,e0,anu,e0,East,",
      "Other,anu,e1,nev,e1,West,",
      "Spare,anu,e2,sab,e0,North,Main",
      "Return,sab,e1,anu,e3,Bank,",
    ])
    expect_report("in records", 1, Report {
      hub: "Antigua",
      backups: ["Spare, for Main: it's on no documented way between Antigua and Nevis"],
      documented: [
        ["Main over East", "anu e0 (Antigua) - nev e0 (Nevis) on 10.0.0.0/31"],
        ["Other over West", "anu e1 (Antigua) - nev e1 (Nevis) on 10.0.0.4/30"],
        ["Spare over North", "anu e2 (Antigua) - sab e0 (Saba) on 10.0.0.8/31"],
        ["Return over Bank", "anu e3 (Antigua) - sab e1 (Saba) on 10.0.0.10/31"],
      ],
    })
  })
}

test "a backup fails if its only onward leg shares the segment" {
  with_tool(() => {
    write_interfaces([
      "Antigua,anu,e0,10.0.0.0/31",
      "Nevis,nev,e0,10.0.0.1/31",
      "Antigua,anu,e1,10.0.0.5/30",
      "Nevis,nev,e1,10.0.0.6/30",
      "Antigua,anu,e2,10.0.0.8/31",
      "Saba,sab,e0,10.0.0.9/31",
      "Saba,sab,e1,10.0.0.10/31",
      "Nevis,nev,e2,10.0.0.11/31",
    ])
    write_records([
      "Main,anu,e0,nev,e0,East,",
      "Other,anu,e1,nev,e1,West,",
      "Spare,anu,e2,sab,e0,North,Main",
      "Onward,sab,e1,nev,e2,Bank; East,",
    ])
    expect_report("in records", 1, Report {
      hub: "Antigua",
      backups: ["Spare, for Main: every documented way through it runs over East"],
      documented: [
        ["Main over East", "anu e0 (Antigua) - nev e0 (Nevis) on 10.0.0.0/31"],
        ["Other over West", "anu e1 (Antigua) - nev e1 (Nevis) on 10.0.0.4/30"],
        ["Spare over North", "anu e2 (Antigua) - sab e0 (Saba) on 10.0.0.8/31"],
        ["Onward over Bank, East", "sab e1 (Saba) - nev e2 (Nevis) on 10.0.0.10/31"],
      ],
    })
  })
}

test "each segment on every documented way is named, in the record's order" {
  with_tool(() => {
    write_interfaces([
      "Antigua,anu,e0,10.0.0.0/31",
      "Nevis,nev,e0,10.0.0.1/31",
      "Antigua,anu,e2,10.0.0.8/31",
      "Saba,sab,e0,10.0.0.9/31",
      "Saba,sab,e1,10.0.0.10/31",
      "Nevis,nev,e2,10.0.0.11/31",
      "Saba,sab,e2,10.0.0.12/31",
      "Nevis,nev,e3,10.0.0.13/31",
    ])
    write_records([
      "Main,anu,e0,nev,e0,Shore; Deep; East,",
      "Spare,anu,e2,sab,e0,North,Main",
      "Onward,sab,e1,nev,e2,Bank; East; Shore,",
    ])
    expect_report("in records", 1, Report {
      hub: "Antigua",
      undocumented: [["sab e2 (Saba) - nev e3 (Nevis) on 10.0.0.12/31"]],
      backups: ["Spare, for Main: every documented way through it runs over Shore, East"],
      breaks: [
        ["Shore", "may cut off Nevis, leaving only undocumented ways"],
        ["East", "may cut off Nevis, leaving only undocumented ways"],
      ],
      documented: [
        ["Main over Shore, Deep, East", "anu e0 (Antigua) - nev e0 (Nevis) on 10.0.0.0/31"],
        ["Spare over North", "anu e2 (Antigua) - sab e0 (Saba) on 10.0.0.8/31"],
        ["Onward over Bank, East, Shore", "sab e1 (Saba) - nev e2 (Nevis) on 10.0.0.10/31"],
      ],
    })
  })
}

test "different ways may avoid different segments" {
  with_tool(() => {
    write_interfaces([
      "Antigua,anu,e0,10.0.0.0/31",
      "Nevis,nev,e0,10.0.0.1/31",
      "Antigua,anu,e2,10.0.0.8/31",
      "Saba,sab,e0,10.0.0.9/31",
      "Saba,sab,e1,10.0.0.10/31",
      "Nevis,nev,e2,10.0.0.11/31",
      "Saba,sab,e2,10.0.0.12/31",
      "Nevis,nev,e3,10.0.0.13/31",
    ])
    write_records([
      "Main,anu,e0,nev,e0,East; Shore,",
      "Spare,anu,e2,sab,e0,North,Main",
      "Onward 1,sab,e1,nev,e2,Bank; East,",
      "Onward 2,sab,e2,nev,e3,Bank; Shore,",
    ])
    expect_report("in records", 0, Report {
      hub: "Antigua",
      documented: [
        ["Main over East, Shore", "anu e0 (Antigua) - nev e0 (Nevis) on 10.0.0.0/31"],
        ["Spare over North", "anu e2 (Antigua) - sab e0 (Saba) on 10.0.0.8/31"],
        ["Onward 1 over Bank, East", "sab e1 (Saba) - nev e2 (Nevis) on 10.0.0.10/31"],
        ["Onward 2 over Bank, Shore", "sab e2 (Saba) - nev e3 (Nevis) on 10.0.0.12/31"],
      ],
    })
  })
}
