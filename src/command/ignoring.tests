// What --ignore leaves out, and what it never does.
import server/scenarios { run_command }
import /src/testing/reports { Report }
import /src/testing/tool {
  expect_report, report_without_spare, sound_links, sound_records, sound_report, with_tool,
  write_interfaces, write_list, write_records, write_sound_network,
}

with scenarios

test "a sound network exits with 0 once its loopbacks and LAN ports are ignored" {
  with_tool(() => {
    write_interfaces(
      [
        "Antigua,anu-r1,lo0,10.255.0.1/32",
        "Antigua,anu-r1,lo0,2001:db8:ff::1/128",
        "Antigua,anu-r1,mgmt0,192.168.1.1/24",
      ]
        + sound_links
        + [
          "St Kitts,skb-r1,Lo0,10.255.0.2/32",
          "St Kitts,skb-r1,MGMT,dhcp",
          "St Kitts,skb-r1,mgmt1,",
        ]
    )
    write_records(sound_records)
    expect_report("--ignore 'lo0,mgmt*' in records", 0, Report {
      ..sound_report,
      ignored: [
        "anu-r1 lo0 (Antigua)",
        "anu-r1 mgmt0 (Antigua)",
        "skb-r1 Lo0 (St Kitts)",
        "skb-r1 MGMT (St Kitts)",
        "skb-r1 mgmt1 (St Kitts)",
      ],
    })
  })
}

test "a name that matches nothing leaves the last section empty" {
  with_tool(() => {
    write_sound_network()
    expect_report("--ignore lo0 in records", 0, Report { ..sound_report, ignored: [] })
  })
}

test "a fault whose name doesn't match is still reported" {
  with_tool(() => {
    write_interfaces(
      sound_links + [
        "Antigua,anu-r1,lo0,10.255.0.1/32",
        "Antigua,anu-r1,lo0.1,10.255.1.1/32",
        "Antigua,anu-r1,vlan10,192.168.10.1/24",
        "St Kitts,skb-r1,xe-2,10.20.0.9/30",
      ]
    )
    write_records(sound_records)
    expect_report("--ignore 'v*10, LO0' in records", 1, Report {
      ..sound_report,
      faults: [
        ["not on a point-to-point subnet", "anu-r1 lo0.1 (Antigua) 10.255.1.1/32"],
        ["not on a point-to-point subnet", "anu-r1 vlan10 (Antigua) 192.168.10.1/24"],
        ["orphaned end on 10.20.0.8/30", "skb-r1 xe-2 (St Kitts) 10.20.0.9/30"],
      ],
      ignored: ["anu-r1 lo0 (Antigua)"],
    })
  })
}

test "a link stays in the report, though its interfaces match" {
  with_tool(() => {
    write_interfaces(
      sound_links + [
        "Antigua,anu-r1,mgmt0,10.30.0.0/31",
        "Antigua,anu-r2,mgmt0,10.30.0.1/31",
        "St Kitts,skb-r1,mgmt0,10.30.0.5/30",
      ]
    )
    write_records(sound_records)
    expect_report("--ignore 'mgmt*,xe-0' in records", 1, Report {
      ..sound_report,
      undocumented: [["anu-r1 mgmt0 (Antigua) - anu-r2 mgmt0 (Antigua) on 10.30.0.0/31"]],
      ignored: ["skb-r1 mgmt0 (St Kitts)"],
    })
  })
}

test "an ignored end leaves an orphan, and its record is stale" {
  with_tool(() => {
    write_interfaces(
      sound_links + [
        "Antigua,anu-r1,mgmt0,10.30.0.1/24",
        "Antigua,anu-r2,ge-0,10.30.0.2/30",
      ]
    )
    write_records(sound_records + ["Office,anu-r1,mgmt0,anu-r2,ge-0,,"])
    expect_report("--ignore mgmt0 in records", 1, Report {
      ..sound_report,
      faults: [["orphaned end on 10.30.0.0/30", "anu-r2 ge-0 (Antigua) 10.30.0.2/30"]],
      stale: [["Office", "anu-r1 mgmt0 is ignored", "anu-r2 ge-0 is in a fault"]],
      ignored: ["anu-r1 mgmt0 (Antigua)"],
    })
  })
}

test "a third end spoils a pair even if it's ignored" {
  length = each(30, 24)
  with_tool(() => {
    write_interfaces(sound_links + ["St Kitts,skb-r2,mgmt0,10.20.0.6/{length}"])
    write_records(sound_records)
    expect_report("--ignore 'mgmt*' in records", 1, Report {
      ..report_without_spare,
      faults: [
        [
          "more than two ends on 10.20.0.4/30, counting ignored interfaces",
          "anu-r1 xe-1 (Antigua) 10.20.0.5/30",
          "skb-r1 xe-1 (St Kitts) 10.20.0.6/30",
        ],
      ],
      ignored: ["skb-r2 mgmt0 (St Kitts)"],
    })
  })
}

test "ignored rows still give the islands, their order and the spellings" {
  with_tool(() => {
    write_interfaces(
      ["Nevis,nev-r1,lo0,10.255.0.3/32", "ST KITTS,SKB-R1,lo0,10.255.0.2/32"] + sound_links
    )
    write_records(sound_records)
    write_list(["North,Antigua,St Kitts", "South,Antigua,St Kitts", "Narrows,St Kitts,Nevis"])
    expect_report("--ignore lo0 --segments list in records", 1, Report {
      hub: "ST KITTS",
      stranded: ["Nevis is cut off already"],
      isolations: [["Narrows", "isolates Nevis"]],
      unused: ["Narrows"],
      ignored: ["nev-r1 lo0 (Nevis)", "SKB-R1 lo0 (ST KITTS)"],
      documented: [
        ["Main over North", "anu-r1 xe-0 (Antigua) - SKB-R1 xe-0 (ST KITTS) on 10.20.0.0/31"],
        ["Spare over South", "anu-r1 xe-1 (Antigua) - SKB-R1 xe-1 (ST KITTS) on 10.20.0.4/30"],
      ],
    })
  })
}

test "an island whose interfaces are all ignored can be the hub" {
  with_tool(() => {
    write_interfaces(sound_links + ["Statia,eux,lo0,10.9.0.1/32"])
    write_records([])
    chosen = run_command("--ignore lo0 --hub Statia in records")
    expect chosen.exit_code == 1 and chosen.stdout.contains("no documented way to Statia: 2")

    write_interfaces(["Statia,eux,lo0,10.9.0.1/32"])
    alone = run_command("--ignore lo0 in records")
    expect alone.exit_code == 0 and alone.stdout.contains("no documented way to Statia: none")
  })
}
