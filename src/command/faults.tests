// Ends that make no link.
import server/scenarios
import /src/testing/reports { Report }
import /src/testing/tool {
  expect_finding, expect_report, report_without_spare, sound_links, sound_records, sound_report,
  with_tool, write_interfaces, write_records,
}

with scenarios

test "a fault lists its problems and its interfaces" {
  with_tool(() => {
    write_interfaces([
      "Nevis,nev,e0,10.0.0.1/30",
      "Nevis,nev,e0,fd00::1",
      "Saba,sab,e0,10.0.0.2/24",
      "Saba,sab,e1,",
      "Saba,sab,\"lo\n0\",10.9.9.9/32",
    ])
    expected = """
      Faults: 3
        "fd00::1" isn't an address and a mask length; mismatched masks on 10.0.0.0/30
          nev e0 (Nevis) 10.0.0.1/30 fd00::1
          sab e0 (Saba) 10.0.0.2/24
        no address
          sab e1 (Saba)
        not on a point-to-point subnet
          sab lo\u{fffd}0 (Saba) 10.9.9.9/32

      """
    write_records([])
    expect_finding(expected)
  })
}

test "two ends are a link only on two devices, with two usable addresses" {
  with_tool(() => {
    write_interfaces(
      sound_links + [
        "Antigua,anu-r1,xe-2,10.20.1.1/30",
        "St Kitts,skb-r1,xe-2,10.20.1.1/30",
        "Antigua,anu-r1,xe-3,10.20.1.6/30",
        "St Kitts,skb-r1,xe-3,10.20.1.7/30",
        "Antigua,anu-r1,xe-4,2001:db8::6/126",
        "St Kitts,skb-r1,xe-4,2001:DB8:0::7/126",
        "Antigua,anu-r1,xe-5,10.20.1.8/31",
        "Antigua,anu-r1,xe-6,10.20.1.9/31",
        "St Kitts,skb-r1,xe-5,",
      ]
    )
    write_records(sound_records)
    expect_report("in records", 1, Report {
      ..sound_report,
      undocumented: [["anu-r1 xe-4 (Antigua) - skb-r1 xe-4 (St Kitts) on 2001:db8::4/126"]],
      faults: [
        [
          "same address at both ends on 10.20.1.0/30",
          "anu-r1 xe-2 (Antigua) 10.20.1.1/30",
          "skb-r1 xe-2 (St Kitts) 10.20.1.1/30",
        ],
        [
          "reserved address on 10.20.1.4/30",
          "anu-r1 xe-3 (Antigua) 10.20.1.6/30",
          "skb-r1 xe-3 (St Kitts) 10.20.1.7/30",
        ],
        [
          "both ends on one device on 10.20.1.8/31",
          "anu-r1 xe-5 (Antigua) 10.20.1.8/31",
          "anu-r1 xe-6 (Antigua) 10.20.1.9/31",
        ],
        ["no address", "skb-r1 xe-5 (St Kitts)"],
      ],
    })
  })
}

test "an interface's small subnets must lead to one far end, but its wide ones aren't compared" {
  with_tool(() => {
    write_interfaces(
      sound_links + [
        "Antigua,anu-r1,xe-0,fe80::1/64",
        "St Kitts,skb-r1,xe-0,fe80::2/112",
        "Antigua,anu-r1,xe-1,2001:db8::/127",
        "Nevis,nev-r1,xe-0,2001:db8::1/127",
      ]
    )
    write_records(sound_records)
    expect_report("in records", 1, Report {
      ..report_without_spare,
      faults: [
        [
          "one interface's addresses lead to different far ends",
          "anu-r1 xe-1 (Antigua) 10.20.0.5/30 2001:db8::/127",
          "skb-r1 xe-1 (St Kitts) 10.20.0.6/30",
          "nev-r1 xe-0 (Nevis) 2001:db8::1/127",
        ],
      ],
      stranded: ["Nevis is cut off already"],
    })
  })
}

test "an end with a dotted mask makes no link" {
  with_tool(() => {
    write_interfaces(sound_links[..3] + ["St Kitts,skb-r1,xe-1,10.20.0.6 255.255.255.252"])
    write_records(sound_records)
    unreadable = "\"10.20.0.6 255.255.255.252\" isn't an address and a mask length"
    expect_report("--hub 'st  KITTS' in records", 1, Report {
      ..report_without_spare,
      hub: "St Kitts",
      faults: [
        [
          "{unreadable}; an end with an unknown mask on 10.20.0.4/30",
          "anu-r1 xe-1 (Antigua) 10.20.0.5/30",
          "skb-r1 xe-1 (St Kitts) 10.20.0.6 255.255.255.252",
        ],
      ],
      breaks: [["North", "cuts off Antigua"]],
    })
  })
}

test "a third end spoils a pair even if its mask can't be read" {
  third = each("10.20.0.6", "10.20.0.6 255.255.255.252")
  with_tool(() => {
    write_interfaces(sound_links + ["St Kitts,skb-r2,xe-0,{third}"])
    write_records(sound_records)
    expect_finding("Documented links: 1\n")
    expect_finding("more than two ends on 10.20.0.4/30\n")
    expect_finding("  North\n    cuts off St Kitts\n")
  })
}

test "a third end spoils a pair even if it's padded with zeros" {
  with_tool(() => {
    write_interfaces([
      "Antigua,anu,e0,10.0.0.0/31",
      "Nevis,nev,e0,10.0.0.1/31",
      "Antigua,anu,e1,10.0.0.5/30",
      "Nevis,nev,e1,10.0.0.6/30",
      "Saba,sab,e0,10.0.0.06/30",
      "Antigua,anu,e2,10.0.0.11/31",
      "Saba,sab,e1,010.000.000.010/31",
    ])
    write_records(["Main,anu,e0,nev,e0,East,", "Other,anu,e1,nev,e1,West,"])
    unreadable = "isn't an address and a mask length"
    expect_report("in records", 1, Report {
      hub: "Antigua",
      faults: [
        [
          "\"10.0.0.06/30\" {unreadable}; more than two ends on 10.0.0.4/30",
          "anu e1 (Antigua) 10.0.0.5/30",
          "nev e1 (Nevis) 10.0.0.6/30",
          "sab e0 (Saba) 10.0.0.6",
        ],
        [
          "\"010.000.000.010/31\" {unreadable}; an end with an unknown mask on 10.0.0.10/31",
          "anu e2 (Antigua) 10.0.0.11/31",
          "sab e1 (Saba) 10.0.0.10",
        ],
      ],
      stale: [["Other", "anu e1 is in a fault", "nev e1 is in a fault"]],
      stranded: ["Saba is cut off already"],
      breaks: [["East", "cuts off Nevis"]],
      documented: [["Main over East", "anu e0 (Antigua) - nev e0 (Nevis) on 10.0.0.0/31"]],
    })
  })
}
