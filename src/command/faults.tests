// Ends that make no link.
import server/scenarios
import /src/testing/reports { Report }
import /src/testing/tool {
  expect_finding, expect_report, sound_links, sound_records, with_tool, write_interfaces,
  write_records,
}

with scenarios

test "a fault lists its problems and its interfaces" {
  with_tool(() => {
    write_interfaces([
      "Nevis,nev,e0,10.0.0.1/30",
      "Nevis,nev,e0,fd00::1",
      "Saba,sab,e0,10.0.0.2/24",
      "Saba,sab,e1,",
      "Saba,sab,\"lo\n0\",10.9.9.9/32",
    ])
    expected = """
      Faults: 3
        "fd00::1" isn't an address and a mask length; mismatched masks on 10.0.0.0/30
          nev e0 (Nevis) 10.0.0.1/30 fd00::1
          sab e0 (Saba) 10.0.0.2/24
        no address
          sab e1 (Saba)
        not on a point-to-point subnet
          sab lo\u{fffd}0 (Saba) 10.9.9.9/32

      """
    write_records([])
    expect_finding(expected)
  })
}

test "a third end spoils a pair even if its mask can't be read" {
  third = each("10.20.0.6", "10.20.0.6 255.255.255.252")
  with_tool(() => {
    write_interfaces(sound_links + ["St Kitts,skb-r2,xe-0,{third}"])
    write_records(sound_records)
    expect_finding("Documented links: 1\n")
    expect_finding("more than two ends on 10.20.0.4/30\n")
    expect_finding("  North\n    cuts off St Kitts\n")
  })
}

test "a third end spoils a pair even if it's padded with zeros" {
  with_tool(() => {
    write_interfaces([
      "Antigua,anu,e0,10.0.0.0/31",
      "Nevis,nev,e0,10.0.0.1/31",
      "Antigua,anu,e1,10.0.0.5/30",
      "Nevis,nev,e1,10.0.0.6/30",
      "Saba,sab,e0,10.0.0.06/30",
      "Antigua,anu,e2,10.0.0.11/31",
      "Saba,sab,e1,010.000.000.010/31",
    ])
    write_records(["Main,anu,e0,nev,e0,East,", "Other,anu,e1,nev,e1,West,"])
    expect_report("in records", 1, Report {
      hub: "Antigua",
      faults: [
        [
          "\"10.0.0.06/30\" isn't an address and a mask length; more than two ends on 10.0.0.4/30",
          "anu e1 (Antigua) 10.0.0.5/30",
          "nev e1 (Nevis) 10.0.0.6/30",
          "sab e0 (Saba) 10.0.0.6",
        ],
        [
          "\"010.000.000.010/31\" isn't an address and a mask length; an end with an unknown mask on 10.0.0.10/31",
          "anu e2 (Antigua) 10.0.0.11/31",
          "sab e1 (Saba) 10.0.0.10",
        ],
      ],
      stale: [["Other", "anu e1 is in a fault", "nev e1 is in a fault"]],
      stranded: ["Saba is cut off already"],
      breaks: [["East", "cuts off Nevis"]],
      documented: [["Main over East", "anu e0 (Antigua) - nev e0 (Nevis) on 10.0.0.0/31"]],
    })
  })
}
