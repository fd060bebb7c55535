// The islands that one break cuts off, or leaves with no cable to the hub.
import server/scenarios { run_command }
import /src/testing/reports { Report }
import /src/testing/tool {
  expect_finding, expect_report, refusal, sound_links, sound_report, with_tool, write_interfaces,
  write_list, write_records, write_sound_network,
}

with scenarios

test "a break is reported from the hub's side, with no backup declared" {
  with_tool(() => {
    write_interfaces(sound_links)
    write_records(["Main,anu-r1,xe-0,skb-r1,xe-0,S1;S2,", "Other,anu-r1,xe-1,skb-r1,xe-1,S2;S3,"])
    expect_finding("Breaks that cut islands off from Antigua: 1\n  S2\n    cuts off St Kitts\n")
    expect run_command("--hub 'st kitts' in records").stdout
      .ends_with("St Kitts: 1\n  S2\n    cuts off Antigua\n")
    expect run_command("--hub Cuba in records") == refusal("--hub: no interface is on Cuba")
  })
}

test "an undocumented link isn't trusted to survive a break" {
  with_tool(() => {
    write_interfaces(sound_links)
    write_records(["Main,anu-r1,xe-0,skb-r1,xe-0,S1,"])
    expect_finding("  S1\n    may cut off St Kitts, leaving only undocumented ways\n")
    write_records([])
    expect_finding("  St Kitts depends on undocumented links, so any break may cut it off\n")
  })
}

test "isolation is from the chosen hub, and names no junction or unlisted island" {
  with_tool(() => {
    write_interfaces([
      "Antigua,anu-r1,xe-0,10.20.0.0/31",
      "St Kitts,skb-r1,xe-0,10.20.0.1/31",
      "St Kitts,skb-r1,xe-1,10.20.0.2/31",
      "Guadeloupe,ptp-r1,xe-0,10.20.0.3/31",
      "Antigua,anu-r1,xe-1,10.20.0.5/30",
      "Antigua,anu-r1,xe-1,2001:db8:20::4/127",
      "Guadeloupe,ptp-r1,xe-1,10.20.0.6/30",
      "Guadeloupe,ptp-r1,xe-1,2001:db8:20::5/127",
      "Antigua,anu-r1,xe-2,10.20.0.8/31",
      "Montserrat,mni-r1,xe-0,10.20.0.9/31",
      "Guadeloupe,ptp-r1,xe-2,10.20.0.10/31",
      "Montserrat,mni-r1,xe-1,10.20.0.11/31",
      "St Kitts,skb-r1,xe-2,10.20.0.12/31",
      "Nevis,nev-r1,xe-0,10.20.0.13/31",
      "Antigua,anu-r1,xe-3,10.20.0.14/31",
      "Nevis,nev-r1,xe-1,10.20.0.15/31",
      "Guadeloupe,ptp-r1,xe-3,10.20.0.17/30",
      "Dominica,dom-r1,xe-0,10.20.0.18/29",
      "St Kitts,skb-r1,xe-3,10.20.0.21/30",
      "Antigua,anu-r1,xe-4,10.20.0.25/30",
      "Dominica,dom-r1,xe-1,10.20.0.26/30",
      "Nevis,nev-r1,xe-2,10.20.0.26/30",
    ])
    write_records([
      "ANU-SKB,anu-r1,xe-0,skb-r1,xe-0,North,",
      "SKB-PTP,skb-r1,xe-1,ptp-r1,xe-0,West,",
      "ANU-PTP,anu-r1,xe-1,ptp-r1,xe-1,East 1; East 2,",
      "ANU-MNI,anu-r1,xe-2,mni-r1,xe-0,East 1; Montserrat spur,",
      "PTP-MNI,ptp-r1,xe-2,mni-r1,xe-1,East 2; Montserrat spur,ANU-MNI",
      "SKB-NEV,skb-r1,xe-2,nev-r1,xe-0,Narrows,",
      "PTP-DOM,ptp-r1,xe-3,dom-r1,xe-0,South,",
    ])
    write_list([
      "NARROWS,St Kitts,Nevis",
      "North,Antigua,St Kitts",
      "West,St Kitts,Guadeloupe",
      "East 1,Antigua,BU 1",
      "East 2,BU 1,Guadeloupe",
      "Montserrat spur,BU 1,Montserrat",
      "Stub,BU 1,BU 2",
    ])
    expect_report("--hub Montserrat --segments list in records", 1, Report {
      hub: "Montserrat",
      undocumented: [["anu-r1 xe-3 (Antigua) - nev-r1 xe-1 (Nevis) on 10.20.0.14/31"]],
      faults: [
        [
          "mismatched masks on 10.20.0.16/30",
          "ptp-r1 xe-3 (Guadeloupe) 10.20.0.17/30",
          "dom-r1 xe-0 (Dominica) 10.20.0.18/29",
        ],
        ["orphaned end on 10.20.0.20/30", "skb-r1 xe-3 (St Kitts) 10.20.0.21/30"],
        [
          "more than two ends on 10.20.0.24/30",
          "anu-r1 xe-4 (Antigua) 10.20.0.25/30",
          "dom-r1 xe-1 (Dominica) 10.20.0.26/30",
          "nev-r1 xe-2 (Nevis) 10.20.0.26/30",
        ],
      ],
      stale: [["PTP-DOM", "ptp-r1 xe-3 is in a fault", "dom-r1 xe-0 is in a fault"]],
      backups: ["PTP-MNI, for ANU-MNI: both run over Montserrat spur"],
      stranded: ["Dominica is cut off already"],
      breaks: [
        ["Montserrat spur", "cuts off Antigua, St Kitts, Guadeloupe, Nevis"],
        ["Narrows", "may cut off Nevis, leaving only undocumented ways"],
      ],
      isolations: [
        ["NARROWS", "isolates Nevis"],
        ["Montserrat spur", "isolates Antigua, St Kitts, Guadeloupe, Nevis"],
      ],
      unused: ["Stub"],
      documented: [
        ["ANU-SKB over North", "anu-r1 xe-0 (Antigua) - skb-r1 xe-0 (St Kitts) on 10.20.0.0/31"],
        ["SKB-PTP over West", "skb-r1 xe-1 (St Kitts) - ptp-r1 xe-0 (Guadeloupe) on 10.20.0.2/31"],
        [
          "ANU-PTP over East 1, East 2",
          "anu-r1 xe-1 (Antigua) - ptp-r1 xe-1 (Guadeloupe) on 10.20.0.4/30, 2001:db8:20::4/127",
        ],
        [
          "ANU-MNI over East 1, Montserrat spur",
          "anu-r1 xe-2 (Antigua) - mni-r1 xe-0 (Montserrat) on 10.20.0.8/31",
        ],
        [
          "PTP-MNI over East 2, Montserrat spur",
          "ptp-r1 xe-2 (Guadeloupe) - mni-r1 xe-1 (Montserrat) on 10.20.0.10/31",
        ],
        ["SKB-NEV over Narrows", "skb-r1 xe-2 (St Kitts) - nev-r1 xe-0 (Nevis) on 10.20.0.12/31"],
      ],
    })
  })
}

test "a listed end with no interface is a junction, so it's never isolated, and can't be the hub" {
  with_tool(() => {
    write_sound_network()
    write_list(["North,Antigua,St Kitts", "South,St Kitts,Antigua", "Bank,St Kitts,Saba"])
    expected = Report { ..sound_report, isolations: [], unused: ["Bank"] }
    expect_report("--segments list in records", 0, expected)
    expect run_command("--hub Saba --segments list in records")
      == refusal("--hub: no interface is on Saba")
  })
}

test "the list's sections spell segments as it does, and islands as the interfaces do" {
  with_tool(() => {
    write_interfaces(sound_links + ["Cuba,cub,xe-0,", "Aruba,aru,xe-0,", "Bonaire,bon,xe-0,"])
    write_records(["Main,anu-r1,xe-0,skb-r1,xe-0,s1,", "Old,anu-r1,xe-7,skb-r1,xe-7,Tail,"])
    write_list([
      "Tail,ARUBA,cuba",
      "S1,st kitts,ANTIGUA",
      "Far,Bonaire,BU 2",
      "Stub,BU 1,Antigua",
      "S2,St Kitts,Aruba",
    ])
    expected = """
      Breaks that cut islands off from Antigua: 1
        s1
          may cut off St Kitts, leaving only undocumented ways

      Breaks that leave no cable to Antigua: 3
        Tail
          isolates Cuba
        S1
          isolates St Kitts, Cuba, Aruba
        S2
          isolates Cuba, Aruba

      Segments with no documented link: 4
        Tail
        Far
        Stub
        S2

      """
    expect run_command("--segments list in records").stdout.ends_with(expected)
  })
}
