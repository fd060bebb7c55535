// The exit code and the options. The command's other tests are in command/, a file for each topic.
import server/scenarios { run_command, write_file }
import ./testing/inputs
import ./testing/reports { Report }
import ./testing/tool {
  expect_finding, expect_report, refusal, sound_links, sound_records, sound_report, with_tool,
  write_interfaces, write_list, write_records, write_rerouted_network, write_sound_network,
}

with scenarios

const third_link: List<Text> = [
  "Antigua,anu-r1,xe-2,fd00::/127",
  "St Kitts,skb-r1,xe-2,fd00::1/127",
]

// The report has six sections for findings, and the other five have to be empty.
fn expect_only_finding(expected: Str) {
  expect_finding(expected)
  report = run_command("in records").stdout
  (_documented, findings) = report.cut_text("\n\n")
  expect findings?.count(": none\n") == 5
}

test "a network with nothing to mend exits with 0" {
  with_tool(() => {
    write_rerouted_network("S1;S2", "S3")
    expect_report("in records", 0, Report {
      hub: "Antigua",
      documented: [
        ["Main over S1, S2", "anu-r1 xe-0 (Antigua) - skb-r1 xe-0 (St Kitts) on 10.20.0.0/31"],
        ["Spare over S3", "anu-r1 xe-1 (Antigua) - skb-r1 xe-1 (St Kitts) on 10.20.0.4/30"],
      ],
    })
  })
}

test "a fault isn't all well, even on the only island" {
  with_tool(() => {
    write_interfaces(["Nevis,nev,e0,10.0.0.0/31"])
    write_records([])
    expect_only_finding("Faults: 1\n")
  })
}

test "an undocumented link isn't all well, even if no island needs it" {
  third = each("", "Third,anu-r1,xe-2,skb-r1,xe-2,,")
  with_tool(() => {
    write_interfaces(sound_links + third_link)
    write_records(["Main,anu-r1,xe-0,skb-r1,xe-0,S1,", "Spare,anu-r1,xe-1,skb-r1,xe-1,S2,", third])
    expect_only_finding("Undocumented links: 1\n")
  })
}

test "a backup that shares a segment isn't all well, even if no island is at risk" {
  with_tool(() => {
    write_interfaces(sound_links + third_link)
    write_records([
      "Main,anu-r1,xe-0,skb-r1,xe-0,S1,",
      "Other,anu-r1,xe-1,skb-r1,xe-1,S2,",
      "Spare,anu-r1,xe-2,skb-r1,xe-2,S2,Main",
    ])
    expect run_command("in records").exit_code == 0
    write_records([
      "Main,anu-r1,xe-0,skb-r1,xe-0,S1,",
      "Other,anu-r1,xe-1,skb-r1,xe-1,S2,",
      "Spare,anu-r1,xe-2,skb-r1,xe-2,S2,Main;Other",
    ])
    expect_only_finding("  Spare, for Other: both run over S2\n")
  })
}

test "an island that's cut off already isn't all well, even if its records are right" {
  with_tool(() => {
    write_interfaces([
      "Nevis,nev,e0,10.0.0.0/31",
      "Nevis,nev2,e0,10.0.0.1/31",
      "Saba,sab,e0,10.0.0.2/31",
      "Saba,sab2,e0,10.0.0.3/31",
    ])
    write_records(["one,nev,e0,nev2,e0,land,", "two,sab,e0,sab2,e0,land,"])
    expect_only_finding("  Saba is cut off already\n")
  })
}

test "the help names each file's columns" {
  with_tool(() => {
    lines = run_command("--help").stdout.lines()
    expect lines.any(line => line.contains("INTERFACES") and line.contains("island,device"))
    expect lines.any(line => line.contains("RECORDS") and line.contains("segments,protects"))
    expect lines.any(line => line.contains("--segments FILE") and line.contains("a_end,b_end"))
    expect lines.any(line => line.contains("--ignore NAMES") and line.contains("lo0,mgmt*"))
  })
}

test "a second --hub or --segments is refused, even with the same value" {
  (option, first, second) = each(
    ("--hub", "Antigua", "Antigua"),
    ("--hub", "Antigua", "'St Kitts'"),
    ("--segments", "list", "list"),
    ("--segments", "missing", "list"),
  )
  with_tool(() => {
    write_sound_network()
    write_list(["North,Antigua,St Kitts", "South,Antigua,St Kitts", "Festoon,Antigua,Antigua"])
    result = run_command("{option} {first} {option} {second} in records")
    expect result.exit_code == 2 and result.stdout == ""
    expect result.stderr.contains("{option} was given twice")
  })
}

test "--ignore refuses an empty name and a lone star" {
  with_tool(() => {
    write_sound_network()
    expect run_command("--ignore lo0,,mgmt0 in records") == refusal("--ignore: a name is empty")
    expect run_command("--ignore '' in records") == refusal("--ignore: a name is empty")
    expect run_command("--ignore 'lo0,*' in records")
      == refusal("--ignore: a lone * would match every interface")
  })
}

test "every --ignore counts, and notes may have quotes and line breaks" {
  with_tool(() => {
    rows: List<Text> = [
      "{inputs.interfaces_header},notes",
      "Antigua,anu-r1,xe-0,10.20.0.0/31,\"Rack 4, shelf 2\nchecked, relabeled, sealed, signed\"",
      `St Kitts,skb-r1,xe-0,10.20.0.1/31,""""`,
      `Antigua,anu-r1,xe-1,10.20.0.5/30,""""`,
      "St Kitts,skb-r1,xe-1,10.20.0.6/30,",
      "Antigua,anu-r1,lo0,10.255.0.1/32,",
      "Antigua,anu-r1,mgmt0,192.168.1.1/24,",
      "St Kitts,skb-r1,vlan10,192.168.10.1/24,",
    ]
    write_file("in", rows.join("\n"))
    write_records(sound_records)
    expect_report("--ignore lo0 --ignore 'mgmt*,vlan10' in records", 0, Report {
      ..sound_report,
      ignored: ["anu-r1 lo0 (Antigua)", "anu-r1 mgmt0 (Antigua)", "skb-r1 vlan10 (St Kitts)"],
    })
  })
}

test "two --ignore options are as one with their names joined" {
  choices: [Str] = ["lo0", "mgmt*,vlan10", "", "*"]
  (first, second) = (choices[each(0..4)], choices[each(0..4)])
  with_tool(() => {
    write_interfaces(sound_links + ["Antigua,anu-r1,lo0,", "Antigua,anu-r1,mgmt0,"])
    write_records(sound_records)
    expect run_command("--ignore '{first}' in records --ignore='{second}'")
      == run_command("--ignore '{first},{second}' in records")
  })
}
