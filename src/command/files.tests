// How the three files are read, and what makes one unusable.
import server/scenarios { CommandResult, read_file, run_command, write_file }
import /src/testing/inputs
import /src/testing/reports { Report }
import /src/testing/tool {
  expect_report, refusal, sound_links, sound_records, with_tool, write_interfaces, write_list,
  write_records, write_sound_network,
}

with scenarios

test "a file that can't be understood is refused, with its name" {
  with_tool(() => {
    expect run_command("in records") == refusal("in: no such file or folder")
    write_file("in", "island,device,interface\n")
    expect run_command("in records") == refusal("in: line 1: there's no column named address")
    write_interfaces(sound_links)
    write_records(["Spare,anu-r1,xe-1,skb-r1,xe-1,S2,Main"])
    expect run_command("in records") == refusal("records: line 2: no link is named Main")
  })
}

test "an empty export isn't called a healthy network" {
  with_tool(() => {
    write_interfaces([])
    write_records([])
    expect run_command("in records") == refusal("in has no interfaces")
  })
}

test "a list that can't be used is refused, with its name and the line" {
  with_tool(() => {
    command = "--segments list in records"
    write_sound_network()
    expect run_command(command) == refusal("list: no such file or folder")
    write_list(["East,Antigua,Nevis", "West,Antigua,Nevis", "east,Antigua,Saba"])
    expect run_command(command) == refusal("list: line 4: line 2 lists east with other ends")
    write_list(["East,Antigua,Nevis", "West,Antigua,TBD"])
    expect run_command(command)
      == refusal("list: line 3: the b_end cell has \"TBD\", which isn't a name")
  })
}

test "joined exports are read as one, though each has its header" {
  with_tool(() => {
    write_interfaces([
      "Antigua,anu,e0,10.0.0.0/31",
      "Nevis,nev,e0,10.0.0.1/31",
      "\u{feff}\"Island\",\"Device\",\"Interface\",\"Address\"",
      "Antigua,anu,e1,10.0.0.5/30",
      "Nevis,nev,e1,10.0.0.6/30",
    ])
    write_records([
      "Main,anu,e0,nev,e0,East,",
      inputs.records_header,
      "Other,anu,e1,nev,e1,West,Main",
    ])
    expect_report("in records", 0, Report {
      hub: "Antigua",
      documented: [
        ["Main over East", "anu e0 (Antigua) - nev e0 (Nevis) on 10.0.0.0/31"],
        ["Other over West", "anu e1 (Antigua) - nev e1 (Nevis) on 10.0.0.4/30"],
      ],
    })
  })
}

test "joined exports are refused if their columns are in different orders" {
  with_tool(() => {
    write_interfaces([
      "Antigua,anu,e0,10.0.0.0/31",
      "Nevis,nev,e0,10.0.0.1/31",
      "device,island,interface,address",
      "anu2,Antigua,e1,10.0.0.5/30",
      "nev2,Nevis,e1,10.0.0.6/30",
    ])
    write_records(["Main,anu,e0,nev,e0,East,"])
    expect run_command("in records")
      == refusal("in: line 4: the headings are repeated, but in other columns")
  })
}

type Header = plain | marked | quoted | marked_and_quoted

// Puts the file's header after each of its lines that `repeats` has one for.
fn repeat_header(file: Str, repeats: [Header?]) {
  text = read_file(file) else panic("the file has been written")
  lines = text.lines()
  quoted = "\"{lines[0].upper_ascii().replace(",", "\",\"")}\""
  var joined = ""
  for at, line in lines {
    joined.add("{line}\n")
    header = repeats[at] else continue
    if header is :marked | :marked_and_quoted { joined.add("\u{feff}") }
    joined.add(if header is :plain | :marked { "{lines[0]}\n" } else { "{quoted}\r\n" })
  }

  write_file(file, joined)
}

test "repeating a header changes neither the report nor the exit code" (
  in_interfaces: [Header?; 5],
  in_records: [Header?; 3],
  in_list: [Header?; 3],
  is_sound: Bool,
) {
  with_tool(() => {
    write_interfaces(sound_links)
    route = if is_sound { "S2" } else { "S1" }
    write_records([
      "Spare,anu-r1,xe-1,skb-r1,xe-1,{route},Main",
      "Main,anu-r1,xe-0,skb-r1,xe-0,S1,",
    ])
    write_list(["S1,Antigua,St Kitts", "S2,Antigua,St Kitts"])
    expected = run_command("in records")
    expected_with_list = run_command("--segments list in records")
    repeat_header("in", in_interfaces)
    repeat_header("records", in_records)
    repeat_header("list", in_list)
    expect run_command("in records") == expected
    expect run_command("--segments list in records") == expected_with_list
  })
}

fn swallowed(file: Str, line: Int) -> CommandResult {
  reason = "two lines of this row each have enough commas for a whole row"
  refusal("{file}: line {line}: a quote may have swallowed a row, since {reason}")
}

test "ditto marks in the notes don't swallow an interface" {
  with_tool(() => {
    rows: List<Text> = [
      "{inputs.interfaces_header},notes",
      "Antigua,anu-r1,xe-0,10.20.0.0/31,",
      "St Kitts,skb-r1,xe-0,10.20.0.1/31,",
      "Antigua,anu-r1,xe-1,10.20.0.5/30,checked",
      "St Kitts,skb-r1,xe-1,10.20.0.6/30,\"",
      "Nevis,nev-r1,xe-0,10.20.0.6/30,\"",
    ]
    write_file("in", rows.join("\n"))
    write_records(sound_records)
    expect run_command("in records") == swallowed("in", 5)
  })
}

test "ditto marks don't turn a record into segments" {
  with_tool(() => {
    write_interfaces(
      sound_links + ["Antigua,anu-r1,xe-2,10.20.2.0/31", "St Kitts,skb-r1,xe-2,10.20.2.1/31"]
    )
    write_records([
      "Main,anu-r1,xe-0,skb-r1,xe-0,North,",
      "Spare,anu-r1,xe-1,skb-r1,xe-1,\",Main",
      "Third,anu-r1,xe-2,skb-r1,xe-2,\",Main",
    ])
    expect run_command("in records") == swallowed("records", 3)
  })
}

test "ditto marks don't swallow a listed segment" {
  with_tool(() => {
    write_sound_network()
    write_list(["North,Antigua,St Kitts", "South,\",St Kitts", "West,\",Nevis"])
    expect run_command("--segments list in records") == swallowed("list", 3)
  })
}
