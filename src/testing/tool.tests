// Helpers for the tests that run the real main, and the real Go code, on a simulated machine. The
// three files there are named "in", "records" and "list".
import server/scenarios { CommandResult, run_command, write_file }
import /src/main
import ./inputs
import ./reports { Entry, Report }

pub fn with_tool(scene: fn()) { scenarios.run(main.main, autostart: false, scene) }

pub fn write_interfaces(rows: [Text]) { write_file("in", inputs.interfaces_file(rows)) }
pub fn write_records(rows: [Text]) { write_file("records", inputs.records_file(rows)) }
pub fn write_list(rows: [Text]) { write_file("list", inputs.list_file(rows)) }

// A link from Antigua to St Kitts and its backup, with nothing to mend.
pub const sound_links: List<Text> = [
  "Antigua,anu-r1,xe-0,10.20.0.0/31",
  "St Kitts,skb-r1,xe-0,10.20.0.1/31",
  "Antigua,anu-r1,xe-1,10.20.0.5/30",
  "St Kitts,skb-r1,xe-1,10.20.0.6/30",
]

pub const sound_records: List<Text> = [
  "Main,anu-r1,xe-0,skb-r1,xe-0,North,",
  "Spare,anu-r1,xe-1,skb-r1,xe-1,South,Main",
]

const main_entry: Entry = [
  "Main over North",
  "anu-r1 xe-0 (Antigua) - skb-r1 xe-0 (St Kitts) on 10.20.0.0/31",
]

const spare_entry: Entry = [
  "Spare over South",
  "anu-r1 xe-1 (Antigua) - skb-r1 xe-1 (St Kitts) on 10.20.0.4/30",
]

pub const sound_report = Report { hub: "Antigua", documented: [main_entry, spare_entry] }

// What follows from a fault that takes in both of Spare's ends. A test adds the fault itself.
pub const report_without_spare = Report {
  hub: "Antigua",
  documented: [main_entry],
  stale: [["Spare", "anu-r1 xe-1 is in a fault", "skb-r1 xe-1 is in a fault"]],
  backups: ["Spare, for Main: the equipment has no link Spare"],
  breaks: [["North", "cuts off St Kitts"]],
}

pub fn write_sound_network() {
  write_interfaces(sound_links)
  write_records(sound_records)
}

// The sound network, but with these in its records' segments cells.
pub fn write_rerouted_network(main_route: Str, spare_route: Str) {
  write_interfaces(sound_links)
  write_records([
    "Main,anu-r1,xe-0,skb-r1,xe-0,{main_route},",
    "Spare,anu-r1,xe-1,skb-r1,xe-1,{spare_route},Main",
  ])
}

pub fn refusal(message: Str) -> CommandResult {
  CommandResult { exit_code: 2, stderr: "cablelinks: {message}\n" }
}

// Checks all that the command prints, so a section that `expected` leaves out has to be empty.
pub fn expect_report(arguments: Str, exit_code: u8, expected: Report) {
  expect run_command(arguments) == CommandResult { exit_code, stdout: expected.text() }
}

pub fn expect_finding(expected: Str) {
  result = run_command("in records")
  expect result.exit_code == 1 and result.stdout.contains(expected)
}
