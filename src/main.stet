// cablelinks [--hub ISLAND] [--segments FILE] [--ignore NAMES]... INTERFACES RECORDS
//
// Rebuilds a network's links from its addresses, and compares them with its records. It exits with
// 0 if there's nothing to mend, 1 if there is, 2 for input that it can't use and 3 if output was
// lost.
import cli
import io
import system
import ./audit { Audit }
import ./cables { SegmentList }
import ./inventory { Inventory }
import ./patterns { Patterns }
import ./records
import ./report
import ./sheet

// Rebuilds an undersea network's links from its addresses, and finds what one break would cut off.
data Options {
  interfaces: cli.File,  // CSV: island,device,interface,address
  records: cli.File,     // CSV: link,a_device,a_interface,b_device,b_interface,segments,protects
  hub: Text?,            // the island that the others must reach (default: the best connected)
  segments: cli.File?,   // the real segments, to check routes against. CSV: segment,a_end,b_end
  ignore: List<Text>,    // interfaces to leave out unless they're in a link, such as 'lo0,mgmt*'
}

Options is cli.Cli {
  interfaces as "INTERFACES",
  records as "RECORDS",
  hub as "--hub ISLAND",
  segments as "--segments FILE",
  ignore as "--ignore NAMES"
}

data BadInput { message: Text }

fn load<T: Owned>(file: cli.File, parse: fn(Str) -> T fails sheet.Invalid) -> T {
  text = io.read_text(file.path()) catch e { fail BadInput { message: e.unquoted() } }
  parse(text) catch e {
    fail BadInput { message: "{file}: line {e.line}: {e.message}" }
  }
}

fn examine(options: Options) -> Audit {
  names: Text? = if options.ignore.is_empty() { none } else { options.ignore.join(",") }
  ignore = names.map(text => Patterns.parse(text)) catch e {
    fail BadInput { message: "--ignore: {e.message}" }
  }

  equipment = load(options.interfaces, text => Inventory.parse(text))
  all_records = load(options.records, text => records.parse(text))
  list = options.segments.map(file => load(file, text => SegmentList.parse(text)))
  Audit.of(equipment, all_records, list, options.hub, ignore) catch e {
    fail BadInput {
      message: match e {
        :no_islands => "{options.interfaces} has no interfaces"
        :unknown_island(name) => "--hub: no interface is on {name}"
      },
    }
  }
}

fn complain(exit_code: u8, message: Str) -> u8 {
  io.report(exit_code, "cablelinks: {system.unquoted_line(message)}")
}

fn main() -> u8 {
  // A script can trust exit code 0, which otherwise only comes from asking for help.
  claim if result == 0 and examine called {
    any examine(_) returned findings { findings.is_clean() }
  }

  options = cli.read<Options>("cablelinks", reject_repeats: true) catch e { return cli.report(e) }
  found = examine(options) catch e { return complain(2, e.message) }
  io.with_stdout(add => add(report.text(found))) catch e {
    return complain(3, "the report is incomplete: {e}")
  }

  if found.is_clean() { 0 } else { 1 }
}
