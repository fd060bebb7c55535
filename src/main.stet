// cablelinks INTERFACES
//
// Lists the interfaces in a file.
import cli
import io
import system
import ./inventory { Inventory }
import ./sheet

// Rebuilds a network's links from the addresses on its equipment.
data Options {
  interfaces: cli.File,  // CSV with the columns island, device, interface and address
}

Options is cli.Cli { interfaces as "INTERFACES" }

data BadInput { message: Text }

fn load<T: Owned>(file: cli.File, parse: fn(Str) -> T fails sheet.Invalid) -> T {
  text = io.read_text(file.path()) catch e { fail BadInput { message: e.unquoted() } }
  parse(text) catch e {
    fail BadInput { message: "{file}: line {e.line}: {e.message}" }
  }
}

fn complain(exit_code: u8, message: Str) -> u8 {
  io.report(exit_code, "cablelinks: {system.unquoted_line(message)}")
}

fn main() -> u8 {
  options = cli.read<Options>("cablelinks") catch e { return cli.report(e) }
  equipment = load(options.interfaces, text => Inventory.parse(text)) catch e {
    return complain(2, e.message)
  }

  for interface in equipment.interfaces { Console.print(interface.label()) }
  0
}
