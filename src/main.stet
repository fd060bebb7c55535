// cablelinks ADDRESS
//
// Prints the subnet of an address.
import cli
import io
import ./netip { Netip }

// Prints the subnet of an address.
data Options { address: Text }

Options is cli.Cli { address as "ADDRESS" }

fn main() -> u8 {
  options = cli.read<Options>("cablelinks") catch e { return cli.report(e) }
  address = Netip.parse(options.address) else return io.report(2, "cablelinks: not an address")
  Console.print(address.subnet)
  0
}
