// The interfaces on the equipment, from a file that has a row for each address.
import ./names { Names }
import ./netip { Address, Netip }
import ./sheet

// Two interfaces on one island or one device have the same spelling of its name.
pub data Interface {
  island: Text,
  device: Text,
  name: Text,
  addresses: List<Address> = [],
  unreadable: List<Text> = [],  // the cells that aren't an address and a mask length
}

// Other modules refer to an interface by its position in `interfaces`, which is the file's order.
pub type Inventory { pub readonly interfaces: List<Interface>, positions: Map<(Text, Text), Size> }

pub fn Interface.label(self) -> Text { "{@device} {@name}" }

// What identifies an interface, however it's spelled.
pub fn key(device: Str, name: Str) -> (Text, Text) { (names.key(device), names.key(name)) }

pub fn Inventory.find(self, device: Str, name: Str) -> Size? { @positions.get(key(device, name)) }

pub fn Inventory.parse(text: Str) -> Inventory {
  var interfaces = List<Interface>(), positions = Map<(Text, Text), Size>()
  var islands = Names(), devices = Names(), island_of = Map<Text, Text>()
  var seen = Set<(Size, Text)>()
  for row in sheet.rows(text, ["island", "device", "interface", "address"]) {
    island = islands.spelling(row.required("island"))
    device = devices.spelling(row.required("device"))
    name = row.required("interface")
    first_island = island_of.get_or_insert(device, island)
    if first_island != island {
      fail row.invalid("{device} is on both {first_island} and {island}")
    }

    at = positions.get_or_insert(key(device, name), interfaces.size)
    if at == interfaces.size { interfaces.push(Interface { island, device, name }) }

    // A row that's repeated says nothing new, and mustn't count as another end.
    written = row.cell("address")
    match Netip.parse(written) {
      some(address) => if seen.add((at, address.text)) { interfaces[at].addresses.push(address) }
      none => if seen.add((at, written)) {
        interfaces[at].unreadable.push(written)

        // An address is an end of the subnet that it's in, even if the rest of its cell is wrong.
        interfaces[at].addresses += Netip.find_all(names.key(written))
      }
    }
  }

  Inventory { interfaces, positions }
}
