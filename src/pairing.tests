import ./netip { Family }
import ./testing/inputs { parse_interfaces }

// Each argument is an interface's name and its addresses. Each is on a device of its own.
pub fn on_own_devices(interfaces: [Text]) -> List<Interface> {
  var rows = List<Text>()
  for at, interface in interfaces {
    words = interface.words().list()
    for address in words[1..] { rows.push("Nevis,r{at},{words[0]},{address}") }
  }

  parse_interfaces(rows).interfaces
}

// Each link with how many subnets it has, and then each fault with its problems.
pub fn outline(found: Pairing) -> List<Text> {
  found.links.map(link => "{link.a}-{link.b} on {link.subnets.size}")
    + found.faults.map(fault => "{fault.interfaces} {fault.problems.map(p => show(p)).join(" ")}")
}

fn show(problem: Problem) -> Text {
  match problem {
    :unreadable(text) => "unreadable:{text}"
    :flawed(flaw, _) => flaw.name
    :not_point_to_point => "not_point_to_point"
    :several_far_ends => "several_far_ends"
    :ignored_third_end(subnet) => "third end on {subnet}"
  }
}

// Each argument has the addresses of an interface.
fn outcome(interfaces: [Str]) -> List<Text> {
  outline(pair(on_own_devices(interfaces.map(addresses => "e0 {addresses}"))))
}

test "links and faults, in the order of the file" {
  expect outcome([]) == []
  expect outcome(["10.0.0.5/30", "10.0.0.9/30", "10.0.0.0/31", "10.0.0.1/31", "10.0.0.6/30", "x"])
    == ["0-4 on 1", "2-3 on 1", "[1] orphan", "[5] unreadable:x"]
}

test "three ends are one fault" {
  expect outcome(["10.0.0.1/30", "10.0.0.2/30", "10.0.0.2/30"]) == ["[0, 1, 2] crowded"]
}

test "two ends on a wide subnet aren't paired" {
  expect outcome(["10.0.0.1/29", "10.0.0.2/29"])
    == ["[0] not_point_to_point", "[1] not_point_to_point"]
}

test "IPv4 and IPv6 between the same interfaces are one link" {
  expect outcome(["10.0.0.0/31 fd00::/127 fe80::1/64", "fe80::1/64 fd00::1/127 10.0.0.1/31"])
    == ["0-1 on 2"]
}

test "a problem with one address spoils the link" {
  expect outcome(["10.0.0.0/31 fd00::/127", "10.0.0.1/31"]) == ["[0, 1] orphan"]
  expect outcome(["10.0.0.0/31 x", "10.0.0.1/31"]) == ["[0, 1] unreadable:x"]
}

test "a far end whose mask can't be read is neither an orphan nor a mismatch" {
  expect outcome(["10.0.0.1/30", "10.0.0.2 10.0.0.2"])
    == ["[0, 1] unreadable:10.0.0.2 unknown_mask"]
  expect outcome(["10.0.0.2", "10.0.0.1/30"]) == ["[0, 1] unreadable:10.0.0.2 unknown_mask"]
}

test "addresses that lead to different interfaces aren't guessed between" {
  expect outcome(["10.0.0.0/31 fd00::/127", "10.0.0.1/31", "fd00::1/127"])
    == ["[0, 1, 2] several_far_ends"]
}

test "an interface isn't linked to itself" {
  expect outcome(["10.0.0.0/31 10.0.0.1/31"]) == ["[0] same_device"]
}

// The model works on plain numbers: the address 10.0.0.host/length, on one of a few interfaces. In
// IPv6, it's the address that has the same last 32 bits, and a mask that's 96 bits longer.
type Few = Int where 0 <= it <= 4
type Host = Int where 0 <= it <= 7
type Length = Int where 29 <= it <= 32
data Setting { interface: Few, family: Family, host: Host, length: Length }
type Settings = List<Setting> where it.size <= 6

fn Setting.size(self) -> Int { 1 << (32 - @length) }

fn Setting.covers(self, other: Setting) -> Bool {
  @family == other.family and @host / @size() == other.host / @size()
}

fn Setting.is_usable(self) -> Bool {
  @length == 31 or @host % 4 is 1 | 2 or (@host % 4 == 3 and @family is :ipv6)
}

fn Setting.written(self) -> Text {
  match @family {
    :ipv4 => "10.0.0.{@host}/{@length}"
    :ipv6 => "::a00:{@host}/{@length + 96}"
  }
}

// Interfaces 3 and 4 are on one device.
fn device_of(interface: Int) -> Int { min(interface, 3) }

// Two interfaces are linked if some small subnet touches them, and each one that does has just two
// addresses: one of each interface, different, usable and with that subnet's mask.
fn model_links(settings: [Setting], a: Int, b: Int) -> Bool {
  touching = settings.filter(subnet => {
    subnet.length is 30 | 31
      and settings.any(each => subnet.covers(each) and (each.interface == a or each.interface == b))
  })

  device_of(a) != device_of(b) and not touching.is_empty() and touching.all(subnet => {
    inside = settings.filter(each => subnet.covers(each))
    inside.map(each => Int(each.interface)).sorted() == [a, b]
      and inside[0].host != inside[1].host
      and inside.all(each => each.length == subnet.length)
      and inside.all(each => each.is_usable())
  })
}

fn expect_model(generated: [Setting]) {
  var settings = List<Setting>(), rows = List<Text>()
  for each in generated.sorted_by(each => each.interface) {
    settings.push_unique(each)
    rows.push("Nevis,r{device_of(each.interface)},{each.interface},{each.written()}")
  }

  var expected = List<Text>()
  for a in 0..5 {
    for b in a + 1..5 {
      if model_links(settings, a, b) { expected.push("{a}-{b}") }
    }
  }

  interfaces = parse_interfaces(rows).interfaces
  found = pair(interfaces).links
  expect found.map(link => "{interfaces[link.a].name}-{interfaces[link.b].name}") == expected
}

fn good_pair(family: Family, host: Host, length: Length) -> List<Setting> {
  [
    Setting { interface: 0, family, host, length },
    Setting { interface: 1, family, host: host + 1, length },
  ]
}

// Random settings seldom make a link, so a good pair is put among them too.
test "the links match a plain model" (settings: Settings) {
  expect_model(settings)
  (host, length) = each((0, 31), (5, 30))
  ipv4 = good_pair(:ipv4, host, length)
  ipv6 = good_pair(:ipv6, host, length)
  for good in [ipv4, ipv6, ipv4 + ipv6] { expect_model(settings + good) }

  // Addresses meet more often when they're all of one family.
  for family in Family.all {
    alike = settings.map(each => Setting { ..each, family })
    expect_model(alike)
    expect_model(alike + good_pair(family, host, length))
  }
}

test "every way to set three ends in one block matches the model" {
  family = each(Family.all)
  var choices = List<(Host, Length)>()
  for host in 0..4 {
    for length in 29..=32 { choices.push((host, length)) }
  }

  for a in choices {
    for b in choices {
      two: List<Setting> = [
        Setting { interface: 0, family, host: a.0, length: a.1 },
        Setting { interface: 1, family, host: b.0, length: b.1 },
      ]
      expect_model(two)
      for c in choices {
        expect_model(two + [Setting { interface: 2, family, host: c.0, length: c.1 }])
      }
    }
  }
}

// Ways to write an address that the program doesn't take as an address and a mask length.
type Botch = no_mask | dotted_mask | long_mask | zone | command | labeled | second_in_cell | pasted

table botched(botch: Botch, host: Str) -> Text {
  :no_mask        | _ => host
  :dotted_mask    | _ => "{host} 255.255.255.252"
  :long_mask      | _ => "{host}/300"
  :zone           | _ => "{host}%e0/30"
  :command        | _ => "ip address {host}/30 secondary"
  :labeled        | _ => "(address={host})"
  :second_in_cell | _ => "192.0.2.1/32;{host}/30"
  :pasted         | _ => "{host[..1]}\u{200b}{host[1..]}/30"
}

test "a pair is a link exactly when no other cell has an address in its subnet" (
  family: Family,
  host: Host,
  botch: Botch,
) {
  (first, length) = each((0, 31), (2, 31), (5, 30))
  [a, b] = good_pair(family, first, length) else panic("a pair has two ends")
  third = Setting { interface: 2, family, host, length }
  rows: List<Text> = [
    "Nevis,r0,e0,{a.written()}",
    "Nevis,r1,e0,{b.written()}",
    "Nevis,r2,e0,{botched(botch, third.written().cut('/').0)}",
  ]
  faults = pair(parse_interfaces(rows).interfaces).faults
  expect faults.map(fault => "{fault.interfaces}")
    == [if a.covers(third) { "[0, 1, 2]" } else { "[2]" }]
}

// How many zeros go before each of an address's four numbers.
type Padding = [Few; 4]

test "a padded address is a third end exactly where its numbers, in decimal, put it" (
  network: [u8; 2],
  last: u8,
  padding: Padding,
  botch: Botch?,
) {
  numbers: [u8; 4] = [10, network[0], network[1], last]
  padded = List.filled_by(4, at => "{"0".repeat(padding[at])}{numbers[at]}").join(".")
  third = if botch is some(kind) { botched(kind, padded) } else { "{padded}/32" }

  (offset, length) = each((0, 31), (2, 31), (1, 30))
  first = Int(last) / 4 * 4 + offset
  start = "10.{network[0]}.{network[1]}"
  rows: List<Text> = [
    "Nevis,r0,e0,{start}.{first}/{length}",
    "Nevis,r1,e0,{start}.{first + 1}/{length}",
    "Nevis,r2,e0,{third}",
  ]
  is_inside = length == 30 or first <= last <= first + 1
  faults = pair(parse_interfaces(rows).interfaces).faults
  expect faults.map(fault => "{fault.interfaces}") == [if is_inside { "[0, 1, 2]" } else { "[2]" }]
}
