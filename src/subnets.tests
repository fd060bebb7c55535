import ./netip { Netip }

fn end_at(interface: Size, device: Str, text: Str) -> End {
  End { interface, device, address: Netip.parse(text) else panic("that's an address") }
}

// Puts each address on its own device, and describes the subnets.
fn judge(addresses: Str) -> Text {
  var ends = List<End>()
  for at, text in addresses.words().list() { ends.push(end_at(at, "r{at}", text)) }
  find(ends).map(subnet => "{subnet.prefix.subnet} {subnet.flaw()?.name else "pair"}").join(", ")
}

test "both addresses of a two-address subnet are usable" {
  expect judge("10.0.0.0/31 10.0.0.1/31") == "10.0.0.0/31 pair"
  expect judge("255.255.255.254/31 255.255.255.255/31") == "255.255.255.254/31 pair"
  expect judge("2001:db8::/127 2001:db8::1/127") == "2001:db8::/127 pair"
}

test "two-address subnets that are neighbors stay apart" {
  expect judge("10.0.0.0/31 10.0.0.2/31 10.0.0.1/31 10.0.0.3/31")
    == "10.0.0.0/31 pair, 10.0.0.2/31 pair"
  expect judge("10.0.0.1/31 10.0.0.2/31") == "10.0.0.0/31 orphan, 10.0.0.2/31 orphan"
}

test "a four-address subnet keeps its first address, and in IPv4 its last" {
  expect judge("10.0.0.1/30 10.0.0.2/30") == "10.0.0.0/30 pair"
  expect judge("10.0.0.0/30 10.0.0.1/30") == "10.0.0.0/30 reserved_address"
  expect judge("10.0.0.2/30 10.0.0.3/30") == "10.0.0.0/30 reserved_address"
  expect judge("2001:db8::/126 2001:db8::1/126") == "2001:db8::/126 reserved_address"
  expect judge("2001:db8::2/126 2001:db8::3/126") == "2001:db8::/126 pair"
}

test "a far end with any other mask is a mismatch" {
  length = each(0, 24, 29, 31, 32)
  expect judge("10.0.0.2/{length} 10.0.0.1/30") == "10.0.0.0/30 mismatched_masks"
}

test "a wide mask spoils only its own link" {
  expect judge("10.0.0.0/31 10.0.0.1/24 10.0.0.2/31 10.0.0.3/31 10.0.0.9/24")
    == "10.0.0.0/31 mismatched_masks, 10.0.0.2/31 pair"
}

test "a third end spoils a pair, whatever its mask" {
  third = each("10.0.0.1/30", "10.0.0.3/30", "10.0.0.0/31", "10.0.0.2/32", "10.0.0.3/24")
  expect judge("10.0.0.1/30 10.0.0.2/30 {third}") == "10.0.0.0/30 crowded"
}

test "a /30 that overlaps a /31 pair spoils it" {
  expect judge("10.0.0.0/31 10.0.0.1/31 10.0.0.2/30") == "10.0.0.0/30 crowded"
}

test "a pair needs two addresses and two devices" {
  expect judge("10.0.0.1/30 10.0.0.1/30") == "10.0.0.0/30 same_address"
  looped = find([end_at(0, "r", "10.0.0.0/31"), end_at(1, "r", "10.0.0.1/31")])
  expect looped[0].flaw() == :same_device
}
