// These tests call the real Go code.

test "an IPv4 address is placed in its block" {
  expect Netip.parse("10.0.0.6/31") == Address {
    text: "10.0.0.6/31",
    subnet: "10.0.0.6/31",
    family: :ipv4,
    host_bits: 1,
    block: "10.0.0.4",
    offset: 2,
    has_mask: true,
  }
}

test "an IPv6 address comes back in one spelling" {
  expect Netip.parse("2001:DB8:0:0::00FF/126") == Address {
    text: "2001:db8::ff/126",
    subnet: "2001:db8::fc/126",
    family: :ipv6,
    host_bits: 2,
    block: "2001:db8::fc",
    offset: 3,
    has_mask: true,
  }
}

test "the block and the offset don't depend on the mask" (last: u8, high: u8) {
  length = each(0, 24, 30, 31, 32)
  address = Netip.parse("10.0.{high}.{last}/{length}") else panic("that's an address")
  expect address.block == "10.0.{high}.{last / 4 * 4}" and address.offset == last % 4
  expect address.host_bits == 32 - length
}

test "an IPv6 address's block keeps all but its last two bits" (groups: [u16; 8]) {
  length = each(0, 64, 125, 126, 127, 128)
  high = groups[..7].map(group => group.hex(4)).join(":")
  last = groups[7]
  address = Netip.parse("{high}:{last.hex(4)}/{length}") else panic("that's an address")
  first = Netip.parse("{high}:{(last / 4 * 4).hex(4)}/128") else panic("that's an address")
  expect "{address.block}/128" == first.text and address.offset == last % 4
  expect address.family == :ipv6 and address.host_bits == 128 - length
}

test "an IPv4 address that's written as IPv6 is in another block" {
  expect Netip.parse("::ffff:10.0.0.1/126")?.block == "::ffff:10.0.0.0"
}

test "anything else is refused" {
  text = each(
    "",
    "10.0.0.1",
    "10.0.0.1/33",
    "10.0.0.256/30",
    "10.0.0.01/30",
    "10.0.0.1 255.255.255.252",
    "fe80::1%eth0/127",
    "10.0.0.1/30\0",
  )
  expect Netip.parse(text) is none
}

test "addresses are found among other words, and have no masks" {
  found = Netip.find_all("inet 10.0.0.6/30,FE80::1%eth0 x10.0.0.1 10.0.0.256 10.0.0.1.2")
  expect found.map(each => "{each.text} {each.block}") == ["10.0.0.6 10.0.0.4", "fe80::1 fe80::"]
  expect found.all(each => not each.has_mask and each.host_bits == 0)
  expect Netip.find_all(each("", "dhcp")) == []
}

test "no mistyping but leading zeros is guessed at" {
  word = each(
    "10.0.0.0256",
    "10.0.06",
    "10.0.0.06.1",
    "10..0.06",
    "010.0.0.",
    "10.0.0.0x6",
    "1O.0.0.06",
    "x10.0.0.06",
    "::ffff:10.0.0.06",
    "00000::1",
  )
  expect Netip.find_all("{word}/30") == []
}
