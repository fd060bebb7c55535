// Reads interface addresses with Go's net/netip. netip.go answers the port.

pub type Family = ipv4 | ipv6
pub type HostBits = Int where 0 <= it <= 128
pub type Offset = Int where 0 <= it <= 3

// An address and its mask. Every text is in netip's canonical spelling, so equal means the same.
//
// No point-to-point subnet is larger than four addresses, so an address is given as a place in
// its *block*, the aligned run of four that holds it. The examples are for 10.0.0.6/31.
pub data Address {
  text: Text,    // 10.0.0.6/31
  subnet: Text,  // 10.0.0.6/31, with the host bits cleared
  family: Family,
  host_bits: HostBits,  // 1, the bits that the mask leaves over
  block: Text,          // 10.0.0.4
  offset: Offset,       // 2
  has_mask: Bool,       // If not, it's taken as a subnet of one address, so it defines no link.
}

pub port Netip {
  // Returns none unless the text is an address and a mask length, such as 10.0.0.1/30.
  parse(text: Str) readonly -> Address?

  // Returns each address that's a word of the text, without any mask that follows it. Four dotted
  // numbers are read in decimal, even with leading zeros.
  find_all(text: Str) readonly -> List<Address>
}
