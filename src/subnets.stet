// Finds the point-to-point subnets, and judges whether each one's addresses make a pair.
import ./netip { Address, Family }

// One address of one interface.
pub data End { interface: Size, device: Text, address: Address }

// `prefix` is the address whose mask defines the subnet.
pub data Subnet { prefix: Address, ends: List<End> }

pub table Flaw     | title: Str {
  orphan           | "orphaned end"
  crowded          | "more than two ends"
  same_address     | "same address at both ends"
  mismatched_masks | "mismatched masks"
  unknown_mask     | "an end with an unknown mask"
  reserved_address | "reserved address"
  same_device      | "both ends on one device"
}

pub fn is_point_to_point(address: Address) -> Bool { 1 <= address.host_bits <= 2 }

// Whether the address is in a point-to-point prefix's subnet. Its own mask doesn't matter, so an
// end with the wrong mask is still found.
pub fn holds(prefix: Address, address: Address) -> Bool {
  // The other claims rely on this function, so it's checked against what a mask means.
  claim if is_point_to_point(prefix) {
    result
      == (prefix.block == address.block
        and (prefix.offset >> prefix.host_bits) == (address.offset >> prefix.host_bits))
  }

  prefix.block == address.block
    and (prefix.host_bits == 2 or prefix.offset / 2 == address.offset / 2)
}

// A subnet of four addresses keeps its first, and in IPv4 its last for broadcasts. A subnet of two
// keeps neither (RFC 3021 and RFC 6164).
table is_reserved(family: Family, host_bits: Int, offset: Int) -> Bool {
  _     | 2 | 0 => true
  :ipv4 | 2 | 3 => true
  _     | _ | _ => false
}

fn End.is_reserved(self) -> Bool {
  is_reserved(@address.family, @address.host_bits, @address.offset)
}

// Whether the subnet has all of the ends whose addresses are in it, and no others.
pub spec fn is_complete(subnet: Subnet, ends: [End]) -> Bool {
  subnet.ends == ends.filter(end => holds(subnet.prefix, end.address))
}

// Whether every address in the inner prefix's subnet is in the outer one's too.
pub fn contains(outer: Address, inner: Address) -> Bool {
  holds(outer, inner) and outer.host_bits >= inner.host_bits
}

// Whether a host may have the address. This is worded apart from `is_reserved`, to check it.
spec fn is_usable(address: Address) -> Bool {
  address.host_bits != 2 or 1 <= address.offset <= if address.family is :ipv4 { 2 } else { 3 }
}

// Whether two ends in one subnet are set as the ends of a link should be.
pub spec fn are_well_set(a: End, b: End) -> Bool {
  a.device != b.device
    and a.address.host_bits == b.address.host_bits
    and a.address.offset != b.address.offset
    and is_usable(a.address)
    and is_usable(b.address)
}

// Returns the subnets that the ends' masks define. They don't overlap: if a /31 lies inside a /30,
// there's only the /30. A wide mask defines none, so one mistyped /24 spoils only its own link.
pub fn find(ends: [End]) -> List<Subnet> {
  claim every subnet in result { is_complete(subnet, ends) }

  claim every subnet in result { is_point_to_point(subnet.prefix) }

  // No subnet is made up, and none is missed.
  claim every subnet in result {
    any end in ends { end.address == subnet.prefix }
  }

  claim every end in ends {
    if is_point_to_point(end.address) {
      any subnet in result { contains(subnet.prefix, end.address) }
    }
  }

  var found = List<Subnet>()
  blocks = ends.group_by(end => end.address.block)
  for _, block in blocks {
    invariant every subnet in found { is_complete(subnet, ends) }
    invariant every subnet in found {
      any end in ends { end.address == subnet.prefix }
    }

    invariant every end in ends {
      if is_point_to_point(end.address) and not _rest.has(end.address.block) {
        any subnet in found { contains(subnet.prefix, end.address) }
      }
    }

    for prefix in widest_prefixes(block) {
      prove block == ends.filter(end => end.address.block == prefix.block)
      proof block_has_subnet(ends, prefix)
      found.push(Subnet { prefix, ends: block.filter(end => holds(prefix, end.address)) })
    }
  }

  found
}

// To find a subnet's ends, it's enough to look in its block.
proof fn block_has_subnet(ends: [End], prefix: Address) {
  spec block = ends.filter(end => end.address.block == prefix.block)
  claim block.filter(end => holds(prefix, end.address))
    == ends.filter(end => holds(prefix, end.address))

  if ends.size > 0 { block_has_subnet(ends[..ends.size - 1], prefix) }
}

// A block is one subnet of four addresses, or up to two subnets of two.
fn widest_prefixes(block: [End]) -> List<Address> {
  claim every prefix in result {
    is_point_to_point(prefix) and any end in block { end.address == prefix }
  }

  claim every end in block {
    if is_point_to_point(end.address)
        and every other in block { other.address.block == end.address.block } {
      any prefix in result { contains(prefix, end.address) }
    }
  }

  if block.first_where(end => end.address.host_bits == 2) is some(end) { return [end.address] }
  var prefixes = List<Address>()
  for half in 0..2 {
    first = block.first_where(end => end.address.host_bits == 1 and end.address.offset / 2 == half)
    if first is some(end) { prefixes.push(end.address) }
  }

  prefixes
}

// Returns why the subnet's ends aren't a pair, or none if they are.
pub fn Subnet.flaw(self) -> Flaw? {
  claim (result is none) == (@ends is [a, b] and are_well_set(a, b))
  claim if result is none {
    @ends.size == 2 and @ends[0].address.host_bits == @ends[1].address.host_bits
  }

  // Two ends that hold both halves of a two-address subnet are never refused.
  claim if @ends is [a, b]
      and a.device != b.device
      and a.address.host_bits == 1
      and b.address.host_bits == 1
      and a.address.offset != b.address.offset {
    result is none
  }

  if @ends.size > 2 { return :crowded }
  [a, b] = @ends else return :orphan
  if a.address.offset == b.address.offset { return :same_address }
  if a.address.host_bits != b.address.host_bits {
    return if a.address.has_mask and b.address.has_mask { :mismatched_masks } else { :unknown_mask }
  }

  if a.is_reserved() or b.is_reserved() { return :reserved_address }
  if a.device == b.device { return :same_device }
  none
}
