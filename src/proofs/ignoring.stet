// Why pairing again without some interfaces loses no link, and guesses none.
part of ignoring

spec fn is_cleared(rest: [Interface], interfaces: [Interface], ignored: Set<Size>) -> Bool {
  rest.size == interfaces.size and every at, interface in rest {
    if ignored.has(at) { interface.addresses.is_empty() } else { interface == interfaces[at] }
  }
}

// Clearing an interface's addresses removes its ends, and no others.
proof fn ends_of_cleared(rest: [Interface], interfaces: [Interface], ignored: Set<Size>) {
  require is_cleared(rest, interfaces, ignored)
  claim pairing.all_ends(rest) == heeded(pairing.all_ends(interfaces), ignored)

  if rest.size > 0 {
    ends_of_cleared(rest[..rest.size - 1], interfaces[..rest.size - 1], ignored)
  }
}

proof fn ends_in_subnet(ends: [End], ignored: Set<Size>, prefix: Address) {
  claim heeded(ends, ignored).filter(end => subnets.holds(prefix, end.address))
    == heeded(ends.filter(end => subnets.holds(prefix, end.address)), ignored)

  if ends.size > 0 { ends_in_subnet(ends[..ends.size - 1], ignored, prefix) }
}

// Two interfaces that face each other share no subnet with a third, so they don't miss it.
proof fn still_face_each_other(ends: [End], ignored: Set<Size>, a: Size, b: Size) {
  require pairing.face_each_other(ends, a, b), not ignored.has(a), not ignored.has(b)
  claim pairing.face_each_other(heeded(ends, ignored), a, b)

  prove every definer in ends {
    inside = ends.filter(end => subnets.holds(definer.address, end.address))
    if pairing.are_just_the_pair(inside, a, b) {
      heeded(ends, ignored).filter(end => subnets.holds(definer.address, end.address)) == inside
    }
  } by {
    ends_in_subnet(ends, ignored, definer.address)
  }
}

proof fn links_of_cleared(rest: [Interface], interfaces: [Interface], ignored: Set<Size>) {
  require is_cleared(rest, interfaces, ignored)
  claim every a in 0..interfaces.size {
    every b in 0..interfaces.size {
      if pairing.should_be_linked(interfaces, a, b) and not ignored.has(a) and not ignored.has(b) {
        pairing.should_be_linked(rest, a, b)
      }
    }
  } by {
    still_face_each_other(pairing.all_ends(interfaces), ignored, a, b)
  }

  claim every a in 0..interfaces.size {
    every b in 0..interfaces.size {
      if pairing.should_be_linked(rest, a, b) { are_well_set_without(ignored, interfaces, a, b) }
    }
  }

  ends_of_cleared(rest, interfaces, ignored)
}

// Whether the point-to-point prefix's subnet lies in one of these.
spec fn is_crowded(prefix: Address, crowded: Map<Text, List<Subnet>>) -> Bool {
  crowded.get(prefix.block) is some(nearby)
    and any subnet in nearby { subnets.contains(subnet.prefix, prefix) }
}

spec fn defines_crowd(prefix: Address, ends: [End]) -> Bool {
  subnets.is_point_to_point(prefix)
    and ends.filter(end => subnets.holds(prefix, end.address)).size > 2
}

proof fn wider_has_more_ends(ends: [End], outer: Address, inner: Address) {
  require subnets.contains(outer, inner), subnets.is_point_to_point(outer)
  claim ends.filter(end => subnets.holds(outer, end.address)).size
    >= ends.filter(end => subnets.holds(inner, end.address)).size

  if ends.size > 0 { wider_has_more_ends(ends[..ends.size - 1], outer, inner) }
}

// Whether these are just the subnets that have more than two ends.
spec fn are_the_crowded(crowded: Map<Text, List<Subnet>>, ends: [End]) -> Bool {
  opaque
  (every _, nearby in crowded {
    every subnet in nearby { pairing.is_subnet_of(subnet, ends) and subnet.ends.size > 2 }
  })
    and every definer in ends {
      if defines_crowd(definer.address, ends) { is_crowded(definer.address, crowded) }
    }
}

spec fn is_guess(link: Link, crowded: Map<Text, List<Subnet>>) -> Bool {
  any own in link.subnets { is_crowded(own.prefix, crowded) }
}

// A link that's there without ignoring anything is on no crowded subnet.
proof fn real_link_is_no_guess(
  link: Link,
  interfaces: [Interface],
  crowded: Map<Text, List<Subnet>>,
) {
  require are_the_crowded(crowded, pairing.all_ends(interfaces))
  require pairing.has_every_address(pairing.all_ends(interfaces), interfaces)
  require pairing.is_on_its_interfaces(link, interfaces)
  claim if pairing.should_be_linked(interfaces, link.a, link.b) { not is_guess(link, crowded) }
}

// The subnets of a link that has a third end include a crowded one.
proof fn third_end_makes_guess(
  link: Link,
  interfaces: [Interface],
  crowded: Map<Text, List<Subnet>>,
) {
  require are_the_crowded(crowded, pairing.all_ends(interfaces))
  require pairing.has_every_address(pairing.all_ends(interfaces), interfaces)
  require pairing.is_on_its_interfaces(link, interfaces), link.subnets.size > 0
  claim is_guess(link, crowded) or pairing.has_no_third_end(link, interfaces)
}
