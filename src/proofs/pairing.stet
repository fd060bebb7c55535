// Why the links that `pair` finds are exactly the interfaces that face each other.
part of pairing

// What `subnets.find` claims of its result.
spec fn are_subnets_of(all_subnets: [Subnet], ends: [End]) -> Bool {
  opaque
  (every subnet in all_subnets { is_subnet_of(subnet, ends) }) and every end in ends {
    if subnets.is_point_to_point(end.address) {
      any subnet in all_subnets { subnets.contains(subnet.prefix, end.address) }
    }
  }
}

pub spec fn is_subnet_of(subnet: Subnet, ends: [End]) -> Bool {
  subnets.is_complete(subnet, ends)
    and subnets.is_point_to_point(subnet.prefix)
    and any end in ends { end.address == subnet.prefix }
}

// Two interfaces that face each other share a subnet, and share none with a third.
proof fn pair_has_subnets(ends: [End], all_subnets: [Subnet], a: Int, b: Int) {
  require are_subnets_of(all_subnets, ends), face_each_other(ends, a, b)
  claim keep_to_themselves(all_subnets, a, b)
  claim any subnet in all_subnets { are_just_the_pair(subnet.ends, a, b) }
}

// A label that only `a` and `b` have makes a group of just those two.
proof fn group_of_two(labels: [Size], a: Int, b: Int, size: Int) {
  require 0 <= a < b < labels.size, 0 <= size <= labels.size
  require every at in 0..labels.size { (labels[at] == labels[a]) == (at == a or at == b) }
  claim positions_of(labels[a], labels, size)
    == if size > b { [a, b] } else if size > a { [a] } else { [] }
  decreases size

  if size > 0 { group_of_two(labels, a, b, size - 1) }
}

spec fn is_united(sets: graph.UnionFind, ends: [End]) -> Bool {
  every end in ends {
    sets.smallest_in_set(end.interface) == sets.smallest_in_set(ends[0].interface)
  }
}

spec fn keeps_pairs_apart(sets: graph.UnionFind, all_subnets: [Subnet], size: Int) -> Bool {
  every a in 0..size {
    every b in 0..size {
      if keep_to_themselves(all_subnets, a, b) {
        every at: Int {
          is_either(sets.smallest_in_set(at), a, b) == is_either(at, a, b)
        }
      }
    }
  }
}

spec fn is_either(at: Int, a: Int, b: Int) -> Bool { at == a or at == b }

// Whether no subnet ties `a` or `b` to a third interface.
spec fn keep_to_themselves(all_subnets: [Subnet], a: Int, b: Int) -> Bool {
  every subnet in all_subnets {
    every end in subnet.ends {
      if end.interface == a or end.interface == b { are_just_the_pair(subnet.ends, a, b) }
    }
  }
}

// The positions below `size` that have the label.
spec fn positions_of(label: Size, labels: [Size], size: Int) -> [Int] {
  range_list(0, size).filter(at => labels.get(at) == label)
}

spec fn has_only_real_addresses(ends: [End], interfaces: [Interface]) -> Bool {
  every end in ends {
    end.interface < interfaces.size and interfaces[end.interface].addresses.has(end.address)
  }
}

// Whether each subnet's interfaces have one label, and two that keep to themselves have their own.
spec fn is_grouping(labels: [Size], all_subnets: [Subnet]) -> Bool {
  opaque
  are_united = every subnet in all_subnets {
    every end in subnet.ends {
      if end.interface < labels.size and subnet.ends[0].interface < labels.size {
        labels[end.interface] == labels[subnet.ends[0].interface]
      }
    }
  }

  are_united and every a in 0..labels.size {
    every b in 0..labels.size {
      if keep_to_themselves(all_subnets, a, b) {
        every at in 0..labels.size { is_either(labels[at], a, b) == is_either(at, a, b) }
      }
    }
  }
}

spec fn has_label(subnet: Subnet, label: Size, labels: [Size]) -> Bool {
  subnet.ends.size > 0 and labels.get(subnet.ends[0].interface) == label
}

// Whether `own_subnets` are just the ones that have the label.
spec fn are_subnets_with(
  label: Size,
  own_subnets: [Subnet],
  all_subnets: [Subnet],
  labels: [Size],
) -> Bool {
  (every subnet in own_subnets { all_subnets.has(subnet) and has_label(subnet, label, labels) })
    and every subnet in all_subnets {
      own_subnets.has(subnet) or not has_label(subnet, label, labels)
    }
}

spec fn is_good_group(members: [Size], interfaces: [Interface], own_subnets: [Subnet]) -> Bool {
  members is [a, b]
    and is_readable(interfaces, a)
    and is_readable(interfaces, b)
    and own_subnets.size > 0
    and every subnet in own_subnets { are_just_the_pair(subnet.ends, a, b) }
}

// Two interfaces that face each other are a group, whose subnets are all pairs.
proof fn pair_is_group(
  ends: [End],
  all_subnets: [Subnet],
  labels: [Size],
  own_subnets: [Subnet],
  a: Int,
  b: Int,
) {
  require 0 <= a < b < labels.size, face_each_other(ends, a, b)
  require are_subnets_of(all_subnets, ends), is_grouping(labels, all_subnets)
  require are_subnets_with(labels[a], own_subnets, all_subnets, labels)
  claim positions_of(labels[a], labels, labels.size) == [a, b]
  claim own_subnets.size > 0
  claim every subnet in own_subnets { are_just_the_pair(subnet.ends, a, b) }

  pair_has_subnets(ends, all_subnets, a, b)
  group_of_two(labels, a, b, labels.size)
}

// A subnet that's a pair has its ends' mask, so no mask in it defines a smaller subnet.
proof fn pair_has_one_mask(ends: [End], subnet: Subnet, a: Int, b: Int) {
  require is_subnet_of(subnet, ends), are_just_the_pair(subnet.ends, a, b)
  claim every end in subnet.ends { ends.has(end) and subnets.holds(subnet.prefix, end.address) }
  claim every end in subnet.ends { end.address.host_bits == subnet.prefix.host_bits }
}

proof fn same_subnet(ends: [End], first: Address, second: Address) {
  require subnets.holds(first, second), first.host_bits == second.host_bits
  claim ends.filter(end => subnets.holds(first, end.address))
    == ends.filter(end => subnets.holds(second, end.address))

  if ends.size > 0 { same_subnet(ends[..ends.size - 1], first, second) }
}

// If a group's subnets are all pairs, its two interfaces face each other.
proof fn group_is_pair(
  ends: [End],
  all_subnets: [Subnet],
  labels: [Size],
  own_subnets: [Subnet],
  a: Int,
  b: Int,
) {
  require 0 <= a < b < labels.size, labels[a] == labels[b]
  require every end in ends { end.interface < labels.size }
  require are_subnets_of(all_subnets, ends), is_grouping(labels, all_subnets)
  require are_subnets_with(labels[a], own_subnets, all_subnets, labels)
  require own_subnets.size > 0, every subnet in own_subnets { are_just_the_pair(subnet.ends, a, b) }
  claim face_each_other(ends, a, b)

  pair_has_one_mask(ends, own_subnets[0], a, b)
  prove every definer in ends {
    every own in ends {
      if subnets.is_point_to_point(definer.address)
          and is_either(own.interface, a, b)
          and subnets.holds(definer.address, own.address) {
        are_just_the_pair(ends.filter(end => subnets.holds(definer.address, end.address)), a, b)
      }
    }
  } by {
    if all_subnets.first_where(subnet => subnets.contains(subnet.prefix, definer.address))
        is some(found) {
      prove is_subnet_of(found, ends)
      prove found.ends.has(own) and found.ends.has(definer)
      prove ends.has(found.ends[0])
      prove own_subnets.has(found)
      same_subnet(ends, found.prefix, definer.address)
    }
  }
}

// Judging a group by its own subnets gives the same answer as looking at every address.
proof fn group_decides(
  interfaces: [Interface],
  ends: [End],
  all_subnets: [Subnet],
  labels: [Size],
  label: Size,
  members: [Size],
  own_subnets: [Subnet],
) {
  require ends == all_ends(interfaces), has_only_real_addresses(ends, interfaces)
  require are_subnets_of(all_subnets, ends)
  require labels.size == interfaces.size, is_grouping(labels, all_subnets)
  require members == positions_of(label, labels, labels.size)
  require are_subnets_with(label, own_subnets, all_subnets, labels)
  claim if is_good_group(members, interfaces, own_subnets) {
    members[0] < members[1] < interfaces.size
      and should_be_linked(interfaces, members[0], members[1])
  } by {
    group_is_pair(ends, all_subnets, labels, own_subnets, members[0], members[1])
  }

  claim every subnet in own_subnets {
    if is_good_group(members, interfaces, own_subnets) {
      has_address_on(interfaces[members[0]], subnet)
        and has_address_on(interfaces[members[1]], subnet)
    }
  } by {
    pair_has_one_mask(ends, subnet, members[0], members[1])
  }

  claim every a in 0..interfaces.size {
    every b in 0..interfaces.size {
      if should_be_linked(interfaces, a, b) and labels[a] == label {
        is_good_group(members, interfaces, own_subnets) and members[0] == a and members[1] == b
      }
    }
  } by {
    pair_is_group(ends, all_subnets, labels, own_subnets, a, b)
  }
}
