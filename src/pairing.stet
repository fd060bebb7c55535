// Sorts the interfaces into links and faults.
//
// An interface may have several addresses, as when it runs both IPv4 and IPv6. So interfaces that
// share subnets are judged as a group, which is a link only if all of its subnets agree.
import graph
import ./inventory { Interface }
import ./netip { Address }
import ./subnets { End, Flaw, Subnet }

part proofs/pairing

// `a` and `b` are positions in the inventory.
pub data Link { a: Size, b: Size, subnets: List<Subnet> }

pub type Problem =
  | unreadable(Text)
  | flawed(Flaw, subnet: Text)
  | not_point_to_point
  | several_far_ends  // Each subnet is a pair, but they lead to different interfaces.
  | ignored_third_end(subnet: Text)

pub data Fault { interfaces: List<Size>, problems: List<Problem> }

// Each interface is in just one of the three. `ignored` has positions, in order, and only
// `ignoring.pair` puts any there.
pub data Pairing { links: List<Link>, faults: List<Fault>, ignored: Set<Size> }

// How many times the links and the faults mention an interface.
pub spec fn appearances(links: [Link], faults: [Fault], at: Int) -> Int {
  links.count(link => link.a == at)
    + links.count(link => link.b == at)
    + faults.sum(fault => fault.interfaces.count(each => each == at))
}

pub spec fn share_no_interface(links: [Link]) -> Bool {
  every i, one in links {
    every j, other in links {
      i == j or (one.a != other.a and one.a != other.b and one.b != other.b)
    }
  }
}

// Whether the link has a subnet, and no other interface has an address in any that it has.
pub spec fn has_no_third_end(link: Link, interfaces: [Interface]) -> Bool {
  link.subnets.size > 0 and every subnet in link.subnets {
    every at, interface in interfaces {
      every address in interface.addresses {
        if subnets.holds(subnet.prefix, address) { at == link.a or at == link.b }
      }
    }
  }
}

// Whether each of the link's subnets has just two addresses, whose masks are the same.
spec fn has_matching_masks(link: Link) -> Bool {
  every subnet in link.subnets {
    subnet.ends.size == 2 and subnet.ends[0].address.host_bits == subnet.ends[1].address.host_bits
  }
}

// Whether each of the link's subnets has an address that each of its two interfaces really has, and
// the mask that they both have.
pub spec fn is_on_its_interfaces(link: Link, interfaces: [Interface]) -> Bool {
  link.a < link.b < interfaces.size and every subnet in link.subnets {
    has_address_on(interfaces[link.a], subnet) and has_address_on(interfaces[link.b], subnet)
  }
}

spec fn has_address_on(interface: Interface, subnet: Subnet) -> Bool {
  subnets.is_point_to_point(subnet.prefix) and any address in interface.addresses {
    subnets.holds(subnet.prefix, address) and address.host_bits == subnet.prefix.host_bits
  }
}

// Every address of every interface, in order.
pub spec fn all_ends(interfaces: [Interface]) -> [End] {
  last = interfaces.last() else return []
  at = Size.of(interfaces.size - 1) else return []
  all_ends(interfaces[..at])
    + last.addresses.map(address => End { interface: at, device: last.device, address })
}

// Whether these are one end of `a` and one of `b`, set as they should be, and no more.
pub spec fn are_just_the_pair(ends: [End], a: Int, b: Int) -> Bool {
  ends is [first, second]
    and first.interface == a
    and second.interface == b
    and subnets.are_well_set(first, second)
}

// Whether `a` has a point-to-point mask, and every point-to-point subnet that has an address of `a`
// or `b`, whoever's mask defines it, has just those two ends.
pub spec fn face_each_other(ends: [End], a: Int, b: Int) -> Bool {
  (any end in ends {
    end.interface == a and subnets.is_point_to_point(end.address)
  })
    and every definer in ends {
      every own in ends {
        if subnets.is_point_to_point(definer.address)
            and (own.interface == a or own.interface == b)
            and subnets.holds(definer.address, own.address) {
          are_just_the_pair(ends.filter(end => subnets.holds(definer.address, end.address)), a, b)
        }
      }
    }
}

pub spec fn is_readable(interfaces: [Interface], at: Int) -> Bool {
  0 <= at < interfaces.size and interfaces[at].unreadable.is_empty()
}

// Whether two interfaces are correctly set to be a link.
pub spec fn should_be_linked(interfaces: [Interface], a: Int, b: Int) -> Bool {
  opaque
  a < b
    and is_readable(interfaces, a)
    and is_readable(interfaces, b)
    and face_each_other(all_ends(interfaces), a, b)
}

// Links and faults come in the order of their first interfaces.
pub fn pair(interfaces: [Interface]) -> Pairing {
  claim every at in 0..interfaces.size { appearances(result.links, result.faults, at) == 1 }
  claim result.ignored.is_empty()
  claim share_no_interface(result.links)
  claim every link in result.links { has_no_third_end(link, interfaces) }
  claim every link in result.links { has_matching_masks(link) }
  claim every link in result.links { is_on_its_interfaces(link, interfaces) }
  claim every link in result.links { should_be_linked(interfaces, link.a, link.b) }

  // A fault is no way out: two interfaces that are correctly set are always a link.
  claim every a in 0..interfaces.size {
    every b in 0..interfaces.size {
      if should_be_linked(interfaces, a, b) {
        any link in result.links { link.a == a and link.b == b }
      }
    }
  }

  ends = ends_of(interfaces)
  all_subnets = subnets.find(ends)
  labels = group_labels(interfaces.size, all_subnets)
  prove are_subnets_of(all_subnets, ends)
  subnets_by_label = subnets_of_groups(all_subnets, labels)
  var links = List<Link>(), faults = List<Fault>()
  members_by_label = groups(labels)
  for label, members in members_by_label {
    invariant every at in 0..interfaces.size {
      appearances(links, faults, at) == Int(not _rest.has(labels[at]))
    }

    invariant share_no_interface(links)
    invariant every link in links {
      link.a < link.b < labels.size
        and not _rest.has(labels[link.a])
        and labels[link.a] == labels[link.b]
    }

    invariant every link in links { is_on_its_interfaces(link, interfaces) }
    invariant every link in links { has_no_third_end(link, interfaces) }
    invariant every link in links { should_be_linked(interfaces, link.a, link.b) }
    invariant every a in 0..interfaces.size {
      every b in 0..interfaces.size {
        if should_be_linked(interfaces, a, b) and not _rest.has(labels[a]) {
          any link in links { link.a == a and link.b == b }
        }
      }
    }

    own_subnets = subnets_by_label.get(label) else []
    prove are_subnets_with(label, own_subnets, all_subnets, labels)
    prove every subnet in own_subnets { subnets.is_complete(subnet, ends) }
    proof group_decides(interfaces, ends, all_subnets, labels, label, members, own_subnets)
    match judge(members, interfaces, own_subnets) {
      :link(link) => links.push(link)
      :fault(problems) => faults.push(Fault { interfaces: members, problems })
    }
  }

  Pairing { links, faults, ignored: Set() }
}

type Verdict = link(Link) | fault(List<Problem>)

fn judge(members: [Size], interfaces: [Interface], own_subnets: [Subnet]) -> Verdict {
  claim if result is :link(link) {
    members == [link.a, link.b]
      and link.subnets == own_subnets
      and link.subnets.size > 0
      and has_matching_masks(link)
      and every subnet in link.subnets { joins(subnet, link.a, link.b) }
  }

  claim (result is :link(_)) == is_good_group(members, interfaces, own_subnets)

  problems = problems_of(members, interfaces, own_subnets)
  if not problems.is_empty() { return :fault(problems) }
  if own_subnets.is_empty() { return :fault([:not_point_to_point]) }
  if members is [a, b] and own_subnets.all(subnet => joins(subnet, a, b)) {
    return :link(Link { a, b, subnets: own_subnets })
  }

  :fault([:several_far_ends])
}

pub spec fn has_every_address(ends: [End], interfaces: [Interface]) -> Bool {
  every at, interface in interfaces {
    every address in interface.addresses {
      any end in ends { end.interface == at and end.address == address }
    }
  }
}

pub fn ends_of(interfaces: [Interface]) -> List<End> {
  claim has_every_address(result, interfaces)
  claim result == all_ends(interfaces)
  claim has_only_real_addresses(result, interfaces)

  var ends = List<End>()
  for at, interface in interfaces {
    invariant ends == all_ends(interfaces[..at])

    for address in interface.addresses {
      ends.push(End { interface: at, device: interface.device, address })
    }
  }

  ends
}

// Returns a label for each interface. Those that a chain of subnets connects get the same one.
fn group_labels(interface_count: Size, all_subnets: [Subnet]) -> List<Size> {
  claim result.size == interface_count
  claim is_grouping(result, all_subnets)

  var sets = graph.UnionFind.new()
  for next, subnet in all_subnets {
    invariant every done in all_subnets[..next] { is_united(sets, done.ends) }
    invariant keeps_pairs_apart(sets, all_subnets, interface_count)

    for end in subnet.ends { _ = sets.union(subnet.ends[0].interface, end.interface) }
  }

  sets.labels(interface_count)
}

// Returns the positions that have each label.
fn groups(labels: [Size]) -> Map<Size, List<Size>> {
  claim every label in labels { result.has(label) }
  claim every label, members in result { members == positions_of(label, labels, labels.size) }

  claim every label, members in result {
    every at in 0..labels.size {
      members.count(each => each == at) == Int(labels[at] == label)
    }
  }

  var found = Map<Size, List<Size>>()
  for next, label in labels {
    invariant every at in 0..next { found.has(labels[at]) }
    invariant every key, members in found { members == positions_of(key, labels, next) }

    invariant every key, members in found {
      every at in 0..labels.size {
        members.count(each => each == at) == Int(at < next and labels[at] == key)
      }
    }

    found.get_or_insert(label, []).push(next)
  }

  found
}

// Returns the subnets of the interfaces that have each label.
fn subnets_of_groups(all_subnets: [Subnet], labels: [Size]) -> Map<Size, List<Subnet>> {
  claim every label: Size {
    are_subnets_with(label, result.get(label) else [], all_subnets, labels)
  }

  all_subnets.group_by(subnet => labels[subnet.ends[0].interface])
}

fn problems_of(members: [Size], interfaces: [Interface], own_subnets: [Subnet]) -> List<Problem> {
  spec has_no_flaw = every subnet in own_subnets { subnet.flaw() is none }
  spec is_all_read = every at in members { is_readable(interfaces, at) }
  claim result.is_empty() == (has_no_flaw and is_all_read)

  var problems = List<Problem>()
  for at in members {
    for text in interfaces[at].unreadable { problems.push(:unreadable(text)) }
  }

  for subnet in own_subnets {
    if subnet.flaw() is some(flaw) { problems.push(:flawed(flaw, subnet.prefix.subnet)) }
  }

  problems
}

// A subnet's ends and a group's members are both in the inventory's order.
fn joins(subnet: Subnet, a: Size, b: Size) -> Bool {
  subnet.ends is [first, second] and first.interface == a and second.interface == b
}
