// Sorts the interfaces into links and faults.
//
// An interface may have several addresses, as when it runs both IPv4 and IPv6. So interfaces that
// share subnets are judged as a group, which is a link only if all of its subnets agree.
import graph
import ./inventory { Interface }
import ./subnets { End, Flaw, Subnet }

// `a` and `b` are positions in the inventory.
pub data Link { a: Size, b: Size, subnets: List<Subnet> }

pub type Problem =
  | unreadable(Text)
  | flawed(Flaw, subnet: Text)
  | not_point_to_point
  | several_far_ends  // Each subnet is a pair, but they lead to different interfaces.

pub data Fault { interfaces: List<Size>, problems: List<Problem> }
pub data Pairing { links: List<Link>, faults: List<Fault> }

// How many times the links and the faults mention an interface.
spec fn appearances(links: [Link], faults: [Fault], at: Int) -> Int {
  links.count(link => link.a == at)
    + links.count(link => link.b == at)
    + faults.sum(fault => fault.interfaces.count(each => each == at))
}

// Whether the link has a subnet, and no other interface has an address in any that it has.
spec fn has_no_third_end(link: Link, interfaces: [Interface]) -> Bool {
  link.subnets.size > 0 and every subnet in link.subnets {
    every at, interface in interfaces {
      every address in interface.addresses {
        if subnets.holds(subnet.prefix, address) { at == link.a or at == link.b }
      }
    }
  }
}

// Whether each of the link's subnets has just two addresses, whose masks are the same.
spec fn has_matching_masks(link: Link) -> Bool {
  every subnet in link.subnets {
    subnet.ends.size == 2 and subnet.ends[0].address.host_bits == subnet.ends[1].address.host_bits
  }
}

// Links and faults come in the order of their first interfaces.
pub fn pair(interfaces: [Interface]) -> Pairing {
  claim every at in 0..interfaces.size { appearances(result.links, result.faults, at) == 1 }
  claim every link in result.links { has_no_third_end(link, interfaces) }
  claim every link in result.links { has_matching_masks(link) }

  ends = ends_of(interfaces)
  all_subnets = subnets.find(ends)
  labels = group_labels(interfaces.size, all_subnets)
  subnets_by_label = all_subnets.group_by(subnet => labels[subnet.ends[0].interface])
  var links = List<Link>(), faults = List<Fault>()
  members_by_label = groups(labels)
  for label, members in members_by_label {
    invariant every at in 0..interfaces.size {
      appearances(links, faults, at) == Int(not _rest.has(labels[at]))
    }

    own_subnets = subnets_by_label.get(label) else []
    prove every subnet in own_subnets { subnets.is_complete(subnet, ends) }
    match judge(members, interfaces, own_subnets) {
      :link(link) => links.push(link)
      :fault(problems) => faults.push(Fault { interfaces: members, problems })
    }
  }

  Pairing { links, faults }
}

type Verdict = link(Link) | fault(List<Problem>)

fn judge(members: [Size], interfaces: [Interface], own_subnets: [Subnet]) -> Verdict {
  claim if result is :link(link) {
    members == [link.a, link.b]
      and link.subnets == own_subnets
      and link.subnets.size > 0
      and has_matching_masks(link)
      and every subnet in link.subnets { joins(subnet, link.a, link.b) }
  }

  problems = problems_of(members, interfaces, own_subnets)
  if not problems.is_empty() { return :fault(problems) }
  if own_subnets.is_empty() { return :fault([:not_point_to_point]) }
  if members is [a, b] and own_subnets.all(subnet => joins(subnet, a, b)) {
    return :link(Link { a, b, subnets: own_subnets })
  }

  :fault([:several_far_ends])
}

spec fn has_every_address(ends: [End], interfaces: [Interface]) -> Bool {
  every at, interface in interfaces {
    every address in interface.addresses {
      any end in ends { end.interface == at and end.address == address }
    }
  }
}

fn ends_of(interfaces: [Interface]) -> List<End> {
  claim has_every_address(result, interfaces)

  var ends = List<End>()
  for at, interface in interfaces {
    for address in interface.addresses {
      ends.push(End { interface: at, device: interface.device, address })
    }
  }

  ends
}

// Returns a label for each interface. Those that a chain of subnets connects get the same one.
fn group_labels(interface_count: Size, all_subnets: [Subnet]) -> List<Size> {
  claim result.size == interface_count

  var sets = graph.UnionFind.new()
  for subnet in all_subnets {
    for end in subnet.ends { _ = sets.union(subnet.ends[0].interface, end.interface) }
  }

  sets.labels(interface_count)
}

// Returns the positions that have each label.
fn groups(labels: [Size]) -> Map<Size, List<Size>> {
  claim every label in labels { result.has(label) }
  claim every label, members in result {
    every at in 0..labels.size {
      members.count(each => each == at) == Int(labels[at] == label)
    }
  }

  var found = Map<Size, List<Size>>()
  for next, label in labels {
    invariant every at in 0..next { found.has(labels[at]) }
    invariant every key, members in found {
      every at in 0..labels.size {
        members.count(each => each == at) == Int(at < next and labels[at] == key)
      }
    }

    found.get_or_insert(label, []).push(next)
  }

  found
}

fn problems_of(members: [Size], interfaces: [Interface], own_subnets: [Subnet]) -> List<Problem> {
  claim if result.is_empty() {
    every subnet in own_subnets { subnet.flaw() is none }
  }

  var problems = List<Problem>()
  for at in members {
    for text in interfaces[at].unreadable { problems.push(:unreadable(text)) }
  }

  for subnet in own_subnets {
    if subnet.flaw() is some(flaw) { problems.push(:flawed(flaw, subnet.prefix.subnet)) }
  }

  problems
}

// A subnet's ends and a group's members are both in the inventory's order.
fn joins(subnet: Subnet, a: Size, b: Size) -> Bool {
  subnet.ends is [first, second] and first.interface == a and second.interface == b
}
