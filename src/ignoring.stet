// Pairs the interfaces again, without those that the user wants to hear nothing about.
import ./inventory { Interface }
import ./netip { Address }
import ./pairing { Fault, Link, Pairing, Problem }
import ./patterns { Patterns }
import ./subnets { End, Subnet }

part proofs/ignoring

spec fn heeded(ends: [End], ignored: Set<Size>) -> [End] {
  ends.filter(end => not ignored.has(end.interface))
}

// Whether two interfaces are correctly set to be a link, leaving out the ignored ones' addresses.
pub spec fn are_well_set_without(
  ignored: Set<Size>,
  interfaces: [Interface],
  a: Int,
  b: Int,
) -> Bool {
  opaque
  a < b
    and pairing.is_readable(interfaces, a)
    and pairing.is_readable(interfaces, b)
    and pairing.face_each_other(heeded(pairing.all_ends(interfaces), ignored), a, b)
}

// Whether these include all of the links that there are with nothing ignored.
spec fn has_every_link(links: [Link], interfaces: [Interface]) -> Bool {
  every a in 0..interfaces.size {
    every b in 0..interfaces.size {
      if pairing.should_be_linked(interfaces, a, b) {
        any link in links { link.a == a and link.b == b }
      }
    }
  }
}

// Whether the link is correctly set, and has no third end, not even one that's ignored.
spec fn is_sound(link: Link, interfaces: [Interface], ignored: Set<Size>) -> Bool {
  are_well_set_without(ignored, interfaces, link.a, link.b)
    and pairing.is_on_its_interfaces(link, interfaces)
    and pairing.has_no_third_end(link, interfaces)
}

spec fn has_far_end(at: Int, interfaces: [Interface]) -> Bool {
  any other in 0..interfaces.size {
    pairing.should_be_linked(interfaces, at, other)
      or pairing.should_be_linked(interfaces, other, at)
  }
}

// An interface is ignored if its name matches, unless it's in a link with nothing ignored.
pub fn pair(interfaces: [Interface], ignore: Patterns?) -> Pairing {
  claim every at in 0..interfaces.size {
    pairing.appearances(result.links, result.faults, at) + Int(result.ignored.has(at)) == 1
  }

  claim every at, interface in interfaces {
    result.ignored.has(at)
      == (ignore is some(given)
        and given.matches(interface.name)
        and not has_far_end(at, interfaces))
  }

  claim has_every_link(result.links, interfaces)
  claim every link in result.links { is_sound(link, interfaces, result.ignored) }
  claim pairing.share_no_interface(result.links)
  claim if ignore is none {
    result == pairing.pair(interfaces) and result.ignored.is_empty()
  }

  whole = pairing.pair(interfaces)
  unwanted = ignore else return whole
  pair_the_rest(interfaces, choose(interfaces, whole.links, unwanted))
}

fn choose(interfaces: [Interface], links: [Link], unwanted: Patterns) -> Set<Size> {
  claim every at, interface in interfaces {
    result.has(at)
      == (unwanted.matches(interface.name)
        and every link in links { link.a != at and link.b != at })
  }

  linked = Set.of(links.map(link => link.a) + links.map(link => link.b))
  var ignored = Set<Size>()
  for at, interface in interfaces {
    invariant every each in ignored { each < at }
    invariant every done in 0..at {
      ignored.has(done) == (not linked.has(done) and unwanted.matches(interfaces[done].name))
    }

    if not linked.has(at) and unwanted.matches(interface.name) { ignored.add(at) }
  }

  ignored
}

// Pairs the interfaces as if the ignored ones' rows were deleted, except as third ends.
fn pair_the_rest(interfaces: [Interface], ignored: Set<Size>) -> Pairing {
  claim identical(result.ignored, ignored)
  claim every at in 0..interfaces.size {
    pairing.appearances(result.links, result.faults, at) == Int(not ignored.has(at))
  }

  claim every a in 0..interfaces.size {
    every b in 0..interfaces.size {
      if pairing.should_be_linked(interfaces, a, b) and not ignored.has(a) and not ignored.has(b) {
        any link in result.links { link.a == a and link.b == b }
      }
    }
  }

  claim every link in result.links { is_sound(link, interfaces, ignored) }
  claim pairing.share_no_interface(result.links)

  left = cleared(interfaces, ignored)
  proof links_of_cleared(left, interfaces, ignored)
  rest = pairing.pair(left)
  prove every link in rest.links { not ignored.has(link.a) and not ignored.has(link.b) }
  prove every at in ignored { pairing.appearances(rest.links, [], at) == 0 }
  faults = without_faults_of_cleared(rest.faults, ignored)
  Pairing { ..refuse_guesses(rest.links, faults, interfaces), ignored }
}

// Makes a fault of each link that has a third end among all of the interfaces.
fn refuse_guesses(proposed: [Link], take faults: List<Fault>, interfaces: [Interface]) -> Pairing {
  proved require pairing.share_no_interface(proposed)
  proved require every link in proposed {
    pairing.is_on_its_interfaces(link, interfaces) and link.subnets.size > 0
  }

  claim every at in 0..interfaces.size {
    pairing.appearances(result.links, result.faults, at)
      == pairing.appearances(proposed, old faults, at)
  }

  claim every link in proposed {
    if pairing.should_be_linked(interfaces, link.a, link.b) { result.links.has(link) }
  }

  claim every link in result.links {
    proposed.has(link) and pairing.has_no_third_end(link, interfaces)
  }

  claim pairing.share_no_interface(result.links)

  crowded = crowded_subnets(pairing.ends_of(interfaces))
  var links = List<Link>()
  for next, link in proposed {
    invariant every at in 0..interfaces.size {
      pairing.appearances(links, faults, at)
        == pairing.appearances(proposed[..next], old faults, at)
    }

    invariant every kept in links { proposed[..next].has(kept) }
    invariant pairing.share_no_interface(links)

    proof real_link_is_no_guess(link, interfaces, crowded)
    proof third_end_makes_guess(link, interfaces, crowded)
    problems = third_ends(link, crowded)
    if problems.is_empty() {
      links.push(link)
    } else {
      faults.push(Fault { interfaces: [link.a, link.b], problems })
    }
  }

  faults.sort_by(fault => fault.interfaces[0])
  Pairing { links, faults, ignored: Set() }
}

// An ignored interface loses its addresses but keeps its place, so that no position changes.
fn cleared(interfaces: [Interface], ignored: Set<Size>) -> List<Interface> {
  claim is_cleared(result, interfaces, ignored)

  List.filled_by(interfaces.size, at => {
    interface = interfaces[at]
    if ignored.has(at) {
      Interface { ..interface, addresses: [], unreadable: [] }
    } else {
      interface
    }
  })
}

// `pairing.pair` makes a fault of each interface that `cleared` has left with no address. Those are
// taken out here, or they'd be reported as well as ignored.
fn without_faults_of_cleared(faults: [Fault], ignored: Set<Size>) -> List<Fault> {
  claim every at: Size {
    pairing.appearances([], result, at)
      == if ignored.has(at) { 0 } else { pairing.appearances([], faults, at) }
  }

  var kept = List<Fault>()
  for fault in faults {
    interfaces = fault.interfaces.filter(at => not ignored.has(at))
    if not interfaces.is_empty() { kept.push(Fault { ..fault, interfaces }) }
  }

  kept
}

// Returns the subnets that have more than two ends, by their blocks.
fn crowded_subnets(ends: [End]) -> Map<Text, List<Subnet>> {
  claim are_the_crowded(result, ends)

  all_subnets = subnets.find(ends)
  crowded = all_subnets.filter(subnet => subnet.ends.size > 2)
  prove every definer in ends {
    if defines_crowd(definer.address, ends) {
      any subnet in crowded { subnets.contains(subnet.prefix, definer.address) }
    }
  } by {
    if all_subnets.first_where(subnet => subnets.contains(subnet.prefix, definer.address))
        is some(found) {
      wider_has_more_ends(ends, found.prefix, definer.address)
      prove crowded.has(found)
    }
  }

  crowded.group_by(subnet => subnet.prefix.block)
}

// Three ends are never guessed into a pair, and a name doesn't show which of them is the odd one.
fn third_ends(link: Link, crowded: Map<Text, List<Subnet>>) -> List<Problem> {
  claim result.is_empty() != is_guess(link, crowded)

  var problems = List<Problem>()
  for own in link.subnets {
    nearby = crowded.get(own.prefix.block) else continue
    around = nearby.first_where(subnet => subnets.contains(subnet.prefix, own.prefix)) else continue
    problems.push_unique(:ignored_third_end(around.prefix.subnet))
  }

  problems
}
