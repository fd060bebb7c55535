// Pairs the interfaces again, without those that the user wants to hear nothing about.
import ./inventory { Interface }
import ./pairing { Fault, Link, Pairing, Problem }
import ./patterns { Patterns }
import ./subnets { Subnet }

// Returns the links and the faults, and the positions of the ignored interfaces, in order.
pub fn pair(interfaces: [Interface], ignore: Patterns?) -> (Pairing, Set<Size>) {
  whole = pairing.pair(interfaces)
  unwanted = ignore else return (whole, Set())
  ignored = choose(interfaces, whole.links, unwanted)
  (pair_the_rest(interfaces, ignored), ignored)
}

fn choose(interfaces: [Interface], links: [Link], unwanted: Patterns) -> Set<Size> {
  var linked = Set<Size>(), ignored = Set<Size>()
  for link in links { linked.extend([link.a, link.b]) }
  for at, interface in interfaces {
    if not linked.has(at) and unwanted.matches(interface.name) { ignored.add(at) }
  }

  ignored
}

fn pair_the_rest(interfaces: [Interface], ignored: Set<Size>) -> Pairing {
  rest = pairing.pair(cleared(interfaces, ignored))
  crowded = crowded_subnets(interfaces)
  var links = List<Link>(), faults = without_ignored(rest.faults, ignored)
  for link in rest.links {
    problems = third_ends(link, crowded)
    if problems.is_empty() {
      links.push(link)
    } else {
      faults.push(Fault { interfaces: [link.a, link.b], problems })
    }
  }

  faults.sort_by(fault => fault.interfaces[0])
  Pairing { links, faults }
}

// An ignored interface loses its addresses but keeps its place, so that no position changes.
fn cleared(interfaces: [Interface], ignored: Set<Size>) -> List<Interface> {
  List.filled_by(interfaces.size, at => {
    interface = interfaces[at]
    if ignored.has(at) {
      Interface { ..interface, addresses: [], unreadable: [] }
    } else {
      interface
    }
  })
}

fn without_ignored(faults: [Fault], ignored: Set<Size>) -> List<Fault> {
  var kept = List<Fault>()
  for fault in faults {
    interfaces = fault.interfaces.filter(at => not ignored.has(at))
    if not interfaces.is_empty() { kept.push(Fault { ..fault, interfaces }) }
  }

  kept
}

// Returns the subnets that have more than two ends, by their blocks.
fn crowded_subnets(interfaces: [Interface]) -> Map<Text, List<Subnet>> {
  subnets.find(pairing.ends_of(interfaces))
    .filter(subnet => subnet.ends.size > 2)
    .group_by(subnet => subnet.prefix.block)
}

// Three ends are never guessed into a pair, and a name doesn't show which of them is the odd one.
fn third_ends(link: Link, crowded: Map<Text, List<Subnet>>) -> List<Problem> {
  var problems = List<Problem>()
  for own in link.subnets {
    nearby = crowded.get(own.prefix.block) else continue
    around = nearby.first_where(subnet => subnets.contains(subnet.prefix, own.prefix)) else continue
    problems.push_unique(:ignored_third_end(around.prefix.subnet))
  }

  problems
}
