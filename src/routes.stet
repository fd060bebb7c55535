// Compares the links that the addresses make with the records. A record describes a link only if
// it names both of its ends, so a link that has been moved doesn't inherit its old route.
import ./cables { Mismatch, SegmentList }
import ./inventory { Inventory }
import ./pairing { Link }
import ./records { Record, Terminal }

// The segments that carry a link. Only a link within one island can have none.
pub type Route = over(List<Text>) | unknown

pub data RoutedLink {
  link: Link,
  record_name: Text?,
  route: Route,
  mismatch: Mismatch? = none,  // why the route is unknown, though the record has segments
}

// What the equipment says about an interface that a record names.
pub type Use = missing | ignored | in_fault | linked_to(Size)

// A record is stale if the equipment has no link between its two ends. `link` is its position.
pub type Standing = live(link: Size) | stale(a: Use, b: Use)

// `standings` has an item for each record, in order.
pub data Comparison { links: List<RoutedLink>, standings: List<Standing> }

// Whether the record names both of the link's interfaces, in either order.
pub spec fn describes(record: Record, link: Link, equipment: Inventory) -> Bool {
  a = equipment.find(record.a.device, record.a.interface)
  b = equipment.find(record.b.device, record.b.interface)
  (a == link.a and b == link.b) or (a == link.b and b == link.a)
}

// Whether the list, if there is one, allows the link to run over these segments.
pub spec fn is_allowed(
  segments: [Text],
  link: Link,
  equipment: Inventory,
  list: SegmentList?,
) -> Bool {
  given = list else return true
  interfaces = equipment.interfaces
  segments.is_empty()
    or (link.a < interfaces.size
      and link.b < interfaces.size
      and given.bears_out(segments, interfaces[link.a].island, interfaces[link.b].island))
}

// Whether this is the route that the record gives the link.
pub spec fn is_recorded(
  route: Route,
  record: Record,
  link: Link,
  equipment: Inventory,
  list: SegmentList?,
) -> Bool {
  interfaces = equipment.interfaces
  is_on_land = record.says_land
    and link.a < interfaces.size
    and link.b < interfaces.size
    and interfaces[link.a].island == interfaces[link.b].island
  is_known =
    (record.segments.size > 0 or is_on_land) and is_allowed(record.segments, link, equipment, list)
  match route {
    :over(segments) => segments == record.segments and is_known
    :unknown => not is_known
  }
}

// A link gets its name and its route from a record of both of its ends, or else has neither.
pub spec fn is_routed_by(
  routed: RoutedLink,
  all_records: [Record],
  equipment: Inventory,
  list: SegmentList?,
) -> Bool {
  match routed.record_name {
    some(name) => any record in all_records {
      record.name == name
        and describes(record, routed.link, equipment)
        and is_recorded(routed.route, record, routed.link, equipment, list)
    }
    none => routed.route is :unknown
      and every record in all_records { not describes(record, routed.link, equipment) }
  }
}

// A record is stale exactly when the equipment has no such link.
pub spec fn is_standing_of(
  standing: Standing,
  record: Record,
  links: [Link],
  equipment: Inventory,
) -> Bool {
  match standing {
    :live(at) => at < links.size and describes(record, links[at], equipment)
    :stale(_, _) => every link in links { not describes(record, link, equipment) }
  }
}

pub fn compare(
  equipment: Inventory,
  links: [Link],
  all_records: [Record],
  list: SegmentList?,
  ignored: Set<Size> = Set(),
) -> Comparison {
  proved require pairing.share_no_interface(links)

  // No link is lost, and a record never adds one.
  claim result.links.size == links.size and result.standings.size == all_records.size
  claim every at, routed in result.links { routed.link == links[at] }

  claim every routed in result.links { is_routed_by(routed, all_records, equipment, list) }
  claim every routed in result.links { routed.mismatch is none or routed.route is :unknown }
  claim every at, record in all_records {
    is_standing_of(result.standings[at], record, links, equipment)
  }

  // So a live record's route can be read from its link.
  claim if have_different_ends(all_records, equipment) {
    every at, record in all_records {
      if result.standings[at] is :live(link) {
        is_recorded(result.links[link].route, record, links[link], equipment, list)
      }
    }
  }

  var routed = links.map(link => RoutedLink { link, record_name: none, route: :unknown })
  link_at = positions_by_interface(links)
  var standings = List<Standing>()
  for next, record in all_records {
    invariant routed.size == links.size and standings.size == next
    invariant every at, each in routed { each.link == links[at] }
    invariant every each in routed { is_routed_by(each, all_records[..next], equipment, list) }
    invariant every at in 0..next {
      is_standing_of(standings[at], all_records[at], links, equipment)
    }

    a = use_of(record.a, equipment, links, link_at, ignored)
    b = use_of(record.b, equipment, links, link_at, ignored)
    if a is :linked_to(far_end) and equipment.find(record.b.device, record.b.interface) == far_end {
      position = link_at.get(far_end) else panic("a far end is in a link")
      edit found = routed[position]
      islands =
        (equipment.interfaces[found.link.a].island, equipment.interfaces[found.link.b].island)
      found.record_name = record.name
      found.mismatch = list?.mismatch(record.segments, islands.0, islands.1)
      found.route = if found.mismatch is none {
        route_of(record, crosses_sea: islands.0 != islands.1)
      } else {
        :unknown
      }

      standings.push(:live(position))
    } else {
      standings.push(:stale(a, b))
    }
  }

  Comparison { links: routed, standings }
}

fn positions_by_interface(links: [Link]) -> Map<Size, Size> {
  proved require pairing.share_no_interface(links)
  claim every at, link in links { result.get(link.a) == at and result.get(link.b) == at }
  claim every end, at in result {
    at < links.size and (links[at].a == end or links[at].b == end)
  }

  var link_at = Map<Size, Size>()
  for at, link in links {
    invariant every done in 0..at {
      link_at.get(links[done].a) == done and link_at.get(links[done].b) == done
    }

    link_at[link.a] = at
    link_at[link.b] = at
  }

  link_at
}

fn use_of(
  terminal: Terminal,
  equipment: Inventory,
  links: [Link],
  link_at: Map<Size, Size>,
  ignored: Set<Size>,
) -> Use {
  at = equipment.find(terminal.device, terminal.interface) else return :missing
  position = link_at.get(at) else return if ignored.has(at) { :ignored } else { :in_fault }
  link = links[position]
  :linked_to(if link.a == at { link.b } else { link.a })
}

fn route_of(record: Record, crosses_sea: Bool) -> Route {
  // Only a link that's said to be on land, and can be, looks safe from every break.
  claim if result is :over(carriers) {
    carriers == record.segments and (carriers.size > 0 or (record.says_land and not crosses_sea))
  }

  is_on_land = record.says_land and not crosses_sea
  if record.segments.is_empty() and not is_on_land { :unknown } else { :over(record.segments) }
}

// `records.parse` refuses two records with the same ends.
pub spec fn have_different_ends(all_records: [Record], equipment: Inventory) -> Bool {
  every link: Link {
    every i, one in all_records {
      every j, other in all_records {
        i == j or not (describes(one, link, equipment) and describes(other, link, equipment))
      }
    }
  }
}

// If every link has a route in spite of the list, then the list has changed nothing.
pub proof fn list_only_removes_routes(
  equipment: Inventory,
  links: [Link],
  all_records: [Record],
  list: SegmentList,
  ignored: Set<Size>,
) {
  require pairing.share_no_interface(links), have_different_ends(all_records, equipment)
  claim if compare(equipment, links, all_records, list, ignored) returns checked {
    if compare(equipment, links, all_records, none, ignored) returns believed {
      if checked.links.all(routed => routed.route is :over(_))
          and checked.standings.all(standing => standing is :live(_)) {
        checked.links == believed.links and checked.standings == believed.standings
      }
    }
  }
}
