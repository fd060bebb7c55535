// Compares the links that the addresses make with the records. A record describes a link only if
// it names both of its ends, so a link that has been moved doesn't inherit its old route.
import ./cables { Mismatch, SegmentList }
import ./inventory { Inventory }
import ./pairing { Link, Pairing }
import ./records { Record, Terminal }

pub type Carriers = List<Text> where it.size > 0

// What carries a link. Only a link within one island can run over land.
pub type Route = land | over(segments: Carriers)

// Why a record doesn't give its link a route.
pub type Objection =
  | no_segments    // The link is between two islands, so `land` wouldn't do.
  | land_not_said  // The link is within one island, and its record has no segments either.
  | mismatch(Mismatch)

// Whether a link is documented, and if not, why.
pub type Status =
  | documented(record_name: Text, Route)
  | unrouted(record_name: Text, Objection)
  | unrecorded

pub data RoutedLink { link: Link, status: Status }

pub fn RoutedLink.is_documented(self) -> Bool {
  claim result == (@route() is not none)

  @status is :documented(_, _)
}

// Returns none if the route is unknown.
pub fn RoutedLink.route(self) -> Route? {
  // Other claims read routes through this, so they wouldn't notice a slip in it.
  claim match @status {
    :documented(_, route) => result == route
    :unrouted(_, _) | :unrecorded => result is none
  }

  if @status is :documented(_, route) { route } else { none }
}

// What the equipment says about an interface that a record names.
pub type Use = missing | ignored | in_fault | linked_to(Size)

// A record is stale if the equipment has no link between its two ends. `link` is its position.
pub type Standing = live(link: Size) | stale(a: Use, b: Use)

// `standings` has an item for each record, in order.
pub data Comparison { links: List<RoutedLink>, standings: List<Standing> }

// Whether the record names both of the link's interfaces, in either order.
pub spec fn describes(record: Record, link: Link, equipment: Inventory) -> Bool {
  a = equipment.find(record.a.device, record.a.interface)
  b = equipment.find(record.b.device, record.b.interface)
  (a == link.a and b == link.b) or (a == link.b and b == link.a)
}

// Whether the list, if there is one, allows the link to run over these segments.
pub spec fn is_allowed(
  segments: [Text],
  link: Link,
  equipment: Inventory,
  list: SegmentList?,
) -> Bool {
  given = list else return true
  interfaces = equipment.interfaces
  link.a < interfaces.size
    and link.b < interfaces.size
    and given.bears_out(segments, interfaces[link.a].island, interfaces[link.b].island)
}

// Whether this is the status that the record gives the link.
pub spec fn is_recorded(
  status: Status,
  record: Record,
  link: Link,
  equipment: Inventory,
  list: SegmentList?,
) -> Bool {
  interfaces = equipment.interfaces
  is_on_land = record.segments.is_empty()
    and record.says_land
    and link.a < interfaces.size
    and link.b < interfaces.size
    and interfaces[link.a].island == interfaces[link.b].island
  is_on_segments = record.segments.size > 0 and is_allowed(record.segments, link, equipment, list)
  match status {
    :documented(name, :land) => name == record.name and is_on_land
    :documented(name, :over(segments)) =>
      name == record.name and is_on_segments and segments == record.segments
    :unrouted(name, _) => name == record.name and not is_on_land and not is_on_segments
    :unrecorded => false
  }
}

// A link gets its name and its route from a record of both of its ends, or else has neither.
pub spec fn is_routed_by(
  routed: RoutedLink,
  all_records: [Record],
  equipment: Inventory,
  list: SegmentList?,
) -> Bool {
  if routed.status is :unrecorded {
    every record in all_records { not describes(record, routed.link, equipment) }
  } else {
    any record in all_records {
      describes(record, routed.link, equipment)
        and is_recorded(routed.status, record, routed.link, equipment, list)
    }
  }
}

// A record is stale exactly when the equipment has no such link.
pub spec fn is_standing_of(
  standing: Standing,
  record: Record,
  links: [Link],
  equipment: Inventory,
) -> Bool {
  match standing {
    :live(at) => at < links.size and describes(record, links[at], equipment)
    :stale(_, _) => every link in links { not describes(record, link, equipment) }
  }
}

pub fn compare(
  equipment: Inventory,
  paired: Pairing,
  all_records: [Record],
  list: SegmentList?,
) -> Comparison {
  proved require pairing.share_no_interface(paired.links)

  // No link is lost, and a record never adds one.
  claim result.links.size == paired.links.size and result.standings.size == all_records.size
  claim every at, routed in result.links { routed.link == paired.links[at] }

  claim every routed in result.links { is_routed_by(routed, all_records, equipment, list) }
  claim every at, record in all_records {
    is_standing_of(result.standings[at], record, paired.links, equipment)
  }

  // So a live record's route can be read from its link.
  claim if have_different_ends(all_records, equipment) {
    every at, record in all_records {
      if result.standings[at] is :live(link) {
        is_recorded(result.links[link].status, record, paired.links[link], equipment, list)
      }
    }
  }

  links = paired.links
  var routed = links.map(link => RoutedLink { link, status: :unrecorded })
  link_at = positions_by_interface(links)
  var standings = List<Standing>()
  for next, record in all_records {
    invariant routed.size == links.size and standings.size == next
    invariant every at, each in routed { each.link == links[at] }
    invariant every each in routed { is_routed_by(each, all_records[..next], equipment, list) }
    invariant every at in 0..next {
      is_standing_of(standings[at], all_records[at], links, equipment)
    }

    a = use_of(record.a, equipment, paired, link_at)
    b = use_of(record.b, equipment, paired, link_at)
    if a is :linked_to(far_end) and equipment.find(record.b.device, record.b.interface) == far_end {
      position = link_at.get(far_end) else panic("a far end is in a link")
      routed[position].status = status_of(links[position], record, equipment, list)
      standings.push(:live(position))
    } else {
      standings.push(:stale(a, b))
    }
  }

  Comparison { links: routed, standings }
}

// Decides whether a record of both of the link's ends documents it.
fn status_of(link: Link, record: Record, equipment: Inventory, list: SegmentList?) -> Status {
  claim is_recorded(result, record, link, equipment, list)

  // Only a link that's said to be on land, and can be, looks safe from every break.
  claim if result is :documented(_, :land) {
    record.says_land and equipment.interfaces[link.a].island == equipment.interfaces[link.b].island
  }

  a = equipment.interfaces[link.a].island
  b = equipment.interfaces[link.b].island
  if record.segments.is_empty() {
    if a != b { return :unrouted(record.name, :no_segments) }
    if not record.says_land { return :unrouted(record.name, :land_not_said) }
    return :documented(record.name, :land)
  }

  match list?.mismatch(record.segments, a, b) {
    some(mismatch) => :unrouted(record.name, :mismatch(mismatch))
    none => :documented(record.name, :over(record.segments))
  }
}

fn positions_by_interface(links: [Link]) -> Map<Size, Size> {
  proved require pairing.share_no_interface(links)
  claim every at, link in links { result.get(link.a) == at and result.get(link.b) == at }
  claim every end, at in result {
    at < links.size and (links[at].a == end or links[at].b == end)
  }

  var link_at = Map<Size, Size>()
  for at, link in links {
    invariant every done in 0..at {
      link_at.get(links[done].a) == done and link_at.get(links[done].b) == done
    }

    link_at[link.a] = at
    link_at[link.b] = at
  }

  link_at
}

fn use_of(
  terminal: Terminal,
  equipment: Inventory,
  paired: Pairing,
  link_at: Map<Size, Size>,
) -> Use {
  at = equipment.find(terminal.device, terminal.interface) else return :missing
  position = link_at.get(at) else return if paired.ignored.has(at) { :ignored } else { :in_fault }
  link = paired.links[position]
  :linked_to(if link.a == at { link.b } else { link.a })
}

// `records.parse` refuses two records with the same ends.
pub spec fn have_different_ends(all_records: [Record], equipment: Inventory) -> Bool {
  every link: Link {
    every i, one in all_records {
      every j, other in all_records {
        i == j or not (describes(one, link, equipment) and describes(other, link, equipment))
      }
    }
  }
}

// If every link has a route in spite of the list, then the list has changed nothing.
pub proof fn list_only_removes_routes(
  equipment: Inventory,
  paired: Pairing,
  all_records: [Record],
  list: SegmentList,
) {
  require pairing.share_no_interface(paired.links), have_different_ends(all_records, equipment)
  claim if compare(equipment, paired, all_records, list) returns checked {
    if compare(equipment, paired, all_records, none) returns believed {
      if checked.links.all(routed => routed.is_documented())
          and checked.standings.all(standing => standing is :live(_)) {
        checked.links == believed.links and checked.standings == believed.standings
      }
    }
  }
}
