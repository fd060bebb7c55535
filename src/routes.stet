// Compares the links that the addresses make with the records. A record describes a link only if
// it names both of its ends, so a link that has been moved doesn't inherit its old route.
import ./inventory { Inventory }
import ./pairing { Link }
import ./records { Record, Terminal }

// The segments that carry a link. Only a link within one island can have none.
pub type Route = over(List<Text>) | unknown

pub data RoutedLink { link: Link, record_name: Text?, route: Route }

// What the equipment says about an interface that a record names.
pub type Use = missing | in_fault | linked_to(Size)

// A record is stale if the equipment has no link between its two ends.
pub type Standing = live(Route) | stale(a: Use, b: Use)

// `standings` has an item for each record, in order.
pub data Comparison { links: List<RoutedLink>, standings: List<Standing> }

pub fn compare(equipment: Inventory, links: [Link], all_records: [Record]) -> Comparison {
  var routed = links.map(link => RoutedLink { link, record_name: none, route: :unknown })
  var link_at = Map<Size, Size>()
  for at, link in links {
    link_at[link.a] = at
    link_at[link.b] = at
  }

  var standings = List<Standing>()
  for record in all_records {
    a = use_of(record.a, equipment, links, link_at)
    b = use_of(record.b, equipment, links, link_at)
    if a is :linked_to(far_end) and equipment.find(record.b.device, record.b.interface) == far_end {
      edit found = routed[link_at.get(far_end) else panic("a far end is in a link")]
      islands =
        (equipment.interfaces[found.link.a].island, equipment.interfaces[found.link.b].island)
      found.record_name = record.name
      found.route = route_of(record.segments, crosses_sea: islands.0 != islands.1)
      standings.push(:live(found.route))
    } else {
      standings.push(:stale(a, b))
    }
  }

  Comparison { links: routed, standings }
}

fn use_of(
  terminal: Terminal,
  equipment: Inventory,
  links: [Link],
  link_at: Map<Size, Size>,
) -> Use {
  at = equipment.find(terminal.device, terminal.interface) else return :missing
  link = links[link_at.get(at) else return :in_fault]
  :linked_to(if link.a == at { link.b } else { link.a })
}

fn route_of(segments: [Text], crosses_sea: Bool) -> Route {
  // An empty cell never makes a link between islands look safe from every break.
  claim if result is :over(carriers) {
    carriers == segments and (carriers.size > 0 or not crosses_sea)
  }

  if crosses_sea and segments.is_empty() { :unknown } else { :over(segments) }
}
