// Breaks each segment in turn, and names the islands that lose the hub.
import ./inventory { Interface }
import ./names
import ./reach { Span }
import ./routes { RoutedLink }

// What a break makes worse. An island that's `at_risk` would be left with only ways to the hub that
// use an undocumented link, which may run over the same segment.
pub data Break { segment: Text, cut_off: List<Text>, at_risk: List<Text> }

pub data Exposure {
  hub: Text,
  unreachable: List<Text>,  // cut off with nothing broken
  unsure: List<Text>,       // reached only through undocumented links, so at risk from any break
  breaks: List<Break>,      // only those that make something worse
}

pub type NoHub = no_islands | unknown_island(Text)

// With no `hub_name`, the hub is the island that's linked to the most others.
pub fn assess(interfaces: [Interface], links: [RoutedLink], hub_name: Text?) -> Exposure {
  var numbers = Map<Text, Size>()
  for interface in interfaces { _ = numbers.get_or_insert(interface.island, numbers.size) }
  islands = numbers.keys()
  spans = links.map(routed => Span {
    a: numbers.get(interfaces[routed.link.a].island) else panic("every island has a number"),
    b: numbers.get(interfaces[routed.link.b].island) else panic("every island has a number"),
    route: routed.route,
  })

  hub = choose_hub(islands, spans, hub_name)
  intact = reach.of_islands(islands.size, spans, hub, none)
  var breaks = List<Break>()
  for segment in segments_of(spans) {
    broken = reach.of_islands(islands.size, spans, hub, segment)
    cut_off = islands_where(islands, at => broken[at] is :cut_off and intact[at] is not :cut_off)
    at_risk = islands_where(islands, at => broken[at] is :unsure and intact[at] is :safe)
    if cut_off.size + at_risk.size > 0 { breaks.push(Break { segment, cut_off, at_risk }) }
  }

  Exposure {
    hub: islands[hub],
    unreachable: islands_where(islands, at => intact[at] is :cut_off),
    unsure: islands_where(islands, at => intact[at] is :unsure),
    breaks,
  }
}

pub fn Exposure.is_none(self) -> Bool {
  @unreachable.is_empty() and @unsure.is_empty() and @breaks.is_empty()
}

fn choose_hub(islands: [Text], spans: [Span], hub_name: Text?) -> Size {
  if hub_name is some(name) {
    return islands.find_where(island => names.key(island) == names.key(name))
      else fail NoHub.unknown_island(name)
  }

  var neighbors = List.filled(islands.size, Set<Size>())
  for span in spans {
    if span.a == span.b { continue }
    neighbors[span.a].add(span.b)
    neighbors[span.b].add(span.a)
  }

  // The first island wins a tie.
  neighbors.find_min_by(others => -others.size) else fail NoHub.no_islands
}

fn segments_of(spans: [Span]) -> Set<Text> {
  var found = Set<Text>()
  for span in spans {
    if span.route is :over(segments) { found.extend(segments) }
  }

  found
}

fn islands_where(islands: [Text], is_wanted: fn(Size) -> Bool) -> List<Text> {
  var found = List<Text>()
  for at, island in islands {
    if is_wanted(at) { found.push(island) }
  }

  found
}
