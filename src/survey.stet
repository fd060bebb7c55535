// What the list of segments shows: where rerouting can't help, and which cables are spare.
import ./cables { Segment, SegmentList }
import ./inventory { Interface }
import ./names
import ./reach { Span }
import ./routes { RoutedLink }

// The islands that the list joins to the hub only with the segment, whatever the links.
pub data Isolation { segment: Text, islands: List<Text> }

// The segments are in the list's order and spelling.
pub data Survey {
  isolations: List<Isolation>,  // only those that have an island
  unused: List<Text>,           // in no documented link's route
}

pub fn Survey.of(
  list: SegmentList,
  interfaces: [Interface],
  links: [RoutedLink],
  hub: Str,
) -> Survey {
  (islands, spans) = reach.number_islands(interfaces, links)
  Survey {
    isolations: find_isolations(list.segments, islands, hub),
    unused: find_unused(list.segments, spans),
  }
}

fn find_isolations(segments: [Segment], islands: [Text], hub: Str) -> List<Isolation> {
  start = names.key(hub)
  intact = cables.places_joined_to(start, segments, broken: none)
  joined = islands
    .map(name => Island { name, place: names.key(name) })
    .filter(island => intact.has(island.place))
  var isolations = List<Isolation>()
  for at, segment in segments {
    left = cables.places_joined_to(start, segments, broken: at)
    lost = joined.filter(island => not left.has(island.place)).map(island => island.name)
    if not lost.is_empty() {
      isolations.push(Isolation { segment: segment.name, islands: lost })
    }
  }

  isolations
}

data Island { name: Text, place: Text }

fn find_unused(segments: [Segment], spans: [Span]) -> List<Text> {
  used = Set.of(reach.segments_of(spans).map(name => names.key(name)))
  segments.map(segment => segment.name).filter(name => not used.has(names.key(name)))
}
