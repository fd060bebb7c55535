// What the list of segments shows: where rerouting can't help, and which cables are spare.
import ./cables { Segment, SegmentList }
import ./inventory { Interface }
import ./names
import ./reach { Span }
import ./routes { RoutedLink }

part proofs/survey

// The islands that the list joins to the hub only with the segment, whatever the links.
pub data Isolation { segment: Text, islands: List<Text> }

// The segments are in the list's order and spelling.
pub data Survey {
  isolations: List<Isolation>,  // only those that have an island
  unused: List<Text>,           // in no documented link's route
}

// Whether the list joins the island to the hub with the segment at this position, and not without
// it.
pub spec fn isolates(at: Size, island: Text, segments: [Segment], hub: Str) -> Bool {
  cables.are_joined(names.key(hub), names.key(island), segments, none)
    and not cables.are_joined(names.key(hub), names.key(island), segments, at)
}

// Every island that a segment isolates is named below it, and nothing else is.
pub spec fn Survey.names_just_the_isolated(
  self,
  segments: [Segment],
  interfaces: [Interface],
  hub: Str,
) -> Bool {
  opaque
  (every at, segment in segments {
    every each in interfaces {
      if isolates(at, each.island, segments, hub) {
        any found in @isolations {
          found.segment == segment.name and found.islands.has(each.island)
        }
      }
    }
  })
    and every found in @isolations {
      every island in found.islands {
        (any each in interfaces { each.island == island }) and any at, segment in segments {
          segment.name == found.segment and isolates(at, island, segments, hub)
        }
      }
    }
}

pub fn Survey.of(
  list: SegmentList,
  interfaces: [Interface],
  links: [RoutedLink],
  hub: Str,
) -> Survey {
  claim result.names_just_the_isolated(list.segments, interfaces, hub)

  (islands, spans) = reach.number_islands(interfaces, links)
  Survey {
    isolations: find_isolations(list.segments, islands, hub),
    unused: find_unused(list.segments, spans),
  }
}

data Island { name: Text, place: Text }

fn find_isolations(segments: [Segment], islands: [Text], hub: Str) -> List<Isolation> {
  claim every at in 0..segments.size { names_all_isolated_by(at, result, segments, islands, hub) }
  claim every found in result { is_true(found, segments, islands, hub) }

  start = names.key(hub)
  intact = cables.places_joined_to(start, segments, broken: none)
  joined = islands_among(intact, islands)
  var isolations = List<Isolation>()
  for at, segment in segments {
    invariant every done in 0..at {
      names_all_isolated_by(done, isolations, segments, islands, hub)
    }

    invariant every found in isolations { is_true(found, segments, islands, hub) }

    left = cables.places_joined_to(start, segments, broken: at)
    lost = joined.filter(island => not left.has(island.place)).map(island => island.name)
    prove every island in lost { islands.has(island) and isolates(at, island, segments, hub) }
    prove every island in islands {
      if isolates(at, island, segments, hub) { lost.has(island) }
    }

    if not lost.is_empty() {
      isolations.push(Isolation { segment: segment.name, islands: lost })
    }
  }

  isolations
}

fn islands_among(places: Set<Text>, islands: [Text]) -> List<Island> {
  claim every island in result {
    islands.has(island.name) and island.place == names.key(island.name) and places.has(island.place)
  }

  claim every name in islands {
    if places.has(names.key(name)) {
      any island in result { island.name == name }
    }
  }

  islands
    .map(name => Island { name, place: names.key(name) })
    .filter(island => places.has(island.place))
}

fn find_unused(segments: [Segment], spans: [Span]) -> List<Text> {
  used = Set.of(reach.segments_of(spans).map(name => names.key(name)))
  segments.map(segment => segment.name).filter(name => not used.has(names.key(name)))
}
