// What the search for isolated islands keeps true, a segment at a time.
part of survey

spec fn names_all_isolated_by(
  at: Size,
  isolations: [Isolation],
  segments: [Segment],
  islands: [Text],
  hub: Str,
) -> Bool {
  at < segments.size and every island in islands {
    if isolates(at, island, segments, hub) {
      any found in isolations {
        found.segment == segments[at].name and found.islands.has(island)
      }
    }
  }
}

spec fn is_true(found: Isolation, segments: [Segment], islands: [Text], hub: Str) -> Bool {
  every island in found.islands {
    islands.has(island) and any at, segment in segments {
      segment.name == found.segment and isolates(at, island, segments, hub)
    }
  }
}
