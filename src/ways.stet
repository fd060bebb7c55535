// Finds the backups that can't carry their traffic. A *way* leads from one of a protected link's
// islands to the other, over documented links, includes the backup, and visits no island twice.
import ./bicomponents { Bicomponents }
import ./paths
import ./reach { Span }

// A backup and a link that it protects, as positions among the spans.
pub data Pair { backup: Size, primary: Size }

pub data Gaps {
  no_way: Set<Pair>,
  unavoidable: Map<Pair, Set<Text>>,  // the protected link's segments that are on every way
}

pub spec fn way_survives(backup: Span, primary: Span, spans: [Span], broken: Text?) -> Bool {
  reach.is_spared(backup.route, broken)
    and paths.can_pass(primary.a, primary.b, backup.a, backup.b, spans, broken)
}

// Whether a way survives the break, if that takes the protected link.
pub spec fn Pair.outlasts(self, segment: Text, spans: [Span]) -> Bool {
  primary = spans.get(@primary) else return false
  not reach.is_lost(primary.route, segment)
    or (@backup < spans.size and way_survives(spans[@backup], primary, spans, segment))
}

pub fn find_gaps(island_count: Size, spans: [Span], pairs: [Pair]) -> Gaps {
  require pairs.all(pair => pair.backup < spans.size and pair.primary < spans.size)
  claim every pair in pairs {
    if not result.no_way.has(pair) and not result.unavoidable.has(pair) {
      every segment: Text { pair.outlasts(segment, spans) }
    }
  }

  intact = Bicomponents.of(island_count, spans, none)
  var no_way = Set<Pair>(), detours = List<Pair>()
  for at, pair in pairs {
    invariant every done in pairs[..at] {
      no_way.has(done) or detours.has(done) or every segment: Text { done.outlasts(segment, spans) }
    }

    if not pair.has_way(intact) {
      no_way.add(pair)
    } else if not is_enough_alone(spans[pair.backup], spans[pair.primary]) {
      detours.push(pair)
    } else {
      prove every segment: Text { pair.outlasts(segment, spans) } by {
        paths.link_is_path(spans[pair.backup], spans, segment)
      }
    }
  }

  Gaps { no_way, unavoidable: find_unavoidable(island_count, spans, detours) }
}

// The usual backup joins the same islands over other segments, and needs no search for each break.
fn is_enough_alone(backup: Span, primary: Span) -> Bool {
  some(:over(segments)) = primary.route else return false
  ((backup.a, backup.b) == (primary.a, primary.b) or (backup.a, backup.b) == (primary.b, primary.a))
    and segments.all(segment => reach.works(backup, segment, unknown_works: false))
}

// Breaks each segment just once, however many protected links it carries.
fn find_unavoidable(island_count: Size, spans: [Span], pairs: [Pair]) -> Map<Pair, Set<Text>> {
  claim every pair in pairs {
    result.has(pair) or every segment: Text { pair.outlasts(segment, spans) }
  }

  by_primary = pairs.group_by(pair => pair.primary)
  var unavoidable = Map<Pair, Set<Text>>()
  segments = reach.segments_of(by_primary.keys().map(at => spans[at]))
  for segment in segments {
    invariant every pair in pairs {
      every done in segments {
        _rest.has(done) or unavoidable.has(pair) or pair.outlasts(done, spans)
      }
    }

    for pair in stranded_by(segment, island_count, spans, by_primary) {
      unavoidable.get_or_insert(pair, Set()).add(segment)
    }
  }

  unavoidable
}

// The pairs that lose both the protected link and every way when the segment breaks.
fn stranded_by(
  segment: Text,
  island_count: Size,
  spans: [Span],
  by_primary: Map<Size, List<Pair>>,
) -> List<Pair> {
  claim every primary, pairs in by_primary {
    every pair in pairs {
      if pair.primary == primary { result.has(pair) or pair.outlasts(segment, spans) }
    }
  }

  left = Bicomponents.of(island_count, spans, segment)
  var stranded = List<Pair>()
  for primary, pairs in by_primary {
    if spans[primary].route is some(:over(segments)) and segments.has(segment) {
      stranded += pairs.filter(pair => not pair.has_way(left))
    }
  }

  stranded
}

// The protected link only says where the way begins and ends, so it needn't survive.
fn Pair.has_way(self, network: Bicomponents) -> Bool {
  claim @backup < network.spans.size and @primary < network.spans.size
  claim if result {
    backup = network.spans[@backup]
    backup.a != backup.b
      and way_survives(backup, network.spans[@primary], network.spans, network.broken)
  }

  primary = network.spans[@primary]
  network.is_on_path(@backup, primary.a, primary.b)
}
