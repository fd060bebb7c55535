// Which islands can still reach the hub, with one segment broken or none. Islands are numbered.
import graph
import ./routes { Route }

// A link, seen as joining two islands.
pub data Span { a: Size, b: Size, route: Route }

pub type Reach =
  | safe    // Documented links lead to the hub.
  | unsure  // Every way to the hub has a link whose route is unknown.
  | cut_off

// Whether the records rule out the loss of the link.
spec fn is_spared(span: Span, broken: Text?) -> Bool {
  span.route is :over(segments) and every segment in segments { broken != segment }
}

// Whether the records say that the link is lost.
spec fn is_lost(span: Span, broken: Text?) -> Bool {
  span.route is :over(segments) and any segment in segments { broken == segment }
}

// Whether the link has just one end among these islands.
spec fn leaves(span: Span, islands: Set<Int>) -> Bool { islands.has(span.a) != islands.has(span.b) }

pub fn of_islands(island_count: Size, spans: [Span], hub: Size, broken: Text?) -> List<Reach> {
  require hub < island_count, spans.all(span => span.a < island_count and span.b < island_count)
  claim result.size == island_count and result[hub] == :safe

  // However many links leave a group of islands, it's cut off if the segment carries them all.
  claim every group: Set<Int> {
    if not group.has(hub)
        and every span in spans { is_lost(span, broken) or not leaves(span, group) } {
      every island in 0..island_count {
        if group.has(island) { result[island] == :cut_off }
      }
    }
  }

  // It's never safe unless one of them is known to avoid the segment.
  claim every group: Set<Int> {
    if not group.has(hub)
        and every span in spans { not (is_spared(span, broken) and leaves(span, group)) } {
      every island in 0..island_count {
        if group.has(island) { result[island] != :safe }
      }
    }
  }

  // There are no false alarms: a link that works joins its islands.
  claim every span in spans {
    if is_spared(span, broken) { (result[span.a] == :safe) == (result[span.b] == :safe) }
  }

  claim every span in spans {
    if not is_lost(span, broken) { (result[span.a] == :cut_off) == (result[span.b] == :cut_off) }
  }

  at_worst = labels(island_count, spans, broken, unknown_works: false)
  at_best = labels(island_count, spans, broken, unknown_works: true)
  List.filled_by(island_count, island => {
    if at_best[island] != at_best[hub] {
      Reach.cut_off
    } else if at_worst[island] != at_worst[hub] {
      Reach.unsure
    } else {
      Reach.safe
    }
  })
}

fn works(span: Span, broken: Text?, unknown_works: Bool) -> Bool {
  claim result == if unknown_works { not is_lost(span, broken) } else { is_spared(span, broken) }

  :over(segments) = span.route else return unknown_works
  not (broken is some(segment) and segments.has(segment))
}

// Gives two islands the same label if working links lead from one to the other.
fn labels(island_count: Size, spans: [Span], broken: Text?, unknown_works: Bool) -> List<Size> {
  require spans.all(span => span.a < island_count and span.b < island_count)
  claim result.size == island_count
  claim every span in spans {
    if works(span, broken, unknown_works) { result[span.a] == result[span.b] }
  }

  claim every group: Set<Int> {
    if every span in spans {
      not (works(span, broken, unknown_works) and leaves(span, group))
    } {
      every island in 0..island_count { group.has(result[island]) == group.has(island) }
    }
  }

  var sets = graph.UnionFind.new()
  for at, span in spans {
    invariant every done in spans[..at] {
      if works(done, broken, unknown_works) {
        sets.smallest_in_set(done.a) == sets.smallest_in_set(done.b)
      }
    }

    invariant every group: Set<Int> {
      if every each in spans {
        not (works(each, broken, unknown_works) and leaves(each, group))
      } {
        every island in 0..island_count {
          group.has(sets.smallest_in_set(island)) == group.has(island)
        }
      }
    }

    if works(span, broken, unknown_works) { _ = sets.union(span.a, span.b) }
  }

  sets.labels(island_count)
}
