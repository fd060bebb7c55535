// Which islands can still reach the hub, with one segment broken or none. Islands are numbered.
import graph
import ./inventory { Interface }
import ./routes { Route, RoutedLink }

// A link, seen as joining two islands. Its route is none if it's unknown.
pub data Span { a: Size, b: Size, route: Route? }

pub type Reach =
  | safe    // Documented links lead to the hub.
  | unsure  // Every way to the hub has a link whose route is unknown.
  | cut_off

// Whether the records rule out the loss of a link that has this route.
pub spec fn is_spared(route: Route?, broken: Text?) -> Bool {
  match route {
    some(:land) => true
    some(:over(segments)) => every segment in segments { broken != segment }
    none => false
  }
}

// Whether the records say that a link that has this route is lost.
pub spec fn is_lost(route: Route?, broken: Text?) -> Bool {
  route is some(:over(segments)) and any segment in segments { broken == segment }
}

// Whether the link has just one end among these islands.
pub spec fn leaves(span: Span, islands: [Int]) -> Bool {
  islands.has(span.a) != islands.has(span.b)
}

// However many links leave a group of islands, it's cut off if the segment carries them all.
pub spec fn finds_every_cut(reaches: [Reach], spans: [Span], hub: Size, broken: Text?) -> Bool {
  every group: List<Int> {
    if not group.has(hub)
        and every span in spans { is_lost(span.route, broken) or not leaves(span, group) } {
      every island in 0..reaches.size {
        if group.has(island) { reaches[island] == :cut_off }
      }
    }
  }
}

// A group is never safe unless one of the links that leave it is known to avoid the segment.
pub spec fn trusts_only_records(reaches: [Reach], spans: [Span], hub: Size, broken: Text?) -> Bool {
  every group: List<Int> {
    if not group.has(hub)
        and every span in spans { not (is_spared(span.route, broken) and leaves(span, group)) } {
      every island in 0..reaches.size {
        if group.has(island) { reaches[island] != :safe }
      }
    }
  }
}

// A link that works joins its islands.
pub spec fn has_no_false_alarm(reaches: [Reach], spans: [Span], hub: Size, broken: Text?) -> Bool {
  hub < reaches.size and reaches[hub] == :safe and every span in spans {
    span.a < reaches.size
      and span.b < reaches.size
      and (not is_spared(span.route, broken)
        or (reaches[span.a] == :safe) == (reaches[span.b] == :safe))
      and (is_lost(span.route, broken)
        or (reaches[span.a] == :cut_off) == (reaches[span.b] == :cut_off))
  }
}

pub fn of_islands(island_count: Size, spans: [Span], hub: Size, broken: Text?) -> List<Reach> {
  require hub < island_count, spans.all(span => span.a < island_count and span.b < island_count)
  claim result.size == island_count
  claim finds_every_cut(result, spans, hub, broken)
  claim trusts_only_records(result, spans, hub, broken)
  claim has_no_false_alarm(result, spans, hub, broken)

  at_worst = labels(island_count, spans, broken, unknown_works: false)
  at_best = labels(island_count, spans, broken, unknown_works: true)
  List.filled_by(island_count, island => {
    if at_best[island] != at_best[hub] {
      Reach.cut_off
    } else if at_worst[island] != at_worst[hub] {
      Reach.unsure
    } else {
      Reach.safe
    }
  })
}

pub fn works(span: Span, broken: Text?, unknown_works: Bool) -> Bool {
  claim result
    == if unknown_works { not is_lost(span.route, broken) } else { is_spared(span.route, broken) }

  route = span.route else return unknown_works
  not (route is :over(segments) and broken is some(segment) and segments.has(segment))
}

// Gives two islands the same label if working links lead from one to the other.
fn labels(island_count: Size, spans: [Span], broken: Text?, unknown_works: Bool) -> List<Size> {
  require spans.all(span => span.a < island_count and span.b < island_count)
  claim result.size == island_count
  claim every span in spans {
    if works(span, broken, unknown_works) { result[span.a] == result[span.b] }
  }

  claim every group: List<Int> {
    if every span in spans {
      not (works(span, broken, unknown_works) and leaves(span, group))
    } {
      every island in 0..island_count { group.has(result[island]) == group.has(island) }
    }
  }

  var sets = graph.UnionFind.new()
  for at, span in spans {
    invariant every done in spans[..at] {
      if works(done, broken, unknown_works) {
        sets.smallest_in_set(done.a) == sets.smallest_in_set(done.b)
      }
    }

    invariant every group: List<Int> {
      if every each in spans {
        not (works(each, broken, unknown_works) and leaves(each, group))
      } {
        every island in 0..island_count {
          group.has(sets.smallest_in_set(island)) == group.has(island)
        }
      }
    }

    if works(span, broken, unknown_works) { _ = sets.union(span.a, span.b) }
  }

  sets.labels(island_count)
}

pub spec fn island_of(at: Size, interfaces: [Interface]) -> Text {
  if at < interfaces.size { interfaces[at].island } else { "" }
}

pub spec fn are_distinct(islands: [Text]) -> Bool {
  every i, one in islands {
    every j, other in islands { i == j or one != other }
  }
}

// Whether the spans are the links, with each island as its position in `islands`.
pub spec fn is_numbering(
  islands: [Text],
  spans: [Span],
  interfaces: [Interface],
  links: [RoutedLink],
) -> Bool {
  spans.size == links.size
    and (every each in interfaces { islands.has(each.island) })
    and every at, span in spans {
      span.route == links[at].route()
        and span.a < islands.size
        and islands[span.a] == island_of(links[at].link.a, interfaces)
        and span.b < islands.size
        and islands[span.b] == island_of(links[at].link.b, interfaces)
    }
}

// Returns the islands in the file's order, and the links as spans between positions in that list.
pub fn number_islands(interfaces: [Interface], links: [RoutedLink]) -> (List<Text>, List<Span>) {
  claim is_numbering(result.0, result.1, interfaces, links)
  claim are_distinct(result.0)
  claim every island in result.0 {
    any each in interfaces { each.island == island }
  }

  var numbers = Map<Text, Size>()
  for next, interface in interfaces {
    invariant every at, entry in numbers.entry_list() { entry.value == at }
    invariant every each in interfaces[..next] { numbers.has(each.island) }
    invariant every island, _ in numbers {
      any each in interfaces { each.island == island }
    }

    _ = numbers.get_or_insert(interface.island, numbers.size)
  }

  spans = links.map(routed => Span {
    a: numbers.get(interfaces[routed.link.a].island) else panic("every island has a number"),
    b: numbers.get(interfaces[routed.link.b].island) else panic("every island has a number"),
    route: routed.route(),
  })

  (numbers.keys(), spans)
}

pub fn segments_of(spans: [Span]) -> Set<Text> {
  claim every span in spans {
    if span.route is some(:over(segments)) {
      every segment in segments { result.has(segment) }
    }
  }

  var found = Set<Text>()
  for span in spans {
    if span.route is some(:over(segments)) { found.extend(segments) }
  }

  found
}
