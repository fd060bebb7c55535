// Says whether a link is on any path between two islands, without trying each path.
//
// If one link of a ring is on such a path, so is every other link of that ring, since the path can
// go round either side. So rings that share links are merged into *bicomponents* (biconnected
// components), and a link that's on no ring is one by itself. A link is on some path between two
// islands exactly when any one path between them has a link of its bicomponent.
import graph
import ./forests { Node, above }
import ./paths
import ./reach { Span }

part proofs/bicomponents

// The bicomponents of the documented links that survive a break. An island's label names the one
// that has its link to its parent.
pub type Bicomponents {
  pub readonly spans: [Span],
  pub readonly broken: Text?,
  forest: List<Node>,
  labels: List<Size>,
}
  claim forests.is_forest(@forest)
    and forests.has_roots(@forest)
    and forests.follows_links(@forest, @spans, @broken)
  claim are_bicomponents(@labels, @forest, @spans, @broken)

pub fn Bicomponents.of(island_count: Size, spans: [Span], broken: Text?) -> Bicomponents {
  claim result.spans == spans and result.broken == broken

  var hops = List<(Int, Int)>()
  for span in spans {
    if reach.works(span, broken, unknown_works: false) { hops.push((span.a, span.b)) }
  }

  prove every hop in hops { paths.are_joined(hop.0, hop.1, spans, broken) }
  prove every span in spans {
    if reach.is_spared(span.route, broken) {
      any hop in hops { hop.0 == span.a and hop.1 == span.b }
    }
  }

  forest = forests.spanning_forest(island_count, hops)
  var sets = graph.UnionFind.new()
  for at, (a, b) in hops {
    invariant merges_only_alike(sets, forest, spans, broken)
    invariant every done in hops[..at] { is_like_deeper(done.0, done.1, forest, spans, broken) }

    // A hop between two islands closes a ring, unless the forest already has it.
    if a == b or forest[a].parent == b or forest[b].parent == a { continue }
    if forest[a].root != forest[b].root { panic("the ends of a hop are in one tree") }
    proof forests.one_root_meets(forest, a, b)

    children = children_to_merge(forest, a, b, edit sets)
    first = forests.deeper(forest, a, b)
    prove every island in children {
      paths.are_alike(a, b, island, above(forest, island), spans, broken)
    } by {
      forests.tree_path_passes(forest, a, b, island, spans, broken)
      paths.ring_is_alike(a, b, island, above(forest, island), spans, broken)
    }

    for island in children { _ = sets.union(first, island) }
  }

  Bicomponents { spans, broken, forest, labels: sets.labels(island_count) }
}

// A hop from `start` to `goal` makes a ring with the tree's path between them, so that path's links
// belong in one set. This climbs the path from both ends, and returns enough of its children to
// merge them all. It merges none itself, since it has to see the sets as earlier rings left them.
fn children_to_merge(
  forest: [Node],
  start: Size,
  goal: Size,
  edit sets: graph.UnionFind,
) -> List<Size> {
  proved require forests.is_forest(forest)
  claim every child in result { forests.is_between(forest, start, goal, child) }
  claim start == goal or result.first() == forests.lower(forest, start, goal)
  claim every island: Size {
    sets.smallest_in_set(island) == (old sets).smallest_in_set(island)
  }

  var a = start, b = goal, children = List<Size>()
  while a != b {
    invariant forests.is_climbing(forest, start, goal, a, b, children)
    invariant if children.is_empty() {
      a == start and b == goal
    } else {
      children[0] == forests.lower(forest, start, goal)
    }

    // If the links above the two ends are in one set, so is the whole path between the ends. One
    // more child then stands for all of it, and the climb can stop.
    //
    // That keeps large rings quick. Every other step has found two sets to merge, which at least
    // doubles the smaller. So n islands take about n log n of those, however many rings there are.
    is_rest_merged = sets.find(a) == sets.find(b)
    children.push(forests.climb(forest, edit a, edit b))
    if is_rest_merged { break }
  }

  children
}

// Whether the span at this position is on a path from `start` to `goal`.
pub fn Bicomponents.is_on_path(self, at: Size, start: Size, goal: Size) -> Bool {
  claim at < @spans.size
  claim if result {
    @spans[at].a != @spans[at].b
      and reach.is_spared(@spans[at].route, @broken)
      and paths.can_pass(start, goal, @spans[at].a, @spans[at].b, @spans, @broken)
  }

  span = @spans[at]
  if span.a == span.b or not reach.works(span, @broken, unknown_works: false) { return false }
  if @forest[start].root != @forest[goal].root { return false }
  proof forests.one_root_meets(@forest, start, goal)

  // The span is on a ring with the link from the deeper of its islands, or is that link.
  label = @labels[forests.deeper(@forest, span.a, span.b)]
  path = forests.children_between(@forest, start, goal)
  prove every island in path {
    paths.can_pass(start, goal, island, above(@forest, island), @spans, @broken)
  } by {
    forests.tree_path_passes(@forest, start, goal, island, @spans, @broken)
  }

  prove paths.are_alike(span.a, span.b, label, above(@forest, label), @spans, @broken)

  // So a path that has any link of the bicomponent can be led through the span.
  prove every island in path {
    if @labels.get(island) == label {
      paths.can_pass(start, goal, label, above(@forest, label), @spans, @broken)
    }
  }

  path.any(island => @labels[island] == label)
}
