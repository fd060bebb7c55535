// Finds the backups that can't carry their traffic. A *way* leads from one of a protected link's
// islands to the other, over documented links, includes the backup, and visits no island twice.
//
// There are far too many ways to try each. But if one link of a ring is on a way, so is every other
// link of that ring, since the way can go round either side. So rings that share links are merged
// into *blocks* (biconnected components). A backup is on a way exactly when any one path between
// the two islands has a link of the backup's block.
import graph
import ./reach { Span }

part proofs/ways

// A backup and a link that it protects, as positions among the spans.
pub data Pair { backup: Size, primary: Size }

pub data Gaps {
  no_way: Set<Pair>,
  unavoidable: Map<Pair, Set<Text>>,  // the protected link's segments that are on every way
}

// The islands that a way visits, in order.
pub spec data Way { islands: List<Int> }

// Whether a link between the two islands is recorded as avoiding the broken segment.
pub spec fn are_joined(a: Int, b: Int, spans: [Span], broken: Text?) -> Bool {
  opaque
  any span in spans {
    reach.is_spared(span.route, broken)
      and ((span.a == a and span.b == b) or (span.a == b and span.b == a))
  }
}

pub spec fn is_path(islands: [Int], spans: [Span], broken: Text?) -> Bool {
  (every i, one in islands {
    every j, other in islands { i == j or one != other }
  })
    and every i, one in islands {
      every j, next in islands { j != i + 1 or are_joined(one, next, spans, broken) }
    }
}

pub spec fn has_hop(islands: [Int], a: Int, b: Int) -> Bool {
  any i, one in islands {
    any j, other in islands { one == a and other == b and (j == i + 1 or i == j + 1) }
  }
}

// Whether a path from `start` to `goal` hops between `a` and `b`, in either direction.
pub spec fn can_pass(start: Int, goal: Int, a: Int, b: Int, spans: [Span], broken: Text?) -> Bool {
  opaque
  any way: Way {
    is_path(way.islands, spans, broken)
      and way.islands.first() == start
      and way.islands.last() == goal
      and has_hop(way.islands, a, b)
  }
}

pub spec fn way_survives(backup: Span, primary: Span, spans: [Span], broken: Text?) -> Bool {
  reach.is_spared(backup.route, broken)
    and can_pass(primary.a, primary.b, backup.a, backup.b, spans, broken)
}

// Whether a way survives the break, if that takes the protected link.
pub spec fn Pair.outlasts(self, segment: Text, spans: [Span]) -> Bool {
  primary = spans.get(@primary) else return false
  not reach.is_lost(primary.route, segment)
    or (@backup < spans.size and way_survives(spans[@backup], primary, spans, segment))
}

pub fn find_gaps(island_count: Size, spans: [Span], pairs: [Pair]) -> Gaps {
  require pairs.all(pair => pair.backup < spans.size and pair.primary < spans.size)
  claim every pair in pairs {
    if not result.no_way.has(pair) and not result.unavoidable.has(pair) {
      every segment: Text { pair.outlasts(segment, spans) }
    }
  }

  intact = Blocks.of(island_count, spans, none)
  var no_way = Set<Pair>(), detours = List<Pair>()
  for at, pair in pairs {
    invariant every done in pairs[..at] {
      no_way.has(done) or detours.has(done) or every segment: Text { done.outlasts(segment, spans) }
    }

    if not intact.has_way(pair) {
      no_way.add(pair)
    } else if not is_enough_alone(spans[pair.backup], spans[pair.primary]) {
      detours.push(pair)
    } else {
      prove every segment: Text { pair.outlasts(segment, spans) } by {
        link_is_way(spans[pair.backup], spans, segment)
      }
    }
  }

  Gaps { no_way, unavoidable: find_unavoidable(island_count, spans, detours) }
}

// The usual backup joins the same islands over other segments, and needs no search for each break.
fn is_enough_alone(backup: Span, primary: Span) -> Bool {
  some(:over(segments)) = primary.route else return false
  ((backup.a, backup.b) == (primary.a, primary.b) or (backup.a, backup.b) == (primary.b, primary.a))
    and segments.all(segment => reach.works(backup, segment, unknown_works: false))
}

// Breaks each segment just once, however many protected links it carries.
fn find_unavoidable(island_count: Size, spans: [Span], pairs: [Pair]) -> Map<Pair, Set<Text>> {
  claim every pair in pairs {
    result.has(pair) or every segment: Text { pair.outlasts(segment, spans) }
  }

  by_primary = pairs.group_by(pair => pair.primary)
  var unavoidable = Map<Pair, Set<Text>>()
  segments = reach.segments_of(by_primary.keys().map(at => spans[at]))
  for segment in segments {
    invariant every pair in pairs {
      every done in segments {
        _rest.has(done) or unavoidable.has(pair) or pair.outlasts(done, spans)
      }
    }

    for pair in stranded_by(segment, island_count, spans, by_primary) {
      unavoidable.get_or_insert(pair, Set()).add(segment)
    }
  }

  unavoidable
}

// The pairs that lose both the protected link and every way when the segment breaks.
fn stranded_by(
  segment: Text,
  island_count: Size,
  spans: [Span],
  by_primary: Map<Size, List<Pair>>,
) -> List<Pair> {
  claim every primary, pairs in by_primary {
    every pair in pairs {
      if pair.primary == primary { result.has(pair) or pair.outlasts(segment, spans) }
    }
  }

  blocks = Blocks.of(island_count, spans, segment)
  var stranded = List<Pair>()
  for primary, pairs in by_primary {
    if spans[primary].route is some(:over(segments)) and segments.has(segment) {
      stranded += pairs.filter(pair => not blocks.has_way(pair))
    }
  }

  stranded
}

// The blocks of the documented links that survive a break. An island's label names the block of its
// link to its parent.
type Blocks { spans: [Span], broken: Text?, forest: List<Node>, labels: List<Size> }
  claim is_forest(@forest) and has_roots(@forest) and follows_links(@forest, @spans, @broken)
  claim are_blocks(@labels, @forest, @spans, @broken)

fn Blocks.of(island_count: Size, spans: [Span], broken: Text?) -> Blocks {
  claim result.spans == spans and result.broken == broken

  var hops = List<(Int, Int)>()
  for span in spans {
    if reach.works(span, broken, unknown_works: false) { hops.push((span.a, span.b)) }
  }

  prove every hop in hops { are_joined(hop.0, hop.1, spans, broken) }
  prove every span in spans {
    if reach.is_spared(span.route, broken) {
      any hop in hops { hop.0 == span.a and hop.1 == span.b }
    }
  }

  forest = spanning_forest(island_count, hops)
  var sets = graph.UnionFind.new()
  for at, (a, b) in hops {
    invariant merges_only_alike(sets, forest, spans, broken)
    invariant every done in hops[..at] { is_like_deeper(done.0, done.1, forest, spans, broken) }

    // A hop between two islands closes a ring, unless the forest already has it.
    if a == b or forest[a].parent == b or forest[b].parent == a { continue }
    if forest[a].root != forest[b].root { panic("the ends of a hop are in one tree") }
    proof one_root_meets(forest, a, b)

    children = children_to_merge(forest, a, b, edit sets)
    first = deeper(forest, a, b)
    prove every island in children {
      are_alike(a, b, island, above(forest, island), spans, broken)
    } by {
      tree_path_passes(forest, a, b, island, spans, broken)
      ring_is_alike(a, b, island, above(forest, island), spans, broken)
    }

    for island in children { _ = sets.union(first, island) }
  }

  Blocks { spans, broken, forest, labels: sets.labels(island_count) }
}

// A hop from `start` to `goal` makes a ring with the tree's path between them, so that path's links
// belong in one set. This climbs the path from both ends, and returns enough of its children to
// merge them all. It merges none itself, since it has to see the sets as earlier rings left them.
fn children_to_merge(
  forest: [Node],
  start: Size,
  goal: Size,
  edit sets: graph.UnionFind,
) -> List<Size> {
  proved require is_forest(forest)
  claim every child in result { is_between(forest, start, goal, child) }
  claim start == goal or result.first() == lower(forest, start, goal)
  claim every island: Size {
    sets.smallest_in_set(island) == (old sets).smallest_in_set(island)
  }

  var a = start, b = goal, children = List<Size>()
  while a != b {
    invariant is_climbing(forest, start, goal, a, b, children)
    invariant if children.is_empty() {
      a == start and b == goal
    } else {
      children[0] == lower(forest, start, goal)
    }

    // If the links above the two ends are in one set, so is the whole path between the ends. One
    // more child then stands for all of it, and the climb can stop.
    //
    // That keeps large rings quick. Every other step has found two sets to merge, which at least
    // doubles the smaller. So n islands take about n log n of those, however many rings there are.
    is_rest_merged = sets.find(a) == sets.find(b)
    children.push(climb(forest, edit a, edit b))
    if is_rest_merged { break }
  }

  children
}

// The protected link only says where the way begins and ends, so it needn't survive.
fn Blocks.has_way(self, pair: Pair) -> Bool {
  claim pair.backup < @spans.size and pair.primary < @spans.size
  claim if result {
    @spans[pair.backup].a != @spans[pair.backup].b
      and way_survives(@spans[pair.backup], @spans[pair.primary], @spans, @broken)
  }

  backup = @spans[pair.backup]
  primary = @spans[pair.primary]
  if backup.a == backup.b or not reach.works(backup, @broken, unknown_works: false) { return false }
  if @forest[primary.a].root != @forest[primary.b].root { return false }
  proof one_root_meets(@forest, primary.a, primary.b)

  // The backup is on a ring with the link from the deeper of its islands, or is that link.
  block = @labels[deeper(@forest, backup.a, backup.b)]
  path = children_between(@forest, primary.a, primary.b)
  prove every island in path {
    can_pass(primary.a, primary.b, island, above(@forest, island), @spans, @broken)
  } by {
    tree_path_passes(@forest, primary.a, primary.b, island, @spans, @broken)
  }

  prove are_alike(backup.a, backup.b, block, above(@forest, block), @spans, @broken)

  // So a path that has any link of the block can be led through the backup.
  prove every island in path {
    if @labels.get(island) == block {
      can_pass(primary.a, primary.b, block, above(@forest, block), @spans, @broken)
    }
  }

  path.any(island => @labels[island] == block)
}

// An island's place in a tree. A root has no parent.
data Node { root: Size, parent: Size?, depth: Size }

// Returns a node for each island, with a tree for each group that the hops join. The search is
// breadth first, to keep the trees' paths short.
fn spanning_forest(island_count: Size, hops: [(Int, Int)]) -> List<Node> {
  claim result.size == island_count and is_forest(result) and has_only_hops(result, hops)
  claim has_roots(result)

  neighbors = graph.Graph.from_edges(island_count, hops + hops.map(((a, b)) => (b, a)))
    else panic("every link's islands are numbered")
  var forest = List.filled_by(island_count, root => Node { root, parent: none, depth: 0 })
  var is_seen = List.filled(island_count, false)
  for root in 0..island_count {
    invariant is_growing(forest, is_seen) and is_forest(forest) and has_only_hops(forest, hops)

    if is_seen[root] { continue }
    is_seen[root] = true
    var queue: List<Size> = [root], next = 0
    while next < queue.size {
      invariant every each in queue { each < is_seen.size and is_seen[each] }

      parent = queue[next]
      next += 1
      for island in neighbors.successors(parent) {
        if is_seen[island] { continue }
        is_seen[island] = true
        forest[island] = Node { root: forest[parent].root, parent, depth: forest[parent].depth + 1 }
        queue.push(island)
      }
    }
  }

  forest
}

fn deeper(forest: [Node], a: Size, b: Size) -> Size {
  if forest[a].depth >= forest[b].depth { a } else { b }
}

// One step along the tree's path between two islands. It moves the deeper end up to its parent, and
// returns the child that it left.
fn climb(forest: [Node], edit a: Size, edit b: Size) -> Size {
  proved require is_forest(forest), a != b
  claim result == lower(forest, old a, old b)
  claim every island: Size {
    if island == result or is_between(forest, a, b, island) {
      is_between(forest, old a, old b, island)
    }
  }

  child = deeper(forest, a, b)
  parent = forest[child].parent else panic("the islands are in one tree")
  if child == a { a = parent } else { b = parent }
  child
}

// The islands whose links to their parents make up the path between two islands of one tree.
fn children_between(forest: [Node], start: Size, goal: Size) -> List<Size> {
  proved require is_forest(forest)
  claim every child in result { is_between(forest, start, goal, child) }

  var a = start, b = goal, children = List<Size>()
  while a != b {
    invariant is_climbing(forest, start, goal, a, b, children)

    children.push(climb(forest, edit a, edit b))
  }

  children
}
