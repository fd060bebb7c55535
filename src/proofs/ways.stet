// Why a path that has one link of a block can be led through any other link of that block.
part of ways

proof fn joined_both_ways(a: Int, b: Int, spans: [Span], broken: Text?) {
  about are_joined(a, b, spans, broken)
  claim are_joined(a, b, spans, broken) == are_joined(b, a, spans, broken)
}

proof fn path_passes(path: [Int], a: Int, b: Int, spans: [Span], broken: Text?) {
  require is_path(path, spans, broken), has_hop(path, a, b)
  claim can_pass(path[0], path[path.size - 1], a, b, spans, broken)
}

// A ring is a path whose ends are joined.
spec fn is_ring(ring: [Int], spans: [Span], broken: Text?) -> Bool {
  ring.size >= 2
    and is_path(ring, spans, broken)
    and are_joined(ring[0], ring[ring.size - 1], spans, broken)
}

// The side of a ring, from one position to another, that has the hop between the ring's ends.
spec fn arc(ring: [Int], from: Int, to: Int) -> [Int] {
  opaque

  require 0 <= from < ring.size, 0 <= to < ring.size

  if to < from { ring[from..] + ring[..to + 1] } else { (ring[to..] + ring[..from + 1]).reversed() }
}

proof fn arc_is_path(ring: [Int], from: Int, to: Int, spans: [Span], broken: Text?) {
  require is_ring(ring, spans, broken), 0 <= from < ring.size, 0 <= to < ring.size, from != to

  spec side = arc(ring, from, to)
  claim is_path(side, spans, broken)
  claim has_hop(side, ring[0], ring[ring.size - 1])
  claim side.size >= 2 and side[0] == ring[from] and side[side.size - 1] == ring[to]
  claim every island in side { ring.has(island) }
}

// Replaces the part of a path between two positions with a detour that meets the rest nowhere.
proof fn detour_passes(
  path: [Int],
  first: Int,
  last: Int,
  detour: [Int],
  a: Int,
  b: Int,
  spans: [Span],
  broken: Text?,
) {
  require is_path(path, spans, broken), 0 <= first < last < path.size
  require is_path(detour, spans, broken), has_hop(detour, a, b)
  require detour[0] == path[first], detour[detour.size - 1] == path[last]
  require every at, island in path { first <= at <= last or not detour.has(island) }
  claim can_pass(path[0], path[path.size - 1], a, b, spans, broken)

  // This is the new path.
  path_passes(path[..first] + detour + path[last + 1..], a, b, spans, broken)
}

// A path that meets a ring twice can go round it, from where it first meets it to where it last
// does.
proof fn goes_round(path: [Int], ring: [Int], a: Int, b: Int, spans: [Span], broken: Text?) {
  require is_path(path, spans, broken), is_ring(ring, spans, broken)
  require has_hop(path, a, b), has_hop(ring, a, b)
  claim can_pass(path[0], path[path.size - 1], ring[0], ring[ring.size - 1], spans, broken)

  spec first = path.find_where(island => ring.has(island)) else 0
  spec last = path.find_last_where(island => ring.has(island)) else 0
  spec from = ring.find(path[first]) else 0
  spec to = ring.find(path[last]) else 0
  arc_is_path(ring, from, to, spans, broken)
  detour_passes(path, first, last, arc(ring, from, to), ring[0], ring[ring.size - 1], spans, broken)
}

// Whether paths between the same islands can pass through both hops.
spec fn are_alike(a: Int, b: Int, c: Int, d: Int, spans: [Span], broken: Text?) -> Bool {
  every start: Size {
    every goal: Size {
      can_pass(start, goal, a, b, spans, broken) == can_pass(start, goal, c, d, spans, broken)
    }
  }
}

proof fn passes_on(
  start: Int,
  goal: Int,
  a: Int,
  b: Int,
  c: Int,
  d: Int,
  spans: [Span],
  broken: Text?,
) {
  require are_joined(a, b, spans, broken), can_pass(a, b, c, d, spans, broken)
  claim if can_pass(start, goal, c, d, spans, broken) { can_pass(start, goal, a, b, spans, broken) }

  prove every way: Way {
    every ring: Way {
      if is_path(way.islands, spans, broken)
          and has_hop(way.islands, c, d)
          and way.islands.first() == start
          and way.islands.last() == goal
          and is_path(ring.islands, spans, broken)
          and has_hop(ring.islands, c, d)
          and ring.islands.first() == a
          and ring.islands.last() == b {
        can_pass(start, goal, a, b, spans, broken)
      }
    }
  } by {
    goes_round(way.islands, ring.islands, c, d, spans, broken)
  }
}

proof fn ring_turns(ring: [Int], c: Int, d: Int, spans: [Span], broken: Text?) {
  require is_ring(ring, spans, broken), has_hop(ring, c, d)
  claim are_joined(c, d, spans, broken)
  claim can_pass(c, d, ring[0], ring[ring.size - 1], spans, broken)

  spec from = ring.find(c) else 0
  spec to = ring.find(d) else 0
  arc_is_path(ring, from, to, spans, broken)
}

// Two hops of one ring are alike.
proof fn ring_is_alike(a: Int, b: Int, c: Int, d: Int, spans: [Span], broken: Text?) {
  require are_joined(a, b, spans, broken), can_pass(a, b, c, d, spans, broken)
  claim are_alike(a, b, c, d, spans, broken)

  prove every ring: Way {
    if is_path(ring.islands, spans, broken)
        and has_hop(ring.islands, c, d)
        and ring.islands.first() == a
        and ring.islands.last() == b {
      are_joined(c, d, spans, broken) and can_pass(c, d, a, b, spans, broken)
    }
  } by {
    ring_turns(ring.islands, c, d, spans, broken)
  }

  prove every start: Size {
    every goal: Size {
      can_pass(start, goal, a, b, spans, broken) == can_pass(start, goal, c, d, spans, broken)
    }
  } by {
    passes_on(start, goal, a, b, c, d, spans, broken)
    passes_on(start, goal, c, d, a, b, spans, broken)
  }
}

// An island's parent, or itself if it's a root.
spec fn above(forest: [Node], island: Int) -> Int {
  if forest.get(island) is some(node) and node.parent is some(parent) { parent } else { island }
}

spec fn depth(forest: [Node], island: Int) -> Int {
  if forest.get(island) is some(node) { node.depth } else { 0 }
}

spec fn lower(forest: [Node], a: Int, b: Int) -> Int {
  if depth(forest, a) >= depth(forest, b) { a } else { b }
}

spec fn is_forest(forest: [Node]) -> Bool {
  every node in forest {
    if node.parent is some(parent) { parent < forest.size and forest[parent].depth < node.depth }
  }
}

// Every node names the top of its tree.
spec fn has_roots(forest: [Node]) -> Bool {
  every island, node in forest {
    match node.parent {
      some(parent) => parent < forest.size and forest[parent].root == node.root
      none => node.root == island and node.depth == 0
    }
  }
}

spec fn follows_links(forest: [Node], spans: [Span], broken: Text?) -> Bool {
  every island, node in forest {
    if node.parent is some(parent) { are_joined(island, parent, spans, broken) }
  }
}

spec fn has_only_hops(forest: [Node], hops: [(Int, Int)]) -> Bool {
  every island, node in forest {
    if node.parent is some(parent) {
      any hop in hops {
        (hop.0 == island and hop.1 == parent) or (hop.0 == parent and hop.1 == island)
      }
    }
  }
}

// Only an island that's been seen is a parent, so the others' depths are free to change.
spec fn is_growing(forest: [Node], is_seen: [Bool]) -> Bool {
  every node in forest {
    if node.parent is some(parent) { parent < is_seen.size and is_seen[parent] }
  }
}

spec fn can_climb(forest: [Node], a: Int, b: Int) -> Bool {
  child = lower(forest, a, b)
  a != b and depth(forest, above(forest, child)) < depth(forest, child)
}

// Whether two islands are in one tree.
spec fn do_meet(forest: [Node], a: Int, b: Int) -> Bool {
  decreases depth(forest, a) + depth(forest, b)

  if not can_climb(forest, a, b) { return a == b }
  if lower(forest, a, b) == a {
    do_meet(forest, above(forest, a), b)
  } else {
    do_meet(forest, a, above(forest, b))
  }
}

proof fn one_root_meets(forest: [Node], a: Size, b: Size) {
  require is_forest(forest), has_roots(forest)
  require a < forest.size, b < forest.size, forest[a].root == forest[b].root
  decreases depth(forest, a) + depth(forest, b)
  claim do_meet(forest, a, b)

  if not can_climb(forest, a, b) { return }
  if lower(forest, a, b) == a {
    one_root_meets(forest, above(forest, a), b)
  } else {
    one_root_meets(forest, a, above(forest, b))
  }
}

// Whether the tree's path between `a` and `b` has the island's link to its parent.
spec fn is_between(forest: [Node], a: Int, b: Int, island: Int) -> Bool {
  decreases depth(forest, a) + depth(forest, b)

  if not can_climb(forest, a, b) { return false }
  if lower(forest, a, b) == island { return true }
  if lower(forest, a, b) == a {
    is_between(forest, above(forest, a), b, island)
  } else {
    is_between(forest, a, above(forest, b), island)
  }
}

// Whether the children so far, and the path that's left from `a` to `b`, are on the whole path.
spec fn is_climbing(
  forest: [Node],
  start: Int,
  goal: Int,
  a: Int,
  b: Int,
  children: [Size],
) -> Bool {
  every island: Size {
    if children.has(island) or is_between(forest, a, b, island) {
      is_between(forest, start, goal, island)
    }
  }
}

spec fn tree_path(forest: [Node], a: Int, b: Int) -> [Int] {
  decreases depth(forest, a) + depth(forest, b)

  if not can_climb(forest, a, b) { return [a] }
  if lower(forest, a, b) == a {
    [a] + tree_path(forest, above(forest, a), b)
  } else {
    tree_path(forest, a, above(forest, b)) + [b]
  }
}

// It visits no island twice, since each that's added is deeper than all that are between its ends.
proof fn tree_path_is_path(
  forest: [Node],
  a: Int,
  b: Int,
  island: Int,
  spans: [Span],
  broken: Text?,
) {
  require follows_links(forest, spans, broken), do_meet(forest, a, b)
  decreases depth(forest, a) + depth(forest, b)

  spec path = tree_path(forest, a, b)
  claim path.size > 0 and path[0] == a and path[path.size - 1] == b
  claim every each in path {
    each == a or each == b or depth(forest, each) < depth(forest, lower(forest, a, b))
  }

  claim is_path(path, spans, broken)
  claim if is_between(forest, a, b, island) { has_hop(path, island, above(forest, island)) }

  if not can_climb(forest, a, b) { return }
  if lower(forest, a, b) == a {
    tree_path_is_path(forest, above(forest, a), b, island, spans, broken)
  } else {
    tree_path_is_path(forest, a, above(forest, b), island, spans, broken)
  }
}

proof fn tree_path_passes(
  forest: [Node],
  a: Int,
  b: Int,
  island: Int,
  spans: [Span],
  broken: Text?,
) {
  require follows_links(forest, spans, broken),
    do_meet(forest, a, b),
    is_between(forest, a, b, island)
  claim can_pass(a, b, island, above(forest, island), spans, broken)

  tree_path_is_path(forest, a, b, island, spans, broken)
}

// Whether the two islands' links to their parents are alike.
spec fn are_alike_above(
  one: Int,
  other: Int,
  forest: [Node],
  spans: [Span],
  broken: Text?,
) -> Bool {
  are_alike(one, above(forest, one), other, above(forest, other), spans, broken)
}

spec fn merges_only_alike(
  sets: graph.UnionFind,
  forest: [Node],
  spans: [Span],
  broken: Text?,
) -> Bool {
  every island: Size {
    are_alike_above(island, sets.smallest_in_set(island), forest, spans, broken)
  }
}

spec fn is_like_deeper(a: Int, b: Int, forest: [Node], spans: [Span], broken: Text?) -> Bool {
  child = lower(forest, a, b)
  a == b or are_alike(a, b, child, above(forest, child), spans, broken)
}

spec fn are_blocks(labels: [Size], forest: [Node], spans: [Span], broken: Text?) -> Bool {
  (every island, label in labels { are_alike_above(island, label, forest, spans, broken) })
    and every span in spans {
      if reach.is_spared(span.route, broken) {
        is_like_deeper(span.a, span.b, forest, spans, broken)
      }
    }
}

proof fn link_is_way(span: Span, spans: [Span], broken: Text?) {
  require spans.has(span), span.a != span.b
  claim if reach.is_spared(span.route, broken) {
    can_pass(span.a, span.b, span.a, span.b, spans, broken)
      and can_pass(span.b, span.a, span.a, span.b, spans, broken)
  }

  if reach.is_spared(span.route, broken) {
    path_passes([span.a, span.b], span.a, span.b, spans, broken)
    path_passes([span.b, span.a], span.a, span.b, spans, broken)
  }
}
