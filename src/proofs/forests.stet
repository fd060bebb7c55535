// Why the path between two islands of a tree is a path of links.
part of forests

// An island's parent, or itself if it's a root.
pub spec fn above(forest: [Node], island: Int) -> Int {
  if forest.get(island) is some(node) and node.parent is some(parent) { parent } else { island }
}

spec fn depth(forest: [Node], island: Int) -> Int {
  if forest.get(island) is some(node) { node.depth } else { 0 }
}

pub spec fn lower(forest: [Node], a: Int, b: Int) -> Int {
  if depth(forest, a) >= depth(forest, b) { a } else { b }
}

pub spec fn is_forest(forest: [Node]) -> Bool {
  every node in forest {
    if node.parent is some(parent) { parent < forest.size and forest[parent].depth < node.depth }
  }
}

// Every node names the top of its tree.
pub spec fn has_roots(forest: [Node]) -> Bool {
  every island, node in forest {
    match node.parent {
      some(parent) => parent < forest.size and forest[parent].root == node.root
      none => node.root == island and node.depth == 0
    }
  }
}

pub spec fn follows_links(forest: [Node], spans: [Span], broken: Text?) -> Bool {
  every island, node in forest {
    if node.parent is some(parent) { paths.are_joined(island, parent, spans, broken) }
  }
}

spec fn has_only_hops(forest: [Node], hops: [(Int, Int)]) -> Bool {
  every island, node in forest {
    if node.parent is some(parent) {
      any hop in hops {
        (hop.0 == island and hop.1 == parent) or (hop.0 == parent and hop.1 == island)
      }
    }
  }
}

// Only an island that's been seen is a parent, so the others' depths are free to change.
spec fn is_growing(forest: [Node], is_seen: [Bool]) -> Bool {
  every node in forest {
    if node.parent is some(parent) { parent < is_seen.size and is_seen[parent] }
  }
}

spec fn can_climb(forest: [Node], a: Int, b: Int) -> Bool {
  child = lower(forest, a, b)
  a != b and depth(forest, above(forest, child)) < depth(forest, child)
}

// Whether two islands are in one tree.
spec fn do_meet(forest: [Node], a: Int, b: Int) -> Bool {
  decreases depth(forest, a) + depth(forest, b)

  if not can_climb(forest, a, b) { return a == b }
  if lower(forest, a, b) == a {
    do_meet(forest, above(forest, a), b)
  } else {
    do_meet(forest, a, above(forest, b))
  }
}

pub proof fn one_root_meets(forest: [Node], a: Size, b: Size) {
  require is_forest(forest), has_roots(forest)
  require a < forest.size, b < forest.size, forest[a].root == forest[b].root
  decreases depth(forest, a) + depth(forest, b)
  claim do_meet(forest, a, b)

  if not can_climb(forest, a, b) { return }
  if lower(forest, a, b) == a {
    one_root_meets(forest, above(forest, a), b)
  } else {
    one_root_meets(forest, a, above(forest, b))
  }
}

// Whether the tree's path between `a` and `b` has the island's link to its parent.
pub spec fn is_between(forest: [Node], a: Int, b: Int, island: Int) -> Bool {
  decreases depth(forest, a) + depth(forest, b)

  if not can_climb(forest, a, b) { return false }
  if lower(forest, a, b) == island { return true }
  if lower(forest, a, b) == a {
    is_between(forest, above(forest, a), b, island)
  } else {
    is_between(forest, a, above(forest, b), island)
  }
}

// Whether the children so far, and the path that's left from `a` to `b`, are on the whole path.
pub spec fn is_climbing(
  forest: [Node],
  start: Int,
  goal: Int,
  a: Int,
  b: Int,
  children: [Size],
) -> Bool {
  every island: Size {
    if children.has(island) or is_between(forest, a, b, island) {
      is_between(forest, start, goal, island)
    }
  }
}

spec fn tree_path(forest: [Node], a: Int, b: Int) -> [Int] {
  decreases depth(forest, a) + depth(forest, b)

  if not can_climb(forest, a, b) { return [a] }
  if lower(forest, a, b) == a {
    [a] + tree_path(forest, above(forest, a), b)
  } else {
    tree_path(forest, a, above(forest, b)) + [b]
  }
}

// It visits no island twice, since each that's added is deeper than all that are between its ends.
proof fn tree_path_is_path(
  forest: [Node],
  a: Int,
  b: Int,
  island: Int,
  spans: [Span],
  broken: Text?,
) {
  require follows_links(forest, spans, broken), do_meet(forest, a, b)
  decreases depth(forest, a) + depth(forest, b)

  spec path = tree_path(forest, a, b)
  claim path.size > 0 and path[0] == a and path[path.size - 1] == b
  claim every each in path {
    each == a or each == b or depth(forest, each) < depth(forest, lower(forest, a, b))
  }

  claim paths.is_path(path, spans, broken)
  claim if is_between(forest, a, b, island) { paths.has_hop(path, island, above(forest, island)) }

  if not can_climb(forest, a, b) { return }
  if lower(forest, a, b) == a {
    tree_path_is_path(forest, above(forest, a), b, island, spans, broken)
  } else {
    tree_path_is_path(forest, a, above(forest, b), island, spans, broken)
  }
}

pub proof fn tree_path_passes(
  forest: [Node],
  a: Int,
  b: Int,
  island: Int,
  spans: [Span],
  broken: Text?,
) {
  require follows_links(forest, spans, broken),
    do_meet(forest, a, b),
    is_between(forest, a, b, island)
  claim paths.can_pass(a, b, island, above(forest, island), spans, broken)

  tree_path_is_path(forest, a, b, island, spans, broken)
}
