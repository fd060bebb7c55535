// Spanning trees of the islands, and the paths within them. Islands are numbered.
import graph
import ./paths
import ./reach { Span }

part proofs/forests

// An island's place in a tree. A root has no parent.
pub data Node { root: Size, parent: Size?, depth: Size }

// Returns a node for each island, with a tree for each group that the hops join. The search is
// breadth first, to keep the trees' paths short.
pub fn spanning_forest(island_count: Size, hops: [(Int, Int)]) -> List<Node> {
  claim result.size == island_count and is_forest(result) and has_only_hops(result, hops)
  claim has_roots(result)

  neighbors = graph.Graph.from_edges(island_count, hops + hops.map(((a, b)) => (b, a)))
    else panic("every link's islands are numbered")
  var forest = List.filled_by(island_count, root => Node { root, parent: none, depth: 0 })
  var is_seen = List.filled(island_count, false)
  for root in 0..island_count {
    invariant is_growing(forest, is_seen) and is_forest(forest) and has_only_hops(forest, hops)

    if is_seen[root] { continue }
    is_seen[root] = true
    var queue: List<Size> = [root], next = 0
    while next < queue.size {
      invariant every each in queue { each < is_seen.size and is_seen[each] }

      parent = queue[next]
      next += 1
      for island in neighbors.successors(parent) {
        if is_seen[island] { continue }
        is_seen[island] = true
        forest[island] = Node { root: forest[parent].root, parent, depth: forest[parent].depth + 1 }
        queue.push(island)
      }
    }
  }

  forest
}

pub fn deeper(forest: [Node], a: Size, b: Size) -> Size {
  if forest[a].depth >= forest[b].depth { a } else { b }
}

// One step along the tree's path between two islands. It moves the deeper end up to its parent, and
// returns the child that it left.
pub fn climb(forest: [Node], edit a: Size, edit b: Size) -> Size {
  proved require is_forest(forest), a != b
  claim result == lower(forest, old a, old b)
  claim every island: Size {
    if island == result or is_between(forest, a, b, island) {
      is_between(forest, old a, old b, island)
    }
  }

  child = deeper(forest, a, b)
  parent = forest[child].parent else panic("the islands are in one tree")
  if child == a { a = parent } else { b = parent }
  child
}

// The islands whose links to their parents make up the path between two islands of one tree.
pub fn children_between(forest: [Node], start: Size, goal: Size) -> List<Size> {
  proved require is_forest(forest)
  claim every child in result { is_between(forest, start, goal, child) }

  var a = start, b = goal, children = List<Size>()
  while a != b {
    invariant is_climbing(forest, start, goal, a, b, children)

    children.push(climb(forest, edit a, edit b))
  }

  children
}
