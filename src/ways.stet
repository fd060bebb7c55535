// Finds the backups that can't carry their traffic. A *way* leads from one of a protected link's
// islands to the other, over documented links, includes the backup, and visits no island twice.
//
// There are far too many ways to try each. But if one link of a ring is on a way, so is every other
// link of that ring, since the way can go round either side. So rings that share links are merged
// into *blocks* (biconnected components). A backup is on a way exactly when any one path between
// the two islands has a link of the backup's block.
import graph
import ./reach { Span }

// A backup and a link that it protects, as positions among the spans.
pub data Pair { backup: Size, primary: Size }

pub data Gaps {
  no_way: Set<Pair>,
  unavoidable: Map<Pair, Set<Text>>,  // the protected link's segments that are on every way
}

pub fn find_gaps(island_count: Size, spans: [Span], pairs: [Pair]) -> Gaps {
  intact = Blocks.of(island_count, spans, none)
  var no_way = Set<Pair>(), detours = List<Pair>()
  for pair in pairs {
    if not intact.has_way(spans[pair.backup], spans[pair.primary]) {
      no_way.add(pair)
    } else if not is_enough_alone(spans[pair.backup], spans[pair.primary]) {
      detours.push(pair)
    }
  }

  Gaps { no_way, unavoidable: find_unavoidable(island_count, spans, detours) }
}

// The usual backup joins the same islands over other segments, and needs no search for each break.
fn is_enough_alone(backup: Span, primary: Span) -> Bool {
  :over(segments) = primary.route else return false
  ((backup.a, backup.b) == (primary.a, primary.b) or (backup.a, backup.b) == (primary.b, primary.a))
    and segments.all(segment => reach.works(backup, segment, unknown_works: false))
}

// Breaks each segment just once, however many protected links it carries.
fn find_unavoidable(island_count: Size, spans: [Span], pairs: [Pair]) -> Map<Pair, Set<Text>> {
  by_primary = pairs.group_by(pair => pair.primary)
  var unavoidable = Map<Pair, Set<Text>>()
  for segment in reach.segments_of(by_primary.keys().map(at => spans[at])) {
    for pair in stranded_by(segment, island_count, spans, by_primary) {
      unavoidable.get_or_insert(pair, Set()).add(segment)
    }
  }

  unavoidable
}

// The pairs that lose both the protected link and every way when the segment breaks.
fn stranded_by(
  segment: Text,
  island_count: Size,
  spans: [Span],
  by_primary: Map<Size, List<Pair>>,
) -> List<Pair> {
  blocks = Blocks.of(island_count, spans, segment)
  var stranded = List<Pair>()
  for primary, pairs in by_primary {
    if spans[primary].route is :over(segments) and segments.has(segment) {
      stranded += pairs.filter(pair => not blocks.has_way(spans[pair.backup], spans[primary]))
    }
  }

  stranded
}

// The blocks of the documented links that survive a break. An island's label names the block of its
// link to its parent.
type Blocks { broken: Text?, forest: List<Node>, labels: List<Size> }

fn Blocks.of(island_count: Size, spans: [Span], broken: Text?) -> Blocks {
  var hops = List<(Int, Int)>()
  for span in spans {
    if reach.works(span, broken, unknown_works: false) { hops.push((span.a, span.b)) }
  }

  forest = spanning_forest(island_count, hops)
  var sets = graph.UnionFind.new()
  for (a, b) in hops {
    // Any link that doesn't run beside the forest's closes a ring.
    if forest[a].parent == b or forest[b].parent == a { continue }
    for island in links_between(forest, a, b) { _ = sets.union(island, deeper(forest, a, b)) }
  }

  Blocks { broken, forest, labels: sets.labels(island_count) }
}

fn Blocks.has_way(self, backup: Span, primary: Span) -> Bool {
  if backup.a == backup.b or not reach.works(backup, @broken, unknown_works: false) { return false }

  // The backup is on a ring with the link from the deeper of its islands, or is that link.
  block = @labels[deeper(@forest, backup.a, backup.b)]
  links_between(@forest, primary.a, primary.b).any(island => @labels[island] == block)
}

// An island's place in a tree. A root has no parent.
data Node { parent: Size?, depth: Size }

// Returns a node for each island, with a tree for each group that the hops join. The search is
// breadth first, to keep the trees' paths short.
fn spanning_forest(island_count: Size, hops: [(Int, Int)]) -> List<Node> {
  neighbors = graph.Graph.from_edges(island_count, hops + hops.map(((a, b)) => (b, a)))
    else panic("every link's islands are numbered")
  var forest = List.filled(island_count, Node { parent: none, depth: 0 })
  var is_seen = List.filled(island_count, false)
  for root in 0..island_count {
    if is_seen[root] { continue }
    is_seen[root] = true
    var queue: List<Size> = [root], next = 0
    while next < queue.size {
      parent = queue[next]
      next += 1
      for island in neighbors.successors(parent) {
        if is_seen[island] { continue }
        is_seen[island] = true
        forest[island] = Node { parent, depth: forest[parent].depth + 1 }
        queue.push(island)
      }
    }
  }

  forest
}

fn deeper(forest: [Node], a: Size, b: Size) -> Size {
  if forest[a].depth >= forest[b].depth { a } else { b }
}

// The forest's path between two islands, as each island whose link to its parent is on that path.
// It's empty if they're in different trees.
fn links_between(forest: [Node], start: Size, goal: Size) -> List<Size> {
  var a = start, b = goal, children = List<Size>()
  while a != b {
    child = deeper(forest, a, b)
    parent = forest[child].parent else return []
    children.push(child)
    if child == a { a = parent } else { b = parent }
  }

  children
}
