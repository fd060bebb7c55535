// Why a path that has one link of a ring can be led through any other link of that ring.
part of paths

pub proof fn joined_both_ways(a: Int, b: Int, spans: [Span], broken: Text?) {
  about are_joined(a, b, spans, broken)
  claim are_joined(a, b, spans, broken) == are_joined(b, a, spans, broken)
}

proof fn path_passes(path: [Int], a: Int, b: Int, spans: [Span], broken: Text?) {
  require is_path(path, spans, broken), has_hop(path, a, b)
  claim can_pass(path[0], path[path.size - 1], a, b, spans, broken)
}

// A ring is a path whose ends are joined.
spec fn is_ring(ring: [Int], spans: [Span], broken: Text?) -> Bool {
  ring.size >= 2
    and is_path(ring, spans, broken)
    and are_joined(ring[0], ring[ring.size - 1], spans, broken)
}

// The side of a ring, from one position to another, that has the hop between the ring's ends.
spec fn arc(ring: [Int], from: Int, to: Int) -> [Int] {
  opaque

  require 0 <= from < ring.size, 0 <= to < ring.size

  if to < from { ring[from..] + ring[..to + 1] } else { (ring[to..] + ring[..from + 1]).reversed() }
}

proof fn arc_is_path(ring: [Int], from: Int, to: Int, spans: [Span], broken: Text?) {
  require is_ring(ring, spans, broken), 0 <= from < ring.size, 0 <= to < ring.size, from != to

  spec side = arc(ring, from, to)
  claim is_path(side, spans, broken)
  claim has_hop(side, ring[0], ring[ring.size - 1])
  claim side.size >= 2 and side[0] == ring[from] and side[side.size - 1] == ring[to]
  claim every island in side { ring.has(island) }
}

// Replaces the part of a path between two positions with a detour that meets the rest nowhere.
proof fn detour_passes(
  path: [Int],
  first: Int,
  last: Int,
  detour: [Int],
  a: Int,
  b: Int,
  spans: [Span],
  broken: Text?,
) {
  require is_path(path, spans, broken), 0 <= first < last < path.size
  require is_path(detour, spans, broken), has_hop(detour, a, b)
  require detour[0] == path[first], detour[detour.size - 1] == path[last]
  require every at, island in path { first <= at <= last or not detour.has(island) }
  claim can_pass(path[0], path[path.size - 1], a, b, spans, broken)

  // This is the new path.
  path_passes(path[..first] + detour + path[last + 1..], a, b, spans, broken)
}

// A path that meets a ring twice can go round it, from where it first meets it to where it last
// does.
proof fn goes_round(path: [Int], ring: [Int], a: Int, b: Int, spans: [Span], broken: Text?) {
  require is_path(path, spans, broken), is_ring(ring, spans, broken)
  require has_hop(path, a, b), has_hop(ring, a, b)
  claim can_pass(path[0], path[path.size - 1], ring[0], ring[ring.size - 1], spans, broken)

  spec first = path.find_where(island => ring.has(island)) else 0
  spec last = path.find_last_where(island => ring.has(island)) else 0
  spec from = ring.find(path[first]) else 0
  spec to = ring.find(path[last]) else 0
  arc_is_path(ring, from, to, spans, broken)
  detour_passes(path, first, last, arc(ring, from, to), ring[0], ring[ring.size - 1], spans, broken)
}

proof fn passes_on(
  start: Int,
  goal: Int,
  a: Int,
  b: Int,
  c: Int,
  d: Int,
  spans: [Span],
  broken: Text?,
) {
  require are_joined(a, b, spans, broken), can_pass(a, b, c, d, spans, broken)
  claim if can_pass(start, goal, c, d, spans, broken) { can_pass(start, goal, a, b, spans, broken) }

  prove every way: Way {
    every ring: Way {
      if is_path(way.islands, spans, broken)
          and has_hop(way.islands, c, d)
          and way.islands.first() == start
          and way.islands.last() == goal
          and is_path(ring.islands, spans, broken)
          and has_hop(ring.islands, c, d)
          and ring.islands.first() == a
          and ring.islands.last() == b {
        can_pass(start, goal, a, b, spans, broken)
      }
    }
  } by {
    goes_round(way.islands, ring.islands, c, d, spans, broken)
  }
}

proof fn ring_turns(ring: [Int], c: Int, d: Int, spans: [Span], broken: Text?) {
  require is_ring(ring, spans, broken), has_hop(ring, c, d)
  claim are_joined(c, d, spans, broken)
  claim can_pass(c, d, ring[0], ring[ring.size - 1], spans, broken)

  spec from = ring.find(c) else 0
  spec to = ring.find(d) else 0
  arc_is_path(ring, from, to, spans, broken)
}

// Two hops of one ring are alike.
pub proof fn ring_is_alike(a: Int, b: Int, c: Int, d: Int, spans: [Span], broken: Text?) {
  require are_joined(a, b, spans, broken), can_pass(a, b, c, d, spans, broken)
  claim are_alike(a, b, c, d, spans, broken)

  prove every ring: Way {
    if is_path(ring.islands, spans, broken)
        and has_hop(ring.islands, c, d)
        and ring.islands.first() == a
        and ring.islands.last() == b {
      are_joined(c, d, spans, broken) and can_pass(c, d, a, b, spans, broken)
    }
  } by {
    ring_turns(ring.islands, c, d, spans, broken)
  }

  prove every start: Size {
    every goal: Size {
      can_pass(start, goal, a, b, spans, broken) == can_pass(start, goal, c, d, spans, broken)
    }
  } by {
    passes_on(start, goal, a, b, c, d, spans, broken)
    passes_on(start, goal, c, d, a, b, spans, broken)
  }
}

pub proof fn link_is_path(span: Span, spans: [Span], broken: Text?) {
  require spans.has(span), span.a != span.b
  claim if reach.is_spared(span.route, broken) {
    can_pass(span.a, span.b, span.a, span.b, spans, broken)
      and can_pass(span.b, span.a, span.a, span.b, spans, broken)
  }

  if reach.is_spared(span.route, broken) {
    path_passes([span.a, span.b], span.a, span.b, spans, broken)
    path_passes([span.b, span.a], span.a, span.b, spans, broken)
  }
}
