// What claims mean by a path of documented links. None of this is built into the program.
import ./reach { Span }

part proofs/paths

// The islands that a way visits, in order.
pub spec data Way { islands: List<Int> }

// Whether a link between the two islands is recorded as avoiding the broken segment.
pub spec fn are_joined(a: Int, b: Int, spans: [Span], broken: Text?) -> Bool {
  opaque
  any span in spans {
    reach.is_spared(span.route, broken)
      and ((span.a == a and span.b == b) or (span.a == b and span.b == a))
  }
}

pub spec fn is_path(islands: [Int], spans: [Span], broken: Text?) -> Bool {
  (every i, one in islands {
    every j, other in islands { i == j or one != other }
  })
    and every i, one in islands {
      every j, next in islands { j != i + 1 or are_joined(one, next, spans, broken) }
    }
}

pub spec fn has_hop(islands: [Int], a: Int, b: Int) -> Bool {
  any i, one in islands {
    any j, other in islands { one == a and other == b and (j == i + 1 or i == j + 1) }
  }
}

// Whether a path from `start` to `goal` hops between `a` and `b`, in either direction.
pub spec fn can_pass(start: Int, goal: Int, a: Int, b: Int, spans: [Span], broken: Text?) -> Bool {
  opaque
  any way: Way {
    is_path(way.islands, spans, broken)
      and way.islands.first() == start
      and way.islands.last() == goal
      and has_hop(way.islands, a, b)
  }
}

// Whether paths between the same islands can pass through both hops.
pub spec fn are_alike(a: Int, b: Int, c: Int, d: Int, spans: [Span], broken: Text?) -> Bool {
  every start: Size {
    every goal: Size {
      can_pass(start, goal, a, b, spans, broken) == can_pass(start, goal, c, d, spans, broken)
    }
  }
}
