import random
import ./reach { over }

// The second span is a backup for the first.
const pair = Pair { backup: 1, primary: 0 }

test "a ring that hangs from one island is on no way past it" {
  spans: List<Span> = [
    over(0, 1, "S"),
    over(3, 4, "A"),
    over(0, 2, "B"),
    over(2, 1, "C"),
    over(2, 3, "D"),
    over(4, 2, "E"),
  ]
  expect find_gaps(5, spans, [pair]) == Gaps { no_way: Set.of([pair]), unavoidable: Map() }

  // Another link out of the ring makes a way, but only over the protected link's segment.
  gaps = find_gaps(5, spans + [over(4, 1, "F S")], [pair])
  expect gaps.no_way.is_empty() and gaps.unavoidable[pair].keys() == ["S"]
}

test "a backup between the same islands is a way, over its own segments" {
  gaps = find_gaps(2, [over(0, 1, "A B"), over(1, 0, "B C")], [pair])
  expect gaps.no_way.is_empty() and gaps.unavoidable[pair].keys() == ["B"]
}

// The model: the positions of the spans on any path from the last visited island to the goal, or
// none if there's no path.
fn on_paths(spans: [Span], visited: [Size], goal: Size) -> Set<Size>? {
  here = visited[visited.size - 1]
  var found = Set<Size>()
  if here == goal { return found }
  for at, span in spans {
    next = if span.a == here { span.b } else { span.a }
    if (span.a != here and span.b != here) or visited.has(next) { continue }
    found.add_all(on_paths(spans, visited + [next], goal) else continue)
    found.add(at)
  }

  if found.is_empty() { none } else { found }
}

test "blocks agree with trying every path, in every network of five islands" {
  var possible = List<Span>()
  for a in 0..5 {
    for b in 0..a {
      possible.push(if (a + b) % 2 == 0 { over(a, b, "S") } else { over(b, a, "S") })
    }
  }

  for chosen in 0..1024 {
    var spans = List<Span>()
    for at, span in possible {
      if (chosen >> at) % 2 == 1 { spans.push(span) }
    }

    // Every two islands also have a link to protect, whose unknown route keeps it off the paths.
    all_spans = spans + possible.map(span => Span { ..span, route: none })
    blocks = Blocks.of(5, all_spans, none)
    for number, primary in possible {
      expected = on_paths(spans, [primary.a], primary.b) else Set()
      for backup in 0..spans.size {
        expect blocks.has_way(Pair { backup, primary: spans.size + number }) == expected.has(backup)
      }
    }
  }
}

// Five islands are too few for a ring to run into a block that earlier rings have made.
test "blocks agree with trying every path, in long and thin networks" (seed: u64) {
  var rng = random.new(seed), spans = List<Span>()
  for _ in 0..12 + rng.below(10) {
    a = rng.below(14)
    spans.push(over(a, (a + 1 + rng.below(3)) % 14, "S"))
  }

  blocks = Blocks.of(14, spans, none)
  for primary, span in spans {
    expected = on_paths(spans, [span.a], span.b) else Set()
    for backup in 0..spans.size {
      expect blocks.has_way(Pair { backup, primary }) == expected.has(backup)
    }
  }
}
