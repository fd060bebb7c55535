import random
import ./reach { over }

// The model: the positions of the spans on any path from the last visited island to the goal, or
// none if there's no path.
fn on_paths(spans: [Span], visited: [Size], goal: Size) -> Set<Size>? {
  here = visited[visited.size - 1]
  var found = Set<Size>()
  if here == goal { return found }
  for at, span in spans {
    next = if span.a == here { span.b } else { span.a }
    if (span.a != here and span.b != here) or visited.has(next) { continue }
    found.add_all(on_paths(spans, visited + [next], goal) else continue)
    found.add(at)
  }

  if found.is_empty() { none } else { found }
}

test "bicomponents agree with trying every path, in every network of five islands" {
  var possible = List<Span>()
  for a in 0..5 {
    for b in 0..a {
      possible.push(if (a + b) % 2 == 0 { over(a, b, "S") } else { over(b, a, "S") })
    }
  }

  for chosen in 0..1024 {
    var spans = List<Span>()
    for at, span in possible {
      if (chosen >> at) % 2 == 1 { spans.push(span) }
    }

    // Every two islands also have a link whose unknown route keeps it off the paths.
    all_spans = spans + possible.map(span => Span { ..span, route: none })
    found = Bicomponents.of(5, all_spans, none)
    for ends in possible {
      expected = on_paths(spans, [ends.a], ends.b) else Set()
      for at in 0..spans.size {
        expect found.is_on_path(at, ends.a, ends.b) == expected.has(at)
      }
    }
  }
}

// Five islands are too few for a ring to run into a bicomponent that earlier rings have made.
test "bicomponents agree with trying every path, in long and thin networks" (seed: u64) {
  var rng = random.new(seed), spans = List<Span>()
  for _ in 0..12 + rng.below(10) {
    a = rng.below(14)
    spans.push(over(a, (a + 1 + rng.below(3)) % 14, "S"))
  }

  found = Bicomponents.of(14, spans, none)
  for span in spans {
    expected = on_paths(spans, [span.a], span.b) else Set()
    for at in 0..spans.size {
      expect found.is_on_path(at, span.a, span.b) == expected.has(at)
    }
  }
}
