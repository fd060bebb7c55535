import ./reach { over }

// The second span is a backup for the first.
const pair = Pair { backup: 1, primary: 0 }

test "a ring that hangs from one island is on no way past it" {
  spans: List<Span> = [
    over(0, 1, "S"),
    over(3, 4, "A"),
    over(0, 2, "B"),
    over(2, 1, "C"),
    over(2, 3, "D"),
    over(4, 2, "E"),
  ]
  expect find_gaps(5, spans, [pair]) == Gaps { no_way: Set.of([pair]), unavoidable: Map() }

  // Another link out of the ring makes a way, but only over the protected link's segment.
  gaps = find_gaps(5, spans + [over(4, 1, "F S")], [pair])
  expect gaps.no_way.is_empty() and gaps.unavoidable[pair].keys() == ["S"]
}

test "a backup between the same islands is a way, over its own segments" {
  gaps = find_gaps(2, [over(0, 1, "A B"), over(1, 0, "B C")], [pair])
  expect gaps.no_way.is_empty() and gaps.unavoidable[pair].keys() == ["B"]
}
