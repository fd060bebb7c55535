// The segments have spaces between them.
pub fn over(a: Size, b: Size, segments: Str) -> Span {
  Span { a, b, route: :over(segments.words().map(word => "{word}")) }
}

fn unknown(a: Size, b: Size) -> Span { Span { a, b, route: none } }

test "two links on one segment don't protect each other against its loss" {
  spans = [over(0, 1, "S1 S2"), over(1, 0, "S2 S3")]
  expect of_islands(2, spans, 0, "S2") == [:safe, :cut_off]
  expect of_islands(2, spans, 0, each("S1", "S3")) == [:safe, :safe]
}

test "a ring survives a break, unless two of its sides share the segment" {
  spans = [over(0, 1, "S1"), over(1, 2, "S2"), over(2, 3, "S3"), over(3, 0, "S4 S2")]
  expect of_islands(4, spans, 0, "S1") == [:safe, :safe, :safe, :safe]
  expect of_islands(4, spans, 0, "S2") == [:safe, :safe, :cut_off, :cut_off]
  expect of_islands(4, spans, 3, "S2") == [:cut_off, :cut_off, :safe, :safe]
}

test "a link with an unknown route is neither trusted nor written off" {
  spans = [over(0, 1, "S1"), unknown(0, 1), unknown(1, 2)]
  expect of_islands(4, spans, 0, none) == [:safe, :safe, :unsure, :cut_off]
  expect of_islands(4, spans, 0, "S1") == [:safe, :unsure, :unsure, :cut_off]
}
