// What has to hold of the sets, so that a path can be led through any link of a bicomponent.
part of bicomponents

// Whether the two islands' links to their parents are alike.
spec fn are_alike_above(
  one: Int,
  other: Int,
  forest: [Node],
  spans: [Span],
  broken: Text?,
) -> Bool {
  paths.are_alike(one, above(forest, one), other, above(forest, other), spans, broken)
}

spec fn merges_only_alike(
  sets: graph.UnionFind,
  forest: [Node],
  spans: [Span],
  broken: Text?,
) -> Bool {
  every island: Size {
    are_alike_above(island, sets.smallest_in_set(island), forest, spans, broken)
  }
}

spec fn is_like_deeper(a: Int, b: Int, forest: [Node], spans: [Span], broken: Text?) -> Bool {
  child = forests.lower(forest, a, b)
  a == b or paths.are_alike(a, b, child, above(forest, child), spans, broken)
}

spec fn are_bicomponents(labels: [Size], forest: [Node], spans: [Span], broken: Text?) -> Bool {
  (every island, label in labels { are_alike_above(island, label, forest, spans, broken) })
    and every span in spans {
      if reach.is_spared(span.route, broken) {
        is_like_deeper(span.a, span.b, forest, spans, broken)
      }
    }
}
