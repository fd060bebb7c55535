// Why what `ways` proves of numbered islands holds of their names.
part of backups

proof fn holds_of_names(
  pair: Pair,
  islands: [Text],
  spans: [Span],
  interfaces: [Interface],
  links: [RoutedLink],
) {
  require reach.is_numbering(islands, spans, interfaces, links), reach.are_distinct(islands)
  require pair.backup < spans.size, pair.primary < spans.size
  require spans[pair.primary].a == spans[pair.primary].b
    or every segment: Text { pair.outlasts(segment, spans) }
  claim can_take_over(links[pair.backup], links[pair.primary], interfaces, links)

  spec spare = spans[pair.backup]
  spec primary = spans[pair.primary]
  prove every segment: Text {
    every way: paths.Way {
      if paths.is_path(way.islands, spans, segment)
          and way.islands.first() == primary.a
          and way.islands.last() == primary.b
          and paths.has_hop(way.islands, spare.a, spare.b)
          and reach.is_spared(spare.route, segment) {
        has_way_round(segment, links[pair.backup], links[pair.primary], interfaces, links)
      }
    }
  } by {
    way_has_names(way.islands, segment, pair, islands, spans, interfaces, links)
  }
}

proof fn way_has_names(
  path: [Int],
  segment: Text,
  pair: Pair,
  islands: [Text],
  spans: [Span],
  interfaces: [Interface],
  links: [RoutedLink],
) {
  require reach.is_numbering(islands, spans, interfaces, links), reach.are_distinct(islands)
  require pair.backup < spans.size, pair.primary < spans.size
  require paths.is_path(path, spans, segment), reach.is_spared(spans[pair.backup].route, segment)
  require path.first() == spans[pair.primary].a, path.last() == spans[pair.primary].b
  require paths.has_hop(path, spans[pair.backup].a, spans[pair.backup].b)
  claim has_way_round(segment, links[pair.backup], links[pair.primary], interfaces, links)

  spec way = Visits { islands: path.map(at => islands.get(at) else "") }
  prove every at in 1..path.size { paths.are_joined(path[at - 1], path[at], spans, segment) }
  prove every at in 0..path.size {
    0 <= path[at] < islands.size and way.islands[at] == islands[path[at]]
  }

  prove reach.are_distinct(way.islands)

  prove every at in 1..way.islands.size {
    any routed in links {
      reach.is_spared(routed.route(), segment)
        and joins(routed, way.islands[at - 1], way.islands[at], interfaces)
    }
  }
}
