// Breaks each segment in turn, and names the islands that lose the hub.
import ./inventory { Interface }
import ./names
import ./reach { Reach, Span }
import ./routes { RoutedLink }

part proofs/breaks

// What a break makes worse. An island that's `at_risk` would be left with only ways to the hub that
// use an undocumented link, which may run over the same segment.
pub data Break { segment: Text, cut_off: List<Text>, at_risk: List<Text> }

pub data Exposure {
  hub: Text,
  unreachable: List<Text>,  // cut off with nothing broken
  unsure: List<Text>,       // reached only through undocumented links, so at risk from any break
  breaks: List<Break>,      // only those that make something worse
}

pub type NoHub = no_islands | unknown_island(Text)

// Whether the island is named as cut off, already or by the loss of the segment.
pub spec fn Exposure.says_cut_off(self, island: Text, segment: Text) -> Bool {
  @unreachable.has(island)
    or any loss in @breaks { loss.segment == segment and loss.cut_off.has(island) }
}

// Whether the island is named as cut off or in doubt, already or by the loss of the segment.
pub spec fn Exposure.warns_of(self, island: Text, segment: Text) -> Bool {
  @says_cut_off(island, segment)
    or @unsure.has(island)
    or any loss in @breaks { loss.segment == segment and loss.at_risk.has(island) }
}

// Whether the link has just one end among these islands.
pub spec fn leaves(routed: RoutedLink, group: Set<Text>, interfaces: [Interface]) -> Bool {
  group.has(reach.island_of(routed.link.a, interfaces))
    != group.has(reach.island_of(routed.link.b, interfaces))
}

// If the segment carries every link that leaves a group of islands, they're all named as cut off.
pub spec fn Exposure.names_every_cut(
  self,
  segment: Text,
  interfaces: [Interface],
  links: [RoutedLink],
) -> Bool {
  every group: Set<Text> {
    if not group.has(@hub) and every routed in links {
      reach.is_lost(routed.route(), segment) or not leaves(routed, group, interfaces)
    } {
      every each in interfaces {
        if group.has(each.island) { @says_cut_off(each.island, segment) }
      }
    }
  }
}

// They're all named unless a link that leaves the group is recorded as avoiding the segment.
pub spec fn Exposure.names_every_doubt(
  self,
  segment: Text,
  interfaces: [Interface],
  links: [RoutedLink],
) -> Bool {
  every group: Set<Text> {
    if not group.has(@hub) and every routed in links {
      not (reach.is_spared(routed.route(), segment) and leaves(routed, group, interfaces))
    } {
      every each in interfaces {
        if group.has(each.island) { @warns_of(each.island, segment) }
      }
    }
  }
}

// The hub isn't named, and two islands that a working link joins are both named or neither is.
spec fn Exposure.has_no_false_alarm(
  self,
  segment: Text,
  interfaces: [Interface],
  links: [RoutedLink],
) -> Bool {
  not @warns_of(@hub, segment) and every routed in links {
    a = reach.island_of(routed.link.a, interfaces)
    b = reach.island_of(routed.link.b, interfaces)
    (not reach.is_spared(routed.route(), segment) or @warns_of(a, segment) == @warns_of(b, segment))
      and (reach.is_lost(routed.route(), segment)
        or @says_cut_off(a, segment) == @says_cut_off(b, segment))
  }
}

// With no `hub_name`, the hub is the island that's linked to the most others.
pub fn assess(interfaces: [Interface], links: [RoutedLink], hub_name: Text?) -> Exposure {
  claim if hub_name is none { succeeds == (interfaces.size > 0) }
  claim if succeeds {
    any each in interfaces { each.island == result.hub }
  }

  // These hold of any segment at all, even one that no record mentions.
  claim if succeeds {
    every segment: Text { result.names_every_cut(segment, interfaces, links) }
  }

  claim if succeeds {
    every segment: Text { result.names_every_doubt(segment, interfaces, links) }
  }

  claim if succeeds {
    every segment: Text { result.has_no_false_alarm(segment, interfaces, links) }
  }

  (islands, spans) = reach.number_islands(interfaces, links)
  hub = choose_hub(islands, spans, hub_name)
  exposure = break_each_segment(islands, spans, hub)
  prove every segment: Text {
    exposure.names_every_cut(segment, interfaces, links)
      and exposure.names_every_doubt(segment, interfaces, links)
      and exposure.has_no_false_alarm(segment, interfaces, links)
  } by {
    holds_of_names(exposure, segment, islands, spans, hub, interfaces, links)
  }

  exposure
}

fn break_each_segment(islands: [Text], spans: [Span], hub: Size) -> Exposure {
  proved require reach.are_distinct(islands)
  claim hub < islands.size and result.hub == islands[hub]
  claim every segment: Text {
    is_right(result.as_reaches(segment, islands), spans, hub, segment)
  }

  intact = reach.of_islands(islands.size, spans, hub, none)
  var breaks = List<Break>()
  segments = reach.segments_of(spans)
  for segment in segments {
    invariant every loss in breaks { segments.has(loss.segment) and not _rest.has(loss.segment) }

    // For each segment that's done, the list tells a reader each island's true reach.
    invariant every done in segments {
      _rest.has(done) or is_right(after(breaks, done, intact, islands), spans, hub, done)
    }

    broken = reach.of_islands(islands.size, spans, hub, segment)
    loss = worsening(segment, intact, broken, islands)
    proof break_never_helps(intact, broken, spans, hub, segment)
    proof break_is_listed(breaks, loss, intact, broken, islands)
    if loss.cut_off.size + loss.at_risk.size > 0 { breaks.push(loss) }
  }

  exposure = Exposure {
    hub: islands[hub],
    unreachable: islands_where(islands, at => intact[at] is :cut_off),
    unsure: islands_where(islands, at => intact[at] is :unsure),
    breaks,
  }

  prove every segment: Text {
    is_right(exposure.as_reaches(segment, islands), spans, hub, segment)
  } by {
    reads_back(exposure, segment, intact, islands)
    if not segments.has(segment) {
      unused_segment(exposure.breaks, segment, intact, islands, spans, hub)
    }
  }

  exposure
}

fn worsening(segment: Text, intact: [Reach], broken: [Reach], islands: [Text]) -> Break {
  proved require reach.are_distinct(islands),
    intact.size == islands.size,
    broken.size == islands.size
  claim result.segment == segment and is_worsening(result, intact, broken, islands)

  Break {
    segment,
    cut_off: islands_where(islands, at => broken[at] is :cut_off and intact[at] is not :cut_off),
    at_risk: islands_where(islands, at => broken[at] is :unsure and intact[at] is :safe),
  }
}

pub fn Exposure.is_none(self) -> Bool {
  @unreachable.is_empty() and @unsure.is_empty() and @breaks.is_empty()
}

fn choose_hub(islands: [Text], spans: [Span], hub_name: Text?) -> Size {
  if hub_name is some(name) {
    return islands.find_where(island => names.key(island) == names.key(name))
      else fail NoHub.unknown_island(name)
  }

  var neighbors = List.filled(islands.size, Set<Size>())
  for span in spans {
    if span.a == span.b { continue }
    neighbors[span.a].add(span.b)
    neighbors[span.b].add(span.a)
  }

  // The first island wins a tie.
  neighbors.find_min_by(others => -others.size) else fail NoHub.no_islands
}

fn islands_where(islands: [Text], is_wanted: fn(Size) -> Bool) -> List<Text> {
  proved require reach.are_distinct(islands)
  claim every at, island in islands { result.has(island) == is_wanted(at) }

  var found = List<Text>()
  for at, island in islands {
    if is_wanted(at) { found.push(island) }
  }

  found
}
