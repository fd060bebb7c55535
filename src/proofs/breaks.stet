// Why what `reach` proves of numbered islands and one segment holds of an Exposure's names.
part of breaks

// What `reach.of_islands` claims of its result.
spec fn is_right(reaches: [Reach], spans: [Span], hub: Size, broken: Text?) -> Bool {
  opaque
  reach.finds_every_cut(reaches, spans, hub, broken)
    and reach.trusts_only_records(reaches, spans, hub, broken)
    and reach.has_no_false_alarm(reaches, spans, hub, broken)
}

// What a reader would take each island's reach to be, once the segment is broken.
spec fn Exposure.as_reaches(self, segment: Text, islands: [Text]) -> [Reach] {
  opaque
  islands.map(island => {
    if @says_cut_off(island, segment) {
      Reach.cut_off
    } else if @warns_of(island, segment) {
      Reach.unsure
    } else {
      Reach.safe
    }
  })
}

// The same, from the reach of each with nothing broken and the breaks that are listed so far.
spec fn after(breaks: [Break], segment: Text, intact: [Reach], islands: [Text]) -> [Reach] {
  opaque
  range_list(0, islands.size)
    .map(at => one_after(breaks, segment, intact.get(at) else :safe, islands.get(at) else ""))
}

spec fn one_after(breaks: [Break], segment: Text, intact: Reach, island: Text) -> Reach {
  if intact is :cut_off
      or any loss in breaks { loss.segment == segment and loss.cut_off.has(island) } {
    return :cut_off
  }

  if any loss in breaks { loss.segment == segment and loss.at_risk.has(island) } {
    :unsure
  } else {
    intact
  }
}

spec fn is_worsening(loss: Break, intact: [Reach], broken: [Reach], islands: [Text]) -> Bool {
  intact.size == islands.size and broken.size == islands.size and every at, island in islands {
    loss.cut_off.has(island) == (broken[at] is :cut_off and intact[at] is not :cut_off)
      and loss.at_risk.has(island) == (broken[at] is :unsure and intact[at] is :safe)
  }
}

spec fn is_no_better(broken: [Reach], intact: [Reach]) -> Bool {
  broken.size == intact.size and every at in 0..intact.size {
    broken[at] is :cut_off or intact[at] is :safe or broken[at] == intact[at]
  }
}

// This is why it's enough to list what a break makes worse.
proof fn break_never_helps(
  intact: [Reach],
  broken: [Reach],
  spans: [Span],
  hub: Size,
  segment: Text,
) {
  require intact.size == broken.size
  require is_right(intact, spans, hub, none), is_right(broken, spans, hub, segment)
  claim is_no_better(broken, intact)

  spec lost = range_list(0, intact.size).filter(at => intact.get(at) == :cut_off)
  prove every at in 0..intact.size { lost.has(at) == (intact[at] is :cut_off) }
  prove every at in 0..intact.size {
    if lost.has(at) { broken[at] is :cut_off }
  }

  spec unsafe = range_list(0, intact.size).filter(at => intact.get(at) != :safe)
  prove every at in 0..intact.size { unsafe.has(at) == (intact[at] is not :safe) }
  prove every span in spans {
    not (reach.is_spared(span.route, segment) and reach.leaves(span, unsafe))
  }
}

// Listing a break, unless it's empty, gives its segment's reaches and changes no other's.
proof fn break_is_listed(
  before: [Break],
  loss: Break,
  intact: [Reach],
  broken: [Reach],
  islands: [Text],
) {
  require is_worsening(loss, intact, broken, islands), is_no_better(broken, intact)
  require every each in before { each.segment != loss.segment }

  spec breaks = if loss.cut_off.size + loss.at_risk.size > 0 { before + [loss] } else { before }
  claim after(breaks, loss.segment, intact, islands) == broken

  claim every other: Text {
    if other != loss.segment {
      after(breaks, other, intact, islands) == after(before, other, intact, islands)
    }
  }
}

// Breaking a segment that no route has is like breaking nothing.
proof fn unused_segment(
  breaks: [Break],
  segment: Text,
  intact: [Reach],
  islands: [Text],
  spans: [Span],
  hub: Size,
) {
  require intact.size == islands.size, is_right(intact, spans, hub, none)
  require every loss in breaks { loss.segment != segment }
  require every span in spans { not reach.is_lost(span.route, segment) }
  claim is_right(after(breaks, segment, intact, islands), spans, hub, segment)
}

proof fn reads_back(exposure: Exposure, segment: Text, intact: [Reach], islands: [Text]) {
  require intact.size == islands.size
  require every at, island in islands {
    exposure.unreachable.has(island) == (intact[at] is :cut_off)
      and exposure.unsure.has(island) == (intact[at] is :unsure)
  }

  claim exposure.as_reaches(segment, islands) == after(exposure.breaks, segment, intact, islands)
}

proof fn holds_of_names(
  exposure: Exposure,
  segment: Text,
  islands: [Text],
  spans: [Span],
  hub: Size,
  interfaces: [Interface],
  links: [RoutedLink],
) {
  require reach.is_numbering(islands, spans, interfaces, links),
    hub < islands.size,
    exposure.hub == islands[hub]
  require is_right(exposure.as_reaches(segment, islands), spans, hub, segment)
  claim exposure.names_every_cut(segment, interfaces, links)
  claim exposure.names_every_doubt(segment, interfaces, links)
  claim exposure.has_no_false_alarm(segment, interfaces, links)

  spec reaches = exposure.as_reaches(segment, islands)
  prove reaches.size == islands.size
  prove every at, island in islands {
    exposure.says_cut_off(island, segment) == (reaches[at] is :cut_off)
      and exposure.warns_of(island, segment) == (reaches[at] is not :safe)
  }

  prove every group: Set<Text> {
    if not group.has(exposure.hub) and every routed in links {
      reach.is_lost(routed.route(), segment) or not leaves(routed, group, interfaces)
    } {
      every at, island in islands {
        if group.has(island) { reaches[at] is :cut_off }
      }
    }
  } by {
    spec numbers = numbers_in(group, islands)
    prove every at, span in spans {
      reach.leaves(span, numbers) == leaves(links[at], group, interfaces)
    }

    prove not numbers.has(hub)
    prove every span in spans {
      reach.is_lost(span.route, segment) or not reach.leaves(span, numbers)
    }
  }

  prove every group: Set<Text> {
    if not group.has(exposure.hub) and every routed in links {
      not (reach.is_spared(routed.route(), segment) and leaves(routed, group, interfaces))
    } {
      every at, island in islands {
        if group.has(island) { reaches[at] is not :safe }
      }
    }
  } by {
    spec numbers = numbers_in(group, islands)
    prove every at, span in spans {
      reach.leaves(span, numbers) == leaves(links[at], group, interfaces)
    }

    prove not numbers.has(hub)
    prove every span in spans {
      not (reach.is_spared(span.route, segment) and reach.leaves(span, numbers))
    }
  }
}

spec fn numbers_in(group: Set<Text>, islands: [Text]) -> [Int] {
  claim every at, island in islands { result.has(at) == group.has(island) }
  claim result.size <= islands.size and every at in result { 0 <= at < islands.size }

  range_list(0, islands.size).filter(at => group.has(islands.get(at) else ""))
}
