// The list of the real segments. Each runs between two *places*, which are islands or junctions.
import graph
import ./names
import ./sheet { Row }

part proofs/cables

// `name` is as the list first spells it. The ends are keys, so that they can be compared with ==.
pub data Segment { name: Text, a: Text, b: Text }

// `segments` is in the list's order, and has each just once.
pub type SegmentList { pub readonly segments: List<Segment>, positions: Map<Text, Size> }

// Why a record's segments can't be its link's route. They're in the record's order and spelling.
pub type Mismatch = unlisted(List<Text>) | does_not_lead | stray(List<Text>)

pub fn SegmentList.find(self, name: Str) -> Segment? {
  @segments[try @positions.get(names.key(name))]
}

pub fn SegmentList.parse(text: Str) -> SegmentList {
  var segments = List<Segment>(), positions = Map<Text, Size>(), first_lines = List<Int>()
  for row in sheet.rows(text, ["segment", "a_end", "b_end"]) {
    name = real_name(row, "segment")
    row.refuse_separators(name)
    if names.is_land(name) {
      fail row.invalid("\"{name}\" means a route over land, so no segment can have that name")
    }

    a = names.key(real_name(row, "a_end"))
    b = names.key(real_name(row, "b_end"))
    at = positions.get_or_insert(names.key(name), segments.size)
    if at == segments.size {
      segments.push(Segment { name, a, b })
      first_lines.push(row.line)
    }

    first_ends = (segments[at].a, segments[at].b)
    if first_ends != (a, b) and first_ends != (b, a) {
      fail row.invalid("line {first_lines[at]} lists {name} with other ends")
    }
  }

  SegmentList { segments, positions }
}

// If "TBD" were taken for a junction, all the segments with an unknown end would meet there.
fn real_name(row: Row, column: Str) -> Text {
  name = row.required(column)
  if names.is_stand_in(name) {
    fail row.invalid("the {column} cell has \"{name}\", which isn't a name")
  }

  name
}

// Whether the route's listed segments join two places. They do unless some group of places has the
// start but not the goal, and none of the segments leaves it.
pub spec fn SegmentList.leads(self, route: [Text], start: Text, goal: Text) -> Bool {
  every group: Set<Text> {
    if group.has(start) and every name in route {
      if @find(name) is some(segment) { not leaves(segment, group) }
    } {
      group.has(goal)
    }
  }
}

// Whether the route's segments are all listed, join the two islands, and are all joined to them.
pub spec fn SegmentList.bears_out(self, route: [Text], start: Str, goal: Str) -> Bool {
  opaque
  @leads(route, names.key(start), names.key(goal)) and every name in route {
    @find(name) is some(segment) and @leads(route, names.key(start), segment.a)
  }
}

// The first thing that's wrong with a route between two islands, which may be the same.
pub fn SegmentList.mismatch(self, route: [Text], start: Str, goal: Str) -> Mismatch? {
  claim (result is none) == @bears_out(route, start, goal)

  var listed = List<Segment>(), unlisted = List<Text>()
  for next, name in route {
    invariant unlisted.is_empty() == every at in 0..next { @find(route[at]) is not none }
    invariant if unlisted.is_empty() {
      listed.size == next and every at in 0..next { @find(route[at]) == listed[at] }
    }

    if @find(name) is some(segment) { listed.push(segment) } else { unlisted.push(name) }
  }

  if not unlisted.is_empty() { return :unlisted(unlisted) }
  reached = places_joined_to(names.key(start), listed, broken: none)
  prove every place: Text { reached.has(place) == @leads(route, names.key(start), place) }
  if not reached.has(names.key(goal)) { return :does_not_lead }

  var stray = List<Text>()
  for at, name in route {
    invariant stray.is_empty() == every done in 0..at { reached.has(listed[done].a) }

    if not reached.has(listed[at].a) { stray.push(name) }
  }

  if stray.is_empty() { none } else { :stray(stray) }
}

// Whether the segment has just one end among these places.
pub spec fn leaves(segment: Segment, group: Set<Text>) -> Bool {
  group.has(segment.a) != group.has(segment.b)
}

// Whether no segment but the broken one leaves these places.
pub spec fn is_sealed(group: Set<Text>, segments: [Segment], broken: Size?) -> Bool {
  every at, segment in segments { broken == at or not leaves(segment, group) }
}

// Two places are joined unless a sealed group has the start but not the goal.
pub spec fn are_joined(start: Text, goal: Text, segments: [Segment], broken: Size?) -> Bool {
  opaque
  every group: Set<Text> {
    if group.has(start) and is_sealed(group, segments, broken) { group.has(goal) }
  }
}

// The places that the segments lead to, including the start. `broken` is the position of one of
// them.
pub fn places_joined_to(start: Text, segments: [Segment], broken: Size?) -> Set<Text> {
  claim every place: Text {
    result.has(place) == are_joined(start, place, segments, broken)
  }

  var neighbors = Map<Text, List<Text>>()
  for at, segment in segments {
    invariant every done in 0..at {
      broken == done
        or (is_next_to(segments[done].a, segments[done].b, neighbors)
          and is_next_to(segments[done].b, segments[done].a, neighbors))
    }

    invariant every group: Set<Text> {
      if is_sealed(group, segments, broken) {
        every place, others in neighbors {
          every other in others { group.has(place) == group.has(other) }
        }
      }
    }

    if broken == at { continue }
    neighbors.get_or_insert(segment.a, []).push(segment.b)
    neighbors.get_or_insert(segment.b, []).push(segment.a)
  }

  found = graph.reachable([start], place => neighbors.get(place) else [])
  prove is_sealed(found, segments, broken)
  prove every group: Set<Text> {
    if group.has(start) and is_sealed(group, segments, broken) {
      every place in found { group.has(place) }
    }
  } by {
    stays_inside(found.keys(), start, group, found.size)
  }

  found
}
