// The list of the real segments. Each runs between two *places*, which are islands or junctions.
import graph
import ./names
import ./records
import ./sheet { Row }

// `name` is as the list first spells it. The ends are keys, so that they can be compared with ==.
pub data Segment { name: Text, a: Text, b: Text }

// `segments` is in the list's order, and has each just once.
pub type SegmentList { pub readonly segments: List<Segment>, positions: Map<Text, Size> }

// Why a record's segments can't be its link's route. They're in the record's order and spelling.
pub type Mismatch = unlisted(List<Text>) | does_not_lead | stray(List<Text>)

pub fn SegmentList.find(self, name: Str) -> Segment? {
  @segments[try @positions.get(names.key(name))]
}

pub fn SegmentList.parse(text: Str) -> SegmentList {
  var segments = List<Segment>(), positions = Map<Text, Size>(), first_lines = List<Int>()
  for row in sheet.rows(text, ["segment", "a_end", "b_end"]) {
    name = real_name(row, "segment")
    if name.chars.any(c => records.is_separator(c)) {
      fail row.invalid("\"{name}\" has a separator, so no record could name it")
    }

    a = names.key(real_name(row, "a_end"))
    b = names.key(real_name(row, "b_end"))
    at = positions.get_or_insert(names.key(name), segments.size)
    if at == segments.size {
      segments.push(Segment { name, a, b })
      first_lines.push(row.line)
    }

    first_ends = (segments[at].a, segments[at].b)
    if first_ends != (a, b) and first_ends != (b, a) {
      fail row.invalid("line {first_lines[at]} lists {name} with other ends")
    }
  }

  SegmentList { segments, positions }
}

// If "TBD" were taken for a junction, all the segments with an unknown end would meet there.
fn real_name(row: Row, column: Str) -> Text {
  name = row.required(column)
  if records.is_stand_in(name) {
    fail row.invalid("the {column} cell has \"{name}\", which isn't a name")
  }

  name
}

// The first thing that's wrong with a route between two islands, which may be the same.
pub fn SegmentList.mismatch(self, route: [Text], start: Str, goal: Str) -> Mismatch? {
  if route.is_empty() { return none }  // It's over land or unknown, whatever the list has.

  var listed = List<Segment>(), unlisted = List<Text>()
  for name in route {
    if @find(name) is some(segment) { listed.push(segment) } else { unlisted.push(name) }
  }

  if not unlisted.is_empty() { return :unlisted(unlisted) }
  reached = places_joined_to(names.key(start), listed, broken: none)
  if not reached.has(names.key(goal)) { return :does_not_lead }

  var stray = List<Text>()
  for at, name in route {
    if not reached.has(listed[at].a) { stray.push(name) }
  }

  if stray.is_empty() { none } else { :stray(stray) }
}

// The places that the segments lead to, including the start. `broken` is the position of one of
// them.
pub fn places_joined_to(start: Text, segments: [Segment], broken: Size?) -> Set<Text> {
  var neighbors = Map<Text, List<Text>>()
  for at, segment in segments {
    if broken == at { continue }
    neighbors.get_or_insert(segment.a, []).push(segment.b)
    neighbors.get_or_insert(segment.b, []).push(segment.a)
  }

  graph.reachable([start], place => neighbors.get(place) else [])
}
