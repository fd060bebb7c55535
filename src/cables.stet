// The list of the real segments. Each runs between two *places*, which are islands or junctions.
import ./names
import ./records
import ./sheet { Row }

// `name` is as the list first spells it. The ends are keys, so that they can be compared with ==.
pub data Segment { name: Text, a: Text, b: Text }

// `segments` is in the list's order, and has each just once.
pub type SegmentList { pub readonly segments: List<Segment>, positions: Map<Text, Size> }

pub fn SegmentList.find(self, name: Str) -> Segment? {
  @segments[try @positions.get(names.key(name))]
}

pub fn SegmentList.parse(text: Str) -> SegmentList {
  var segments = List<Segment>(), positions = Map<Text, Size>(), first_lines = List<Int>()
  for row in sheet.rows(text, ["segment", "a_end", "b_end"]) {
    name = real_name(row, "segment")
    if name.chars.any(c => records.is_separator(c)) {
      fail row.invalid("\"{name}\" has a separator, so no record could name it")
    }

    a = names.key(real_name(row, "a_end"))
    b = names.key(real_name(row, "b_end"))
    at = positions.get_or_insert(names.key(name), segments.size)
    if at == segments.size {
      segments.push(Segment { name, a, b })
      first_lines.push(row.line)
    }

    first_ends = (segments[at].a, segments[at].b)
    if first_ends != (a, b) and first_ends != (b, a) {
      fail row.invalid("line {first_lines[at]} lists {name} with other ends")
    }
  }

  SegmentList { segments, positions }
}

// If "TBD" were taken for a junction, all the segments with an unknown end would meet there.
fn real_name(row: Row, column: Str) -> Text {
  name = row.required(column)
  if records.is_stand_in(name) {
    fail row.invalid("the {column} cell has \"{name}\", which isn't a name")
  }

  name
}
