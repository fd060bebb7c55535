// The operator's records: the links on the drawings, and the segments that carry each.
import ./inventory
import ./names { Names }
import ./sheet { Row }

// An interface, as a record names it. The equipment may not have it.
pub data Terminal { device: Text, interface: Text }

pub data Record {
  name: Text,
  a: Terminal,
  b: Terminal,
  segments: List<Text>,  // A segment has the same spelling in every record.
  says_land: Bool,       // Its segments cell names `land`, which isn't a segment.
  protects: List<Size>,  // the positions of the records that this one is a backup for
}

const columns: [Str] = [
  "link",
  "a_device",
  "a_interface",
  "b_device",
  "b_interface",
  "segments",
  "protects",
]

pub fn Terminal.label(self) -> Text { "{@device} {@interface}" }

// No two of the records have the same name, or the same two ends.
pub fn parse(text: Str) -> List<Record> {
  rows = sheet.rows(text, columns)
  positions = positions_by_name(rows)
  var records = List<Record>(), segment_names = Names()
  var line_by_ends = Map<List<(Text, Text)>, Int>()
  for at, row in rows {
    a = Terminal { device: row.required("a_device"), interface: row.required("a_interface") }
    b = Terminal { device: row.required("b_device"), interface: row.required("b_interface") }
    ends = [inventory.key(a.device, a.interface), inventory.key(b.device, b.interface)].sorted()
    first_line = line_by_ends.get_or_insert(ends, row.line)
    if first_line != row.line { fail row.invalid("line {first_line} has the same two ends") }

    var segments = Set<Text>(), says_land = false, protects = Set<Size>()
    for name in names.split(row.cell("segments")) {
      if names.is_stand_in(name) {
        advice = "If a route isn't fully known, leave its cell empty"
        fail row.invalid("\"{name}\" isn't a segment. {advice}")
      }

      if names.is_land(name) {
        says_land = true
      } else {
        segments.add(segment_names.spelling(name))
      }
    }

    for name in names.split(row.cell("protects")) {
      protected = positions.get(names.key(name)) else fail row.invalid("no link is named {name}")
      if protected == at { fail row.invalid("{name} can't protect itself") }
      protects.add(protected)
    }

    name = row.cell("link")
    records.push(Record {
      name,
      a,
      b,
      segments: segments.keys(),
      says_land,
      protects: protects.keys(),
    })
  }

  records
}

fn positions_by_name(rows: [Row]) -> Map<Text, Size> {
  var positions = Map<Text, Size>()
  for at, row in rows {
    name = row.required("link")
    row.refuse_separators(name)
    first = positions.get_or_insert(names.key(name), at)
    if first != at {
      fail row.invalid("line {rows[first].line} is also named {name}")
    }
  }

  positions
}
