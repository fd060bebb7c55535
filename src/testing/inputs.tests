// The three input files, from just their rows.
import /src/cables { SegmentList }
import /src/inventory { Inventory }
import /src/records { Record }

pub const interfaces_header = "island,device,interface,address"
pub const records_header = "link,a_device,a_interface,b_device,b_interface,segments,protects"
const list_header = "segment,a_end,b_end"

pub fn interfaces_file(rows: [Text]) -> Text { "{interfaces_header}\n{rows.join("\n")}" }
pub fn records_file(rows: [Text]) -> Text { "{records_header}\n{rows.join("\n")}" }
pub fn list_file(rows: [Text]) -> Text { "{list_header}\n{rows.join("\n")}" }

pub fn parse_interfaces(rows: [Text]) -> Inventory { Inventory.parse(interfaces_file(rows)) }
pub fn parse_records(rows: [Text]) -> List<Record> { records.parse(records_file(rows)) }
pub fn parse_list(rows: [Text]) -> SegmentList { SegmentList.parse(list_file(rows)) }

// The two rows of a correctly set link. For number 3, its ends are a3 e0 and b3 e0.
pub fn link_rows(number: Size, a_island: Str, b_island: Str) -> List<Text> {
  ["{a_island},a{number},e0,10.0.{number}.0/31", "{b_island},b{number},e0,10.0.{number}.1/31"]
}
