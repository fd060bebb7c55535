// The three input files, from just their rows.
import /src/cables { SegmentList }
import /src/inventory { Inventory }
import /src/records { Record }

pub const interfaces_header = "island,device,interface,address"
pub const records_header = "link,a_device,a_interface,b_device,b_interface,segments,protects"
const list_header = "segment,a_end,b_end"

pub fn interfaces_file(rows: [Text]) -> Text { "{interfaces_header}\n{rows.join("\n")}" }
pub fn records_file(rows: [Text]) -> Text { "{records_header}\n{rows.join("\n")}" }
pub fn list_file(rows: [Text]) -> Text { "{list_header}\n{rows.join("\n")}" }

pub fn parse_interfaces(rows: [Text]) -> Inventory { Inventory.parse(interfaces_file(rows)) }
pub fn parse_records(rows: [Text]) -> List<Record> { records.parse(records_file(rows)) }
pub fn parse_list(rows: [Text]) -> SegmentList { SegmentList.parse(list_file(rows)) }
