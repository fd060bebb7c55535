// A printed report as a value, which a test can read back, or write with just the sections that
// have entries. It shares no code with report.stet, which it checks.

// A summary, and then the details that are printed below it.
pub type Entry = List<Text>

pub data Report {
  hub: Text,
  documented: List<Entry> = [],
  undocumented: List<Entry> = [],
  faults: List<Entry> = [],
  stale: List<Entry> = [],
  backups: List<Text> = [],
  stranded: List<Text> = [],
  breaks: List<Entry> = [],
  isolations: List<Entry>? = none,  // only with --segments
  unused: List<Text>? = none,       // only with --segments
  ignored: List<Text>? = none,      // only with --ignore
}

// All that the program prints for this report, byte for byte.
pub fn Report.text(self) -> Text {
  var sections: List<Text> = [
    section("Documented links", @documented),
    section("Undocumented links", @undocumented),
    section("Faults", @faults),
    section("Stale records", @stale),
    brief_section("Backups that can't be relied on", @backups),
    brief_section("Islands with no documented way to {@hub}", @stranded),
    section("Breaks that cut islands off from {@hub}", @breaks),
  ]
  if @isolations is some(entries) {
    sections.push(section("Breaks that leave no cable to {@hub}", entries))
  }

  if @unused is some(names) {
    sections.push(brief_section("Segments with no documented link", names))
  }

  if @ignored is some(places) { sections.push(brief_section("Ignored interfaces", places)) }
  sections.join("\n")
}

fn section(title: Str, entries: [Entry]) -> Text {
  if entries.is_empty() { return "{title}: none\n" }
  "{title}: {entries.size}\n" + entries.map(entry => "  {entry.join("\n    ")}\n").join("")
}

fn brief_section(title: Str, lines: [Text]) -> Text {
  section(title, lines.map(line => List.filled(1, line)))
}

// Reads what the program printed. The test fails if any of it is out of place or left over.
pub fn Report.parse(text: Str) -> Report {
  (_, some(rest)) =
    text.cut_text("\nIslands with no documented way to ") else panic("a report names its hub")
  parsed = Report {
    hub: rest.cut('\n').0.cut_last(':').0,
    documented: entries(text, "Documented links") else [],
    undocumented: entries(text, "Undocumented links") else [],
    faults: entries(text, "Faults") else [],
    stale: entries(text, "Stale records") else [],
    backups: summaries(text, "Backups") else [],
    stranded: summaries(text, "Islands") else [],
    breaks: entries(text, "Breaks that cut") else [],
    isolations: entries(text, "Breaks that leave"),
    unused: summaries(text, "Segments"),
    ignored: summaries(text, "Ignored"),
  }

  expect parsed.text() == text
  parsed
}

// Returns none if no section begins with these words.
fn entries(text: Str, beginning: Str) -> List<Entry>? {
  found = try text.split_text("\n\n").first_where(each => each.starts_with(beginning))
  var all = List<Entry>()
  for line in found.lines()[1..] {
    if line.strip_prefix("    ") is some(detail) {
      all[all.size - 1].push(detail)
    } else {
      all.push([line.trim_prefix("  ")])
    }
  }

  all
}

fn summaries(text: Str, beginning: Str) -> List<Text>? {
  entries(text, beginning)?.map(entry => entry[0])
}
