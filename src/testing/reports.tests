// A printed report as a value, so that a test needs to write only the sections that have entries.
// It shares no code with report.stet, which it checks.

// A summary, and then the details that are printed below it.
pub type Entry = List<Text>

pub data Report {
  hub: Text,
  documented: List<Entry> = [],
  undocumented: List<Entry> = [],
  faults: List<Entry> = [],
  stale: List<Entry> = [],
  backups: List<Text> = [],
  stranded: List<Text> = [],
  breaks: List<Entry> = [],
  isolations: List<Entry>? = none,  // only with --segments
  unused: List<Text>? = none,       // only with --segments
  ignored: List<Text>? = none,      // only with --ignore
}

// All that the program prints for this report, byte for byte.
pub fn Report.text(self) -> Text {
  var sections: List<Text> = [
    section("Documented links", @documented),
    section("Undocumented links", @undocumented),
    section("Faults", @faults),
    section("Stale records", @stale),
    brief_section("Backups that can't be relied on", @backups),
    brief_section("Islands with no documented way to {@hub}", @stranded),
    section("Breaks that cut islands off from {@hub}", @breaks),
  ]
  if @isolations is some(entries) {
    sections.push(section("Breaks that leave no cable to {@hub}", entries))
  }

  if @unused is some(names) {
    sections.push(brief_section("Segments with no documented link", names))
  }

  if @ignored is some(places) { sections.push(brief_section("Ignored interfaces", places)) }
  sections.join("\n")
}

fn section(title: Str, entries: [Entry]) -> Text {
  if entries.is_empty() { return "{title}: none\n" }
  "{title}: {entries.size}\n" + entries.map(entry => "  {entry.join("\n    ")}\n").join("")
}

fn brief_section(title: Str, summaries: [Text]) -> Text {
  section(title, summaries.map(summary => List.filled(1, summary)))
}
