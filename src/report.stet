// Puts the findings into words.
import printf
import ./audit { Audit }
import ./backups { Backup }
import ./breaks { Break, Exposure }
import ./inventory { Interface }
import ./pairing { Fault, Link, Problem }
import ./records { Terminal }
import ./routes { Objection, Use }
import ./survey { Isolation }

// An entry's details are printed below it.
data Entry { summary: Text, details: List<Text> = [] }

pub fn text(found: Audit) -> Text {
  hub = printf.replace_control_chars(found.exposure.hub)
  var sections: List<Text> = [
    section("Documented links", documented_links(found)),
    section("Undocumented links", undocumented_links(found)),
    section("Faults", found.faults.map(fault => fault_entry(fault, found.interfaces))),
    section("Stale records", stale_records(found)),
    section(
      "Backups that can't be relied on",
      found.backups.filter_map(backup => backup_entry(backup)),
    ),
    section("Islands with no documented way to {hub}", stranded_islands(found.exposure)),
    section(
      "Breaks that cut islands off from {hub}",
      found.exposure.breaks.map(each => break_entry(each)),
    ),
  ]
  if found.survey is some(listed) {
    sections += [
      section(
        "Breaks that leave no cable to {hub}",
        listed.isolations.map(each => isolation_entry(each)),
      ),
      section("Segments with no documented link", listed.unused.map(name => Entry {
        summary: name,
      })),
    ]
  }

  if found.is_ignoring {
    entries = found.ignored.map(at => Entry { summary: place(found.interfaces[at]) })
    sections.push(section("Ignored interfaces", entries))
  }

  sections.join("\n")
}

fn section(title: Str, entries: [Entry]) -> Text {
  if entries.is_empty() { return "{title}: none\n" }
  var lines = "{title}: {entries.size}\n"
  for entry in entries {
    lines.add("  {printf.replace_control_chars(entry.summary)}\n")
    for detail in entry.details { lines.add("    {printf.replace_control_chars(detail)}\n") }
  }

  lines
}

fn place(interface: Interface) -> Text { "{interface.label()} ({interface.island})" }

fn link_ends(link: Link, interfaces: [Interface]) -> Text {
  subnets = link.subnets.map(subnet => subnet.prefix.subnet).join(", ")
  "{place(interfaces[link.a])} - {place(interfaces[link.b])} on {subnets}"
}

fn documented_links(found: Audit) -> List<Entry> {
  found.links.filter_map(routed => {
    :documented(name, route) = routed.status else return none
    carriers: Text = match route {
      :land => "land"
      :over(segments) => segments.join(", ")
    }

    Entry { summary: "{name} over {carriers}", details: [link_ends(routed.link, found.interfaces)] }
  })
}

fn undocumented_links(found: Audit) -> List<Entry> {
  found.links.filter(routed => not routed.is_documented()).map(routed => {
    var entry = Entry { summary: link_ends(routed.link, found.interfaces) }
    if routed.status is :unrouted(name, objection) {
      reason = describe_objection(objection, routed.link, found.interfaces)
      entry.details.push("its record, {name}, {reason}")
    }

    entry
  })
}

fn describe_objection(objection: Objection, link: Link, interfaces: [Interface]) -> Text {
  match objection {
    :no_segments => "has no segments"
    :land_not_said => "has no segments, and doesn't say \"land\""
    :mismatch(:unlisted(segments)) => "names segments that aren't listed: {segments.join(", ")}"
    :mismatch(:does_not_lead) =>
      "doesn't lead from {interfaces[link.a].island} to {interfaces[link.b].island}"
    :mismatch(:stray(segments)) => "has stray segments: {segments.join(", ")}"
  }
}

fn fault_entry(fault: Fault, interfaces: [Interface]) -> Entry {
  Entry {
    summary: fault.problems.map(problem => describe(problem)).join("; "),
    details: fault.interfaces.map(at => {
      addresses = interfaces[at].addresses.map(address => address.text)
      ([place(interfaces[at])] + addresses).join(" ")
    }),
  }
}

fn describe(problem: Problem) -> Text {
  match problem {
    :unreadable("") => "no address"
    :unreadable(written) => "\"{written}\" isn't an address and a mask length"
    :flawed(flaw, subnet) => "{flaw.title} on {subnet}"
    :not_point_to_point => "not on a point-to-point subnet"
    :several_far_ends => "one interface's addresses lead to different far ends"
    :ignored_third_end(subnet) => "more than two ends on {subnet}, counting ignored interfaces"
  }
}

fn stale_records(found: Audit) -> List<Entry> {
  var entries = List<Entry>()
  for at, record in found.records {
    :stale(a, b) = found.standings[at] else continue
    details = [
      describe_use(record.a, a, found.interfaces),
      describe_use(record.b, b, found.interfaces),
    ]
    entries.push(Entry { summary: record.name, details })
  }

  entries
}

fn describe_use(terminal: Terminal, use: Use, interfaces: [Interface]) -> Text {
  match use {
    :missing => "{terminal.label()} isn't on the equipment"
    :ignored => "{terminal.label()} is ignored"
    :in_fault => "{terminal.label()} is in a fault"
    :linked_to(at) => "{terminal.label()} is linked to {interfaces[at].label()}"
  }
}

fn backup_entry(backup: Backup) -> Entry? {
  reason = match backup.verdict {
    :reliable => return none
    :shared(segments) => "both run over {segments.join(", ")}"
    :stale(name) => "the equipment has no link {name}"
    :no_route(name) => "the route of {name} is unknown"
    :no_way(a, b) => "it's on no documented way between {a} and {b}"
    :unavoidable(segments) => "every documented way through it runs over {segments.join(", ")}"
  }

  Entry { summary: "{backup.name}, for {backup.protects}: {reason}" }
}

fn stranded_islands(exposure: Exposure) -> List<Entry> {
  exposure.unreachable.map(island => Entry { summary: "{island} is cut off already" })
    + exposure.unsure.map(island => Entry {
      summary: "{island} depends on undocumented links, so any break may cut it off",
    })
}

fn break_entry(loss: Break) -> Entry {
  var entry = Entry { summary: loss.segment }
  if not loss.cut_off.is_empty() { entry.details.push("cuts off {loss.cut_off.join(", ")}") }
  if not loss.at_risk.is_empty() {
    entry.details.push("may cut off {loss.at_risk.join(", ")}, leaving only undocumented ways")
  }

  entry
}

fn isolation_entry(isolation: Isolation) -> Entry {
  Entry { summary: isolation.segment, details: ["isolates {isolation.islands.join(", ")}"] }
}
