// Puts the findings into words.
import printf
import ./inventory { Interface }
import ./pairing { Fault, Link, Pairing, Problem }

// An entry's details are printed below it.
data Entry { summary: Text, details: List<Text> = [] }

pub fn text(interfaces: [Interface], found: Pairing) -> Text {
  sections = [
    section("Links", found.links.map(link => link_entry(link, interfaces))),
    section("Faults", found.faults.map(fault => fault_entry(fault, interfaces))),
  ]
  sections.join("\n")
}

fn section(title: Str, entries: [Entry]) -> Text {
  if entries.is_empty() { return "{title}: none\n" }
  var lines = "{title}: {entries.size}\n"
  for entry in entries {
    lines.add("  {printf.replace_control_chars(entry.summary)}\n")
    for detail in entry.details { lines.add("    {printf.replace_control_chars(detail)}\n") }
  }

  lines
}

fn place(interface: Interface) -> Text { "{interface.label()} ({interface.island})" }

fn link_entry(link: Link, interfaces: [Interface]) -> Entry {
  subnets = link.subnets.map(subnet => subnet.prefix.subnet).join(", ")
  Entry { summary: "{place(interfaces[link.a])} - {place(interfaces[link.b])} on {subnets}" }
}

fn fault_entry(fault: Fault, interfaces: [Interface]) -> Entry {
  Entry {
    summary: fault.problems.map(problem => describe(problem)).join("; "),
    details: fault.interfaces.map(at => {
      addresses = interfaces[at].addresses.map(address => address.text)
      ([place(interfaces[at])] + addresses).join(" ")
    }),
  }
}

fn describe(problem: Problem) -> Text {
  match problem {
    :unreadable("") => "no address"
    :unreadable(written) => "\"{written}\" isn't an address and a mask length"
    :flawed(flaw, subnet) => "{flaw.title} on {subnet}"
    :not_point_to_point => "not on a point-to-point subnet"
    :several_far_ends => "one interface's addresses lead to different far ends"
  }
}
