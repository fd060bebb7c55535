import ./inventory { Inventory }

// Each argument is an interface's name and its addresses. Each is on a device of its own.
fn outcome(interfaces: [Str]) -> List<Text> {
  var text = "island,device,interface,address\n"
  for at, interface in interfaces {
    words = interface.words().list()
    for address in words[1..] { text.add("Nevis,r{at},{words[0]},{address}\n") }
  }

  (found, ignored) = pair(Inventory.parse(text).interfaces, Patterns.parse("lo"))
  found.links.map(link => "{link.a}-{link.b}")
    + found.faults.map(fault => "{fault.interfaces} {fault.problems.map(p => show(p)).join(" ")}")
    + ["ignored {ignored.keys()}"]
}

fn show(problem: Problem) -> Text {
  match problem {
    :flawed(flaw, _) => flaw.name
    :ignored_third_end(subnet) => "third end on {subnet}"
    else => "other"
  }
}

test "an interface that matches is ignored, unless it's in a link" {
  expect outcome(["lo x", "lo 10.0.0.0/31", "e0 10.0.0.1/31", "e0 x", "lo 10.0.0.9/30 fd00::/128"])
    == ["1-2", "[3] other", "ignored [0, 4]"]
}

test "what's left of a fault is judged afresh" {
  expect outcome(["lo 10.0.0.1/24", "e0 10.0.0.2/30"]) == ["[1] orphan", "ignored [0]"]
  expect outcome(["e0 10.0.0.1/24", "e0 10.0.0.2/30", "lo 10.0.0.3/32"])
    == ["[0, 1] mismatched_masks", "ignored [2]"]
  expect outcome(["lo 10.0.0.0/31 fd00::/127", "e0 10.0.0.1/31", "e0 x", "e0 fd00::1/127"])
    == ["[1] orphan", "[2] other", "[3] orphan", "ignored [0]"]
}

test "a pair that was only spoiled on another subnet becomes a link" {
  expect outcome([
    "e0 10.0.0.0/31 10.9.0.1/24",
    "e0 10.0.0.1/31",
    "lo 10.9.0.2/30",
    "lo 10.9.0.3/30",
  ]) == ["0-1", "ignored [2, 3]"]
}

test "ignoring a third end doesn't make a pair of the other two" {
  third = each("10.0.0.2/30", "10.0.0.3/32", "10.0.0.3/24", "10.0.0.2", "010.0.0.02/30")
  expect outcome(["e0 10.0.0.1/30", "e0 x", "e0 10.0.0.2/30", "lo {third}"])
    == ["[0, 2] third end on 10.0.0.0/30", "[1] other", "ignored [3]"]
}

test "an ignored /30 still takes in the ends of the /31s that it overlaps" {
  expect outcome(["e0 10.0.0.0/31", "e0 10.0.0.1/31", "lo 10.0.0.2/30"])
    == ["[0, 1] third end on 10.0.0.0/30", "ignored [2]"]
  expect outcome(["e0 10.0.0.0/31 10.0.0.2/31", "e0 10.0.0.1/31 10.0.0.3/31", "lo 10.0.0.2/30"])
    == ["[0, 1] third end on 10.0.0.0/30", "ignored [2]"]
}

test "three ends on one /31 don't spoil its neighbor" {
  crowd: List<Str> = ["lo 10.0.0.2/31", "lo 10.0.0.3/31", "lo 10.0.0.3/31"]
  expect outcome(crowd + ["e0 10.0.0.0/31", "e0 10.0.0.1/31"]) == ["3-4", "ignored [0, 1, 2]"]
}
