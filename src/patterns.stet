// The interface names that --ignore is given, such as "lo0,mgmt*".
import ./names

// Both fields hold keys, so that patterns are compared as names are.
pub type Patterns { whole_names: Set<Text>, beginnings: List<Text> }

pub table Invalid | message: Str {
  empty_name      | "a name is empty"
  lone_star       | "a lone * would match every interface"
}

pub fn Patterns.parse(text: Str) -> Patterns {
  var whole_names = Set<Text>(), beginnings = List<Text>()
  for part in names.key(text).split(',') {
    name = part.trim()
    if name.is_empty() { fail Invalid.empty_name }
    if name == "*" { fail Invalid.lone_star }
    if name.strip_suffix("*") is some(beginning) {
      beginnings.push(beginning)

      // A key has no space before a quote, and yet "port *" has to match "port 'A'".
      if beginning.strip_suffix(" ") is some(words) { beginnings.push("{words}'") }
    } else {
      whole_names.add(name)
    }
  }

  Patterns { whole_names, beginnings }
}

pub fn Patterns.matches(self, name: Str) -> Bool {
  key = names.key(name)
  @whole_names.has(key) or @beginnings.any(beginning => key.starts_with(beginning))
}
