// Why a search finds just the places that are joined to its start.
part of cables

spec fn is_next_to(place: Text, other: Text, neighbors: Map<Text, List<Text>>) -> Bool {
  neighbors.get(place) is some(others) and others.has(other)
}

// If each place is found from an earlier one on the same side, none is outside the start's group.
proof fn stays_inside(order: [Text], start: Text, group: Set<Text>, count: Int) {
  require group.has(start), 0 <= count <= order.size
  require every at in 0..order.size {
    order[at] == start or any before in 0..at { group.has(order[before]) == group.has(order[at]) }
  }

  claim every at in 0..count { group.has(order[at]) }

  if count > 0 { stays_inside(order, start, group, count - 1) }
}
