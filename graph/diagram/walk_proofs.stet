// The lemmas behind the claims in walks.stet.

part of diagram

pub spec fn Diagram.leads_into(self, node: Size, direction: Direction, nodes: Set<Size>) -> Bool {
  every next: Size {
    if @leads(node, direction, next) { nodes.has(next) }
  }
}

// These are just the nodes that links lead to from the starts, through those that can be passed.
spec fn Diagram.has_walked(
  self,
  starts: [Size],
  direction: Direction,
  can_pass: fn(Size) -> Bool,
  nodes: Set<Size>,
) -> Bool {
  (every node: Size {
    if starts.has(node) or (nodes.has(node) and can_pass(node)) {
      @leads_into(node, direction, nodes)
    }
  })
    and @is_supported(starts, direction, nodes)
    and every keys: List<Point> {
      if @follows(keys) { are_past_any(keys, starts, direction, nodes) }
    }
}

// A link leads to each of these nodes, from a start or from another of them.
pub spec fn Diagram.is_supported(
  self,
  starts: [Size],
  direction: Direction,
  nodes: Set<Size>,
) -> Bool {
  every node: Size {
    if nodes.has(node) {
      any earlier: Size {
        (starts.has(earlier) or nodes.has(earlier)) and @leads(earlier, direction, node)
      }
    }
  }
}

pub spec fn are_past_any(
  keys: [Point],
  nodes: [Size],
  direction: Direction,
  others: Set<Size>,
) -> Bool {
  every other: Size {
    if others.has(other) { is_past_any(keys, nodes, direction, other) }
  }
}

// Every link goes the right way.
pub spec fn Diagram.follows(self, keys: [Point]) -> Bool {
  every lower: Size {
    every upper: Size {
      if @links_up(lower, upper) or @links_down(lower, upper) { is_past(keys, lower, :up, upper) }
    }
  }
}

// The diagram has the direct links of all the keys, apart from those that touch `skipped`.
spec fn Diagram.draws_around(self, keys: [Point], skipped: Size) -> Bool {
  every lower: Size {
    every upper: Size {
      @links_up(lower, upper)
          == (is_direct(keys, lower, upper) and lower != skipped and upper != skipped)
        and @links_down(lower, upper) == @links_up(lower, upper)
    }
  }
}

// No link leads out of these nodes, or from a start to any other. They're a list, since a proof can
// join two lists of any size, but not two sets.
spec fn Diagram.has_all_next(self, starts: [Size], direction: Direction, nodes: [Size]) -> Bool {
  every node: Size {
    every next: Size {
      if (starts.has(node) or nodes.has(node)) and @leads(node, direction, next) { nodes.has(next) }
    }
  }
}

// If one key is past another, a path of direct links leads there.
proof fn walk_reaches(
  diagram: Diagram,
  keys: [Point],
  skipped: Size,
  starts: [Size],
  direction: Direction,
  reached: [Size],
  node: Size,
  other: Size,
) {
  require diagram.draws_around(keys, skipped), diagram.has_all_next(starts, direction, reached)
  require starts.has(node) or reached.has(node), is_past(keys, node, direction, other)
  require node != skipped, other != skipped
  require not (is_past(keys, node, direction, skipped) and is_past(keys, skipped, direction, other))
  decreases (keys[node].size() - keys[other].size()).abs()
  claim reached.has(other)

  if range_list(0, keys.size).first_where(
    i => 0 <= i < keys.size
      and is_past(keys, Size(i), direction, other)
      and is_past(keys, node, direction, Size(i))
  ) is some(middle) {
    walk_reaches(diagram, keys, skipped, starts, direction, reached, node, Size(middle))
    walk_reaches(diagram, keys, skipped, starts, direction, reached, Size(middle), other)
  } else {
    prove every i in 0..keys.size { range_list(0, keys.size)[i] == i }
    prove diagram.leads(node, direction, other)
  }
}

// If one key is past another, the first link of a path leads at least that far.
pub proof fn first_step(
  diagram: Diagram,
  keys: [Point],
  node: Size,
  direction: Direction,
  goal: Size,
) {
  require diagram.draws(keys), is_past(keys, node, direction, goal)
  decreases (keys[node].size() - keys[goal].size()).abs()
  claim any next: Size {
    diagram.leads(node, direction, next) and (next == goal or is_past(keys, next, direction, goal))
  }

  if range_list(0, keys.size).first_where(
    i => 0 <= i < keys.size
      and is_past(keys, Size(i), direction, goal)
      and is_past(keys, node, direction, Size(i))
  ) is some(middle) {
    first_step(diagram, keys, node, direction, Size(middle))
  } else {
    prove every i in 0..keys.size { range_list(0, keys.size)[i] == i }
    prove diagram.leads(node, direction, goal)
  }
}

// This gets smaller with each step in a direction, so a path can't go on forever.
pub spec fn room_past(keys: [Point], node: Size, direction: Direction) -> Int {
  claim result >= 0

  if node >= keys.size { return 0 }
  if direction is :up { keys.sum(key => key.size()) - keys[node].size() } else { keys[node].size() }
}
