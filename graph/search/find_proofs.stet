// The lemmas behind the claims on `find`, and on the diagram's ends.

part of search

// Whether the query is at this node, or further on from it.
spec fn leads_to(keys: [Point], query: Point, side: Direction, node: Size) -> Bool {
  is_equal(keys, query, node) or is_on_side(keys, query, side, node)
}

spec fn are_dead_ends(keys: [Point], query: Point, side: Direction, nodes: Set<Size>) -> Bool {
  every node: Size {
    if nodes.has(node) { not leads_to(keys, query, side, node) }
  }
}

// The choices are incomparable, and if any node is equal to the query, one of them leads to it.
spec fn are_on_course(keys: [Point], query: Point, side: Direction, choices: [Size]) -> Bool {
  (every choice in choices {
    choice < keys.size and every other in choices { not is_past(keys, choice, side, other) }
  })
    and every node: Size {
      if is_equal(keys, query, node) {
        any choice in choices { leads_to(keys, query, side, choice) }
      }
    }
}

proof fn end_is_past(diagram: Diagram, keys: [Point], side: Direction, node: Size) {
  require diagram.draws(keys), node < keys.size
  decreases room_past(keys, node, side)
  claim any end: Size {
    diagram.ends(side).has(end) and (end == node or is_past(keys, node, side, end))
  }

  prove every next: Size {
    if diagram.leads(node, side, next) {
      any end: Size {
        diagram.ends(side).has(end) and is_past(keys, node, side, end)
      }
    }
  } by {
    end_is_past(diagram, keys, side, next)
  }
}

proof fn nothing_is_past_an_end(diagram: Diagram, keys: [Point], side: Direction, end: Size) {
  require diagram.draws(keys), diagram.ends(side).has(end)
  claim end < keys.size and every other: Size { not is_past(keys, end, side, other) }

  prove every other: Size {
    if is_past(keys, end, side, other) { false }
  } by {
    first_step(diagram, keys, end, side, other)
  }
}

pub proof fn ends_are_exact(diagram: Diagram, side: Direction, ends: [Size]) {
  require has_no_repeats(ends)
  require every node: Size { ends.has(node) == diagram.ends(side).has(node) }
  claim every keys: List<Point> {
    if diagram.draws(keys) { are_ends(keys, side, ends) }
  } by {
    prove every end: Size {
      if ends.has(end) {
        end < keys.size and every other: Size { not is_past(keys, end, side, other) }
      }
    } by {
      nothing_is_past_an_end(diagram, keys, side, end)
    }
  }
}

proof fn ends_cover_all(diagram: Diagram, side: Direction, ends: [Size]) {
  require every node: Size { ends.has(node) == diagram.ends(side).has(node) }
  claim every keys: List<Point> {
    every query: Point {
      if diagram.draws(keys) { are_on_course(keys, query, side, ends) }
    }
  } by {
    prove every end in ends {
      end < keys.size and every other: Size { not is_past(keys, end, side, other) }
    } by {
      nothing_is_past_an_end(diagram, keys, side, end)
    }

    prove every node: Size {
      if is_equal(keys, query, node) {
        any end in ends { leads_to(keys, query, side, end) }
      }
    } by {
      end_is_past(diagram, keys, side, node)
    }
  }
}

proof fn neighbors_cover_rest(diagram: Diagram, side: Direction, node: Size, neighbors: [Size]) {
  require every next: Size {
    neighbors.has(next) == diagram.leads(node, side.opposite(), next)
  }

  claim every keys: List<Point> {
    every query: Point {
      if diagram.draws(keys) and is_on_side(keys, query, side, node) {
        are_on_course(keys, query, side, neighbors)
      }
    }
  } by {
    prove every next in neighbors { diagram.leads(node, side.opposite(), next) }
    prove every goal: Size {
      if is_equal(keys, query, goal) {
        any next in neighbors { leads_to(keys, query, side, next) }
      }
    } by {
      first_step(diagram, keys, node, side.opposite(), goal)
    }
  }
}

// The path has no node twice, and the choices are further on than all of it. So it can't get longer
// than the diagram.
spec fn is_path_to(keys: [Point], side: Direction, path: [Size], choices: [Size]) -> Bool {
  has_no_repeats(path)
    and path.size <= keys.size
    and (every node in path { node < keys.size })
    and every choice in choices {
      choice < keys.size and every node in path { is_past(keys, choice, side, node) }
    }
}

proof fn path_grows(diagram: Diagram, side: Direction, path: [Size], choices: [Size], node: Size) {
  require choices.has(node)

  spec ahead = diagram.next_to(node, side.opposite())

  claim every keys: List<Point> {
    if diagram.draws(keys) and is_path_to(keys, side, path, choices) {
      is_path_to(keys, side, path + [node], ahead)
    }
  } by {
    pigeonhole_in_range(path + [node], each => each, 0, keys.size)
    prove every next in ahead { diagram.leads(node, side.opposite(), next) }
  }
}
