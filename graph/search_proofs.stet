// The lemmas behind the searches' claims.

part of search

// Finding an equal node

// Whether the query is at this node, or further on from it.
spec fn leads_to(keys: [Point], query: Point, side: Direction, node: Size) -> Bool {
  is_equal(keys, query, node) or is_on_side(keys, query, side, node)
}

spec fn are_dead_ends(keys: [Point], query: Point, side: Direction, nodes: Set<Size>) -> Bool {
  every node: Size {
    if nodes.has(node) { not leads_to(keys, query, side, node) }
  }
}

// The choices are incomparable, and if any node is equal to the query, one of them leads to it.
spec fn are_on_course(keys: [Point], query: Point, side: Direction, choices: [Size]) -> Bool {
  (every choice in choices {
    choice < keys.size and every other in choices { not is_past(keys, choice, side, other) }
  })
    and every node: Size {
      if is_equal(keys, query, node) {
        any choice in choices { leads_to(keys, query, side, choice) }
      }
    }
}

proof fn end_is_past(diagram: Diagram, keys: [Point], side: Direction, node: Size) {
  require diagram.draws(keys), node < keys.size
  decreases room_past(keys, node, side)
  claim any end: Size {
    diagram.ends(side).has(end) and (end == node or is_past(keys, node, side, end))
  }

  prove diagram.marks_rightly(node)
  prove every next: Size {
    if diagram.leads(node, side, next) {
      any end: Size {
        diagram.ends(side).has(end) and is_past(keys, node, side, end)
      }
    }
  } by {
    end_is_past(diagram, keys, side, next)
  }
}

proof fn nothing_is_past_an_end(diagram: Diagram, keys: [Point], side: Direction, end: Size) {
  require diagram.draws(keys), diagram.ends(side).has(end)
  claim end < keys.size and every other: Size { not is_past(keys, end, side, other) }

  prove diagram.marks_rightly(end)
  prove every other: Size {
    if is_past(keys, end, side, other) { false }
  } by {
    first_step(diagram, keys, end, side, other)
  }
}

proof fn ends_cover_all(diagram: Diagram, side: Direction, ends: [Size]) {
  require every node: Size { ends.has(node) == diagram.ends(side).has(node) }
  claim every keys: List<Point> {
    every query: Point {
      if diagram.draws(keys) { are_on_course(keys, query, side, ends) }
    }
  } by {
    prove every end in ends {
      end < keys.size and every other: Size { not is_past(keys, end, side, other) }
    } by {
      nothing_is_past_an_end(diagram, keys, side, end)
    }

    prove every node: Size {
      if is_equal(keys, query, node) {
        any end in ends { leads_to(keys, query, side, end) }
      }
    } by {
      end_is_past(diagram, keys, side, node)
    }
  }
}

proof fn neighbors_cover_rest(diagram: Diagram, side: Direction, node: Size, neighbors: [Size]) {
  require every next: Size {
    neighbors.has(next) == diagram.leads(node, side.opposite(), next)
  }

  claim every keys: List<Point> {
    every query: Point {
      if diagram.draws(keys) and is_on_side(keys, query, side, node) {
        are_on_course(keys, query, side, neighbors)
      }
    }
  } by {
    prove every next in neighbors { diagram.leads(node, side.opposite(), next) }
    prove every goal: Size {
      if is_equal(keys, query, goal) {
        any next in neighbors { leads_to(keys, query, side, next) }
      }
    } by {
      first_step(diagram, keys, node, side.opposite(), goal)
    }
  }
}

// Sweeping, in terms of the links alone

spec fn is_inside(diagram: Diagram, region: read Set<Size>?, node: Size) -> Bool {
  node < diagram.size() and if region is some(inside) { inside.has(node) } else { true }
}

// Whether all the neighbors that a node has to wait for have passed.
spec fn is_cleared(
  diagram: Diagram,
  side: Direction,
  region: read Set<Size>?,
  passed: [Size],
  node: Size,
) -> Bool {
  is_inside(diagram, region, node) and every behind: Size {
    if diagram.leads(node, side, behind) and is_inside(diagram, region, behind) {
      passed.has(behind)
    }
  }
}

spec fn can_sweep(
  diagram: Diagram,
  side: Direction,
  starts: [Size],
  region: read Set<Size>?,
) -> Bool {
  diagram.has_tidy_links()
    and has_no_repeats(starts)
    and (every start in starts { is_cleared(diagram, side, region, [], start) })
    and every node: Size {
      every behind: Size {
        if diagram.leads(node, side, behind) and is_inside(diagram, region, behind) {
          is_inside(diagram, region, node)
        }
      }
    }
}

// Each node is recorded under the answer that it got.
spec fn Sweep.agrees_with(self, relation_of: fn(Size) -> Relation, side: Direction) -> Bool {
  (every node in @passed { relation_of(node) == relation_on(side) })
    and (every node in @incomparable { relation_of(node) is :incomparable })
    and match @ending {
      :exhausted => true
      :equal(node) => relation_of(node) is :equal
      :crossed(node) => relation_of(node) == relation_on(side.opposite())
    }
}

spec fn is_reached(
  diagram: Diagram,
  side: Direction,
  starts: [Size],
  passed: [Size],
  node: Size,
) -> Bool {
  starts.has(node) or any behind: Size { diagram.leads(node, side, behind) and passed.has(behind) }
}

// A node is queued just once, when it's cleared. Those in `pending` are ahead of the node that
// has just passed, and haven't been looked at since.
spec fn Sweep.is_queued(
  self,
  diagram: Diagram,
  side: Direction,
  starts: [Size],
  region: read Set<Size>?,
  ready: [Size],
  pending: [Size],
) -> Bool {
  has_no_repeats(ready)
    and has_no_repeats(@passed)
    and (every node: Size {
      if ready.has(node) { not @passed.has(node) }
    })
    and (every node: Size {
      if ready.has(node) or @passed.has(node) {
        is_cleared(diagram, side, region, @passed, node) and not pending.has(node)
      }
    })
    and every node: Size {
      if is_reached(diagram, side, starts, @passed, node)
          and is_cleared(diagram, side, region, @passed, node) {
        ready.has(node) or pending.has(node) or @passed.has(node) or @incomparable.has(node)
      }
    }
}

spec fn Sweep.has_covered(
  self,
  diagram: Diagram,
  side: Direction,
  starts: [Size],
  region: read Set<Size>?,
) -> Bool {
  has_no_repeats(@passed)
    and (every node: Size {
      if @passed.has(node) { is_cleared(diagram, side, region, @passed, node) }
    })
    and match @ending {
      :equal(node) | :crossed(node) => is_cleared(diagram, side, region, @passed, node)
      :exhausted => every node: Size {
        if is_reached(diagram, side, starts, @passed, node)
            and is_cleared(diagram, side, region, @passed, node) {
          @passed.has(node) or @incomparable.has(node)
        }
      }
    }
}

spec fn inside_count(nodes: [Size], region: read Set<Size>?) -> Int {
  if region is some(inside) { nodes.count(node => inside.has(node)) } else { nodes.size }
}

spec fn awaited_count(
  diagram: Diagram,
  side: Direction,
  region: read Set<Size>?,
  passed: [Size],
  node: Size,
) -> Int {
  opaque

  diagram.next_to(node, side)
    .count(behind => is_inside(diagram, region, behind) and not passed.has(behind))
}

spec fn are_counts(
  awaited: Map<Size, Int>,
  diagram: Diagram,
  side: Direction,
  region: read Set<Size>?,
  passed: [Size],
  pending: [Size],
) -> Bool {
  every node: Size {
    if diagram.next_to(node, side).size > 1 {
      (awaited.get(node) else inside_count(diagram.next_to(node, side), region))
        == awaited_count(diagram, side, region, passed, node) + Int(pending.has(node))
    }
  }
}

proof fn nothing_has_passed(diagram: Diagram, side: Direction, region: read Set<Size>?) {
  claim every node: Size {
    if diagram.has_tidy_links() {
      awaited_count(diagram, side, region, [], node)
        == inside_count(diagram.next_to(node, side), region)
    }
  } by {
    prove every behind in diagram.next_to(node, side) {
      diagram.leads(node, side, behind)
        and diagram.leads(behind, side.opposite(), node)
        and behind < diagram.size()
    }
  }
}

proof fn count_shows_cleared(
  diagram: Diagram,
  side: Direction,
  region: read Set<Size>?,
  passed: [Size],
  node: Size,
) {
  claim awaited_count(diagram, side, region, passed, node) >= 0
  claim if is_inside(diagram, region, node) {
    (awaited_count(diagram, side, region, passed, node) == 0)
      == is_cleared(diagram, side, region, passed, node)
  }

  prove every behind: Size {
    diagram.next_to(node, side).has(behind) == diagram.leads(node, side, behind)
  }

  count_range(
    diagram.next_to(node, side),
    behind => is_inside(diagram, region, behind) and not passed.has(behind),
  )
}

proof fn passing_count(
  diagram: Diagram,
  side: Direction,
  region: read Set<Size>?,
  passed: [Size],
  node: Size,
  next: Size,
) {
  require diagram.has_tidy_links(), is_inside(diagram, region, node), not passed.has(node)
  claim awaited_count(diagram, side, region, passed, next)
    == awaited_count(diagram, side, region, passed + [node], next)
      + Int(diagram.leads(next, side, node))

  spec behind = diagram.next_to(next, side)
  prove has_no_repeats(behind)
  if behind.find(node) is some(at) {
    count_differs_at(
      behind,
      at,
      each => is_inside(diagram, region, each) and not passed.has(each),
      each => is_inside(diagram, region, each) and not (passed + [node]).has(each),
    )
  } else {
    count_same(
      behind,
      each => is_inside(diagram, region, each) and not passed.has(each),
      each => is_inside(diagram, region, each) and not (passed + [node]).has(each),
    )
  }
}

proof fn passing_counts(
  awaited: Map<Size, Int>,
  diagram: Diagram,
  side: Direction,
  region: read Set<Size>?,
  passed: [Size],
  node: Size,
  ahead: [Size],
) {
  require diagram.has_tidy_links(), is_inside(diagram, region, node), not passed.has(node)
  require ahead == diagram.next_to(node, side.opposite()),
    are_counts(awaited, diagram, side, region, passed, [])
  claim are_counts(awaited, diagram, side, region, passed + [node], ahead)

  prove every next: Size {
    awaited_count(diagram, side, region, passed, next)
      == awaited_count(diagram, side, region, passed + [node], next) + Int(ahead.has(next))
  } by {
    prove ahead.has(next) == diagram.leads(node, side.opposite(), next)
    passing_count(diagram, side, region, passed, node, next)
  }
}
