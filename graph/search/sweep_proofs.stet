// The lemmas behind the claims in sweeps.stet.

part of search

// Sweeping, in terms of the links alone

spec fn is_inside(diagram: Diagram, region: read Set<Size>?, node: Size) -> Bool {
  node < diagram.size() and if region is some(inside) { inside.has(node) } else { true }
}

// Whether all the neighbors that a node has to wait for have passed.
spec fn is_cleared(
  diagram: Diagram,
  side: Direction,
  region: read Set<Size>?,
  passed: [Size],
  node: Size,
) -> Bool {
  is_inside(diagram, region, node) and every behind: Size {
    if diagram.leads(node, side, behind) and is_inside(diagram, region, behind) {
      passed.has(behind)
    }
  }
}

spec fn can_sweep(
  diagram: Diagram,
  side: Direction,
  starts: [Size],
  region: read Set<Size>?,
) -> Bool {
  diagram.has_tidy_links()
    and has_no_repeats(starts)
    and every start in starts { is_cleared(diagram, side, region, [], start) }
}

// Each node is recorded under the answer that it got.
spec fn Sweep.agrees_with(self, relation_of: fn(Size) -> Relation, side: Direction) -> Bool {
  (every node in @passed { relation_of(node) == relation_on(side) })
    and (every node in @incomparable { relation_of(node) is :incomparable })
    and match @ending {
      :exhausted => true
      :equal(node) => relation_of(node) is :equal
      :crossed(node) => relation_of(node) == relation_on(side.opposite())
    }
}

spec fn is_reached(
  diagram: Diagram,
  side: Direction,
  starts: [Size],
  passed: [Size],
  node: Size,
) -> Bool {
  starts.has(node) or any behind: Size { diagram.leads(node, side, behind) and passed.has(behind) }
}

// A node is queued just once, when it's cleared. Those in `pending` are ahead of the node that
// has just passed, and haven't been looked at since.
spec fn Sweep.is_queued(
  self,
  diagram: Diagram,
  side: Direction,
  starts: [Size],
  region: read Set<Size>?,
  ready: [Size],
  pending: [Size],
) -> Bool {
  has_no_repeats(ready)
    and has_no_repeats(@passed)
    and (every node: Size {
      if ready.has(node) { not @passed.has(node) }
    })
    and (every node: Size {
      if ready.has(node) or @passed.has(node) {
        is_cleared(diagram, side, region, @passed, node) and not pending.has(node)
      }
    })
    and every node: Size {
      if is_reached(diagram, side, starts, @passed, node)
          and is_cleared(diagram, side, region, @passed, node) {
        ready.has(node) or pending.has(node) or @passed.has(node) or @incomparable.has(node)
      }
    }
}

spec fn Sweep.has_covered(
  self,
  diagram: Diagram,
  side: Direction,
  starts: [Size],
  region: read Set<Size>?,
) -> Bool {
  has_no_repeats(@passed)
    and (every node: Size {
      if @passed.has(node) { is_cleared(diagram, side, region, @passed, node) }
    })
    and match @ending {
      :equal(node) | :crossed(node) => is_cleared(diagram, side, region, @passed, node)
      :exhausted => every node: Size {
        if is_reached(diagram, side, starts, @passed, node)
            and is_cleared(diagram, side, region, @passed, node) {
          @passed.has(node) or @incomparable.has(node)
        }
      }
    }
}

// No node passed before a neighbor that's behind it.
spec fn follows_links(diagram: Diagram, side: Direction, passed: [Size]) -> Bool {
  opaque

  every later in 0..passed.size {
    every earlier in 0..later { not diagram.leads(passed[earlier], side, passed[later]) }
  }
}

proof fn passing_follows_links(
  diagram: Diagram,
  side: Direction,
  region: read Set<Size>?,
  passed: [Size],
  node: Size,
) {
  require follows_links(diagram, side, passed),
    is_inside(diagram, region, node),
    not passed.has(node)
  require every each: Size {
    if passed.has(each) { is_cleared(diagram, side, region, passed, each) }
  }

  claim follows_links(diagram, side, passed + [node])
}

spec fn inside_count(nodes: [Size], region: read Set<Size>?) -> Int {
  if region is some(inside) { nodes.count(node => inside.has(node)) } else { nodes.size }
}

spec fn awaited_count(
  diagram: Diagram,
  side: Direction,
  region: read Set<Size>?,
  passed: [Size],
  node: Size,
) -> Int {
  opaque

  diagram.next_to(node, side)
    .count(behind => is_inside(diagram, region, behind) and not passed.has(behind))
}

spec fn are_counts(
  awaited: Map<Size, Int>,
  diagram: Diagram,
  side: Direction,
  region: read Set<Size>?,
  passed: [Size],
  pending: [Size],
) -> Bool {
  every node: Size {
    if is_inside(diagram, region, node) and diagram.next_to(node, side).size > 1 {
      (awaited.get(node) else inside_count(diagram.next_to(node, side), region))
        == awaited_count(diagram, side, region, passed, node) + Int(pending.has(node))
    }
  }
}

proof fn nothing_has_passed(diagram: Diagram, side: Direction, region: read Set<Size>?) {
  claim every node: Size {
    if diagram.has_tidy_links() {
      awaited_count(diagram, side, region, [], node)
        == inside_count(diagram.next_to(node, side), region)
    }
  } by {
    prove every behind in diagram.next_to(node, side) {
      diagram.leads(node, side, behind)
        and diagram.leads(behind, side.opposite(), node)
        and behind < diagram.size()
    }
  }
}

proof fn count_shows_cleared(
  diagram: Diagram,
  side: Direction,
  region: read Set<Size>?,
  passed: [Size],
  node: Size,
) {
  claim awaited_count(diagram, side, region, passed, node) >= 0
  claim if is_inside(diagram, region, node) {
    (awaited_count(diagram, side, region, passed, node) == 0)
      == is_cleared(diagram, side, region, passed, node)
  }
}

// Whether these are the nodes in the region that are one step on from `node`, once each.
spec fn are_ahead(
  diagram: Diagram,
  side: Direction,
  region: read Set<Size>?,
  node: Size,
  ahead: [Size],
) -> Bool {
  has_no_repeats(ahead) and every next: Size {
    ahead.has(next) == (diagram.leads(next, side, node) and is_inside(diagram, region, next))
  }
}

proof fn passing_counts(
  awaited: Map<Size, Int>,
  diagram: Diagram,
  side: Direction,
  region: read Set<Size>?,
  passed: [Size],
  node: Size,
  ahead: [Size],
) {
  require diagram.has_tidy_links(), is_inside(diagram, region, node), not passed.has(node)
  require are_ahead(diagram, side, region, node, ahead),
    are_counts(awaited, diagram, side, region, passed, [])
  claim are_counts(awaited, diagram, side, region, passed + [node], ahead)

  prove every next: Size {
    if is_inside(diagram, region, next) {
      awaited_count(diagram, side, region, passed, next)
        == awaited_count(diagram, side, region, passed + [node], next) + Int(ahead.has(next))
    }
  } by {
    prove ahead.has(next) == diagram.leads(node, side.opposite(), next)
  }
}

// Sweeping, in terms of the keys

spec fn Sweep.is_sound(self, keys: [Point], query: Point, side: Direction) -> Bool {
  (every node: Size {
    if @passed.has(node) and node < keys.size { is_on_side(keys, query, side, node) }
  })
    and (every node: Size {
      if @incomparable.has(node) { not leads_to(keys, query, side, node) }
    })
    and match @ending {
      :exhausted => true
      :equal(node) => node >= keys.size or is_equal(keys, query, node)
      :crossed(node) => node >= keys.size or is_on_side(keys, query, side.opposite(), node)
    }
}

// The sweep passed all of its region that's on its side of the query, and met an equal node if the
// region has one.
spec fn Sweep.is_exact(
  self,
  diagram: Diagram,
  keys: [Point],
  query: Point,
  side: Direction,
  region: read Set<Size>?,
) -> Bool {
  has_no_repeats(@passed)
    and (every node: Size {
      @passed.has(node)
        == (is_inside(diagram, region, node) and is_on_side(keys, query, side, node))
    })
    and match @ending {
      :exhausted => every node: Size {
        not (is_inside(diagram, region, node) and is_equal(keys, query, node))
      }
      :equal(node) => is_equal(keys, query, node)
      :crossed(node) => is_on_side(keys, query, side.opposite(), node) and every other: Size {
        if is_inside(diagram, region, other) and is_past(keys, node, side, other) {
          is_on_side(keys, query, side, other)
        }
      }
    }
}

// Whatever is between two nodes in the region is in it too.
spec fn has_no_holes(
  diagram: Diagram,
  keys: [Point],
  side: Direction,
  region: read Set<Size>?,
) -> Bool {
  every node: Size {
    every middle: Size {
      every behind: Size {
        if is_inside(diagram, region, node)
            and is_inside(diagram, region, behind)
            and is_past(keys, node, side, middle)
            and is_past(keys, middle, side, behind) {
          is_inside(diagram, region, middle)
        }
      }
    }
  }
}

// Every node that matters and has nothing to wait for is a start.
spec fn has_every_start(
  diagram: Diagram,
  keys: [Point],
  query: Point,
  side: Direction,
  starts: [Size],
  region: read Set<Size>?,
) -> Bool {
  every node: Size {
    if leads_to(keys, query, side, node) and is_cleared(diagram, side, region, [], node) {
      starts.has(node)
    }
  }
}

proof fn all_behind_have_passed(
  diagram: Diagram,
  keys: [Point],
  side: Direction,
  region: read Set<Size>?,
  passed: [Size],
  node: Size,
  goal: Size,
) {
  require diagram.draws(keys), has_no_holes(diagram, keys, side, region)
  require every each: Size {
    if passed.has(each) { is_cleared(diagram, side, region, passed, each) }
  }

  require is_cleared(diagram, side, region, passed, node),
    is_past(keys, node, side, goal),
    is_inside(diagram, region, goal)
  decreases room_past(keys, node, side)
  claim passed.has(goal)

  first_step(diagram, keys, node, side, goal)
  prove every next: Size {
    if diagram.leads(node, side, next) and is_past(keys, next, side, goal) { passed.has(goal) }
  } by {
    all_behind_have_passed(diagram, keys, side, region, passed, next, goal)
  }
}

// Whatever is behind a node in the region has passed before it.
proof fn behind_came_earlier(
  diagram: Diagram,
  keys: [Point],
  side: Direction,
  region: read Set<Size>?,
  passed: [Size],
  at: Int,
  other: Int,
) {
  require diagram.draws(keys), has_no_holes(diagram, keys, side, region)
  require follows_links(diagram, side, passed),
    every each: Size {
      if passed.has(each) { is_cleared(diagram, side, region, passed, each) }
    }

  require 0 <= at < passed.size,
    0 <= other < passed.size,
    is_past(keys, passed[at], side, passed[other])
  decreases room_past(keys, passed[at], side)
  claim other < at

  first_step(diagram, keys, passed[at], side, passed[other])
  prove is_cleared(diagram, side, region, passed, passed[other])
  prove every next in 0..passed.size {
    if diagram.leads(passed[at], side, passed[next])
        and is_past(keys, passed[next], side, passed[other]) {
      other < next and next < at
    }
  } by {
    behind_came_earlier(diagram, keys, side, region, passed, next, other)
  }
}

proof fn passed_is_in_order(
  diagram: Diagram,
  keys: [Point],
  side: Direction,
  region: read Set<Size>?,
  passed: [Size],
) {
  require diagram.draws(keys), has_no_holes(diagram, keys, side, region)
  require follows_links(diagram, side, passed),
    every each: Size {
      if passed.has(each) { is_cleared(diagram, side, region, passed, each) }
    }

  claim is_in_order(keys, side.opposite(), passed)

  prove every later in 0..passed.size {
    every earlier in 0..later {
      if is_past(keys, passed[earlier], side, passed[later]) { false }
    }
  } by {
    behind_came_earlier(diagram, keys, side, region, passed, earlier, later)
  }
}

proof fn exhausted_misses_nothing(
  diagram: Diagram,
  keys: [Point],
  query: Point,
  side: Direction,
  starts: [Size],
  region: read Set<Size>?,
  found: Sweep,
  node: Size,
) {
  require diagram.draws(keys), has_every_start(diagram, keys, query, side, starts, region)
  require found.ending is :exhausted,
    found.has_covered(diagram, side, starts, region),
    found.is_sound(keys, query, side)
  require is_inside(diagram, region, node), leads_to(keys, query, side, node)
  decreases room_past(keys, node, side)
  claim found.passed.has(node)

  prove every behind: Size {
    if diagram.leads(node, side, behind) and is_inside(diagram, region, behind) {
      found.passed.has(behind)
    }
  } by {
    exhausted_misses_nothing(diagram, keys, query, side, starts, region, found, behind)
  }
}

proof fn sweep_is_exact(
  diagram: Diagram,
  keys: [Point],
  query: Point,
  side: Direction,
  starts: [Size],
  region: read Set<Size>?,
  found: Sweep,
) {
  require diagram.draws(keys),
    has_no_holes(diagram, keys, side, region),
    has_every_start(diagram, keys, query, side, starts, region)
  require found.has_covered(diagram, side, starts, region), found.is_sound(keys, query, side)
  claim found.is_exact(diagram, keys, query, side, region)

  match found.ending {
    :exhausted => {
      prove every node: Size {
        if is_inside(diagram, region, node) and leads_to(keys, query, side, node) {
          found.passed.has(node)
        }
      } by {
        exhausted_misses_nothing(diagram, keys, query, side, starts, region, found, node)
      }
    }
    :equal(last) | :crossed(last) => {
      prove every node: Size {
        if is_inside(diagram, region, node) and is_past(keys, last, side, node) {
          found.passed.has(node)
        }
      } by {
        all_behind_have_passed(diagram, keys, side, region, found.passed, last, node)
      }
    }
  }
}

proof fn ends_are_cleared(diagram: Diagram, keys: [Point], side: Direction, node: Size) {
  require diagram.draws(keys)
  claim diagram.ends(side).has(node) == is_cleared(diagram, side, none, [], node)
  claim diagram.ends(side).has(node)
    == (node < keys.size and diagram.next_to(node, side).is_empty())

  prove diagram.next_to(node, side).is_empty()
    or diagram.leads(node, side, diagram.next_to(node, side)[0])
}

proof fn sweep_from_end_is_exact(
  diagram: Diagram,
  keys: [Point],
  query: Point,
  side: Direction,
  starts: [Size],
  found: Sweep,
) {
  require diagram.draws(keys), found.is_sound(keys, query, side)
  require has_no_repeats(starts),
    every node: Size { starts.has(node) == diagram.ends(side).has(node) }
  require if can_sweep(diagram, side, starts, none) {
    found.has_covered(diagram, side, starts, none) and follows_links(diagram, side, found.passed)
  }

  claim found.is_exact(diagram, keys, query, side, none)
  claim is_in_order(keys, side.opposite(), found.passed)

  prove every node: Size {
    starts.has(node) == is_cleared(diagram, side, none, [], node)
  } by {
    ends_are_cleared(diagram, keys, side, node)
  }

  sweep_is_exact(diagram, keys, query, side, starts, none, found)
  passed_is_in_order(diagram, keys, side, none, found.passed)
}

spec fn is_behind_any(diagram: Diagram, side: Direction, nodes: [Size], other: Size) -> Bool {
  any node in nodes { diagram.leads(node, side, other) }
}

// The closest keys to a query are the neighbors of a node that has just the same keys past it.
proof fn neighbors_are_closest(
  diagram: Diagram,
  keys: [Point],
  query: Point,
  side: Direction,
  node: Size,
) {
  require diagram.draws(keys), node < keys.size
  require every other: Size {
    is_past(keys, node, side, other) == is_on_side(keys, query, side, other)
  }

  claim are_closest(keys, query, side, diagram.next_to(node, side))
}

pub proof fn links_are_closest(diagram: Diagram, side: Direction, node: Size) {
  claim every keys: List<Point> {
    every query: Point {
      if diagram.draws(keys) and is_equal(keys, query, node) {
        is_answer(keys, query, side, :exclusive, diagram.next_to(node, side))
      }
    }
  }
}

proof fn closest_of_sweep(
  diagram: Diagram,
  keys: [Point],
  query: Point,
  side: Direction,
  found: Sweep,
  nodes: [Size],
) {
  require diagram.draws(keys), found.is_exact(diagram, keys, query, side, none)
  require match found.ending {
    :equal(node) | :crossed(node) => nodes == diagram.next_to(node, side)
    :exhausted => has_no_repeats(nodes) and every node: Size {
      nodes.has(node)
        == (found.passed.has(node) and not is_behind_any(diagram, side, found.passed, node))
    }
  }

  claim are_closest(keys, query, side, nodes)

  match found.ending {
    :equal(node) | :crossed(node) => neighbors_are_closest(diagram, keys, query, side, node)
    :exhausted => {
      prove every node: Size {
        every other: Size {
          if is_on_side(keys, query, side, other) and is_past(keys, other, side, node) {
            is_behind_any(diagram, side, found.passed, node)
          }
        }
      } by {
        first_step(diagram, keys, node, side.opposite(), other)
      }
    }
  }
}

// The second sweep, from the other side

spec fn are_past_all(
  keys: [Point],
  starts: [Size],
  direction: Direction,
  nodes: Set<Size>,
) -> Bool {
  every node: Size {
    nodes.has(node) == every start in starts { is_past(keys, start, direction, node) }
  }
}

// A sweep has found the closest keys on one side, and no key is equal to the query.
spec fn is_halfway(
  diagram: Diagram,
  keys: [Point],
  query: Point,
  side: Direction,
  first: Sweep,
  first_closest: [Size],
) -> Bool {
  diagram.draws(keys)
    and first.is_exact(diagram, keys, query, side, none)
    and first.ending is not :equal(_)
    and are_closest(keys, query, side, first_closest)
}

spec fn can_go_on(
  diagram: Diagram,
  side: Direction,
  first: Sweep,
  first_closest: [Size],
  relation_of: fn(Size) -> Relation,
) -> Bool {
  first.agrees_with(relation_of, side) and any keys: List<Point> {
    any query: Point {
      is_truthful(relation_of, keys, query)
        and is_halfway(diagram, keys, query, side, first, first_closest)
    }
  }
}

// What the second sweep takes for granted is true.
spec fn is_ready_for_second_sweep(
  diagram: Diagram,
  keys: [Point],
  query: Point,
  other_side: Direction,
  known_opposite: Set<Size>,
  region: read Set<Size>?,
  starts: [Size],
) -> Bool {
  is_match(keys, query, none)
    and can_sweep(diagram, other_side, starts, region)
    and (every node: Size {
      every other: Size {
        if is_inside(diagram, region, node) and is_past(keys, node, other_side, other) {
          is_inside(diagram, region, other)
        }
      }
    })
    and (every node: Size {
      not (is_inside(diagram, region, node)
        and is_closest(keys, query, other_side.opposite(), node))
    })
    and has_every_start(diagram, keys, query, other_side, starts, region)
    and (every node: Size {
      if known_opposite.has(node) { is_on_side(keys, query, other_side, node) }
    })
    and every node: Size {
      if is_on_side(keys, query, other_side, node) { is_inside(diagram, region, node) }
    }
}

proof fn second_sweep_is_narrowed(
  diagram: Diagram,
  keys: [Point],
  query: Point,
  side: Direction,
  first: Sweep,
  first_closest: [Size],
  known_opposite: Set<Size>,
  candidates: Set<Size>,
  region: read Set<Size>?,
  starts: [Size],
) {
  spec other_side = side.opposite()

  require is_halfway(diagram, keys, query, side, first, first_closest), has_no_repeats(starts)
  require every node: Size {
    if known_opposite.has(node) {
      first.ending is :crossed(last) and (node == last or is_past(keys, last, other_side, node))
    }
  }

  require first_closest.is_empty() or are_past_all(keys, first_closest, other_side, candidates)
  require if region is some(inside) {
    not first_closest.is_empty() and identical(inside, candidates)
  } else {
    first_closest.is_empty()
  }

  require every node: Size {
    starts.has(node)
      == if first_closest.is_empty() {
        diagram.ends(other_side).has(node)
      } else {
        candidates.has(node) and diagram.next_to(node, other_side).is_empty()
      }
  }

  claim is_ready_for_second_sweep(diagram, keys, query, other_side, known_opposite, region, starts)

  prove every node: Size {
    if is_on_side(keys, query, other_side, node) {
      first_closest.is_empty() or candidates.has(node)
    }
  }

  prove every node: Size {
    starts.has(node) == is_cleared(diagram, other_side, region, [], node)
  } by {
    ends_are_cleared(diagram, keys, other_side, node)
  }
}

// The second sweep can't end early, and nothing that it left out was on its side.
proof fn second_sweep_is_exact(
  diagram: Diagram,
  keys: [Point],
  query: Point,
  other_side: Direction,
  known_opposite: Set<Size>,
  region: read Set<Size>?,
  starts: [Size],
  second: Sweep,
) {
  require diagram.draws(keys),
    is_ready_for_second_sweep(diagram, keys, query, other_side, known_opposite, region, starts)
  require second.has_covered(diagram, other_side, starts, region),
    follows_links(diagram, other_side, second.passed),
    second.is_sound(keys, query, other_side)
  claim second.ending is :exhausted and second.is_exact(diagram, keys, query, other_side, none)
  claim is_in_order(keys, other_side.opposite(), second.passed)

  sweep_is_exact(diagram, keys, query, other_side, starts, region, second)
  passed_is_in_order(diagram, keys, other_side, region, second.passed)
  if second.ending is :crossed(node) {
    // Such a node would be one of the closest on the first sweep's side, and none of those is a
    // candidate.
    prove is_inside(diagram, region, node) and is_closest(keys, query, other_side.opposite(), node)
  }
}

// A query's closest keys are its neighbors, once it's added.
pub proof fn closest_become_neighbors(keys: [Point], query: Point, gap: Gap) {
  require are_closest(keys, query, :up, gap.above),
    are_closest(keys, query, :down, gap.below),
    keys.size < 1 << 48
  claim are_neighbors(keys + [query], Size(keys.size), gap.above, gap.below)
}
