// A sweep goes from one side toward a query, and finds all the nodes on that side of it. Every
// search but `find` is made of sweeps.

part of search

// What a sweep found, as it went from one side toward the query.
data Sweep {
  // The nodes on that side of the query. Each comes after those that are farther from the query.
  passed: List<Size> = [],
  incomparable: List<Size> = [],
  ending: Ending = :exhausted,
}

// A sweep ends early at a node that's equal to the query or on its other side. All that's on the
// sweep's side of the query is then on that side of this node too, and so has already passed.
type Ending = exhausted | equal(Size) | crossed(Size)

fn Sweep.equal_nodes(self) -> List<Size> {
  if @ending is :equal(node) { [node] } else { [] }
}

// Goes from `starts` toward the query, and finds the nodes on one side of it. A node can only be
// on that side if all of its neighbors behind it are, so it isn't compared until they have passed.
// If `region` is given, the sweep starts inside it, and never looks at a node outside it.
fn sweep(
  diagram: Diagram,
  side: Direction,
  take starts: List<Size>,
  region: read Set<Size>?,
  relation_of: fn(Size) -> Relation,
) -> Sweep {
  claim result.agrees_with(relation_of, side)
  claim if can_sweep(diagram, side, old starts, region) {
    result.has_covered(diagram, side, old starts, region)
      and follows_links(diagram, side, result.passed)
  }

  claim before went_in_a_circle() { not can_sweep(diagram, side, old starts, region) }

  spec is_fair = can_sweep(diagram, side, starts, region)
  var found = Sweep {}, ready = starts, awaited = Map<Size, Int>()
  proof nothing_has_passed(diagram, side, region)
  while ready.pop() is some(node) {
    decreases (diagram.size() - found.passed.size, ready.size)
    invariant found.ending is :exhausted and found.agrees_with(relation_of, side)
    invariant if is_fair {
      found.is_queued(diagram, side, old starts, region, ready, [])
    }

    invariant if is_fair { follows_links(diagram, side, found.passed) }

    prove if is_fair {
      not ready.has(node)
        and not found.passed.has(node)
        and is_cleared(diagram, side, region, found.passed, node)
    }

    relation = relation_of(node)
    if relation is :incomparable {
      found.incomparable.push(node)
      continue
    }

    if relation != relation_on(side) {
      found.ending = if relation is :equal { :equal(node) } else { :crossed(node) }
      break
    }

    prove if is_fair { found.passed.size < diagram.size() } by {
      pigeonhole_in_range(found.passed + [node], each => each, 0, diagram.size())
    }

    // No node passes twice.
    if found.passed.size >= diagram.size() { went_in_a_circle() }
    spec earlier = found.passed
    found.passed.push(node)
    prove if is_fair { follows_links(diagram, side, found.passed) } by {
      passing_follows_links(diagram, side, region, earlier, node)
    }

    ahead: [Size] = match region {
      some(inside) => diagram.neighbors_in(node, side.opposite(), inside)
      none => diagram.neighbors(node, side.opposite())
    }

    prove if is_fair { are_ahead(diagram, side, region, node, ahead) }
    prove if is_fair {
      are_counts(awaited, diagram, side, region, found.passed, ahead)
    } by {
      passing_counts(awaited, diagram, side, region, earlier, node, ahead)
    }

    for at, next in ahead {
      invariant if is_fair {
        found.is_queued(diagram, side, old starts, region, ready, ahead[at..])
      }

      invariant if is_fair {
        are_counts(awaited, diagram, side, region, found.passed, ahead[at..])
      }

      prove if is_fair {
        diagram.leads(next, side, node)
          and is_inside(diagram, region, next)
          and ahead[at..].has(next)
          and not ahead[at + 1..].has(next)
      }

      prove every other: Size {
        other == next or ahead[at..].has(other) == ahead[at + 1..].has(other)
      }

      proof count_shows_cleared(diagram, side, region, found.passed, next)

      // A node with one neighbor behind it needs no count.
      behind = diagram.neighbors(next, side)
      if behind.size > 1 {
        edit count = awaited.get_or_insert_by(next, () => count_inside(behind, region))
        count -= 1
        if count > 0 { continue }
      }

      prove if is_fair { is_cleared(diagram, side, region, found.passed, next) }
      ready.push(next)
    }
  }

  found
}

fn count_inside(nodes: [Size], region: read Set<Size>?) -> Size {
  claim result == inside_count(nodes, region)

  if region is some(inside) { nodes.count(node => inside.has(node)) } else { nodes.size }
}

fn sweep_from_end(diagram: Diagram, side: Direction, relation_of: fn(Size) -> Relation) -> Sweep {
  claim result.agrees_with(relation_of, side)
  claim every keys: List<Point> {
    every query: Point {
      if diagram.draws(keys) and is_truthful(relation_of, keys, query) {
        result.is_exact(diagram, keys, query, side, none)
          and is_in_order(keys, side.opposite(), result.passed)
      }
    }
  } by {
    sweep_from_end_is_exact(diagram, keys, query, side, diagram.ends(side).keys(), result)
  }

  claim before went_in_a_circle() { not is_lawful(diagram, relation_of) }

  sweep(diagram, side, diagram.ends(side).keys(), none, relation_of)
}

// How a node on one side of the query relates to it.
table relation_on(side: Direction) -> Relation {
  :up   => :above
  :down => :below
}

// The nodes that passed, and have no other that passed between them and the query.
fn Sweep.closest(self, diagram: Diagram, side: Direction) -> List<Size> {
  claim every keys: List<Point> {
    every query: Point {
      if diagram.draws(keys) and @is_exact(diagram, keys, query, side, none) {
        are_closest(keys, query, side, result)
      }
    }
  } by {
    closest_of_sweep(diagram, keys, query, side, self, result)
  }

  match @ending {
    :equal(node) | :crossed(node) => copy diagram.neighbors(node, side)
    :exhausted => {
      var farther = Set<Size>()
      for at, node in @passed {
        invariant every other: Size {
          farther.has(other) == is_behind_any(diagram, side, @passed[..at], other)
        }

        farther.extend(diagram.neighbors(node, side))
      }

      @passed.filter(node => not farther.has(node))
    }
  }
}

// After a sweep has found the closest nodes on one side, this finds those on the other.
fn closest_opposite(
  diagram: Diagram,
  side: Direction,
  first: Sweep,
  first_closest: [Size],
  relation_of: fn(Size) -> Relation,
) -> List<Size> {
  claim every keys: List<Point> {
    every query: Point {
      if is_truthful(relation_of, keys, query)
          and first.agrees_with(relation_of, side)
          and is_halfway(diagram, keys, query, side, first, first_closest) {
        are_closest(keys, query, side.opposite(), result)
      }
    }
  }

  claim before contradiction() {
    not can_go_on(diagram, side, first, first_closest, relation_of)
  }

  claim before went_in_a_circle() {
    not can_go_on(diagram, side, first, first_closest, relation_of)
  }

  second = sweep_opposite(diagram, side, first, first_closest, relation_of)

  // The first sweep would have met such a node, if the comparison's answers agreed.
  if second.ending is not :exhausted { contradiction() }
  second.closest(diagram, side.opposite())
}

// The sweep from that other side, which only asks what the first one left open.
fn sweep_opposite(
  diagram: Diagram,
  side: Direction,
  first: Sweep,
  first_closest: [Size],
  relation_of: fn(Size) -> Relation,
) -> Sweep {
  claim every keys: List<Point> {
    every query: Point {
      if is_truthful(relation_of, keys, query)
          and first.agrees_with(relation_of, side)
          and is_halfway(diagram, keys, query, side, first, first_closest) {
        result.ending is :exhausted
          and result.is_exact(diagram, keys, query, side.opposite(), none)
          and is_in_order(keys, side, result.passed)
      }
    }
  }

  claim before went_in_a_circle() {
    not can_go_on(diagram, side, first, first_closest, relation_of)
  }

  other_side = side.opposite()
  var known_opposite = Set<Size>()
  if first.ending is :crossed(node) {
    known_opposite = diagram.beyond([node], other_side)
    known_opposite.add(node)
  }

  // A node on the other side of the query is on that side of all of `first_closest` too.
  candidates = beyond_all(diagram, first_closest, other_side)
  region: read Set<Size>? = if first_closest.is_empty() { none } else { candidates }
  starts = if first_closest.is_empty() {
    diagram.ends(other_side).keys()
  } else {
    candidates.keys().filter(node => diagram.neighbors(node, other_side).is_empty())
  }

  spec second_starts = starts
  prove every keys: List<Point> {
    every query: Point {
      if is_halfway(diagram, keys, query, side, first, first_closest) {
        is_ready_for_second_sweep(diagram, keys, query, other_side, known_opposite, region, starts)
      }
    }
  } by {
    second_sweep_is_narrowed(
      diagram, keys, query, side, first, first_closest, known_opposite, candidates, region, starts,
    )
  }

  // So with true answers, the sweep can't go in a circle.
  prove if can_go_on(diagram, side, first, first_closest, relation_of) {
    can_sweep(diagram, other_side, starts, region)
  }

  known_incomparable = Set.of(first.incomparable)
  second = sweep(diagram, other_side, starts, region, node => {
    if known_opposite.has(node) { return relation_on(other_side) }
    if known_incomparable.has(node) { :incomparable } else { relation_of(node) }
  })

  prove every keys: List<Point> {
    every query: Point {
      if is_truthful(relation_of, keys, query)
          and first.agrees_with(relation_of, side)
          and is_halfway(diagram, keys, query, side, first, first_closest) {
        second.ending is :exhausted
          and second.is_exact(diagram, keys, query, other_side, none)
          and is_in_order(keys, side, second.passed)
      }
    }
  } by {
    prove second.is_sound(keys, query, other_side)
    second_sweep_is_exact(
      diagram, keys, query, other_side, known_opposite, region, second_starts, second,
    )
  }

  second
}

// The nodes that are beyond every one of the starts, or none of them if there are no starts.
fn beyond_all(diagram: Diagram, starts: [Size], direction: Direction) -> Set<Size> {
  claim every keys: List<Point> {
    if diagram.draws(keys) and not starts.is_empty() {
      are_past_all(keys, starts, direction, result)
    }
  }

  first = starts.first() else return Set()
  var common = diagram.beyond([first], direction)
  for at, start in starts[1..] {
    invariant every keys: List<Point> {
      if diagram.draws(keys) { are_past_all(keys, starts[..at + 1], direction, common) }
    }

    if common.is_empty() { break }
    common.retain_all(diagram.beyond([start], direction))
  }

  common
}
