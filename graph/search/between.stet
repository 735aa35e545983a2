// Finds the nodes between two queries, with the sweeps of sweeps.stet.
//
// The search starts from the diagram's narrow end, which is `side`. The shallow query is the one
// that it would come to first, and the deep query is the other. There are two ways to go:
// - Usually it sweeps to the deep query, and then back to the shallow one.
// - A catch-all is a node that's the only one at the other end, so a sweep to it would pass the
//   whole diagram. If the deep query is at it or beyond it, only the shallow one needs a search.

part of search

// The nodes between two queries, of which the low one has to be below the high one. Each node comes
// before any that are above it.
pub fn between(
  diagram: Diagram,
  bounds: Bounds,
  relation_to_low: fn(Size) -> Relation,
  relation_to_high: fn(Size) -> Relation,
) -> List<Size> {
  claim every keys: List<Point> {
    every low: Point {
      every high: Point {
        if diagram.draws(keys)
            and all_differ(keys)
            and is_below(low, high)
            and is_truthful(relation_to_low, keys, low)
            and is_truthful(relation_to_high, keys, high) {
          are_between(keys, low, high, bounds, result)
        }
      }
    }
  }

  match diagram.narrow_end() {
    :up => between_from(diagram, :up, bounds, relation_to_low, relation_to_high)
    :down => between_from(diagram, :down, bounds, relation_to_high, relation_to_low).reversed()
  }
}

// The same, with the deepest nodes first.
fn between_from(
  diagram: Diagram,
  side: Direction,
  bounds: Bounds,
  relation_to_deep: fn(Size) -> Relation,
  relation_to_shallow: fn(Size) -> Relation,
) -> List<Size> {
  claim is_right_between(diagram, side, bounds, relation_to_deep, relation_to_shallow, result)

  deep_ends = diagram.ends(side.opposite())
  if deep_ends.size != 1 {
    return there_and_back(diagram, side, bounds, relation_to_deep, relation_to_shallow)
  }

  catch_all = deep_ends.keys()[0]
  between_with_catch_all(diagram, side, catch_all, bounds, relation_to_deep, relation_to_shallow)
}

// Sweeps from one end to the deep query, and then back to the shallow one, through the nodes
// that passed. It returns the nodes that passed both times, in the order of the way back.
fn there_and_back(
  diagram: Diagram,
  side: Direction,
  bounds: Bounds,
  relation_to_deep: fn(Size) -> Relation,
  relation_to_shallow: fn(Size) -> Relation,
) -> List<Size> {
  claim is_right_between(diagram, side, bounds, relation_to_deep, relation_to_shallow, result)
  claim before went_in_a_circle() { not is_lawful(diagram, relation_to_deep) }

  there = sweep_from_end(diagram, side, relation_to_deep)
  passed = Set.of(there.passed)
  starts = there.closest(diagram, side)
  spec back_starts = starts
  prove every keys: List<Point> {
    every deep: Point {
      if diagram.draws(keys) and is_truthful(relation_to_deep, keys, deep) {
        can_sweep(diagram, side.opposite(), starts, passed)
      }
    }
  } by {
    can_sweep_back(diagram, keys, deep, side, passed, starts)
  }

  back = sweep(diagram, side.opposite(), starts, passed, relation_to_shallow)
  spec way_back = back
  nodes = if bounds is :inclusive {
    there.equal_nodes() + back.passed + back.equal_nodes()
  } else {
    back.passed
  }

  prove every keys: List<Point> {
    every deep: Point {
      every shallow: Point {
        if is_interval(diagram, keys, side, deep, shallow)
            and is_truthful(relation_to_deep, keys, deep)
            and is_truthful(relation_to_shallow, keys, shallow) {
          fill_interval(keys, side, deep, shallow, bounds, nodes)
        }
      }
    }
  } by {
    way_back_is_exact(diagram, keys, side, deep, shallow, there, passed, back_starts, way_back)
    trip_is_exact(diagram, keys, side, deep, shallow, there, passed, way_back, bounds, nodes)
  }

  nodes
}

// Asks about the catch-all first, and never again.
fn between_with_catch_all(
  diagram: Diagram,
  side: Direction,
  catch_all: Size,
  bounds: Bounds,
  relation_to_deep: fn(Size) -> Relation,
  relation_to_shallow: fn(Size) -> Relation,
) -> List<Size> {
  claim if is_sole_end(diagram, side.opposite(), catch_all) {
    is_right_between(diagram, side, bounds, relation_to_deep, relation_to_shallow, result)
  }

  other_side = side.opposite()
  proof all_are_past_a_sole_end(diagram, other_side, catch_all)
  relation = relation_to_deep(catch_all)

  // The deep query is beyond the catch-all, and so beyond every node.
  if relation == relation_on(side) {
    return all_on_side(diagram, other_side, bounds, relation_to_shallow)
  }

  if relation is :equal {
    nodes = all_on_side(diagram, other_side, bounds, node => {
      if node == catch_all { relation_on(other_side) } else { relation_to_shallow(node) }
    })

    return if bounds is :inclusive { nodes } else { nodes.filter(node => node != catch_all) }
  }

  there_and_back(
    diagram,
    side,
    bounds,
    node => if node == catch_all { relation } else { relation_to_deep(node) },
    relation_to_shallow,
  )
}

// The nodes on one side of the query, farthest first. Unlike `closest`, it doesn't look for a
// contradiction.
fn all_on_side(
  diagram: Diagram,
  side: Direction,
  bounds: Bounds,
  relation_of: fn(Size) -> Relation,
) -> List<Size> {
  claim every keys: List<Point> {
    every query: Point {
      if diagram.draws(keys) and all_differ(keys) and is_truthful(relation_of, keys, query) {
        are_all_within(keys, query, side, bounds, result)
      }
    }
  }

  claim before went_in_a_circle() { not is_lawful(diagram, relation_of) }

  start = diagram.start_for(side)
  first = sweep_from_end(diagram, start, relation_of)
  nodes = if start == side {
    first.passed
  } else {
    all_opposite(diagram, start, first, relation_of)
  }

  proof equal_node_comes_last(diagram, start, first, side, nodes)
  if bounds is :inclusive { nodes + first.equal_nodes() } else { nodes }
}

// After a sweep from one side, this finds all the nodes on the other side, farthest first.
fn all_opposite(
  diagram: Diagram,
  side: Direction,
  first: Sweep,
  relation_of: fn(Size) -> Relation,
) -> List<Size> {
  claim every keys: List<Point> {
    every query: Point {
      if is_truthful(relation_of, keys, query)
          and first.agrees_with(relation_of, side)
          and diagram.draws(keys)
          and first.is_exact(diagram, keys, query, side, none) {
        are_all_within(keys, query, side.opposite(), :exclusive, result)
      }
    }
  }

  other_side = side.opposite()
  if first.ending is :equal(node) {
    region = diagram.beyond([node], other_side)
    prove every keys: List<Point> {
      if diagram.draws(keys) { includes_all_past(keys, other_side, region.keys()) }
    }

    return farthest_first(diagram, other_side, region)
  }

  sweep_opposite(diagram, side, first, first.closest(diagram, side), relation_of).passed
}

// The claims are written in terms of these definitions, which are never compiled.

// Whether these are all of the keys between two queries, once each and lowest first, and no others.
pub spec fn are_between(
  keys: [Point],
  low: Point,
  high: Point,
  bounds: Bounds,
  nodes: [Size],
) -> Bool {
  has_no_repeats(nodes) and is_in_order(keys, :up, nodes) and every node: Size {
    nodes.has(node)
      == (is_within(keys, low, :up, bounds, node) and is_within(keys, high, :down, bounds, node))
  }
}

spec fn is_interval(
  diagram: Diagram,
  keys: [Point],
  side: Direction,
  deep: Point,
  shallow: Point,
) -> Bool {
  diagram.draws(keys)
    and all_differ(keys)
    and if side is :up { is_below(deep, shallow) } else { is_below(shallow, deep) }
}

spec fn fill_interval(
  keys: [Point],
  side: Direction,
  deep: Point,
  shallow: Point,
  bounds: Bounds,
  nodes: [Size],
) -> Bool {
  has_no_repeats(nodes) and is_in_order(keys, side, nodes) and every node: Size {
    nodes.has(node)
      == (is_within(keys, deep, side, bounds, node)
        and is_within(keys, shallow, side.opposite(), bounds, node))
  }
}

// If the answers are true, these are all the nodes between the queries, with the deepest first.
spec fn is_right_between(
  diagram: Diagram,
  side: Direction,
  bounds: Bounds,
  relation_to_deep: fn(Size) -> Relation,
  relation_to_shallow: fn(Size) -> Relation,
  nodes: [Size],
) -> Bool {
  every keys: List<Point> {
    every deep: Point {
      every shallow: Point {
        if is_interval(diagram, keys, side, deep, shallow)
            and is_truthful(relation_to_deep, keys, deep)
            and is_truthful(relation_to_shallow, keys, shallow) {
          fill_interval(keys, side, deep, shallow, bounds, nodes)
        }
      }
    }
  }
}

spec fn is_sole_end(diagram: Diagram, side: Direction, end: Size) -> Bool {
  every node: Size { diagram.ends(side).has(node) == (node == end) }
}

// Whether these are all of the keys on one side of the query, once each and farthest first.
spec fn are_all_within(
  keys: [Point],
  query: Point,
  side: Direction,
  bounds: Bounds,
  nodes: [Size],
) -> Bool {
  has_no_repeats(nodes) and is_in_order(keys, side.opposite(), nodes) and every node: Size {
    nodes.has(node) == is_within(keys, query, side, bounds, node)
  }
}
