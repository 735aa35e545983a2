// Finds the nodes between two queries.

part of search

// The nodes between two queries, of which the low one has to be below the high one. Each node comes
// before any that are above it.
pub fn between(
  diagram: Diagram,
  bounds: Bounds,
  relation_to_low: fn(Size) -> Relation,
  relation_to_high: fn(Size) -> Relation,
) -> List<Size> {
  claim every keys: List<Point> {
    every low: Point {
      every high: Point {
        if diagram.draws(keys)
            and all_differ(keys)
            and is_below(low, high)
            and is_truthful(relation_to_low, keys, low)
            and is_truthful(relation_to_high, keys, high) {
          are_between(keys, low, high, bounds, result)
        }
      }
    }
  }

  match diagram.narrow_end() {
    :up => between_from(diagram, :up, bounds, relation_to_low, relation_to_high)
    :down => between_from(diagram, :down, bounds, relation_to_high, relation_to_low).reversed()
  }
}

// The same, starting from one side, and listing the nodes that are farthest from it first. A sweep
// to a catch-all would pass the whole diagram, so if the far end is a single node, this asks about
// that one first. If the far query is at it or beyond it, only the near one needs a search.
fn between_from(
  diagram: Diagram,
  side: Direction,
  bounds: Bounds,
  relation_to_far: fn(Size) -> Relation,
  relation_to_near: fn(Size) -> Relation,
) -> List<Size> {
  claim every keys: List<Point> {
    every far: Point {
      every near: Point {
        if is_round_trip(diagram, keys, side, far, near)
            and is_truthful(relation_to_far, keys, far)
            and is_truthful(relation_to_near, keys, near) {
          are_on_the_way(keys, side, far, near, bounds, result)
        }
      }
    }
  }

  far_side = side.opposite()
  far_ends = diagram.ends(far_side)
  if far_ends.size != 1 {
    return there_and_back(diagram, side, bounds, relation_to_far, relation_to_near)
  }

  catch_all = far_ends.keys()[0]
  proof all_are_past_a_sole_end(diagram, far_side, catch_all)
  relation = relation_to_far(catch_all)
  if relation == relation_on(side) {
    return all_on_side(diagram, far_side, bounds, relation_to_near)
  }

  if relation is :equal {
    nodes = all_on_side(diagram, far_side, bounds, node => {
      if node == catch_all { relation_on(far_side) } else { relation_to_near(node) }
    })

    return if bounds is :inclusive { nodes } else { nodes.filter(node => node != catch_all) }
  }

  there_and_back(
    diagram,
    side,
    bounds,
    node => if node == catch_all { relation } else { relation_to_far(node) },
    relation_to_near,
  )
}

// Sweeps from one end to the far query, and then back to the near one, through the nodes that
// passed. It returns the nodes that passed both times, in the order of the way back.
fn there_and_back(
  diagram: Diagram,
  side: Direction,
  bounds: Bounds,
  relation_to_far: fn(Size) -> Relation,
  relation_to_near: fn(Size) -> Relation,
) -> List<Size> {
  claim every keys: List<Point> {
    every far: Point {
      every near: Point {
        if is_round_trip(diagram, keys, side, far, near)
            and is_truthful(relation_to_far, keys, far)
            and is_truthful(relation_to_near, keys, near) {
          are_on_the_way(keys, side, far, near, bounds, result)
        }
      }
    }
  }

  claim before went_in_a_circle() { not is_lawful(diagram, relation_to_far) }

  there = sweep_from_end(diagram, side, relation_to_far)
  passed = Set.of(there.passed)
  starts = there.closest(diagram, side)
  spec back_starts = starts
  prove every keys: List<Point> {
    every far: Point {
      if diagram.draws(keys) and is_truthful(relation_to_far, keys, far) {
        can_sweep(diagram, side.opposite(), starts, passed)
      }
    }
  } by {
    can_sweep_back(diagram, keys, far, side, passed, starts)
  }

  back = sweep(diagram, side.opposite(), starts, passed, relation_to_near)
  spec way_back = back
  nodes = if bounds is :inclusive {
    there.equal_nodes() + back.passed + back.equal_nodes()
  } else {
    back.passed
  }

  prove every keys: List<Point> {
    every far: Point {
      every near: Point {
        if is_round_trip(diagram, keys, side, far, near)
            and is_truthful(relation_to_far, keys, far)
            and is_truthful(relation_to_near, keys, near) {
          are_on_the_way(keys, side, far, near, bounds, nodes)
        }
      }
    }
  } by {
    way_back_is_exact(diagram, keys, side, far, near, there, passed, back_starts, way_back)
    trip_is_exact(diagram, keys, side, far, near, there, passed, way_back, bounds, nodes)
  }

  nodes
}

// The nodes on one side of the query, farthest first. Unlike `closest`, it doesn't look for a
// contradiction.
fn all_on_side(
  diagram: Diagram,
  side: Direction,
  bounds: Bounds,
  relation_of: fn(Size) -> Relation,
) -> List<Size> {
  claim every keys: List<Point> {
    every query: Point {
      if diagram.draws(keys) and all_differ(keys) and is_truthful(relation_of, keys, query) {
        are_all_within(keys, query, side, bounds, result)
      }
    }
  }

  claim before went_in_a_circle() { not is_lawful(diagram, relation_of) }

  start = diagram.start_for(side)
  first = sweep_from_end(diagram, start, relation_of)
  nodes = if start == side {
    first.passed
  } else {
    all_opposite(diagram, start, first, relation_of)
  }

  proof equal_node_comes_last(diagram, start, first, side, nodes)
  if bounds is :inclusive { nodes + first.equal_nodes() } else { nodes }
}

// After a sweep from one side, this finds all the nodes on the other side, farthest first.
fn all_opposite(
  diagram: Diagram,
  side: Direction,
  first: Sweep,
  relation_of: fn(Size) -> Relation,
) -> List<Size> {
  claim every keys: List<Point> {
    every query: Point {
      if is_truthful(relation_of, keys, query)
          and first.agrees_with(relation_of, side)
          and diagram.draws(keys)
          and first.is_exact(diagram, keys, query, side, none) {
        are_all_within(keys, query, side.opposite(), :exclusive, result)
      }
    }
  }

  far_side = side.opposite()
  if first.ending is :equal(node) {
    region = diagram.beyond([node], far_side)
    prove every keys: List<Point> {
      if diagram.draws(keys) { includes_all_past(keys, far_side, region.keys()) }
    }

    return farthest_first(diagram, far_side, region)
  }

  sweep_opposite(diagram, side, first, first.closest(diagram, side), relation_of).passed
}

// The claims are written in terms of these definitions, which are never compiled.

// Whether these are all of the keys between two queries, once each and lowest first, and no others.
pub spec fn are_between(
  keys: [Point],
  low: Point,
  high: Point,
  bounds: Bounds,
  nodes: [Size],
) -> Bool {
  has_no_repeats(nodes) and is_in_order(keys, :up, nodes) and every node: Size {
    nodes.has(node)
      == (is_within(keys, low, :up, bounds, node) and is_within(keys, high, :down, bounds, node))
  }
}

spec fn is_round_trip(
  diagram: Diagram,
  keys: [Point],
  side: Direction,
  far: Point,
  near: Point,
) -> Bool {
  diagram.draws(keys)
    and all_differ(keys)
    and if side is :up { is_below(far, near) } else { is_below(near, far) }
}

spec fn are_on_the_way(
  keys: [Point],
  side: Direction,
  far: Point,
  near: Point,
  bounds: Bounds,
  nodes: [Size],
) -> Bool {
  has_no_repeats(nodes) and is_in_order(keys, side, nodes) and every node: Size {
    nodes.has(node)
      == (is_within(keys, far, side, bounds, node)
        and is_within(keys, near, side.opposite(), bounds, node))
  }
}

// Whether these are all of the keys on one side of the query, once each and farthest first.
spec fn are_all_within(
  keys: [Point],
  query: Point,
  side: Direction,
  bounds: Bounds,
  nodes: [Size],
) -> Bool {
  has_no_repeats(nodes) and is_in_order(keys, side.opposite(), nodes) and every node: Size {
    nodes.has(node) == is_within(keys, query, side, bounds, node)
  }
}
