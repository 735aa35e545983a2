// The lemmas behind the claims in between.stet.

part of search

proof fn equal_node_comes_last(
  diagram: Diagram,
  start: Direction,
  first: Sweep,
  side: Direction,
  nodes: [Size],
) {
  spec all = nodes + first.equal_nodes()

  claim every keys: List<Point> {
    every query: Point {
      if diagram.draws(keys)
          and all_differ(keys)
          and first.is_exact(diagram, keys, query, start, none)
          and are_all_within(keys, query, side, :exclusive, nodes) {
        are_all_within(keys, query, side, :inclusive, all)
      }
    }
  }
}

proof fn all_are_past_a_sole_end(diagram: Diagram, side: Direction, end: Size) {
  claim every keys: List<Point> {
    every node: Size {
      if diagram.draws(keys) and is_sole_end(diagram, side, end) and node < keys.size {
        node == end or is_past(keys, node, side, end)
      }
    }
  } by {
    end_is_past(diagram, keys, side, node)
  }
}

proof fn closest_are_cleared(
  diagram: Diagram,
  keys: [Point],
  query: Point,
  side: Direction,
  region: Set<Size>,
  node: Size,
) {
  require diagram.draws(keys),
    every each: Size { region.has(each) == is_on_side(keys, query, side, each) }
  claim is_closest(keys, query, side, node)
    == is_cleared(diagram, side.opposite(), region, [], node)

  prove every other: Size {
    if is_on_side(keys, query, side, other) and is_past(keys, other, side, node) {
      not is_cleared(diagram, side.opposite(), region, [], node)
    }
  } by {
    first_step(diagram, keys, node, side.opposite(), other)
  }
}

proof fn can_sweep_back(
  diagram: Diagram,
  keys: [Point],
  deep: Point,
  side: Direction,
  region: Set<Size>,
  starts: [Size],
) {
  require diagram.draws(keys), are_closest(keys, deep, side, starts)
  require every node: Size { region.has(node) == is_on_side(keys, deep, side, node) }
  claim can_sweep(diagram, side.opposite(), starts, region)
}

proof fn way_back_is_exact(
  diagram: Diagram,
  keys: [Point],
  side: Direction,
  deep: Point,
  shallow: Point,
  there: Sweep,
  region: Set<Size>,
  starts: [Size],
  back: Sweep,
) {
  spec other_side = side.opposite()

  require diagram.draws(keys),
    there.is_exact(diagram, keys, deep, side, none),
    are_closest(keys, deep, side, starts)
  require every node: Size { region.has(node) == there.passed.has(node) }
  require back.is_sound(keys, shallow, other_side)
  require if can_sweep(diagram, other_side, starts, region) {
    back.has_covered(diagram, other_side, starts, region)
      and follows_links(diagram, other_side, back.passed)
  }

  claim back.is_exact(diagram, keys, shallow, other_side, region)
  claim is_in_order(keys, side, back.passed)

  prove every node: Size {
    starts.has(node) == is_cleared(diagram, other_side, region, [], node)
  } by {
    closest_are_cleared(diagram, keys, deep, side, region, node)
  }

  sweep_is_exact(diagram, keys, shallow, other_side, starts, region, back)
  passed_is_in_order(diagram, keys, other_side, region, back.passed)
}

proof fn trip_is_exact(
  diagram: Diagram,
  keys: [Point],
  side: Direction,
  deep: Point,
  shallow: Point,
  there: Sweep,
  region: Set<Size>,
  back: Sweep,
  bounds: Bounds,
  nodes: [Size],
) {
  require is_interval(diagram, keys, side, deep, shallow),
    there.is_exact(diagram, keys, deep, side, none)
  require every node: Size { region.has(node) == there.passed.has(node) }
  require back.is_exact(diagram, keys, shallow, side.opposite(), region),
    is_in_order(keys, side, back.passed)
  require nodes
    == if bounds is :inclusive {
      there.equal_nodes() + back.passed + back.equal_nodes()
    } else {
      back.passed
    }

  claim fill_interval(keys, side, deep, shallow, bounds, nodes)
}
