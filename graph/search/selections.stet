// Follows the links from a query's closest nodes to the rest on that side. Nothing here makes a
// comparison.

part of search

// Whether a node has to be on that side of every query, or of any one.
pub type Quantifier = every_one | any_one

// Which nodes a selection wants, given its queries.
pub data Rule { side: Direction, quantifier: Quantifier, bounds: Bounds }

// The starts, and all that's on one side of any of them.
pub fn at_or_beyond(diagram: Diagram, starts: [Size], side: Direction) -> Set<Size> {
  claim every keys: List<Point> {
    every node: Size {
      if diagram.draws(keys) { result.has(node) == is_at_or_past(keys, starts, side, node) }
    }
  }

  var nodes = diagram.beyond(starts, side)
  nodes.extend(starts)
  nodes
}

// Puts each node after any that are on that side of it. The region has to have all of those.
fn farthest_first(diagram: Diagram, side: Direction, region: Set<Size>) -> List<Size> {
  claim lists_region(diagram, side, region, side.opposite(), result)
  claim before went_in_a_circle() {
    not any keys: List<Point> {
      diagram.draws(keys) and includes_all_past(keys, side, region.keys())
    }
  }

  // From the other side, a sweep would count a catch-all node's links to the rest of the diagram.
  ends = region.keys().filter(node => diagram.neighbors(node, side).is_empty())
  spec starts = ends
  proof can_sweep_region(diagram, side, region, starts)
  found = sweep(diagram, side, ends, region, _ => relation_on(side))
  proof whole_region_passes(diagram, side, region, starts, found)
  found.passed
}

// The same nodes, with each before any that are on that side of it.
pub fn nearest_first(diagram: Diagram, side: Direction, region: Set<Size>) -> List<Size> {
  claim lists_region(diagram, side, region, side, result)

  farthest_first(diagram, side, region).reversed()
}

// Those of the nodes that aren't on that side of another.
pub fn nearest(diagram: Diagram, side: Direction, nodes: [Size]) -> List<Size> {
  claim every keys: List<Point> {
    if diagram.draws(keys) and has_no_repeats(nodes) {
      has_no_repeats(result) and every node: Size {
        result.has(node) == (nodes.has(node) and not is_past_any(keys, nodes, side, node))
      }
    }
  }

  farther = diagram.beyond(nodes, side)
  nodes.filter(node => not farther.has(node))
}

// The claims are written in terms of these definitions, which are never compiled.

// If the region has all that's on one side of its nodes, then these are its nodes, once each and in
// an order that goes in `direction`.
pub spec fn lists_region(
  diagram: Diagram,
  side: Direction,
  region: Set<Size>,
  direction: Direction,
  nodes: [Size],
) -> Bool {
  every keys: List<Point> {
    if diagram.draws(keys) and includes_all_past(keys, side, region.keys()) {
      has_no_repeats(nodes)
        and is_in_order(keys, direction, nodes)
        and every node: Size { nodes.has(node) == region.has(node) }
    }
  }
}

pub spec fn is_selected(keys: [Point], queries: [Point], rule: Rule, node: Size) -> Bool {
  node < keys.size and match rule.quantifier {
    :every_one => every query in queries { is_within(keys, query, rule.side, rule.bounds, node) }
    :any_one => any query in queries { is_within(keys, query, rule.side, rule.bounds, node) }
  }
}

// Whether these are all of the selected keys, once each and nearest first, and no others.
pub spec fn are_selected(keys: [Point], queries: [Point], rule: Rule, nodes: [Size]) -> Bool {
  has_no_repeats(nodes)
    and is_in_order(keys, rule.side, nodes)
    and every node: Size { nodes.has(node) == is_selected(keys, queries, rule, node) }
}

pub spec fn is_closest_selected(keys: [Point], queries: [Point], rule: Rule, node: Size) -> Bool {
  is_selected(keys, queries, rule, node) and every other: Size {
    not (is_selected(keys, queries, rule, other) and is_past(keys, other, rule.side, node))
  }
}

// Whether these are all of the closest selected keys, once each, and no others.
pub spec fn are_closest_selected(
  keys: [Point],
  queries: [Point],
  rule: Rule,
  nodes: [Size],
) -> Bool {
  has_no_repeats(nodes) and every node: Size {
    nodes.has(node) == is_closest_selected(keys, queries, rule, node)
  }
}
