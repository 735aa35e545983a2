// Finds all of the nodes on one side of some queries, which are numbered from 0. Only the search
// for each query's closest nodes makes comparisons, since the links lead from those to the rest.

part of search

// Whether a node has to be on that side of every query, or of any one.
pub type Quantifier = every_one | any_one

// Which nodes a selection wants, given its queries.
pub data Rule { side: Direction, quantifier: Quantifier, bounds: Bounds }

// The nodes that fit the rule, nearest first. `relation_of` takes a node and a query.
pub fn select(
  diagram: Diagram,
  rule: Rule,
  query_count: Size,
  relation_of: fn(Size, Size) -> Relation,
) -> List<Size> {
  nearest_first(diagram, rule.side, fitting(diagram, rule, query_count, relation_of))
}

// The nodes that fit the rule, and aren't beyond another that does.
pub fn select_closest(
  diagram: Diagram,
  rule: Rule,
  query_count: Size,
  relation_of: fn(Size, Size) -> Relation,
) -> List<Size> {
  // The search gives just these, so there's no need to walk the rest.
  if query_count == 1 { return closest_to(diagram, rule, 0, relation_of) }

  nodes = fitting(diagram, rule, query_count, relation_of).keys()
  farther = diagram.beyond_any(nodes, rule.side)
  nodes.filter(node => not farther.has(node))
}

// The nodes that fit the rule. Whatever the comparison answers, all that's beyond one of them is
// one of them too.
fn fitting(
  diagram: Diagram,
  rule: Rule,
  query_count: Size,
  relation_of: fn(Size, Size) -> Relation,
) -> Set<Size> {
  match rule.quantifier {
    :any_one => {
      var starts = Set<Size>()
      for query in 0..query_count { starts.extend(closest_to(diagram, rule, query, relation_of)) }
      at_or_beyond(diagram, starts.keys(), rule.side)
    }
    :every_one => {
      if query_count == 0 {
        return Set.of(List.filled_by(diagram.size(), node => Size(node)))
      }

      var common = at_or_beyond(diagram, closest_to(diagram, rule, 0, relation_of), rule.side)
      for query in 1..query_count {
        if common.is_empty() { break }
        starts = closest_to(diagram, rule, query, relation_of)
        common.retain_all(at_or_beyond(diagram, starts, rule.side))
      }

      common
    }
  }
}

fn closest_to(
  diagram: Diagram,
  rule: Rule,
  query: Size,
  relation_of: fn(Size, Size) -> Relation,
) -> List<Size> {
  closest(diagram, rule.side, rule.bounds, node => relation_of(node, query))
}

fn at_or_beyond(diagram: Diagram, starts: [Size], side: Direction) -> Set<Size> {
  var nodes = diagram.beyond_any(starts, side)
  nodes.extend(starts)
  nodes
}

// Puts each node before any that are on that side of it. The region has to have all of those.
fn nearest_first(diagram: Diagram, side: Direction, region: Set<Size>) -> List<Size> {
  // From the near side, a sweep would count a catch-all node's links to the rest of the diagram.
  ends = region.keys().filter(node => diagram.neighbors(node, side).is_empty())
  sweep(diagram, side, ends, region, _ => relation_on(side)).passed.reversed()
}
