// The lemmas behind the selections' claims.

part of search

pub spec fn is_at_or_past(keys: [Point], starts: [Size], side: Direction, node: Size) -> Bool {
  starts.has(node) or is_past_any(keys, starts, side, node)
}

// The keys that one query selects are the starts, and those past them.
pub spec fn lead_to_all(keys: [Point], query: Point, rule: Rule, starts: [Size]) -> Bool {
  every node: Size {
    is_at_or_past(keys, starts, rule.side, node)
      == is_within(keys, query, rule.side, rule.bounds, node)
  }
}

proof fn some_closest_leads_to(
  keys: [Point],
  query: Point,
  side: Direction,
  starts: [Size],
  node: Size,
) {
  require are_closest(keys, query, side, starts), is_on_side(keys, query, side, node)
  decreases room_past(keys, node, side.opposite())
  claim is_at_or_past(keys, starts, side, node)

  prove every nearer: Size {
    if is_on_side(keys, query, side, nearer) and is_past(keys, nearer, side, node) {
      is_past_any(keys, starts, side, node)
    }
  } by {
    some_closest_leads_to(keys, query, side, starts, nearer)
  }
}

pub proof fn closest_lead_to_all(rule: Rule, starts: [Size]) {
  claim every keys: List<Point> {
    every query: Point {
      if all_differ(keys) and is_answer(keys, query, rule.side, rule.bounds, starts) {
        lead_to_all(keys, query, rule, starts)
      }
    }
  } by {
    if rule.bounds is :exclusive or is_match(keys, query, none) {
      prove every node: Size {
        if is_on_side(keys, query, rule.side, node) { is_at_or_past(keys, starts, rule.side, node) }
      } by {
        some_closest_leads_to(keys, query, rule.side, starts, node)
      }
    }
  }
}

pub proof fn starts_add_up(first: [Size], second: [Size], both: [Size], side: Direction) {
  require every node: Size { both.has(node) == (first.has(node) or second.has(node)) }
  claim every keys: List<Point> {
    every node: Size {
      is_at_or_past(keys, both, side, node)
        == (is_at_or_past(keys, first, side, node) or is_at_or_past(keys, second, side, node))
    }
  }
}

pub proof fn one_more_query(rule: Rule, query: Size) {
  claim every keys: List<Point> {
    every queries: List<Point> {
      every node: Size {
        if query < queries.size and rule.quantifier is :any_one {
          is_selected(keys, queries[..query + 1], rule, node)
            == (is_selected(keys, queries[..query], rule, node)
              or is_within(keys, queries[query], rule.side, rule.bounds, node))
        }
      }
    }
  }
}

pub proof fn answer_is_closest_selected(rule: Rule, nodes: [Size]) {
  claim every keys: List<Point> {
    every queries: List<Point> {
      if queries.size == 1
          and all_differ(keys)
          and is_answer(keys, queries[0], rule.side, rule.bounds, nodes) {
        are_closest_selected(keys, queries, rule, nodes)
      }
    }
  }
}

pub proof fn nearest_are_closest_selected(rule: Rule, selected: [Size], nodes: [Size]) {
  claim every keys: List<Point> {
    every queries: List<Point> {
      if has_no_repeats(nodes)
          and (every node: Size { selected.has(node) == is_selected(keys, queries, rule, node) })
          and (every node: Size {
            nodes.has(node)
              == (selected.has(node) and not is_past_any(keys, selected, rule.side, node))
          }) {
        are_closest_selected(keys, queries, rule, nodes)
      }
    }
  }
}

pub proof fn selection_includes_all_past(rule: Rule, nodes: [Size]) {
  claim every keys: List<Point> {
    every queries: List<Point> {
      if (every node: Size { nodes.has(node) == is_selected(keys, queries, rule, node) }) {
        includes_all_past(keys, rule.side, nodes)
      }
    }
  }
}

// The starts are those of the region's nodes that have no neighbor on one side.
spec fn are_ends_of(diagram: Diagram, side: Direction, region: Set<Size>, starts: [Size]) -> Bool {
  has_no_repeats(starts) and every node: Size {
    starts.has(node) == (region.has(node) and diagram.next_to(node, side).is_empty())
  }
}

proof fn can_sweep_region(diagram: Diagram, side: Direction, region: Set<Size>, starts: [Size]) {
  require are_ends_of(diagram, side, region, starts)
  claim every keys: List<Point> {
    if diagram.draws(keys) and includes_all_past(keys, side, region.keys()) {
      can_sweep(diagram, side, starts, region)
    }
  }
}

proof fn node_passes(
  diagram: Diagram,
  keys: [Point],
  side: Direction,
  region: Set<Size>,
  starts: [Size],
  found: Sweep,
  node: Size,
) {
  require diagram.draws(keys),
    includes_all_past(keys, side, region.keys()),
    are_ends_of(diagram, side, region, starts)
  require found.ending is :exhausted,
    found.incomparable.is_empty(),
    found.has_covered(diagram, side, starts, region)
  require region.has(node)
  decreases room_past(keys, node, side)
  claim found.passed.has(node)

  prove every behind: Size {
    if diagram.leads(node, side, behind) { found.passed.has(behind) }
  } by {
    node_passes(diagram, keys, side, region, starts, found, behind)
  }

  prove diagram.next_to(node, side).is_empty()
    or diagram.leads(node, side, diagram.next_to(node, side)[0])
}

// A sweep that stops for nothing passes the whole region, farthest first.
proof fn whole_region_passes(
  diagram: Diagram,
  side: Direction,
  region: Set<Size>,
  starts: [Size],
  found: Sweep,
) {
  require are_ends_of(diagram, side, region, starts),
    found.ending is :exhausted,
    found.incomparable.is_empty()
  require if can_sweep(diagram, side, starts, region) {
    found.has_covered(diagram, side, starts, region) and follows_links(diagram, side, found.passed)
  }

  claim every keys: List<Point> {
    if diagram.draws(keys) and includes_all_past(keys, side, region.keys()) {
      has_no_repeats(found.passed)
        and is_in_order(keys, side.opposite(), found.passed)
        and every node: Size { found.passed.has(node) == region.has(node) }
    }
  } by {
    can_sweep_region(diagram, side, region, starts)
    passed_is_in_order(diagram, keys, side, region, found.passed)
    prove every node: Size {
      if region.has(node) { found.passed.has(node) }
    } by {
      node_passes(diagram, keys, side, region, starts, found, node)
    }
  }
}
