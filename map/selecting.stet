// Finds the nodes that a selection describes.

part of pomap

fn Selection.of(take keys: List<read K>, side: Direction, quantifier: Quantifier) -> Selection<K> {
  Selection { keys, rule: Rule { side, quantifier, bounds: :exclusive } }
}

fn borrowed<K: Owned>(keys: [K]) -> List<read K> { List.filled_by(keys.size, at => keys[at]) }

fn PoMap.selected_nodes(self, selection: Selection<K>) -> List<Size> {
  claim every points: List<Point> {
    every queries: List<Point> {
      if @is_lawful_for(points, selection, queries) {
        search.are_selected(points, queries, selection.rule, result)
      }
    }
  }

  region = @selected_set(selection)
  proof search.selection_includes_all_past(selection.rule, region.keys())
  search.nearest_first(@diagram, selection.rule.side, region)
}

fn PoMap.closest_selected_nodes(self, selection: Selection<K>) -> List<Size> {
  claim every points: List<Point> {
    every queries: List<Point> {
      if @is_lawful_for(points, selection, queries) {
        search.are_closest_selected(points, queries, selection.rule, result)
      }
    }
  }

  rule = selection.rule

  // The search gives just these, so there's no need to walk the rest.
  if selection.keys is [key] {
    found = @closest_nodes(key, rule.side, rule.bounds)
    proof search.answer_is_closest_selected(rule, found)
    return found
  }

  selected = @selected_set(selection).keys()
  nodes = search.nearest(@diagram, rule.side, selected)
  proof search.nearest_are_closest_selected(rule, selected, nodes)
  nodes
}

// The selected nodes. Only the search for each given key's closest nodes makes comparisons, and
// whatever those answer, all that's beyond a selected node is selected too.
fn PoMap.selected_set(self, selection: Selection<K>) -> Set<Size> {
  claim @are_selected_by_first(result, selection, selection.keys.size)

  match selection.rule.quantifier {
    :any_one => @selected_by_any(selection)
    :every_one => @selected_by_every(selection)
  }
}

fn PoMap.selected_by_any(self, selection: Selection<K>) -> Set<Size> {
  claim if selection.rule.quantifier is :any_one {
    @are_selected_by_first(result, selection, selection.keys.size)
  }

  rule = selection.rule
  var starts = Set<Size>()
  for at, key in selection.keys {
    invariant if rule.quantifier is :any_one { @lead_to_selected(starts.keys(), selection, at) }

    spec earlier = starts.keys()
    found = @closest_nodes(key, rule.side, rule.bounds)
    starts.extend(found)
    proof search.closest_lead_to_all(rule, found)
    proof search.starts_add_up(earlier, found, starts.keys(), rule.side)
    proof search.one_more_query(rule, at)
  }

  search.at_or_beyond(@diagram, starts.keys(), rule.side)
}

fn PoMap.selected_by_every(self, selection: Selection<K>) -> Set<Size> {
  claim if selection.rule.quantifier is :every_one {
    @are_selected_by_first(result, selection, selection.keys.size)
  }

  if selection.keys.is_empty() { return Set.of(List.filled_by(@size(), node => Size(node))) }
  rule = selection.rule
  var common = Set<Size>()
  for at, key in selection.keys {
    invariant if rule.quantifier is :every_one and at > 0 {
      @are_selected_by_first(common, selection, at)
    }

    found = @closest_nodes(key, rule.side, rule.bounds)
    proof search.closest_lead_to_all(rule, found)
    reached = search.at_or_beyond(@diagram, found, rule.side)
    if at == 0 { common = reached } else { common.retain_all(reached) }
    if common.is_empty() { break }
  }

  common
}

// The claims are written in terms of these definitions, which are never compiled.

// These are the nodes that the first `count` of the given keys select.
spec fn PoMap.are_selected_by_first(
  self,
  nodes: Set<Size>,
  selection: Selection<K>,
  count: Size,
) -> Bool {
  every points: List<Point> {
    every queries: List<Point> {
      if @is_lawful_for(points, selection, queries) and count <= queries.size {
        every node: Size {
          nodes.has(node) == search.is_selected(points, queries[..count], selection.rule, node)
        }
      }
    }
  }
}

// Those nodes are the starts, and all that's past them.
spec fn PoMap.lead_to_selected(self, starts: [Size], selection: Selection<K>, count: Size) -> Bool {
  every points: List<Point> {
    every queries: List<Point> {
      if @is_lawful_for(points, selection, queries) and count <= queries.size {
        every node: Size {
          search.is_at_or_past(points, starts, selection.rule.side, node)
            == search.is_selected(points, queries[..count], selection.rule, node)
        }
      }
    }
  }
}
