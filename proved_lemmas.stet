// The map's claims are in terms of Points. These lemmas carry them over to its keys.

part of proved

// The point of a stored key, or of one that a call is given.
spec fn point(map: IntMap, given: [Int], key: Int) -> Point {
  opaque

  point_of(map.compare, map.items.map(item => item.key) + given, key)
}

spec fn points(map: IntMap, given: [Int]) -> [Point] {
  opaque

  claim result.size == map.items.size
  claim every i in 0..result.size { identical(result[i], point(map, given, map.items[i].key)) }

  map.items.map(item => point(map, given, item.key))
}

spec fn queries(map: IntMap, given: [Int]) -> [Point] {
  opaque

  claim result.size == given.size
  claim every i in 0..result.size { identical(result[i], point(map, given, given[i])) }

  given.map(key => point(map, given, key))
}

// The stored keys are related to each other just as the points are.
spec fn are_points_of(map: IntMap, stored: [Point]) -> Bool {
  stored.size == map.items.size and every i in 0..stored.size {
    every j in 0..stored.size {
      map.compare(map.items[i].key, map.items[j].key) == true_relation(stored[i], stored[j])
    }
  }
}

// The stored keys are related to `key` just as the points are to `query`.
spec fn is_point_of(map: IntMap, stored: [Point], key: Int, query: Point) -> Bool {
  stored.size == map.items.size and every i in 0..stored.size {
    map.compare(map.items[i].key, key) == true_relation(stored[i], query)
      and map.compare(key, map.items[i].key) == true_relation(query, stored[i])
  }
}

proof fn valid_by_points(map: IntMap, stored: [Point]) {
  require is_partial_order(map.compare), are_points_of(map, stored)
  claim is_valid(map) == (map.diagram.draws(stored) and search.all_differ(stored))

  prove every lower: Size {
    every upper: Size {
      if lower < stored.size and upper < stored.size {
        is_direct(stored, lower, upper)
          == is_just_below(map, map.items[lower].key, map.items[upper].key)
      }
    }
  }

  prove if is_valid(map) { map.diagram.draws(stored) }
}

// A valid map's keys, and any that a call is given, are related just as their points are. So it
// meets the conditions of that call's claims in pomap.stet.
proof fn has_points(map: IntMap, given: [Int]) {
  spec stored = points(map, given)

  claim if is_valid(map) {
    is_partial_order(map.compare)
      and are_points_of(map, stored)
      and map.diagram.draws(stored)
      and search.all_differ(stored)
      and every i in 0..given.size {
        is_point_of(map, stored, given[i], point(map, given, given[i]))
          and every j in 0..given.size {
            map.compare(given[i], given[j])
              == true_relation(point(map, given, given[i]), point(map, given, given[j]))
          }
      }
  } by {
    spec keys = map.items.map(item => item.key) + given
    prove every i in 0..keys.size {
      every j in 0..keys.size {
        map.compare(keys[i], keys[j])
          == true_relation(point(map, given, keys[i]), point(map, given, keys[j]))
      }
    } by {
      points_stand_for_keys(map.compare, keys, i, j)
    }

    valid_by_points(map, stored)
  }
}

proof fn empty_is_valid(map: IntMap) {
  require map.items.is_empty(), map.diagram.draws([])
  claim if is_partial_order(map.compare) { is_valid(map) }
}

proof fn same_keys_are_valid(before: IntMap, after: IntMap, key: Int) {
  spec stored = points(before, [key])

  claim if is_valid(before)
      and identical(after.compare, before.compare)
      and after.diagram.draws(stored)
      and after.items.size == before.items.size
      and (every i, item in after.items { item.key == before.items[i].key }) {
    is_valid(after)
  } by {
    has_points(before, [key])
    valid_by_points(after, stored)
  }
}

proof fn adding_is_valid(before: IntMap, after: IntMap, key: Int) {
  spec query = point(before, [key], key)
  spec stored = points(before, [key]) + [query]

  claim if is_valid(before)
      and identical(after.compare, before.compare)
      and search.is_match(points(before, [key]), query, none)
      and after.diagram.draws(stored)
      and after.items.size == before.items.size + 1
      and identical(after.items[..before.items.size], before.items)
      and after.items[before.items.size].key == key {
    is_valid(after)
  } by {
    has_points(before, [key])
    valid_by_points(after, stored)
  }
}

proof fn removing_is_valid(before: IntMap, after: IntMap, key: Int) {
  claim every node: Size {
    if is_valid(before)
        and identical(after.compare, before.compare)
        and node < before.items.size
        and identical(after.items, swap_removed(before.items, node))
        and after.diagram.draws(swap_removed(points(before, [key]), node)) {
      is_valid(after)
    }
  } by {
    spec stored = swap_removed(points(before, [key]), node)
    has_points(before, [key])
    prove search.all_differ(stored)
    valid_by_points(after, stored)
  }
}

proof fn moving_is_valid(before: IntMap, after: IntMap, keys: Move) {
  spec given = [keys.old_key, keys.new_key]
  spec stored = points(before, given)
  spec query = point(before, given, keys.new_key)

  claim every node: Size {
    if is_valid(before)
        and identical(after.compare, before.compare)
        and (search.is_equal(stored, query, node) or search.is_match(stored, query, none))
        and after.has_new_key(before, node, keys.new_key)
        and after.diagram.draws(stored.with_item_at(node, query)) {
      is_valid(after)
    }
  } by {
    has_points(before, [keys.old_key, keys.new_key])
    valid_by_points(after, stored.with_item_at(node, query))
  }
}

proof fn nodes_are_listed(
  map: IntMap,
  entries: [IntEntry],
  nodes: [Size],
  is_wanted: fn(Int) -> Bool,
) {
  require is_valid(map), map.are_entries_at(entries, nodes), has_no_repeats(nodes)
  require every node: Size {
    nodes.has(node) == (node < map.items.size and is_wanted(map.items[node].key))
  }

  claim lists(map, entries, is_wanted)
}

// A given key is stored exactly when a search would match its point.
proof fn stored_is_matched(map: IntMap, given: [Int], key: Int) {
  require given.has(key)

  spec stored = points(map, given)
  spec query = point(map, given, key)

  claim if is_valid(map) {
    stores(map, key) == not search.is_match(stored, query, none) and every node: Size {
      search.is_equal(stored, query, node)
        == (node < map.items.size and is_same(map, map.items[node].key, key))
    }
  }

  has_points(map, given)
}

proof fn closest_are_listed(
  map: IntMap,
  entries: [IntEntry],
  key: Int,
  side: Direction,
  bounds: Bounds,
) {
  require is_valid(map), map.are_closest(entries, key, side, bounds)
  claim lists_closest(map, entries, key, side, bounds)

  spec stored = points(map, [key])
  spec query = point(map, [key], key)
  has_points(map, [key])
  stored_is_matched(map, [key], key)
  prove every node: Size {
    search.is_closest(stored, query, side, node)
      == (node < stored.size and is_closest(map, map.items[node].key, key, side, :exclusive))
  }

  prove every nodes: List<Size> {
    if map.are_entries_at(entries, nodes) and search.is_answer(stored, query, side, bounds, nodes) {
      lists_closest(map, entries, key, side, bounds)
    }
  } by {
    nodes_are_listed(map, entries, nodes, other => is_closest(map, other, key, side, bounds))
  }
}

proof fn neighbors_are_listed(map: IntMap, entries: List<IntEntry>?, key: Int, side: Direction) {
  require is_valid(map), map.are_linked_to(entries, key, side)
  claim lists_neighbors(map, entries, key, side)

  has_points(map, [key])
  if entries is some(found) { closest_are_listed(map, found, key, side, :exclusive) }
}

proof fn between_are_listed(map: IntMap, entries: [IntEntry], low: Int, high: Int, bounds: Bounds) {
  require is_valid(map), map.are_between(entries, low, high, bounds)
  claim lists_between(map, entries, low, high, bounds)

  spec stored = points(map, [low, high])
  spec low_point = point(map, [low, high], low)
  spec high_point = point(map, [low, high], high)
  has_points(map, [low, high])
  prove every nodes: List<Size> {
    if map.are_entries_at(entries, nodes)
        and search.are_between(stored, low_point, high_point, bounds, nodes) {
      lists_between(map, entries, low, high, bounds)
    }
  } by {
    nodes_are_listed(map, entries, nodes, other => is_between(map, other, low, high, bounds))
  }
}

proof fn ends_are_listed(map: IntMap, entries: [IntEntry], side: Direction) {
  require is_valid(map), map.are_ends(entries, side)
  claim lists(map, entries, other => is_end(map, other, side))

  spec stored = points(map, [])
  has_points(map, [])
  prove every nodes: List<Size> {
    if map.are_entries_at(entries, nodes) and search.are_ends(stored, side, nodes) {
      lists(map, entries, other => is_end(map, other, side))
    }
  } by {
    nodes_are_listed(map, entries, nodes, other => is_end(map, other, side))
  }
}

// The selection is the one that's wanted.
spec fn describes(selection: Selection<Int>, wanted: Wanted) -> Bool {
  selection.rule == Rule { side: wanted.side, quantifier: wanted.quantifier, bounds: wanted.bounds }
    and selection.keys.size == wanted.keys.size
    and every i in 0..wanted.keys.size { selection.keys[i] == wanted.keys[i] }
}

proof fn selection_has_points(map: IntMap, selection: Selection<Int>, wanted: Wanted) {
  require describes(selection, wanted)

  spec stored = points(map, wanted.keys)
  spec given = queries(map, wanted.keys)

  claim if is_valid(map) {
    are_points_of(map, stored)
      and map.is_lawful_for(stored, selection, given)
      and every node: Size {
        search.is_selected(stored, given, selection.rule, node)
          == (node < map.items.size and is_selected(map.compare, map.items[node].key, wanted))
      }
  } by {
    has_points(map, wanted.keys)
    prove every node: Size {
      every i in 0..given.size {
        search.is_within(stored, given[i], wanted.side, wanted.bounds, node)
          == (node < map.items.size
            and wanted.accepts(map.compare(map.items[node].key, wanted.keys[i])))
      }
    }
  }
}

proof fn selected_are_listed(
  map: IntMap,
  entries: [IntEntry],
  selection: Selection<Int>,
  wanted: Wanted,
) {
  require is_valid(map), describes(selection, wanted), map.are_selected(entries, selection)
  claim lists_selected(map, entries, wanted)

  spec stored = points(map, wanted.keys)
  selection_has_points(map, selection, wanted)
  prove every nodes: List<Size> {
    if map.are_entries_at(entries, nodes)
        and search.are_selected(stored, queries(map, wanted.keys), selection.rule, nodes) {
      lists_selected(map, entries, wanted)
    }
  } by {
    nodes_are_listed(map, entries, nodes, other => is_selected(map.compare, other, wanted))
  }
}

proof fn closest_selected_are_listed(
  map: IntMap,
  entries: [IntEntry],
  selection: Selection<Int>,
  wanted: Wanted,
) {
  require is_valid(map), describes(selection, wanted), map.are_closest_selected(entries, selection)
  claim lists(map, entries, other => is_closest_selected(map, other, wanted))

  spec stored = points(map, wanted.keys)
  spec given = queries(map, wanted.keys)
  selection_has_points(map, selection, wanted)

  prove every nodes: List<Size> {
    if map.are_entries_at(entries, nodes)
        and search.are_closest_selected(stored, given, selection.rule, nodes) {
      lists(map, entries, other => is_closest_selected(map, other, wanted))
    }
  } by {
    nodes_are_listed(map, entries, nodes, other => is_closest_selected(map, other, wanted))
  }
}

// At most one stored key is equal to any key.
proof fn one_value(map: IntMap, key: Int) {
  claim if is_valid(map) {
    every i in 0..map.items.size {
      every j in 0..map.items.size {
        if is_same(map, map.items[i].key, key) and is_same(map, map.items[j].key, key) { i == j }
      }
    }
  }

  has_points(map, [key])
}

// The items are as a put, a removal or an edit of this key should leave them.
spec fn has_changed_items(
  before: IntMap,
  after: IntMap,
  key: Int,
  if_stored: Int?,
  if_missing: Int?,
) -> Bool {
  if not stores(before, key) {
    return match if_missing {
      some(value) => identical(after.items, before.items + [Item { key, value }])
      none => identical(after.items, before.items)
    }
  }

  any node: Size { has_changed_item(before, after, key, if_stored, node) }
}

spec fn has_changed_item(
  before: IntMap,
  after: IntMap,
  key: Int,
  new_value: Int?,
  node: Size,
) -> Bool {
  node < before.items.size and is_same(before, before.items[node].key, key) and match new_value {
    some(value) => identical(after.items, before.items.with_item_at(node, Item {
      key: before.items[node].key,
      value,
    }))
    none => identical(after.items, swap_removed(before.items, node))
  }
}

proof fn changes_one_value(
  before: IntMap,
  after: IntMap,
  key: Int,
  if_stored: Int?,
  if_missing: Int?,
) {
  require identical(after.compare, before.compare)
  require if is_valid(before) { has_changed_items(before, after, key, if_stored, if_missing) }
  claim if is_valid(before) { has_changed(before, after, key, if_stored, if_missing) }
}

proof fn moves_one_value(before: IntMap, after: IntMap, keys: Move) {
  require identical(after.compare, before.compare)
  require if is_valid(before) {
    if outcome_of(before, keys) is :moved {
      any node: Size { has_moved_item(before, after, keys, node) }
    } else {
      identical(after, before)
    }
  }

  claim if is_valid(before) { has_moved(before, after, keys) }
}

// The items that are left are those that weren't selected.
spec fn has_unselected(before: IntMap, after: IntMap, wanted: Wanted) -> Bool {
  (every item in after.items {
    before.items.has(item) and not is_selected(before.compare, item.key, wanted)
  })
    and every item in before.items {
      is_selected(before.compare, item.key, wanted) or after.items.has(item)
    }
}

proof fn rest_are_unselected(before: IntMap, after: IntMap, wanted: Wanted, kept: [Size]) {
  require are_picked(before.items, kept, after.items)
  require every node: Size {
    kept.has(node)
      == (node < before.items.size
        and not is_selected(before.compare, before.items[node].key, wanted))
  }

  claim has_unselected(before, after, wanted)
}

// It holds for a key that's only equal to a stored one too, since equal keys are selected alike.
proof fn loses_selected_values(before: IntMap, after: IntMap, wanted: Wanted) {
  require is_partial_order(before.compare),
    identical(after.compare, before.compare),
    has_unselected(before, after, wanted)
  claim has_lost(before, after, wanted)
}

proof fn rest_are_valid(before: IntMap, after: IntMap, given: [Int], kept: [Size]) {
  require is_valid(before),
    identical(after.compare, before.compare),
    has_no_repeats(kept),
    are_picked(before.items, kept, after.items)
  require every rest: List<Point> {
    if are_picked(points(before, given), kept, rest) { after.diagram.draws(rest) }
  }

  claim is_valid(after)

  spec stored = after.items.map(item => point(before, given, item.key))
  has_points(before, given)
  valid_by_points(after, stored)
}

proof fn removal_is_exact(
  before: IntMap,
  after: IntMap,
  selection: Selection<Int>,
  wanted: Wanted,
  removed: [IntItem],
) {
  require is_valid(before), identical(after.compare, before.compare), describes(selection, wanted)
  require after.has_removed(before, selection, removed)

  spec entries = as_entries(removed)

  claim is_valid(after)
    and has_lost(before, after, wanted)
    and lists_selected(before, entries, wanted)

  spec stored = points(before, wanted.keys)
  selection_has_points(before, selection, wanted)
  has_points(before, wanted.keys)
  prove every nodes: List<Size> {
    every kept: List<Size> {
      if search.are_selected(stored, queries(before, wanted.keys), selection.rule, nodes)
          and after.has_removed_nodes(before, stored, nodes, kept, removed) {
        is_valid(after)
          and has_lost(before, after, wanted)
          and lists_selected(before, entries, wanted)
      }
    }
  } by {
    rest_are_valid(before, after, wanted.keys, kept)
    rest_are_unselected(before, after, wanted, kept)
    loses_selected_values(before, after, wanted)
    nodes_are_listed(before, entries, nodes, other => is_selected(before.compare, other, wanted))
  }
}

spec fn has_taken_step(before: IntMap, after: IntMap, step: Step) -> Bool {
  match step {
    :put(item) => has_changed(before, after, item.key, item.value, if_missing: item.value)
    :remove(key) => has_changed(before, after, key, none, if_missing: none)
    :edit_in_place(item) => has_changed(before, after, item.key, item.value, if_missing: none)
    :move(keys) => has_moved(before, after, keys)
    :remove_selected(wanted) => has_lost(before, after, wanted)
  }
}

proof fn values_follow_steps(table: Table, steps: [Step], before: IntMap, after: IntMap) {
  require not steps.is_empty(), is_ordered_by(before, table)

  spec earlier = steps[..steps.size - 1]

  claim if has_taken_step(before, after, steps[steps.size - 1])
      and (every key: Int { holds(before, key, value_after(table, earlier, key)) }) {
    every key: Int { holds(after, key, value_after(table, steps, key)) }
  }
}
