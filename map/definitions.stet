// The map's claims are written in terms of these definitions, which are never compiled.

part of pomap

// The stored keys are linked as the points are, and the comparison relates them to `key` as the
// points relate to `query`.
spec fn PoMap.is_lawful(self, points: [Point], key: K, query: Point) -> Bool {
  @items.size == points.size and @diagram.draws(points) and every node: Size {
    if node < points.size {
      @compare(@items[node].key, key) == true_relation(points[node], query)
    }
  }
}

// One entry has this key in place of its own, and the entries are otherwise as they were.
internal spec fn PoMap.has_new_key(self, before: PoMap<K, V>, node: Size, key: K) -> Bool {
  node < before.items.size and identical(@items, before.items.with_item_at(node, Item {
    key,
    value: before.items[node].value,
  }))
}

internal spec fn PoMap.are_entries_at(self, entries: [Entry<K, V>], nodes: [Size]) -> Bool {
  entries.size == nodes.size and every i, node in nodes {
    node < @items.size
      and identical(entries[i].key, @items[node].key)
      and identical(entries[i].value, @items[node].value)
  }
}

// The entries are those of every closest key, once each, and no others.
internal spec fn PoMap.are_closest(
  self,
  entries: [Entry<K, V>],
  key: K,
  side: Direction,
  bounds: Bounds,
) -> Bool {
  every points: List<Point> {
    every query: Point {
      if @is_lawful(points, key, query) {
        any nodes: List<Size> {
          @are_entries_at(entries, nodes) and is_answer(points, query, side, bounds, nodes)
        }
      }
    }
  }
}

// The entries are those of the closest keys if `key` is stored, and otherwise they're none.
internal spec fn PoMap.are_linked_to(
  self,
  entries: List<Entry<K, V>>?,
  key: K,
  side: Direction,
) -> Bool {
  if entries is some(found) and not @are_closest(found, key, side, :exclusive) { return false }
  every points: List<Point> {
    every query: Point {
      if @is_lawful(points, key, query) { (entries is none) == is_match(points, query, none) }
    }
  }
}

// The entries are those of every key that has no other on that side, once each, and no others.
internal spec fn PoMap.are_ends(self, entries: [Entry<K, V>], side: Direction) -> Bool {
  every points: List<Point> {
    if @diagram.draws(points) {
      any nodes: List<Size> {
        @are_entries_at(entries, nodes) and search.are_ends(points, side, nodes)
      }
    }
  }
}

internal spec fn PoMap.is_lawful_between(
  self,
  points: [Point],
  low: K,
  low_point: Point,
  high: K,
  high_point: Point,
) -> Bool {
  @is_lawful(points, low, low_point)
    and @is_lawful(points, high, high_point)
    and search.all_differ(points)
    and @compare(low, high) == true_relation(low_point, high_point)
}

// The entries are those of every key between the two, once each and lowest first, and no others.
internal spec fn PoMap.are_between(
  self,
  entries: [Entry<K, V>],
  low: K,
  high: K,
  bounds: Bounds,
) -> Bool {
  every points: List<Point> {
    every low_point: Point {
      every high_point: Point {
        if @is_lawful_between(points, low, low_point, high, high_point) {
          any nodes: List<Size> {
            @are_entries_at(entries, nodes)
              and search.are_between(points, low_point, high_point, bounds, nodes)
          }
        }
      }
    }
  }
}

// The same as `is_lawful`, for each of a selection's given keys.
internal spec fn PoMap.is_lawful_for(
  self,
  points: [Point],
  selection: Selection<K>,
  queries: [Point],
) -> Bool {
  @items.size == points.size
    and @diagram.draws(points)
    and search.all_differ(points)
    and selection.keys.size == queries.size
    and every i in 0..queries.size { @is_lawful(points, selection.keys[i], queries[i]) }
}

// The entries are those of every selected key, once each and nearest first, and no others.
internal spec fn PoMap.are_selected(self, entries: [Entry<K, V>], selection: Selection<K>) -> Bool {
  every points: List<Point> {
    every queries: List<Point> {
      if @is_lawful_for(points, selection, queries) {
        any nodes: List<Size> {
          @are_entries_at(entries, nodes)
            and search.are_selected(points, queries, selection.rule, nodes)
        }
      }
    }
  }
}

// The entries are those of every closest selected key, once each, and no others.
internal spec fn PoMap.are_closest_selected(
  self,
  entries: [Entry<K, V>],
  selection: Selection<K>,
) -> Bool {
  every points: List<Point> {
    every queries: List<Point> {
      if @is_lawful_for(points, selection, queries) {
        any nodes: List<Size> {
          @are_entries_at(entries, nodes)
            and search.are_closest_selected(points, queries, selection.rule, nodes)
        }
      }
    }
  }
}

// The selected entries have gone and are returned, nearest first. The others are all still there,
// with exactly their direct links.
internal spec fn PoMap.has_removed(
  self,
  before: PoMap<K, V>,
  selection: Selection<K>,
  removed: [Item<K, V>],
) -> Bool {
  every points: List<Point> {
    every queries: List<Point> {
      if before.is_lawful_for(points, selection, queries) {
        any nodes: List<Size> {
          any kept: List<Size> {
            search.are_selected(points, queries, selection.rule, nodes)
              and @has_removed_nodes(before, points, nodes, kept, removed)
          }
        }
      }
    }
  }
}

internal spec fn PoMap.has_removed_nodes(
  self,
  before: PoMap<K, V>,
  points: [Point],
  nodes: [Size],
  kept: [Size],
  removed: [Item<K, V>],
) -> Bool {
  are_rest(kept, nodes, before.items.size)
    and are_picked(before.items, nodes, removed)
    and are_picked(before.items, kept, @items)
    and every rest: List<Point> {
      if are_picked(points, kept, rest) { @diagram.draws(rest) }
    }
}
