// The map's claims are in terms of Points. These lemmas carry them over to its keys.

part of proved

// The point of a stored key, or of one of a call's two queries.
spec fn point(map: IntMap, low: Int, high: Int, key: Int) -> Point {
  opaque

  point_of(map.compare, map.items.map(item => item.key) + [low, high], key)
}

spec fn points(map: IntMap, low: Int, high: Int) -> [Point] {
  opaque

  claim result.size == map.items.size
  claim every i in 0..result.size {
    identical(result[i], point(map, low, high, map.items[i].key))
  }

  map.items.map(item => point(map, low, high, item.key))
}

// The stored keys are related to each other just as the points are.
spec fn are_points_of(map: IntMap, stored: [Point]) -> Bool {
  stored.size == map.items.size and every i in 0..stored.size {
    every j in 0..stored.size {
      map.compare(map.items[i].key, map.items[j].key) == true_relation(stored[i], stored[j])
    }
  }
}

// The stored keys are related to `key` just as the points are to `query`.
spec fn is_point_of(map: IntMap, stored: [Point], key: Int, query: Point) -> Bool {
  stored.size == map.items.size and every i in 0..stored.size {
    map.compare(map.items[i].key, key) == true_relation(stored[i], query)
      and map.compare(key, map.items[i].key) == true_relation(query, stored[i])
  }
}

proof fn valid_by_points(map: IntMap, stored: [Point]) {
  require is_partial_order(map.compare), are_points_of(map, stored)
  claim is_valid(map) == (map.diagram.draws(stored) and search.all_differ(stored))

  prove every lower: Size {
    every upper: Size {
      if lower < stored.size and upper < stored.size {
        is_direct(stored, lower, upper)
          == is_just_below(map, map.items[lower].key, map.items[upper].key)
      }
    }
  }

  prove if is_valid(map) { search.all_differ(stored) }
  prove if is_valid(map) { map.diagram.draws(stored) }
  prove if map.diagram.draws(stored) and search.all_differ(stored) { is_valid(map) }
}

// A valid map meets the conditions of the claims in pomap.stet, whatever a call's keys are.
proof fn has_points(map: IntMap, low: Int, high: Int) {
  spec stored = points(map, low, high)
  spec low_point = point(map, low, high, low)
  spec high_point = point(map, low, high, high)

  claim if is_valid(map) {
    is_partial_order(map.compare)
      and are_points_of(map, stored)
      and is_point_of(map, stored, low, low_point)
      and is_point_of(map, stored, high, high_point)
      and map.is_lawful_between(stored, low, low_point, high, high_point)
  } by {
    spec keys = map.items.map(item => item.key) + [low, high]
    spec size = map.items.size
    prove is_partial_order(map.compare)
    prove every i in 0..keys.size {
      every j in 0..keys.size {
        map.compare(keys[i], keys[j])
          == true_relation(point(map, low, high, keys[i]), point(map, low, high, keys[j]))
      }
    } by {
      points_stand_for_keys(map.compare, keys, i, j)
    }

    prove keys[size] == low and keys[size + 1] == high
    prove every i in 0..size { keys[i] == map.items[i].key }
    prove are_points_of(map, stored)
    prove is_point_of(map, stored, low, low_point)
    prove is_point_of(map, stored, high, high_point)
    valid_by_points(map, stored)
  }
}

proof fn empty_is_valid(map: IntMap) {
  require map.items.is_empty(), map.diagram.draws([])
  claim if is_partial_order(map.compare) { is_valid(map) }
}

proof fn same_keys_are_valid(before: IntMap, after: IntMap, key: Int) {
  spec stored = points(before, key, key)

  claim if is_valid(before)
      and identical(after.compare, before.compare)
      and after.diagram.draws(stored)
      and after.items.size == before.items.size
      and (every i, item in after.items { item.key == before.items[i].key }) {
    is_valid(after)
  } by {
    has_points(before, key, key)
    valid_by_points(after, stored)
  }
}

proof fn adding_is_valid(before: IntMap, after: IntMap, key: Int) {
  spec query = point(before, key, key, key)
  spec stored = points(before, key, key) + [query]

  claim if is_valid(before)
      and identical(after.compare, before.compare)
      and search.is_match(points(before, key, key), query, none)
      and after.diagram.draws(stored)
      and after.items.size == before.items.size + 1
      and identical(after.items[..before.items.size], before.items)
      and after.items[before.items.size].key == key {
    is_valid(after)
  } by {
    has_points(before, key, key)
    prove are_points_of(after, stored)
    prove search.all_differ(stored)
    valid_by_points(after, stored)
  }
}

proof fn removing_is_valid(before: IntMap, after: IntMap, key: Int) {
  claim every node: Size {
    if is_valid(before)
        and identical(after.compare, before.compare)
        and node < before.items.size
        and identical(after.items, swap_removed(before.items, node))
        and after.diagram.draws(swap_removed(points(before, key, key), node)) {
      is_valid(after)
    }
  } by {
    spec stored = swap_removed(points(before, key, key), node)
    has_points(before, key, key)
    prove are_points_of(after, stored)
    prove search.all_differ(stored)
    valid_by_points(after, stored)
  }
}
