// This file is only here for its proofs. They're about every map that a user can build, in the
// words of the comparison. The claims in pomap.stet are each about one call, and are in terms of
// Points.
//
// A proof only covers the comparisons that the package itself stores in a map. A table can stand
// for any comparison, since a program only ever compares finitely many keys.

part proved_lemmas

import ./graph/diagram { swap_removed }
import ./graph/order {
  Point, is_direct, is_partial_order, point_of, points_stand_for_keys, true_relation,
}
import ./graph/search
import ./pomap { PoMap, Relation }

pub type Table = Map<(Int, Int), Relation>
pub type IntMap = PoMap<Int, Int>

// A key that's left out is equal only to itself, or no table would be a partial order of all Ints.
fn look_up(first: Int, second: Int, table: Table) -> Relation {
  table.get((first, second)) else if first == second { :equal } else { :incomparable }
}

// These are all the ways to change a map. Each has a key, and all but a removal have a value.
pub type Change = put(Int, Int) | remove(Int) | edit_in_place(Int, Int)

pub fn build(table: Table, changes: [Change]) -> IntMap {
  claim is_ordered_by(result, table)
  claim if is_partial_order(result.compare) { is_valid(result) }

  var map = IntMap.new(look_up(_, _, table))
  proof empty_is_valid(map)
  for change in changes {
    invariant is_ordered_by(map, table)
    invariant if is_partial_order(map.compare) { is_valid(map) }

    apply(edit map, change)
  }

  map
}

fn apply(edit map: IntMap, change: Change) {
  claim identical(map.compare, old map.compare)
  claim if is_valid(old map) { is_valid(map) }

  spec before = map
  match change {
    :put(key, value) => {
      proof has_points(map, key, key)
      if map.put(key, value) is none {
        proof adding_is_valid(before, map, key)
      } else {
        proof same_keys_are_valid(before, map, key)
      }
    }
    :remove(key) => {
      proof has_points(map, key, key)
      if map.remove(key) is not none {
        proof removing_is_valid(before, map, key)
      }
    }
    :edit_in_place(key, value) => {
      proof has_points(map, key, key)
      if edit map.get(key) is some(stored) { stored = value }
      proof same_keys_are_valid(before, map, key)
    }
  }
}

// The claims are written in terms of these definitions, which are never compiled.

spec fn is_ordered_by(map: IntMap, table: Table) -> Bool {
  every first: Int {
    every second: Int { map.compare(first, second) == look_up(first, second, table) }
  }
}

// The comparison is a partial order, and no two keys are equal. Two keys are linked exactly when
// one is below the other with no stored key between them.
spec fn is_valid(map: IntMap) -> Bool {
  opaque

  size = map.items.size
  is_partial_order(map.compare)
    and map.diagram.size() == size
    and map.diagram.is_tidy()
    and every lower: Size {
      every upper: Size {
        if lower < size and upper < size {
          (lower == upper or map.compare(map.items[lower].key, map.items[upper].key) is not :equal)
            and map.diagram.links_up(lower, upper)
              == is_just_below(map, map.items[lower].key, map.items[upper].key)
        }
      }
    }
}

// Whether one key is below another, with no stored key between them.
spec fn is_just_below(map: IntMap, lower: Int, upper: Int) -> Bool {
  map.compare(lower, upper) is :below and every item in map.items {
    not (map.compare(lower, item.key) is :below and map.compare(item.key, upper) is :below)
  }
}
