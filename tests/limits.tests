// What README.md warns of: a hierarchy that changes, and a key that isn't equal to itself.

import pomap { PoMap, Relation, Selection }

// Each role's parent.
type Hierarchy = Map<Text, Text>

fn is_within(role: Text, other: Text, hierarchy: Hierarchy) -> Bool {
  role == other or (hierarchy.get(role) is some(parent) and is_within(parent, other, hierarchy))
}

fn compare(a: Text, b: Text, hierarchy: Hierarchy) -> Relation {
  Relation.of(is_within(a, b, hierarchy), is_within(b, a, hierarchy))
}

test "a map keeps the hierarchy that it was made with, and a new map can take over its entries" {
  var hierarchy = Hierarchy()
  var map = PoMap<Text, Int>.new(compare(_, _, hierarchy))
  map.put("admin", 1)
  hierarchy["viewer"] = "admin"
  map.put("viewer", 2)
  expect map.closest_above("viewer").is_empty()

  // These are README.md's lines.
  items = map.remove_selected(Selection.below_every([]))
  map = PoMap.new(compare(_, _, hierarchy))
  for item in take items { map.put(item.key, item.value) }

  expect map.closest_above("viewer").map(entry => copy entry.key) == ["admin"]
  expect map.get("admin") == 1 and map.get("viewer") == 2
}

fn compare_floats(a: F64, b: F64) -> Relation { Relation.of(a <= b, a >= b) }

test "an entry moves to a key that isn't equal to itself, where no lookup finds it" {
  not_a_number = 0.0 / 0.0
  var map = PoMap<F64, Int>.new(compare_floats)
  map.put(0.0, 7)
  expect map.move(0.0, not_a_number) == :moved and map.size() == 1
  expect not map.has(0.0) and not map.has(not_a_number) and map.remove(not_a_number) is none
  expect map.move(not_a_number, 0.0) == :old_key_missing
  expect map.remove_selected(Selection.below_every([])).map(item => item.value) == [7]
}
