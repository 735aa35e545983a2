// What README.md warns of: a hierarchy that changes, and a key that isn't equal to itself.

import pomap { PoMap, Relation, Selection }

// Each role's parent.
type Hierarchy = Map<Text, Text>

fn is_within(role: Text, other: Text, hierarchy: Hierarchy) -> Bool {
  role == other or (hierarchy.get(role) is some(parent) and is_within(parent, other, hierarchy))
}

fn compare(a: Text, b: Text, hierarchy: Hierarchy) -> Relation {
  Relation.of(is_within(a, b, hierarchy), is_within(b, a, hierarchy))
}

// These are README.md's lines.
fn rebuild(edit map: PoMap<Text, Int>, hierarchy: Hierarchy) {
  items = map.remove_selected(Selection.below_every([]))
  map = PoMap.new(compare(_, _, hierarchy))
  for item in take items { map.put(item.key, item.value) }
}

test "a map keeps the hierarchy that it was made with, and a new map can take over its entries" {
  var hierarchy = Hierarchy()
  var map = PoMap<Text, Int>.new(compare(_, _, hierarchy))
  map.put("admin", 1)
  hierarchy["viewer"] = "admin"
  map.put("viewer", 2)
  expect map.closest_above("viewer").is_empty()

  rebuild(edit map, hierarchy)
  expect map.closest_above("viewer").map(entry => copy entry.key) == ["admin"]
  expect map.get("admin") == 1 and map.get("viewer") == 2
}

test "two keys that have become equal leave the upper one's key with the lower one's value" {
  var hierarchy = Hierarchy()
  hierarchy["viewer"] = "admin"
  var map = PoMap<Text, Int>.new(compare(_, _, hierarchy))
  map.put("viewer", 20)
  map.put("admin", 10)

  // Each is now within the other.
  hierarchy["admin"] = "viewer"
  rebuild(edit map, hierarchy)
  expect map.entries().map(entry => (copy entry.key, copy entry.value)) == [("admin", 20)]
  expect map.get("viewer") == 20
}

fn compare_floats(a: F64, b: F64) -> Relation { Relation.of(a <= b, a >= b) }

test "each put of a key that isn't equal to itself adds an entry that can't be removed by key" {
  not_a_number = 0.0 / 0.0
  var map = PoMap<F64, Int>.new(compare_floats)
  map.put(1.0, 7)
  expect map.put(not_a_number, 8) is none and map.put(not_a_number, 9) is none
  expect map.remove(not_a_number) is none
  expect map.size() == 3 and map.get(1.0) == 7
}

test "an entry moves to a key that isn't equal to itself, where no lookup finds it" {
  not_a_number = 0.0 / 0.0
  var map = PoMap<F64, Int>.new(compare_floats)
  map.put(0.0, 7)
  expect map.move(0.0, not_a_number) == :moved and map.size() == 1
  expect not map.has(0.0) and not map.has(not_a_number) and map.remove(not_a_number) is none
  expect map.move(not_a_number, 0.0) == :old_key_missing
  expect map.remove_selected(Selection.below_every([])).map(item => item.value) == [7]
}
