// In a hierarchy, a search only compares the keys on its way down from the roots, and their
// siblings. That's so even with catch-all keys beyond the leaves, such as a type that has no
// values.

import /graph/search
import /pomap { PoMap, Relation, diagram_in }

// A positive key is within those that its decimal digits start with. The negative ones are
// catch-alls, and are within all of those and every greater catch-all.
fn is_within(inner: Int, outer: Int) -> Bool {
  if inner < 0 or outer < 0 { return inner <= outer }
  "{inner}".starts_with("{outer}")
}

fn compare(a: Int, b: Int, is_upside_down: Bool) -> Relation {
  (lower, upper) = if is_upside_down { (b, a) } else { (a, b) }
  Relation.of(is_within(lower, upper), is_within(upper, lower))
}

fn children(parents: [Int], count: Size) -> List<Int> {
  parents.flat_map(parent => List.filled_by(count, i => parent * 10 + i + 1))
}

test "a lookup doesn't compare every leaf when there's a key that matches anything" {
  var map = PoMap<Int, Int>.new(compare(_, _, true))
  branches = children([1], 8)
  leaves = children(branches, 8)
  for key in [1] + branches + leaves + [-1] { map.put(key, 0) }

  keys = map.entries().map(entry => copy entry.key)
  for leaf in leaves {
    var count = 0
    _ = search.find(diagram_in(map), node => {
      count += 1
      compare(keys[node], leaf, true)
    })

    expect count <= 1 + 8 + 8
  }
}
