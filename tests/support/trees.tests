// Trees of paths for tests. They're linked by hand, since putting a folder of thousands makes
// millions of comparisons.

import /graph/diagram { Diagram, Direction }
import /graph/search { Bounds }
import /pomap { PoMap, Relation, map_with_links }

pub const catch_all = "*"

// A path is within those that it starts with, and the catch-all is within them all.
pub fn is_within(inner: Str, outer: Str) -> Bool { inner == catch_all or inner.starts_with(outer) }

fn compare(a: Text, b: Text, rootward: Direction) -> Relation {
  if rootward is :up {
    Relation.of(is_within(a, b), is_within(b, a))
  } else {
    Relation.of(is_within(b, a), is_within(a, b))
  }
}

// Node i stands for keys[i], and node 0 is the root.
pub data Tree { rootward: Direction, keys: List<Text>, diagram: Diagram }

pub fn Tree.new(rootward: Direction) -> Tree {
  var tree = Tree { rootward, keys: [], diagram: Diagram.new() }
  _ = tree.add("/", [])
  tree
}

fn Tree.add(edit self, key: Str, parents: [Size]) -> Size {
  node = @keys.size
  @keys.push(key)
  if @rootward is :up { @diagram.add(copy parents, []) } else { @diagram.add([], copy parents) }
  node
}

pub fn Tree.add_child(edit self, parent: Size, name: Str) -> Size {
  @add("{@keys[parent]}{name}/", [parent])
}

// Adds some levels under a node, with parents first.
pub fn Tree.add_levels(edit self, top: Size, child_count: Size, depth: Size) {
  var level: List<Size> = [top]
  for _ in 0..depth {
    var next = List<Size>()
    for parent in level {
      for i in 0..child_count { next.push(@add_child(parent, "{i}")) }
    }

    level = next
  }
}

pub fn Tree.add_catch_all(edit self) {
  _ = @add(catch_all, @diagram.ends(@rootward.opposite()).keys())
}

pub fn Tree.map(self) -> PoMap<Text, Size> {
  map_with_links(compare(_, _, @rootward), @keys, @diagram)
}

// The key in each comparison that a `closest` call makes. costs.tests shows that a selection makes
// no others.
pub fn Tree.compared_by_closest(self, query: Text, side: Direction, bounds: Bounds) -> List<Text> {
  var compared = List<Text>()
  _ = search.closest(@diagram, side, bounds, node => {
    compared.push(@keys[node])
    compare(@keys[node], query, @rootward)
  })

  compared
}

// The comparisons that a `between` call makes, counting the one of its two keys. `outer` is the one
// that's nearer to the root.
pub fn Tree.cost_of_between(self, inner: Text, outer: Text, bounds: Bounds) -> Int {
  (low, high) = if @rootward is :up { (inner, outer) } else { (outer, inner) }
  var for_low = 0, for_high = 0
  _ = search.between(
    @diagram,
    bounds,
    node => {
      for_low += 1
      compare(@keys[node], low, @rootward)
    },
    node => {
      for_high += 1
      compare(@keys[node], high, @rootward)
    },
  )

  1 + for_low + for_high
}
