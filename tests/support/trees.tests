// Trees of paths, and the comparisons that searches make in them. A large one is linked by hand,
// since putting a folder of thousands makes millions of comparisons.

import /graph/diagram { Diagram, Direction }
import /graph/search { Bounds }
import /pomap { PoMap, Relation, diagram_in, map_with_links }
import ./entries { keys_of }

pub const catch_all = "*"

// A leaf that catch-alls are unrelated to.
pub const stray = "/0/stray/"

// A key is within those that it starts with. A catch-all is one or more stars, and is also within
// every path but the stray.
pub fn is_within(inner: Str, outer: Str) -> Bool {
  inner.starts_with(outer)
    or (inner.starts_with(catch_all) and outer.starts_with("/") and outer != stray)
}

pub fn children(parent: Str, count: Size) -> List<Text> {
  List.filled_by(count, i => "{parent}{i}/")
}

pub fn compare(a: Text, b: Text, rootward: Direction) -> Relation {
  if rootward is :up {
    Relation.of(is_within(a, b), is_within(b, a))
  } else {
    Relation.of(is_within(b, a), is_within(a, b))
  }
}

// Node i stands for keys[i].
pub data Tree { rootward: Direction, keys: List<Text>, diagram: Diagram }

// Just the root, which is node 0.
pub fn Tree.new(rootward: Direction) -> Tree {
  var tree = Tree { rootward, keys: [], diagram: Diagram.new() }
  _ = tree.add("/", [])
  tree
}

// The keys and links that real puts and removals have left in a map.
pub fn Tree.of(map: PoMap<Text, Size>, rootward: Direction) -> Tree {
  Tree { rootward, keys: keys_of(map.entries()), diagram: diagram_in(map) }
}

fn Tree.add(edit self, key: Str, parents: [Size]) -> Size {
  node = @keys.size
  @keys.push(key)
  if @rootward is :up { @diagram.add(copy parents, []) } else { @diagram.add([], copy parents) }
  node
}

pub fn Tree.add_child(edit self, parent: Size, name: Str) -> Size {
  @add("{@keys[parent]}{name}/", [parent])
}

// Adds some levels under a node, with parents first.
pub fn Tree.add_levels(edit self, top: Size, child_count: Size, depth: Size) {
  var level: List<Size> = [top]
  for _ in 0..depth {
    var next = List<Size>()
    for parent in level {
      for child in children(@keys[parent], child_count) { next.push(@add(child, [parent])) }
    }

    level = next
  }
}

pub fn Tree.add_catch_all(edit self) {
  _ = @add(catch_all, @diagram.ends(@rootward.opposite()).keys())
}

pub fn Tree.map(self) -> PoMap<Text, Size> {
  map_with_links(compare(_, _, @rootward), @keys, @diagram)
}

// Answers a search's question, and notes the stored key that it's about.
fn Tree.ask(self, node: Size, query: Text, edit compared: List<Text>) -> Relation {
  compared.push(@keys[node])
  compare(@keys[node], query, @rootward)
}

// The stored key in each comparison that a lookup makes.
pub fn Tree.compared_by_find(self, query: Text) -> List<Text> {
  var compared = List<Text>()
  _ = search.find(@diagram, node => @ask(node, query, edit compared))
  compared
}

// The same for a put.
pub fn Tree.compared_by_locate(self, query: Text) -> List<Text> {
  var compared = List<Text>()
  _ = search.locate(@diagram, node => @ask(node, query, edit compared))
  compared
}

// The same for a `closest` call. costs.tests shows that a selection makes no others.
pub fn Tree.compared_by_closest(self, query: Text, side: Direction, bounds: Bounds) -> List<Text> {
  var compared = List<Text>()
  _ = search.closest(@diagram, side, bounds, node => @ask(node, query, edit compared))
  compared
}

// The comparisons that a `between` call makes, counting the one of its two keys. `outer` is the one
// that's nearer to the root.
pub fn Tree.cost_of_between(self, inner: Text, outer: Text, bounds: Bounds) -> Int {
  (low, high) = if @rootward is :up { (inner, outer) } else { (outer, inner) }
  var with_low = List<Text>(), with_high = List<Text>()
  _ = search.between(
    @diagram,
    bounds,
    node => @ask(node, low, edit with_low),
    node => @ask(node, high, edit with_high),
  )

  1 + with_low.size + with_high.size
}
