// A call about a few keys of a large tree makes few comparisons, even beside a large folder or from
// a catch-all.

import /graph/diagram { Direction }
import /graph/search { Bounds }
import /pomap { Selection }
import ./support/entries { keys_of }
import ./support/trees { Tree, catch_all, children }

fn sources_and_photos(rootward: Direction) -> Tree {
  var tree = Tree.new(rootward)
  tree.add_levels(tree.add_child(0, "src"), 8, 4)
  tree.add_levels(tree.add_child(0, "photos"), 12_000, 1)
  expect tree.keys.size == 16_683
  tree
}

test "a large folder doesn't slow the queries in another" {
  tree = sources_and_photos(each(Direction.all))
  map = tree.map()
  (leaf, parent) = (Text("/src/5/5/5/5/"), Text("/src/5/5/5/"))
  if tree.rootward is :up {
    expect map.closest_below(leaf).is_empty() and map.select(Selection.below(leaf)).is_empty()
    expect keys_of(map.closest_at_or_below(leaf)) == [leaf]
    expect keys_of(map.closest_below(parent)).sorted() == children(parent, 8).sorted()
  } else {
    expect map.closest_above(leaf).is_empty() and map.select(Selection.above(leaf)).is_empty()
    expect keys_of(map.closest_at_or_above(leaf)) == [leaf]
    expect keys_of(map.closest_above(parent)).sorted() == children(parent, 8).sorted()
  }

  leafward = tree.rootward.opposite()
  expect tree.compared_by_closest(leaf, leafward, :exclusive).size <= 100
  expect tree.compared_by_closest(leaf, leafward, :inclusive).size <= 100
  expect tree.compared_by_closest(parent, leafward, :exclusive).size <= 100
}

test "a large folder doesn't slow the removal of another's leaves" {
  tree = sources_and_photos(each(Direction.all))
  leaves = tree.keys.filter(key => key.count("/") == 6)
  expect leaves.size == 4096
  for leaf in leaves {
    expect tree.compared_by_closest(leaf, tree.rootward.opposite(), :inclusive).size <= 100
  }

  var map = tree.map()
  beyond = if tree.rootward is :up {
    Selection.below_any(leaves)
  } else {
    Selection.above_any(leaves)
  }

  expect map.remove_selected(beyond.or_equal()).map(item => item.key).sorted() == leaves.sorted()
  expect map.size() == 12_587
}

fn even_tree(rootward: Direction) -> Tree {
  var tree = Tree.new(rootward)
  tree.add_levels(0, 16, 4)
  tree.add_catch_all()
  expect tree.keys.size == 69_906
  tree
}

// The keys between two, starting from the inner one. Finding them takes at most 200 comparisons.
fn cheap_between(tree: Tree, inner: Text, outer: Text, bounds: Bounds) -> List<Text> {
  expect tree.cost_of_between(inner, outer, bounds) <= 200

  map = tree.map()
  (low, high) = if tree.rootward is :up { (inner, outer) } else { (outer, inner) }
  rising = keys_of(
    if bounds is :inclusive { map.between_inclusive(low, high) } else { map.between(low, high) }
  )
  if tree.rootward is :up { rising } else { rising.reversed() }
}

test "a query between the catch-all and a key near it doesn't compare the whole map" {
  tree = even_tree(each(Direction.all))
  expect cheap_between(tree, catch_all, "/5/5/5/5/", :exclusive).is_empty()
  expect cheap_between(tree, catch_all, "/5/5/5/", :exclusive).sorted()
    == children("/5/5/5/", 16).sorted()

  keys = cheap_between(tree, catch_all, "/5/5/5/", :inclusive)
  expect keys.size == 18 and keys[0] == catch_all and keys[17] == "/5/5/5/"
  expect keys[1..17].sorted() == children("/5/5/5/", 16).sorted()
}

test "a query between a leaf and the root doesn't compare the whole map" {
  tree = even_tree(each(Direction.all))
  expect cheap_between(tree, "/5/5/5/5/", "/", :exclusive) == ["/5/5/5/", "/5/5/", "/5/"]
}
