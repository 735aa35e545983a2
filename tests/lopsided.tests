// However unevenly a tree branches, a query keeps to the keys on its way and their siblings.

import random
import /graph/diagram { Direction }
import /graph/search { Bounds }
import ./support/trees { Tree, catch_all, is_within }

// Most folders have a few children, and now and then one has more than all the rest together.
fn draw_tree(edit rng: random.Rng, rootward: Direction, has_catch_all: Bool) -> Tree {
  var tree = Tree.new(rootward)

  // Either end of a chain could be its root, and so could either end of a tree that has one fork
  // and a catch-all. So there's at least one fork more than that.
  tree.add_levels(tree.add_child(0, "a"), 2, 1)
  if has_catch_all { _ = tree.add_child(0, "b") }

  for folder in 0..rng.below(12) {
    top = tree.add_child(rng.below(tree.keys.size), "folder{folder}")
    if rng.below(6) == 0 {
      tree.add_levels(top, rng.below(150), 1)
    } else {
      tree.add_levels(top, 1 + rng.below(3), rng.below(4))
    }
  }

  if has_catch_all { tree.add_catch_all() }
  tree
}

// The keys on the way from the root to a key, their siblings, and any catch-all.
fn way_to(tree: Tree, goal: Str) -> List<Text> {
  tree.keys.filter(key => {
    (parent, _) = key.trim_suffix("/").cut_last('/')
    key == "/" or key == catch_all or (goal != "{parent}/" and goal.starts_with("{parent}/"))
  })
}

fn draw_leaf(edit rng: random.Rng, tree: Tree) -> Text {
  var key = tree.keys[rng.below(tree.keys.size)]
  if key == catch_all { key = "/" }
  while tree.keys.first_where(other => other != key and other.starts_with(key)) is some(child) {
    key = child
  }

  key
}

test "a closest query at a leaf of any tree keeps to its way" (
  seed: u16,
  rootward: Direction,
  has_catch_all: Bool,
) {
  var rng = random.new(seed)
  tree = draw_tree(edit rng, rootward, has_catch_all)
  for _ in 0..10 {
    // The query is a leaf, or a new key under one.
    leaf = draw_leaf(edit rng, tree)
    for query in [leaf, "{leaf}new/"] {
      way = way_to(tree, query)
      for side in Direction.all {
        for bounds in Bounds.all {
          compared = tree.compared_by_closest(query, side, bounds)
          expect compared.size <= way.size and compared.all(key => way.has(key))
        }
      }
    }
  }
}

test "a query between any two keys of any tree keeps to their way and what's between them" (
  seed: u16,
  rootward: Direction,
  has_catch_all: Bool,
  bounds: Bounds,
) {
  var rng = random.new(seed)
  tree = draw_tree(edit rng, rootward, has_catch_all)
  for _ in 0..10 {
    outer = tree.keys[rng.below(tree.keys.size)]
    for inner in tree.keys.filter(key => key != outer and is_within(key, outer)) {
      // There's one more comparison for each key that's found, and two about the given keys.
      found_count = tree.keys.count(key => is_within(inner, key) and is_within(key, outer))
      way = way_to(tree, if inner == catch_all { outer } else { inner })
      expect tree.cost_of_between(inner, outer, bounds) <= way.size + found_count + 2
    }
  }
}
