// In a hierarchy, a search only compares the keys on its way down from the roots, and their
// siblings. That's so even with catch-all keys beyond the leaves, such as a type that has no
// values.

import random
import /graph/diagram { Direction }
import /pomap { PoMap }
import ./support/trees { Tree, catch_all, children, compare, stray }

test "a lookup doesn't compare every leaf when there's a key that matches anything" {
  var map = PoMap<Text, Size>.new(compare(_, _, :down))
  branches = children("/", 8)
  leaves = branches.flat_map(branch => children(branch, 8))
  for key in [Text("/")] + branches + leaves + [catch_all] { map.put(key, 0) }

  tree = Tree.of(map, :down)
  for leaf in leaves { expect tree.compared_by_find(leaf).size <= 1 + 8 + 8 }
}

const depth = 4

type RootCount = Size where 1 <= it <= 3
type ChildCount = Size where 2 <= it <= 4
type CatchAllCount = Size where it <= 2

data Shape {
  root_count: RootCount,
  child_count: ChildCount,
  catch_all_count: CatchAllCount,
  has_stray: Bool,
  rootward: Direction,
}

fn Shape.roots(self) -> List<Text> { children("/", @root_count) }

// The keys that are `depth` levels under the roots, and then all of the keys.
fn Shape.leaves_and_keys(self) -> (List<Text>, List<Text>) {
  var level = @roots(), keys = copy level
  for _ in 0..depth {
    level = level.flat_map(parent => children(parent, @child_count))
    keys.extend(level)
  }

  for stars in 1..=@catch_all_count { keys.push(catch_all.repeat(stars)) }
  if @has_stray { keys.push(stray) }
  (level, keys)
}

test "any search of any hierarchy keeps to its way from the roots" (shape: Shape, seed: u16) {
  var rng = random.new(seed), map = PoMap<Text, Size>.new(compare(_, _, shape.rootward))
  (leaves, keys) = shape.leaves_and_keys()

  // Neither the order of arrival matters, nor keys that have come and gone.
  host = rng.choice(leaves) else panic("there are leaves")
  visitors = children(host, 8) + [catch_all.repeat(9)]
  var arrivals = keys + visitors
  rng.shuffle(edit arrivals)
  for key in arrivals { map.put(key, 0) }
  for key in visitors { map.remove(key) }
  tree = Tree.of(map, shape.rootward)

  // On the way down there are the roots, and each level's siblings. Then there's one more
  // comparison for each level on the way back, and for each key that's outside the levels.
  limit = shape.root_count + depth * shape.child_count + depth + shape.catch_all_count + 2
  for _ in 0..10 {
    // The query is a leaf, or a new key under one.
    leaf = try rng.choice(leaves)
    query = if rng.below(2) == 0 { leaf } else { "{leaf}0/" }
    expect tree.compared_by_find(query).size <= limit
    expect tree.compared_by_locate(query).size <= limit
    for side in Direction.all {
      expect tree.compared_by_closest(query, side, :exclusive).size <= limit
    }

    // `between` also compares its two keys with each other.
    root = shape.roots().first_where(key => leaf.starts_with(key)) else panic("it has a root")
    expect tree.cost_of_between(query, root, :inclusive) <= limit + 1
  }
}
