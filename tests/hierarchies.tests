// In a hierarchy, a search only compares the keys on its way down from the roots, and their
// siblings. That's so even with catch-all keys beyond the leaves, such as a type that has no
// values.

import random
import /graph/diagram { Direction }
import /graph/search
import /pomap { PoMap, Relation, diagram_in }

// A leaf that the catch-alls are unrelated to.
const stray = 19

// A positive key is within those that its decimal digits start with. The negative ones are
// catch-alls, and are within every greater key but the stray.
fn is_within(inner: Int, outer: Int) -> Bool {
  if inner < 0 or outer < 0 { return inner <= outer and outer != stray }
  "{inner}".starts_with("{outer}")
}

fn compare(a: Int, b: Int, is_upside_down: Bool) -> Relation {
  (lower, upper) = if is_upside_down { (b, a) } else { (a, b) }
  Relation.of(is_within(lower, upper), is_within(upper, lower))
}

fn children(parents: [Int], count: Size) -> List<Int> {
  parents.flat_map(parent => List.filled_by(count, i => parent * 10 + i + 1))
}

test "a lookup doesn't compare every leaf when there's a key that matches anything" {
  var map = PoMap<Int, Int>.new(compare(_, _, true))
  branches = children([1], 8)
  leaves = children(branches, 8)
  for key in [1] + branches + leaves + [-1] { map.put(key, 0) }

  keys = map.entries().map(entry => copy entry.key)
  for leaf in leaves {
    var count = 0
    _ = search.find(diagram_in(map), node => {
      count += 1
      compare(keys[node], leaf, true)
    })

    expect count <= 1 + 8 + 8
  }
}

const depth = 4

type RootCount = Size where 1 <= it <= 3
type ChildCount = Size where 2 <= it <= 4
type CatchAllCount = Size where it <= 2

data Shape {
  root_count: RootCount,
  child_count: ChildCount,
  catch_all_count: CatchAllCount,
  has_stray: Bool,
  is_upside_down: Bool,
}

// The keys that are `depth` levels under the roots, and then all of the keys.
fn Shape.leaves_and_keys(self) -> (List<Int>, List<Int>) {
  var level = children([0], @root_count), keys = copy level
  for _ in 0..depth {
    level = children(level, @child_count)
    keys.extend(level)
  }

  for i in 0..@catch_all_count { keys.push(-1 - i) }
  if @has_stray { keys.push(stray) }
  (level, keys)
}

// Answers a search's questions, and notes them in `ask.calls`.
port Keys {
  ask(node: Size, query: Int) -> Relation
}

type StoredKeys { keys: List<Int>, is_upside_down: Bool }

StoredKeys is Keys {
  fn ask(self, node: Size, query: Int) -> Relation { compare(@keys[node], query, @is_upside_down) }
}

fn comparisons_in(call: fn()) -> Int {
  earlier = Keys.ask.calls.size
  call()
  Keys.ask.calls.size - earlier
}

test "any search of any hierarchy keeps to its way from the roots" (shape: Shape, seed: u16) {
  var rng = random.new(seed), map = PoMap<Int, Int>.new(compare(_, _, shape.is_upside_down))
  (leaves, keys) = shape.leaves_and_keys()

  // Neither the order of arrival matters, nor keys that have come and gone.
  visitors = children([rng.choice(leaves) else panic("there are leaves")], 8) + [-9]
  var arrivals = keys + visitors
  rng.shuffle(edit arrivals)
  for key in arrivals { map.put(key, 0) }
  for key in visitors { map.remove(key) }

  // On the way down there are the roots, and each level's siblings. Then there's one more
  // comparison for each level on the way back, and for each key that's outside the levels.
  limit = shape.root_count + depth * shape.child_count + depth + shape.catch_all_count + 2
  diagram = diagram_in(map)
  stored = map.entries().map(entry => copy entry.key)
  with Keys = StoredKeys { keys: stored, is_upside_down: shape.is_upside_down } {
    for _ in 0..10 {
      // The query is a leaf, or a new key under one.
      leaf = try rng.choice(leaves)
      query = if rng.below(2) == 0 { leaf } else { leaf * 10 + 1 }
      root = leaf / 10.pow(depth)
      (low, high) = if shape.is_upside_down { (root, query) } else { (query, root) }

      expect comparisons_in(() => _ = search.find(diagram, node => Keys.ask(node, query))) <= limit
      expect comparisons_in(() => _ = search.locate(diagram, node => Keys.ask(node, query)))
        <= limit
      for side in Direction.all {
        expect comparisons_in(() => {
          _ = search.closest(diagram, side, :exclusive, node => Keys.ask(node, query))
        }) <= limit
      }

      expect comparisons_in(() => {
        _ = search.between(
          diagram,
          :inclusive,
          node => Keys.ask(node, low),
          node => Keys.ask(node, high),
        )
      }) <= limit
    }
  }
}
