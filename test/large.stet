// Fills, queries and empties large maps of several shapes, checks the answers, and prints the
// times.

import pomap { PoMap, Relation }
import random
import ./support/timing { time_of }

// A set of bits is below its supersets.
fn compare_sets(a: Int, b: Int) -> Relation { Relation.of((a & b) == a, (a & b) == b) }

// A number is below those that its hexadecimal digits start with.
fn compare_paths(a: Int, b: Int) -> Relation { Relation.of(starts_with(a, b), starts_with(b, a)) }

fn compare_paths_upside_down(a: Int, b: Int) -> Relation { compare_paths(b, a) }

// The same, but -1 is below every path.
fn compare_paths_or_none(a: Int, b: Int) -> Relation {
  if a < 0 or b < 0 { compare_numbers(a, b) } else { compare_paths(a, b) }
}

fn starts_with(path: Int, prefix: Int) -> Bool {
  var rest = path
  while rest > prefix { rest >>= 4 }
  rest == prefix
}

fn compare_numbers(a: Int, b: Int) -> Relation { Relation.of(a <= b, a >= b) }

fn compare_unrelated(a: Int, b: Int) -> Relation {
  if a == b { :equal } else { :incomparable }
}

// Each hundred numbers are a layer, and are all below those in the later layers.
fn compare_layers(a: Int, b: Int) -> Relation {
  Relation.of(a == b or a / 100 < b / 100, a == b or a / 100 > b / 100)
}

data Wrong { shape: Text, what: Text }

fn numbers(start: Int, count: Size) -> List<Int> { List.filled_by(count, i => start + i) }

fn shuffled(take keys: List<Int>) -> List<Int> {
  var rng = random.new(1)
  rng.shuffle(edit keys)
  keys
}

// The shortest paths come first, so each new key is a leaf.
fn paths(depth: Size) -> List<Int> {
  numbers(0, depth + 1).flat_map(level => numbers(1 << (4 * level), 1 << (4 * level)))
}

fn measure(shape: Str, take compare: fn(Int, Int) -> Relation, keys: [Int], link_count: Int) {
  var map = PoMap<Int, Int>.new(compare)
  put = time_each(keys, key => map.put(key, key))
  get = time_each(keys, key => if map.get(key) != key { fail Wrong { shape, what: "a value" } })

  var upward = 0, downward = 0
  above = time_each(keys, key => upward += map.closest_above(key).size)
  below = time_each(keys, key => downward += map.closest_below(key).size)
  if upward != link_count or downward != link_count { fail Wrong { shape, what: "the links" } }

  // Nothing is between a key and its neighbor.
  between = time_each(keys, key => {
    if map.neighbors_above(key) is some([upper, ..])
        and map.between_inclusive(key, upper.key).size != 2 {
      fail Wrong { shape, what: "an interval" }
    }
  })

  remove = time_each(shuffled(keys), key => if map.remove(key) != key {
    fail Wrong { shape, what: "a removal" }
  })

  if not map.is_empty() { fail Wrong { shape, what: "the size" } }
  Console.print(
    "{shape}, {keys.size} keys: put {put}, get {get}, above {above}, below {below}, between {between}, remove {remove}"
  )
}

// The mean time of a call.
fn time_each<E>(keys: [Int], call: fn(Int) fails E) -> Text fails E {
  total = time_of(() => {
    for key in keys { call(key) }
  })

  "{(F64(total.micros()) / F64(keys.size)).to_fixed(1)} us"
}

fn main() {
  tree = paths(4)
  measure("tree", compare_paths, tree, tree.size - 1)
  measure("upside-down tree", compare_paths_upside_down, tree, tree.size - 1)
  measure("tree and a catch-all", compare_paths_or_none, [-1] + tree, tree.size - 1 + (1 << 16))
  small = paths(3)
  measure("shuffled tree", compare_paths, shuffled(small), small.size - 1)
  measure("subsets", compare_sets, shuffled(numbers(0, 1 << 13)), 13 << 12)
  measure("layers", compare_layers, shuffled(numbers(0, 500)), 4 * 100 * 100)
  measure("chain", compare_numbers, shuffled(numbers(0, 5000)), 4999)
  measure("unrelated", compare_unrelated, numbers(0, 5000), 0)
}
