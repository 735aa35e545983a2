// Fills, queries and empties large maps of several shapes, checks the answers, and prints the
// times.

import pomap { PoMap, Relation }
import random
import ./support/numbers {
  compare_digits, compare_digits_with_catch_all, compare_numbers, compare_sets, count_from,
  digit_tree,
}
import ./support/timing { time_of }

fn compare_unrelated(a: Int, b: Int) -> Relation {
  if a == b { :equal } else { :incomparable }
}

// Each hundred numbers are a layer, and are all below those in the later layers.
fn compare_layers(a: Int, b: Int) -> Relation {
  Relation.of(a == b or a / 100 < b / 100, a == b or a / 100 > b / 100)
}

data Wrong { shape: Text, what: Text }

fn shuffled(take keys: List<Int>) -> List<Int> {
  var rng = random.new(1)
  rng.shuffle(edit keys)
  keys
}

fn measure(shape: Str, take compare: fn(Int, Int) -> Relation, keys: [Int], link_count: Int) {
  var map = PoMap<Int, Int>.new(compare)
  put = time_each(keys, key => map.put(key, key))
  get = time_each(keys, key => if map.get(key) != key { fail Wrong { shape, what: "a value" } })

  var upward = 0, downward = 0
  above = time_each(keys, key => upward += map.closest_above(key).size)
  below = time_each(keys, key => downward += map.closest_below(key).size)
  if upward != link_count or downward != link_count { fail Wrong { shape, what: "the links" } }

  // Nothing is between a key and its neighbor.
  between = time_each(keys, key => {
    if map.neighbors_above(key) is some([upper, ..])
        and map.between_inclusive(key, upper.key).size != 2 {
      fail Wrong { shape, what: "an interval" }
    }
  })

  remove = time_each(shuffled(keys), key => if map.remove(key) != key {
    fail Wrong { shape, what: "a removal" }
  })

  if not map.is_empty() { fail Wrong { shape, what: "the size" } }
  Console.print(
    "{shape}, {keys.size} keys: put {put}, get {get}, above {above}, below {below}, between {between}, remove {remove}"
  )
}

// The mean time of a call.
fn time_each<E>(keys: [Int], call: fn(Int) fails E) -> Text fails E {
  total = time_of(() => {
    for key in keys { call(key) }
  })

  "{(F64(total.micros()) / F64(keys.size)).to_fixed(1)} us"
}

fn main() {
  tree = digit_tree(1, 4)
  measure("tree", compare_digits(_, _, false), tree, tree.size - 1)
  measure("upside-down tree", compare_digits(_, _, true), tree, tree.size - 1)
  measure(
    "tree and a catch-all",
    compare_digits_with_catch_all,
    [-1] + tree,
    tree.size - 1 + (1 << 16),
  )
  small = digit_tree(1, 3)
  measure("shuffled tree", compare_digits(_, _, false), shuffled(small), small.size - 1)
  measure("subsets", compare_sets, shuffled(count_from(0, 1 << 13)), 13 << 12)
  measure("layers", compare_layers, shuffled(count_from(0, 500)), 4 * 100 * 100)
  measure("chain", compare_numbers, shuffled(count_from(0, 5000)), 4999)
  measure("unrelated", compare_unrelated, count_from(0, 5000), 0)
}
