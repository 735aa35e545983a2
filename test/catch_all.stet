// A call at one leaf of a large tree doesn't walk the whole map, even if a catch-all key is linked
// to every leaf. Each is timed against a query that does walk it, so the machine's speed is no
// matter.

import pomap { PoMap, Relation, Selection }
import ./support/numbers { digit_tree, starts_with }
import ./support/shapes { relation_of }
import ./support/timing { shortest_times, time_of }

// There are two trees, with roots 1 and 2. A key is within those that its hexadecimal digits start
// with. The catch-all -1 is within all of the first tree, -2 all of the second, and -3 everything.
fn is_within(inner: Int, outer: Int) -> Bool {
  if inner == -3 { return true }
  if outer < 0 { return inner == outer }
  if inner < 0 { starts_with(outer, -inner) } else { starts_with(inner, outer) }
}

fn compare(a: Int, b: Int, is_upside_down: Bool) -> Relation {
  relation_of(is_within(a, b), is_within(b, a), is_upside_down)
}

const depth = 4
const leaves: List<Int> = List.filled_by(20, i => (1 << (4 * depth)) + 3001 * i)
const choices_of_catch_alls: List<List<Int>> = [[-1], [-3], [-1, -2], [-1, -2, -3]]

data TooSlow { catch_alls: List<Int>, is_upside_down: Bool, call: Call }

type Call =
  | has
  | closest_above
  | closest_below
  | between
  | select
  | select_siblings
  | select_closest
  | put
  | move
  | remove

// How many times quicker than a walk a call has to be. A change still goes through the catch-all's
// list of links, which a query never does.
table least_gain(call: Call) -> Int {
  :put or :move or :remove => 12
  else                     => 100
}

fn make_call(edit map: PoMap<Int, Int>, call: Call, key: Int) {
  match call {
    :has => _ = map.has(key)
    :closest_above => _ = map.closest_above(key)
    :closest_below => _ = map.closest_below(key)
    :between => _ = map.between(key, 1).size + map.between(1, key).size
    :select => _ = map.select(Selection.above(key)).size + map.select(Selection.below(key)).size
    :select_siblings => {
      _ = map.select(Selection.above(key >> 8)).size + map.select(Selection.below(key >> 8)).size
    }
    :select_closest => {
      _ = map.select_closest(Selection.above(key)).size
        + map.select_closest(Selection.below(key)).size
    }
    :put => map.put(key, key)
    :move => _ = map.move(key, key + 1)
    :remove => map.remove(key + 1)
  }
}

// The mean time of a call about a new key under a leaf, which `put` adds, `move` changes to the
// next number, and `remove` takes out again.
fn time_at_leaves(edit map: PoMap<Int, Int>, call: Call) -> Duration {
  total = time_of(() => {
    for leaf in leaves { make_call(edit map, call, leaf << 4) }
  })

  total / leaves.size
}

fn check(take map: PoMap<Int, Int>, catch_alls: [Int], is_upside_down: Bool) {
  for key in catch_alls { map.put(key, key) }
  (low, high) = if is_upside_down { (1, catch_alls[0]) } else { (catch_alls[0], 1) }

  // Each round begins with the walk, which is the job that has no call.
  jobs = [none] + Call.all.map(call => some(call))
  measured = shortest_times(7, jobs, job => match job {
    none => time_of(() => _ = map.between(low, high))
    some(call) => time_at_leaves(edit map, call)
  })

  (walk, times) = (measured[0], measured[1..])
  Console.print("{catch_alls}: a walk takes {walk}, and {Call.all} take {times}")
  for at, call in Call.all {
    if times[at] * least_gain(call) > walk { fail TooSlow { catch_alls, is_upside_down, call } }
  }
}

fn main() {
  for is_upside_down in [false, true] {
    var trees = PoMap<Int, Int>.new(compare(_, _, is_upside_down))
    for root in 1..=2 {
      for key in digit_tree(root, depth) { trees.put(key, key) }
    }

    for catch_alls in choices_of_catch_alls { check(copy trees, catch_alls, is_upside_down) }
  }
}
