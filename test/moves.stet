// Moves leaves of a tree of 69,905 keys, checks the answers, and prints the times. A move is timed
// against a query that walks the whole map, so the machine's speed is no matter.

import pomap { Entry, PoMap, Relation, Selection }
import ./support/numbers { digit_tree, starts_with }
import ./support/shapes { relation_of }
import ./support/timing { shortest_times, time_of }

// A path's digits are in base 32, so there's room beside a parent's 16 children.
const digit_bits = 5
const base = 1 << digit_bits

// A key is some paths, and is within another if each of the other's paths is the start of one of
// its own. In the tree, each has just one path.
type Key = List<Int>
type Tree = PoMap<Key, Int>

fn is_within(inner: Key, outer: Key) -> Bool {
  outer.all(prefix => inner.any(path => starts_with(path, prefix, digit_bits)))
}

fn compare(a: Key, b: Key, is_upside_down: Bool) -> Relation {
  relation_of(is_within(a, b), is_within(b, a), is_upside_down)
}

const root = 1
const paths: List<Int> = digit_tree(root, 4, digit_bits)
const leaves: List<Int> = copy paths.last_items(16.pow(4))

// Each value is its key's path.
fn tree(is_upside_down: Bool) -> Tree {
  var map = Tree.new(compare(_, _, is_upside_down))
  for path in paths { map.put([path], path) }
  map
}

data Wrong { what: Text }
data TooSlow { what: Text }

fn move(edit map: Tree, old_key: Key, new_key: Key) {
  if map.move(old_key, new_key) is not :moved { fail Wrong { what: "the outcome" } }
}

fn values_of(entries: List<Entry<Key, Int>>?) -> List<Int> {
  found = entries else fail Wrong { what: "a stored key" }
  found.map(entry => copy entry.value)
}

fn check_moving_under_a_leaf(take map: Tree) {
  (leaf, other) = (leaves[0], leaves[40_000])
  move(edit map, [leaf], [other * base])
  if map.get([other * base]) != leaf or map.has([leaf]) { fail Wrong { what: "the value" } }
  if values_of(map.neighbors_above([other * base])) != [other] { fail Wrong { what: "the links" } }
  if values_of(map.neighbors_below([leaf / base])).size != 15 {
    fail Wrong { what: "the siblings" }
  }

  if map.size() != 69_905 { fail Wrong { what: "the size" } }
}

data Trip { what: Str, old_key: Key, new_key: Key }

// One more leaf, which is a child of the root. A walk from its parent covers the whole map.
const high_leaf = root * base + 16

fn trips() -> List<Trip> {
  leaf = leaves[0]
  [
    Trip { what: "under another leaf", old_key: [leaf], new_key: [leaves[40_000] * base] },
    Trip { what: "under itself", old_key: [leaf], new_key: [leaf * base] },
    Trip { what: "to an equal key", old_key: [leaf], new_key: [leaf, root] },
    Trip {
      what: "under itself and more leaves than it has siblings",
      old_key: [high_leaf],
      new_key: [high_leaf] + leaves[..17],
    },
  ]
}

type Job = walk | move

fn time_walk(map: Tree) -> Duration {
  time_of(() => {
    _ = map.select(Selection.below([root])).size + map.select(Selection.above([root])).size
  })
}

// The way back isn't timed, since a put just under the root does walk the whole map.
fn time_move(edit map: Tree, old_key: Key, new_key: Key) -> Duration {
  time = time_of(() => move(edit map, old_key, new_key))
  move(edit map, new_key, old_key)
  time
}

fn check_speed(take map: Tree) {
  map.put([high_leaf], high_leaf)
  for Trip { what, old_key, new_key } in trips() {
    times = shortest_times(7, Job.all, job => match job {
      :walk => time_walk(map)
      :move => time_move(edit map, old_key, new_key)
    })

    (walk, time) = (times[Int(Job.walk)], times[Int(Job.move)])
    Console.print("a walk takes {walk}, and moving a leaf {what} {time}")
    if time * 20 > walk { fail TooSlow { what } }
  }
}

fn main() {
  check_moving_under_a_leaf(tree(false))
  for is_upside_down in [false, true] { check_speed(tree(is_upside_down)) }
}
