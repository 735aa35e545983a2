// Moves leaves of a tree of 69,905 keys, checks the answers, and prints the times. A move is timed
// against a query that walks the whole map, so the machine's speed is no matter.

import pomap { Entry, PoMap, Relation, Selection }
import ./support/timing { shortest_times, time_of }

// A path's digits are in base 32, so there's room beside a parent's 16 children.
const base = 32

// A key is within another if each of the other's paths is the start of one of its own. In the tree,
// each has just one path.
type Paths = List<Int>
type Tree = PoMap<Paths, Int>

fn is_within(inner: Paths, outer: Paths) -> Bool {
  outer.all(prefix => inner.any(path => starts_with(path, prefix)))
}

fn starts_with(path: Int, prefix: Int) -> Bool {
  var rest = path
  while rest > prefix { rest /= base }
  rest == prefix
}

fn compare(a: Paths, b: Paths, is_upside_down: Bool) -> Relation {
  (lower, upper) = if is_upside_down { (b, a) } else { (a, b) }
  Relation.of(is_within(lower, upper), is_within(upper, lower))
}

const root = 1

fn paths_at(depth: Size) -> List<Int> {
  var paths: List<Int> = [root]
  for _ in 0..depth {
    paths = paths.flat_map(parent => List.filled_by(16, i => parent * base + i))
  }

  paths
}

const leaves: List<Int> = paths_at(4)

// Each value is its key's path.
fn tree(is_upside_down: Bool) -> Tree {
  var map = Tree.new(compare(_, _, is_upside_down))
  for depth in 0..=4 {
    for path in paths_at(depth) { map.put([path], path) }
  }

  map
}

data Wrong { what: Text }
data TooSlow { what: Text }

fn move(edit map: Tree, old_key: Paths, new_key: Paths) {
  if map.move(old_key, new_key) is not :moved { fail Wrong { what: "the outcome" } }
}

fn values_of(entries: List<Entry<Paths, Int>>?) -> List<Int> {
  found = entries else fail Wrong { what: "a stored key" }
  found.map(entry => copy entry.value)
}

fn check_moving_under_a_leaf(take map: Tree) {
  (leaf, other) = (leaves[0], leaves[40_000])
  move(edit map, [leaf], [other * base])
  if map.get([other * base]) != leaf or map.has([leaf]) { fail Wrong { what: "the value" } }
  if values_of(map.neighbors_above([other * base])) != [other] { fail Wrong { what: "the links" } }
  if values_of(map.neighbors_below([leaf / base])).size != 15 {
    fail Wrong { what: "the siblings" }
  }

  if map.size() != 69_905 { fail Wrong { what: "the size" } }
}

data Trip { what: Str, old_key: Paths, new_key: Paths }

// One more leaf, which is a child of the root. A walk from its parent covers the whole map.
const high_leaf = root * base + 16

fn trips() -> List<Trip> {
  leaf = leaves[0]
  [
    Trip { what: "under another leaf", old_key: [leaf], new_key: [leaves[40_000] * base] },
    Trip { what: "under itself", old_key: [leaf], new_key: [leaf * base] },
    Trip { what: "to an equal key", old_key: [leaf], new_key: [leaf, root] },
    Trip {
      what: "under itself and more leaves than it has siblings",
      old_key: [high_leaf],
      new_key: [high_leaf] + leaves[..17],
    },
  ]
}

type Job = walk | move

fn time_walk(map: Tree) -> Duration {
  time_of(() => {
    _ = map.select(Selection.below([root])).size + map.select(Selection.above([root])).size
  })
}

// The way back isn't timed, since a put just under the root does walk the whole map.
fn time_move(edit map: Tree, old_key: Paths, new_key: Paths) -> Duration {
  time = time_of(() => move(edit map, old_key, new_key))
  move(edit map, new_key, old_key)
  time
}

fn check_speed(take map: Tree) {
  map.put([high_leaf], high_leaf)
  for Trip { what, old_key, new_key } in trips() {
    times = shortest_times(7, Job.all, job => match job {
      :walk => time_walk(map)
      :move => time_move(edit map, old_key, new_key)
    })

    (walk, time) = (times[Int(Job.walk)], times[Int(Job.move)])
    Console.print("a walk takes {walk}, and moving a leaf {what} {time}")
    if time * 20 > walk { fail TooSlow { what } }
  }
}

fn main() {
  check_moving_under_a_leaf(tree(false))
  for is_upside_down in [false, true] { check_speed(tree(is_upside_down)) }
}
