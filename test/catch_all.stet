// A call at one leaf of a large tree doesn't walk the whole map, even if a catch-all key is linked
// to every leaf. Each is timed against a query that does walk it, so the machine's speed is no
// matter.

import pomap { PoMap, Relation }

// A positive key is within those that its hexadecimal digits start with. The negative ones are
// catch-alls, and are within every greater key.
fn is_within(inner: Int, outer: Int) -> Bool {
  if inner < 0 or outer < 0 { return inner <= outer }

  var rest = inner
  while rest > outer { rest >>= 4 }
  rest == outer
}

fn compare(a: Int, b: Int) -> Relation { Relation.of(is_within(a, b), is_within(b, a)) }

const root = 1
const depth = 4
const leaves: List<Int> = List.filled_by(50, i => (root << (4 * depth)) + 1301 * i)

// How many times quicker than a walk of the whole map a call has to be.
const least_gain = 20

data TooSlow { call: Text }

// The shortest of several times, which is the one that other programs disturbed least.
fn best_time(call: fn()) -> Duration {
  var best = 1h
  for _ in 0..7 {
    start = Clock.monotonic()
    call()
    best = min(best, Clock.monotonic() - start)
  }

  best
}

fn main() {
  var map = PoMap<Int, Int>.new(compare)
  for level in 0..=depth {
    first = root << (4 * level)
    for key in first..2 * first { map.put(key, key) }
  }

  map.put(-1, -1)
  walk = best_time(() => _ = map.between(-1, root))
  change = best_time(() => {
    for leaf in leaves {
      map.remove(leaf)
      map.put(leaf, leaf)
    }
  }) / (2 * leaves.size)

  Console.print("a walk takes {walk}, and a change {change}")
  if change * least_gain > walk { fail TooSlow { call: "a change" } }
}
