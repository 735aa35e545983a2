// Removes selections from large maps of several shapes, and checks what's left. Each removal is
// timed against removing the same keys one at a time, so the machine's speed is no matter.

import pomap { Selection }
import ./support/numbers {
  Numbers, compare_digits_with_catch_all, compare_numbers, compare_sets, count_from, digit_tree,
  map_of,
}
import ./support/timing { shortest_times, time_of, time_on_copy }

data Wrong { what: Text }
data TooSlow { what: Text }

type Way = only_list | together | nearest_first | farthest_first

fn Way.run(self, edit map: Numbers, selection: Selection<Int>, keys: [Int]) {
  match self {
    :only_list => _ = map.select(selection)
    :together => map.remove_selected(selection)
    :nearest_first => {
      for key in keys { map.remove(key) }
    }
    :farthest_first => {
      for _, key in reverse keys { map.remove(key) }
    }
  }
}

fn links_of(map: Numbers) -> List<(Int, Int)> {
  map.entries()
    .flat_map(lower => map.closest_above(lower.key).map(upper => (copy lower.key, copy upper.key)))
    .sorted()
}

// Returns the removal's time.
fn measure(what: Str, map: Numbers, selection: Selection<Int>, count: Size) -> Duration {
  keys = map.select(selection).map(entry => copy entry.key)
  if keys.size != count { fail Wrong { what } }

  // The first round also notes the links that each way leaves.
  var first_times = List<Duration>(), links = List<List<(Int, Int)>>()
  for way in Way.all {
    var changed = copy map
    first_times.push(time_of(() => way.run(edit changed, selection, keys)))
    if way is not :only_list { links.push(links_of(changed)) }
  }

  times = shortest_times(6, Way.all, way => {
    // A way that's far slower than the selection's removal needn't be timed again.
    first = first_times[Int(way)]
    if first > first_times[Int(Way.together)] * 10 { return first }
    min(first, time_on_copy(map, (edit changed) => way.run(edit changed, selection, keys)))
  })

  (listing, together) = (times[Int(Way.only_list)], times[Int(Way.together)])
  singly = min(times[Int(Way.nearest_first)], times[Int(Way.farthest_first)])
  Console.print("{what}, {count} keys: list {listing}, remove {together}, one at a time {singly}")
  if links.any(left => left != links[0]) { fail Wrong { what } }

  // The margin is for noise, since the two can be close. Beside a catch-all key, the wrong order of
  // single removals takes 50 times as long as the right one.
  if together - listing > singly * 2 + 200us { fail TooSlow { what } }
  together
}

fn check_branch(take tree: Numbers) {
  ancestors = tree.select(Selection.above(0x13579)).map(entry => copy entry.key)
  if ancestors != [0x1357, 0x135, 0x13, 0x1] { fail Wrong { what: "a leaf's ancestors" } }

  removed = tree.remove_selected(Selection.below(0x13))
  if removed.size != 4368 or tree.size() != 65_537 { fail Wrong { what: "the sizes" } }
  if not tree.most_specific().any(entry => entry.key == 0x13) { fail Wrong { what: "the ends" } }
  if not (tree.neighbors_above(0x13) is some([root]) and root.key == 0x1) {
    fail Wrong { what: "the branch's link" }
  }
}

fn main() {
  var tree = map_of(compare_digits_with_catch_all, digit_tree(1, 4))
  check_branch(copy tree)
  _ = measure("a branch", tree, Selection.below(0x13), 4368)
  few = measure("a leaf's ancestors", tree, Selection.above(0x13579), 4)
  all = measure("a whole tree", tree, Selection.above_every([]), 69_905)
  if few * 50 > all { fail TooSlow { what: "a few keys of a tree" } }

  // The catch-all is the newest key, so it's the one that a removal renumbers.
  tree.put(-1, -1)
  newest_leaves = count_from(0x1ff00, 256)
  _ = measure(
    "the keys beside a catch-all",
    tree,
    Selection.above_any(newest_leaves).or_equal(),
    275,
  )
  _ = measure("a catch-all", tree, Selection.below(0x13579), 1)
  _ = measure("a branch and a catch-all", tree, Selection.below(0x13), 4369)
  _ = measure("a whole tree and a catch-all", tree, Selection.above_every([]), 69_906)

  _ = measure(
    "half a chain",
    map_of(compare_numbers, count_from(0, 5000)),
    Selection.above(2499),
    2500,
  )
  _ = measure("subsets", map_of(compare_sets, count_from(0, 1 << 11)), Selection.above(0b11), 511)
}
