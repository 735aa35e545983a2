// Removing all that's beyond one key costs about as much as removing that key along with it.

import pomap { Selection }
import ./support/paths { PathMap, Side, catch_all, map_of, tree }
import ./support/timing { shortest_times, time_on_copy }

data Wrong { what: Text }
data TooSlow { what: Text }

fn check_speed(what: Str, map: PathMap, selection: Selection<Text>) {
  times = shortest_times(3, [selection, selection.or_equal()], removed => {
    time_on_copy(map, (edit changed) => changed.remove_selected(removed))
  })

  (keeping, whole) = (times[0], times[1])
  Console.print("emptying {what} takes {keeping}, and removing it whole {whole}")
  if keeping > whole * 3 { fail TooSlow { what } }
}

fn neighbors(map: PathMap, key: Text, side: Side, is_upside_down: Bool) -> List<Text> {
  map.select_closest(side.of_any([key], is_upside_down)).map(entry => copy entry.key)
}

fn check_catch_all(is_upside_down: Bool) {
  var map = map_of(tree("/", 16, 5) + [catch_all], is_upside_down)
  given: List<Text> = [catch_all]
  selection = Side.outward.of_any(given, is_upside_down)
  check_speed("a tree beside a catch-all", map, selection)

  removed = map.remove_selected(selection)
  if removed.size != 1_118_481 { fail Wrong { what: "the count" } }

  // A key's value is its position, so the parent of the key with value v has (v - 1) / 16.
  var is_gone = List.filled(removed.size, false)
  for item in removed {
    if item.value > 0 and is_gone[(item.value - 1) / 16] { fail Wrong { what: "the order" } }
    is_gone[item.value] = true
  }

  if removed[removed.size - 1].key != "/" { fail Wrong { what: "the last entry" } }
  if map.size() != 1 or map.get(catch_all) != 1_118_481 { fail Wrong { what: "what's left" } }
  if Side.all.any(side => not neighbors(map, catch_all, side, is_upside_down).is_empty()) {
    fail Wrong { what: "the catch-all's links" }
  }
}

fn check_folder(is_upside_down: Bool) {
  keys = tree("/", 0, 0) + tree("/src/", 8, 4) + tree("/photos/", 12_000, 1)
  var map = map_of(keys, is_upside_down)
  given: List<Text> = ["/photos/"]
  selection = Side.inward.of_any(given, is_upside_down)
  check_speed("a folder", map, selection)

  if map.remove_selected(selection).size != 12_000 or map.size() != 4683 {
    fail Wrong { what: "the counts" }
  }

  if not neighbors(map, "/photos/", :inward, is_upside_down).is_empty()
      or neighbors(map, "/photos/", :outward, is_upside_down) != ["/"] {
    fail Wrong { what: "the folder's links" }
  }
}

fn main() {
  for is_upside_down in [false, true] {
    check_folder(is_upside_down)
    check_catch_all(is_upside_down)
  }
}
