// However wide a map's folders are, and whichever of its keys go or stay, removing a selection
// takes no more than a few times as long as listing the whole map. The shapes are drawn at random.

import pomap { Selection }
import random
import ./support/paths { PathMap, Side, catch_all, map_of, tree }
import ./support/timing { shortest_time, time_on_copy }

data TooSlow { slow_count: Int }

// Removing the whole map takes about three times as long as listing it.
const most_listings = 8

const folders: List<Text> = ["/a/", "/b/", "/c/"]

// Each folder is wide, and may have a catch-all. So may the root.
fn draw_keys(edit rng: random.Rng) -> List<Text> {
  var keys: List<Text> = ["/"], catch_alls = List<Text>()
  for folder in folders {
    keys.extend(tree(folder, 30 + rng.below(8), 3))
    if rng.below(3) > 0 { catch_alls.push("{folder}*") }
  }

  if rng.below(2) == 0 { catch_alls.push(catch_all) }
  keys + catch_alls
}

// A folder, its catch-all, or half of its leaves.
fn draw_given(edit rng: random.Rng, keys: [Text]) -> List<Text> {
  folder = folders[rng.below(folders.size)]
  match rng.below(3) {
    0 => [folder]
    1 => ["{folder}*"]
    else =>
      keys.filter(key => key.starts_with(folder) and key.count("/") == 5 and rng.below(2) == 0)
  }
}

fn best_of_three(map: PathMap, call: fn(edit PathMap)) -> Duration {
  shortest_time(3, () => time_on_copy(map, call))
}

fn main() {
  var rng = random.new(1), slow_count = 0
  for shape in 0..4 {
    is_upside_down = shape % 2 == 1
    keys = draw_keys(edit rng)
    map = map_of(keys, is_upside_down)
    everything = best_of_three(map, (edit same) => _ = same.select(Selection.above_every([])))
    for _ in 0..8 {
      given = draw_given(edit rng, keys)
      side = Side.all[rng.below(2)]
      exclusive = side.of_any(given, is_upside_down)
      selection = if rng.below(2) == 0 { exclusive } else { exclusive.or_equal() }
      listing = best_of_three(map, (edit same) => _ = same.select(selection))
      removal = best_of_three(map, (edit changed) => changed.remove_selected(selection))
      Console.print(
        "{side} of {given.size} from {given[0]}: list {listing}, remove {removal}, list all {everything}"
      )

      if removal > listing * 2 + everything * most_listings { slow_count += 1 }
    }
  }

  if slow_count > 0 { fail TooSlow { slow_count } }
}
