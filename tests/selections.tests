// Examples of selections. A number is below its multiples.

import pomap { Entry, Item, PoMap, Selection }
import ./support/numbers { Badge, Numbers, compare_badges, nine_numbers, numbers_of }

// These two also check that each key has its own value.
fn listed_keys(entries: [Entry<Int, Int>]) -> List<Int> {
  expect entries.all(entry => entry.value == 10 * entry.key)
  entries.map(entry => copy entry.key)
}

fn removed_keys(items: [Item<Int, Int>]) -> List<Int> {
  expect items.all(item => item.value == 10 * item.key)
  items.map(item => item.key)
}

fn closest(map: Numbers, selection: Selection<Int>) -> List<Int> {
  listed_keys(map.select_closest(selection)).sorted()
}

// Whether these are the expected keys, and each comes before its multiples.
fn is_rising(keys: [Int], expected: [Int]) -> Bool {
  keys.sorted() == expected
    and every at, key in keys { keys[at + 1..].all(later => key % later != 0) }
}

fn is_falling(keys: [Int], expected: [Int]) -> Bool { is_rising(keys.reversed(), expected) }

test "all that's above or below one key is listed nearest first" (seed: u16) {
  map = nine_numbers(seed)
  expect is_rising(listed_keys(map.select(Selection.above(4))), [12, 36, 60])
  expect is_rising(listed_keys(map.select(Selection.above(4).or_equal())), [4, 12, 36, 60])
  expect is_falling(listed_keys(map.select(Selection.below(24))), [2, 3, 4, 6, 12])
  expect map.select(Selection.above(7)).is_empty()
}

test "the closest keys that several others share" (seed: u16) {
  var map = nine_numbers(seed)
  expect closest(map, Selection.above_every([4, 9])) == [36]
  expect closest(map, Selection.above_every([5, 9])).is_empty()
  expect closest(map, Selection.below_every([36, 60])) == [12]
  expect closest(map, Selection.above_every([2, 3])) == [6]
  map.remove(6)
  expect closest(map, Selection.above_every([2, 3])) == [12, 18]
}

test "given keys may be repeated or comparable" (seed: u16) {
  map = nine_numbers(seed)
  selection = Selection.above_every([4, 12, 4])
  expect is_rising(listed_keys(map.select(selection)), [36, 60])
  expect closest(map, selection) == [36, 60]
  expect is_rising(listed_keys(map.select(selection.or_equal())), [12, 36, 60])
  expect closest(map, selection.or_equal()) == [12]
}

test "a key that's above several of the given ones is listed once" (seed: u16) {
  map = nine_numbers(seed)
  expect is_rising(listed_keys(map.select(Selection.above_any([4, 9]))), [12, 18, 36, 60])
  expect closest(map, Selection.above_any([4, 9])) == [12, 18]
  expect is_rising(listed_keys(map.select(Selection.above_any([2, 4]))), [4, 6, 12, 18, 36, 60])
  expect closest(map, Selection.above_any([2, 4])) == [4, 6]
}

test "with no given keys, any selects nothing and every selects the whole map" (seed: u16) {
  var map = nine_numbers(seed)
  all = [2, 3, 4, 5, 6, 12, 18, 36, 60]
  expect map.select(Selection.above_any([])).is_empty()
  before = listed_keys(map.entries())
  expect map.remove_selected(Selection.above_any([])).is_empty()
  expect listed_keys(map.entries()) == before

  expect is_rising(listed_keys(map.select(Selection.above_every([]))), all)
  expect closest(map, Selection.above_every([])) == [2, 3, 5]
  expect is_rising(removed_keys(map.remove_selected(Selection.above_every([]))), all)
  expect map.is_empty() and map.most_general().is_empty() and map.most_specific().is_empty()

  for key in [14, 7] { map.put(key, 10 * key) }
  expect listed_keys(map.closest_above(7)) == [14] and listed_keys(map.most_specific()) == [7]
}

test "removing what's above any of two keys leaves new most general keys" (seed: u16) {
  var map = nine_numbers(seed)
  selection = Selection.above_any([12, 9]).or_equal()
  expect is_rising(removed_keys(map.remove_selected(selection)), [12, 18, 36, 60])
  expect map.size() == 5 and listed_keys(map.most_general()).sorted() == [4, 5, 6]
  expect map.remove_selected(selection).is_empty()

  map.put(36, 360)
  expect listed_keys(try map.neighbors_below(36)).sorted() == [4, 6]
}

test "removing what's below both of two keys leaves new most specific keys" (seed: u16) {
  var map = nine_numbers(seed)
  expect is_falling(removed_keys(map.remove_selected(Selection.below_every([12, 18]))), [2, 3, 6])
  expect listed_keys(map.most_specific()).sorted() == [4, 5, 18]
  expect listed_keys(try map.neighbors_below(12)) == [4] and map.get(12) == 120
}

const primes: List<Int> = [
  2, 3, 5, 7, 11, 13, 17, 19, 23, 29, 31, 37, 41, 43, 47, 53, 59, 61, 67, 71, 73, 79, 83, 89, 97,
  101, 103, 107, 109, 113, 127, 131, 137, 139, 149, 151, 157, 163, 167, 173,
]

// Up to 32 keys are removed in one way, and more in another.
test "a key that loses most of its neighbors keeps the rest" (seed: u16) {
  count = each(32, 33)
  var map = numbers_of([1] + primes, seed)
  removed = map.remove_selected(Selection.above_any(primes[..count]).or_equal())
  expect removed_keys(removed).sorted() == primes[..count]
  expect listed_keys(map.closest_above(1)).sorted() == primes[count..]
}

test "a removal hands over the keys as they were stored, even if they can't be copied" {
  var map = PoMap<Badge, Badge>.new(compare_badges)
  _ = map.put(Badge { number: -6 }, Badge { number: 1 })
  given = Badge { number: 6 }
  removed = map.remove_selected(Selection.below(given).or_equal())

  // The removed entry outlives later changes, and the given key was only borrowed.
  _ = map.put(given, Badge { number: 2 })
  expect removed.map(item => (item.key.number, item.value.number)) == [(-6, 1)]
}
