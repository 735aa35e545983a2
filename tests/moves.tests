// Examples of moves. A number is below its multiples.

import pomap { PoMap, Relation }
import ./support/entries { keys_of, sorted_keys }
import ./support/numbers {
  Badge, Numbers, compare_badges, compare_divisors, nine_numbers, numbers_of,
}

fn above(map: Numbers, key: Int) -> List<Int> {
  sorted_keys(map.neighbors_above(key) else panic("the key is stored"))
}

fn below(map: Numbers, key: Int) -> List<Int> {
  sorted_keys(map.neighbors_below(key) else panic("the key is stored"))
}

// Each key's value and neighbors.
fn contents(map: Numbers) -> Map<Int, (Int, List<Int>, List<Int>)> {
  Map.of(map.entries(), entry => {
    (copy entry.key, (copy entry.value, above(map, entry.key), below(map, entry.key)))
  })
}

test "an entry moves to a key below its own" (seed: u16) {
  var map = nine_numbers(seed)
  expect map.move(18, 9) == :moved
  expect map.get(9) == 180 and not map.has(18) and map.size() == 9
  expect below(map, 9) == [3] and above(map, 9) == [36]
}

test "an entry moves to a key above its own" (seed: u16) {
  var map = nine_numbers(seed)
  expect map.move(12, 24) == :moved and map.get(24) == 120
  expect below(map, 24) == [4, 6] and above(map, 24).is_empty()
  expect above(map, 4) == [24, 36, 60]
}

test "an entry moves to an unrelated key, and back" (seed: u16) {
  var map = nine_numbers(seed)
  expect map.move(6, 7) == :moved and map.get(7) == 60
  expect above(map, 7).is_empty() and below(map, 7).is_empty()
  expect above(map, 3) == [12, 18]
  expect map.move(7, 6) == :moved and contents(map) == contents(nine_numbers(seed))
}

test "an entry moves from the top to the bottom" (seed: u16) {
  var map = nine_numbers(seed)
  expect map.move(36, 1) == :moved and map.get(1) == 360
  expect sorted_keys(map.most_specific()) == [1] and above(map, 1) == [2, 3, 5]
  expect sorted_keys(map.most_general()) == [18, 60]
}

test "an entry that was below all the others moves above them" (seed: u16) {
  var map = numbers_of([1, 2, 3, 6, 12], seed)
  expect keys_of(map.between_inclusive(1, 24)) is [1, 2, 3, 6, 12] | [1, 3, 2, 6, 12]

  expect map.move(1, 24) == :moved and map.get(24) == 10
  expect keys_of(map.between_inclusive(1, 24)) is [2, 3, 6, 12, 24] | [3, 2, 6, 12, 24]
  expect sorted_keys(map.most_specific()) == [2, 3]
}

test "a removal and a move in a copy leave the first map as it was" (seed: u16) {
  first = numbers_of([2, 3, 6, 12], seed)
  var second = copy first
  second.remove(6)
  expect second.move(3, 5) == :moved
  expect sorted_keys(second.closest_below(12)) == [2] and second.get(5) == 30
  expect sorted_keys(first.closest_below(6)) == [2, 3] and not first.has(5)
}

test "nothing moves if the old key isn't stored" (seed: u16) {
  var map = nine_numbers(seed)
  expect map.move(7, 14) == :old_key_missing and not map.has(7) and not map.has(14)
  expect map.move(7, 7) == :old_key_missing and map.move(7, 12) == :old_key_missing
  expect contents(map) == contents(nine_numbers(seed))

  var empty = Numbers.new(compare_divisors)
  expect empty.move(7, 14) == :old_key_missing and empty.is_empty()
}

test "nothing moves if another entry has the new key, however it's spelled" (seed: u16) {
  var map = nine_numbers(seed)
  expect map.move(6, each(2, 5, 12, -12)) == :new_key_taken
  expect contents(map) == contents(nine_numbers(seed))
}

type Tags = List<Text>

fn compare_tags(a: Tags, b: Tags) -> Relation {
  Relation.of(b.all(tag => a.has(tag)), a.all(tag => b.has(tag)))
}

test "a move to an equal key changes its spelling" {
  var map = PoMap<Tags, Int>.new(compare_tags)
  map.put(["vegan", "soup"], 40)
  expect map.move(["soup", "vegan"], ["soup", "vegan"]) == :moved
  expect map.entries().map(entry => (entry.key.join(", "), copy entry.value))
    == [("soup, vegan", 40)]
}

test "an entry moves even if its key and value can't be copied" {
  var map = PoMap<Badge, Badge>.new(compare_badges)
  _ = map.put(Badge { number: 6 }, Badge { number: 1 })
  old_key = Badge { number: -6 }
  expect map.move(old_key, Badge { number: -12 }) == :moved

  // The old key was only borrowed.
  expect not map.has(old_key)
  expect map.entries().map(entry => (entry.key.number, entry.value.number)) == [(-12, 1)]
}

test "an entry whose value is none is stored, and moves like any other" {
  var map = PoMap<Int, Int?>.new(compare_divisors)
  map.put(6, none)
  expect map.has(6) and not map.has(3)
  expect map.move(6, 12) == :moved
  expect map.size() == 1 and map.has(12) and not map.has(6)
}
