import random
import ./graph/orders { compare_bits, every_extension, every_order }
import ./tests/support/entries { keys_of, sorted_keys }
import ./tests/support/model { Kind, Model, every_kind, is_below }
import ./tests/support/numbers { compare_divisors }

// A number is below its multiples.
fn divisor_map(numbers: [Int]) -> PoMap<Int, Text> {
  var map = PoMap<Int, Text>.new(compare_divisors)
  for number in numbers { map.put(number, "#{number}") }
  map
}

test Relation.of {
  true, true   => :equal
  true, false  => :below
  false, true  => :above
  false, false => :incomparable
}

test "an empty map has nothing near any key" {
  map = divisor_map([])
  expect map.is_empty() and map.entries().is_empty()
  expect map.closest_above(6).is_empty() and map.closest_at_or_below(6).is_empty()
}

test "a closest-key query returns every incomparable candidate" {
  map = divisor_map([1, 2, 3, 5, 12, 18, 36])
  expect sorted_keys(map.closest_above(6)) == [12, 18]
  expect sorted_keys(map.closest_below(6)) == [2, 3]
  expect map.closest_above(7).is_empty()
}

test "only an inclusive query returns the key itself" {
  map = divisor_map([2, 6, 12])
  expect sorted_keys(map.closest_above(6)) == [12] and sorted_keys(map.closest_below(6)) == [2]
  expect sorted_keys(map.closest_at_or_above(6)) == [6]
  expect sorted_keys(map.closest_at_or_below(6)) == [6]
}

test "an equal key replaces the value, and the first key stays" {
  var map = divisor_map([6])
  expect map.put(-6, "new") == "#6"
  expect map.entries().map(entry => "{entry.key} {entry.value}") == ["6 new"]
}

test "a value can be changed in place" {
  var map = divisor_map([2, 6])
  if edit map.get(6) is some(value) { value.add("!") }
  expect map.get(6) == "#6!" and map.get(2) == "#2" and map.get(3) is none
}

test "only a stored key has neighbors" {
  map = divisor_map([2, 12])
  expect map.neighbors_above(6) is none and map.neighbors_below(6) is none
  expect map.neighbors_above(12) is some([])
}

test "a removal links the neighbors that nothing else comes between" {
  var map = divisor_map([2, 3, 4, 6, 12])
  expect map.remove(6) == "#6" and map.remove(6) is none

  // 3 is now linked to 12, but 2 still has 4 in the way.
  expect sorted_keys(try map.neighbors_below(12)) == [3, 4]
}

test "the keys between two others come lowest first" {
  map = divisor_map([24, 3, 8, 2, 4, 16, 1])
  expect keys_of(map.between(2, 48))[..2] == [4, 8]
  expect sorted_keys(map.between(2, 48)) == [4, 8, 16, 24]
  expect keys_of(map.between_inclusive(2, 16)) == [2, 4, 8, 16]
}

test "the bounds of a query between two keys needn't be stored, or be spelled as they were" {
  map = divisor_map([2, 3, 6, 12, 18, 36])
  expect keys_of(map.between(1, 12)) is [2, 3, 6] | [3, 2, 6]
  expect keys_of(map.between_inclusive(-2, -12)) == [2, 6, 12]
}

// A search starts from the narrow end. 3 is a second top, and 5 and 7 more bottoms.
test "the order is the same from either end of the map" {
  end = each(Direction.all)
  map = divisor_map(
    if end is :down { [16, 2, 8, 4, 1, 3][..] } else { [16, 2, 8, 4, 560, 5, 7][..] }
  )
  expect map.diagram.narrow_end() == end
  expect keys_of(map.between(2, 16)) == [4, 8]
  expect keys_of(map.between_inclusive(2, 16)) == [2, 4, 8, 16]
}

test "nothing is between keys that are reversed or incomparable" {
  map = divisor_map([2, 3, 4, 8])
  expect map.between_inclusive(8, 2).is_empty() and map.between_inclusive(2, 3).is_empty()
  expect map.between(4, 4).is_empty() and sorted_keys(map.between_inclusive(4, 4)) == [4]
}

// The map and the model, which are given the same changes.
type Pair { map: PoMap<u8, Int> = PoMap.new(compare_bits), model: Model = Model {} }

fn Pair.put(edit self, key: u8, value: Int) {
  expect @map.put(key, value) == @model.values.put(key, value)
}

fn Pair.remove(edit self, key: u8) { expect @map.remove(key) == @model.values.swap_remove(key) }

fn Pair.move(edit self, old_key: u8, new_key: u8) {
  outcome = @map.move(old_key, new_key)
  expect (outcome is :old_key_missing) == not @model.values.has(old_key)
  expect (outcome is :moved) == @model.move(old_key, new_key)
}

fn Pair.remove_selected(edit self, kind: Kind, given: [u8]) {
  selection = selection_of(kind, given)
  listed = @map.select(selection).map(entry => (copy entry.key, copy entry.value))
  removed = @map.remove_selected(selection)
  expect removed.map(item => (item.key, item.value)) == listed
  expect removed.map(item => item.key).sorted() == @model.select(kind, given)
  for item in removed { expect @model.values.swap_remove(item.key) == item.value }
}

// Checks the entries, and the links and ends as they're stored.
fn Pair.check_contents(self) {
  expect @map.size() == @model.values.size and @map.diagram.size() == @map.size()
  expect Map.of(@map.entries(), entry => (copy entry.key, copy entry.value)) == @model.values

  for key, value in @model.values {
    expect @map.get(key) == value
    expect @map.neighbors_above(key).map(found => sorted_keys(found)) == @model.closest_above(key)
    expect @map.neighbors_below(key).map(found => sorted_keys(found)) == @model.closest_below(key)
  }

  tops = @model.keys().filter(key => @model.closest_above(key).is_empty())
  bottoms = @model.keys().filter(key => @model.closest_below(key).is_empty())
  expect sorted_keys(@map.most_general()) == tops
  expect sorted_keys(@map.most_specific()) == bottoms
}

fn Pair.check_query(self, query: u8) {
  above = @model.closest_above(query)
  below = @model.closest_below(query)
  expect sorted_keys(@map.closest_above(query)) == above
  expect sorted_keys(@map.closest_below(query)) == below

  is_stored = @model.values.has(query)
  expect @map.has(query) == is_stored and @map.get(query) == @model.values.get(query)
  expect sorted_keys(@map.closest_at_or_above(query)) == if is_stored { [query] } else { above }
  expect sorted_keys(@map.closest_at_or_below(query)) == if is_stored { [query] } else { below }
}

fn Pair.check_between(self, low: u8, high: u8) {
  check_rising(@map.between(low, high), @model.between(low, high))
  check_rising(@map.between_inclusive(low, high), @model.between_inclusive(low, high))
}

// Checks that these are the expected keys, and that each comes before any that are above it.
fn check_rising(found: [Entry<u8, Int>], expected: [u8]) {
  expect sorted_keys(found) == expected
  for at, entry in found {
    expect not found[at..].any(later => is_below(later.key, entry.key))
  }
}

// The package's selection of this kind, for given keys of any type.
pub fn selection_of<K: Owned>(kind: Kind, keys: [K]) -> Selection<K> {
  from keys

  selection = match (kind.is_above, kind.needs_every) {
    (true, false) => if keys is [key] { Selection.above(key) } else { Selection.above_any(keys) }
    (false, false) => if keys is [key] { Selection.below(key) } else { Selection.below_any(keys) }
    (true, true) => Selection.above_every(keys)
    (false, true) => Selection.below_every(keys)
  }

  if kind.counts_equal { selection.or_equal() } else { selection }
}

fn Pair.check_selection(self, kind: Kind, given: [u8]) {
  selection = selection_of(kind, given)
  listed = @map.select(selection)
  expect listed.all(entry => @model.values.get(entry.key) == entry.value)
  check_rising(if kind.is_above { listed } else { listed.reversed() }, @model.select(kind, given))

  closest = @map.select_closest(selection)
  expect closest.all(entry => @model.values.get(entry.key) == entry.value)
  expect sorted_keys(closest) == @model.select_closest(kind, given)
}

test "every order of five keys agrees with the model, however they arrive" {
  for keys in every_order(5) {
    var pair = Pair {}
    for at, key in keys {
      pair.check_query(key)
      if at >= 3 {
        for low in keys {
          for high in keys { pair.check_between(low, high) }
        }
      }

      pair.put(key, at)
      pair.check_contents()
    }

    for key in keys { pair.check_query(key) }
  }
}

test "any key can be removed from any order of five" {
  for keys in every_order(5) {
    var full = Pair {}
    for at, key in keys { full.put(key, at) }
    for key in keys {
      var pair = copy full
      pair.remove(key)
      pair.check_contents()
    }
  }
}

// The new key may be equal to the old one or to another, or anywhere else in the order.
test "any key of any order of four can be moved anywhere" {
  for keys in every_extension(each(every_order(4))) {
    var full = Pair {}
    for at, key in keys[..4] { full.put(key, at) }
    for old_key in keys {
      var pair = copy full
      pair.move(old_key, keys[4])
      pair.check_contents()
    }
  }
}

// The given keys may be stored, equal to each other, or anywhere else in the order.
test "every selection of up to two keys from every order of three agrees with the model" {
  for stored in every_order(3) {
    for keys in every_extension(stored).flat_map(four => every_extension(four)) {
      var pair = Pair {}
      for at, key in keys[..3] { pair.put(key, at) }
      for end in 3..=5 {
        for kind in every_kind { pair.check_selection(kind, keys[3..end]) }
      }
    }
  }
}

// Whatever can be selected is at or past any of some stored keys.
test "any selection can be removed from any order of five" {
  is_above = each(false, true)
  for keys in every_order(5) {
    var full = Pair {}
    for at, key in keys { full.put(key, at) }
    for bits in 0..32 {
      chosen = List.filled_by(5, at => at).filter(at => ((bits >> at) & 1) == 1).map(at => keys[at])
      kind = Kind { is_above, needs_every: false, counts_equal: true }

      // Each set of keys is removed just once.
      if full.model.select(kind, chosen).size > chosen.size { continue }
      var pair = copy full
      pair.remove_selected(kind, chosen)
      pair.check_contents()
    }
  }
}

// With five bits, steps often name the same key or related ones.
type SmallKey = u8 where it < 32

type Step =
  | put(SmallKey, Int)
  | remove(SmallKey)
  | move(SmallKey, SmallKey)
  | query(SmallKey)
  | between(SmallKey, SmallKey)
  | select(List<SmallKey>)
  | remove_selected(List<SmallKey>, Kind)

test "any steps agree with the model" (steps: List<Step>) {
  var pair = Pair {}
  for step in steps {
    match step {
      :put(key, value) => pair.put(key, value)
      :remove(key) => pair.remove(key)
      :move(old_key, new_key) => pair.move(old_key, new_key)
      :query(key) => pair.check_query(key)
      :between(low, high) => pair.check_between(low, high)
      :select(keys) => {
        for kind in every_kind { pair.check_selection(kind, keys.map(key => u8(key))) }
      }
      :remove_selected(keys, kind) => pair.remove_selected(kind, keys.map(key => u8(key)))
    }

    pair.check_contents()
  }
}

// Generated lists of steps are short, so this grows a larger map and then empties it.
test "a map of dozens of keys agrees with the model" (seed: u16) {
  var pair = Pair {}, rng = random.new(seed)
  for step in 0..120 {
    key = u8(rng.below(128))
    pair.check_query(key)
    pair.check_between(key & u8(rng.below(128)), key | u8(rng.below(128)))
    if step % 3 == 2 { pair.remove(try rng.choice(pair.model.keys())) } else { pair.put(key, step) }
    if step % 20 == 0 { pair.check_contents() }
  }

  for key in pair.model.values.keys() {
    pair.remove(key)
    if pair.map.size() % 10 == 0 { pair.check_contents() }
  }
}

test "selections from a map of dozens of keys agree with the model" (seed: u16) {
  var pair = Pair {}, rng = random.new(seed)
  for round in 0..8 {
    for step in 0..20 { pair.put(u8(rng.below(128)), 20 * round + step) }
    given = List.filled_by(rng.below(5), _ => u8(rng.below(128)))
    for kind in every_kind { pair.check_selection(kind, given) }
    pair.remove_selected(try rng.choice(every_kind), given)
    pair.check_contents()
  }
}

// A long list of links is mended in other ways than a short one. The 70 keys with four of the eight
// bits are all linked to the key with none, and to the key with all.
test "removing few or many keys of a wide map agrees with the model" (seed: u16) {
  var pair = Pair {}, rng = random.new(seed)
  middle = List.filled_by(256, key => u8(key)).filter(key => key.count_ones() == 4)
  var keys = middle + [0, 0xff]
  rng.shuffle(edit keys)
  for at, key in keys { pair.put(key, at) }

  share = rng.below(10)
  chosen = middle.filter(_ => rng.below(10) <= share)
  is_above = rng.below(2) == 0
  pair.remove_selected(Kind { is_above, needs_every: false, counts_equal: true }, chosen)
  pair.check_contents()
}

test "moves in a map of dozens of keys agree with the model" (seed: u16) {
  var pair = Pair {}, rng = random.new(seed)
  for step in 0..30 { pair.put(u8(rng.below(128)), step) }
  for step in 1..=40 {
    pair.move(try rng.choice(pair.model.keys()), u8(rng.below(128)))
    if step % 5 == 0 { pair.check_contents() }
  }
}

// For tests that can't read the links through a comparison.
pub fn diagram_in<K: Owned, V: Owned>(map: PoMap<K, V>) -> read Diagram { map.diagram }

// For tests of maps that would take too long to fill. The links have to be those of the keys.
pub fn map_with_links<K: Owned + Copy>(
  take compare: fn(K, K) -> Relation,
  keys: [K],
  take diagram: Diagram,
) -> PoMap<K, Size> {
  items = List.filled_by(keys.size, node => Item { key: keys[node], value: Size(node) })
  PoMap { compare, items, diagram }
}
