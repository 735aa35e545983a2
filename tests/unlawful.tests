// A comparison that isn't a partial order may get wrong answers, but it can't damage the map.
//
// A map can't be looked at after a panic. So these tests show that a put, a move or the removal of
// a selection only panics where a search that can't change the map does, and that no other change
// ever panics.

import random
import runtime
import sim
import tasks
import /graph/diagram { Diagram, Direction }
import /graph/orders { compare_bits, every_order }
import /graph/search
import /pomap { Entry, PoMap, Relation, diagram_in, selection_of }
import ./support/model { Kind, every_kind }

// A key that has `lies` gets those answers, by the number of the key that it's compared with.
data Key { number: Size, bits: u8 = 0, lies: List<Relation> = [] }
type KeyMap = PoMap<Key, Size>

fn compare_keys(first: Key, second: Key) -> Relation {
  second.lies.get(first.number) else compare_bits(first.bits, second.bits)
}

fn every_list_of_answers(size: Size) -> List<List<Relation>> {
  if size == 0 { return [[]] }
  every_list_of_answers(size - 1).flat_map(start => Relation.all.map(last => start + [last]))
}

// The call's result, or none if it met a contradiction. No other panic is allowed.
fn unless_contradicted<R: Copy + Owned>(call: concurrent fn() -> R) -> R? {
  tasks.isolated(() => call()) catch tasks.StopReport(_) {
    expect runtime.last_stop() is some(stop)
      and stop.message.contains("the map's comparison isn't a partial order")
    return none
  }
}

fn contents(map: KeyMap) -> Map<Size, Size> {
  Map.of(map.entries(), entry => (entry.key.number, copy entry.value))
}

// The links are still the direct ones of some partial order.
fn check_links(map: KeyMap) {
  diagram = diagram_in(map)
  expect diagram.size() == map.size()
  for node in 0..diagram.size() {
    for direction in Direction.all {
      neighbors = diagram.neighbors(node, direction)
      expect Set.of(neighbors).size == neighbors.size
      expect diagram.ends(direction).has(node) == neighbors.is_empty()
      for next in neighbors {
        expect diagram.neighbors(next, direction.opposite()).has(node)
        expect not diagram.beyond([next], direction).any(far => far == node or neighbors.has(far))
      }
    }
  }
}

// Puts a key whose number is new. It either is added or replaces one value, or else it panics.
fn check_put(edit map: KeyMap, key: Key) -> Bool {
  stored = map.entries().map(entry => copy entry.key)
  place = unless_contradicted(() => {
    search.locate(diagram_in(map), node => compare_keys(stored[node], key))
  })

  outcome = unless_contradicted(() => {
    var changed = copy map
    replaced = changed.put(key, key.number)
    (changed, replaced)
  })

  expect (outcome is none) == (place is none)
  (changed, replaced) = outcome else return false

  var expected = contents(map)
  number = if place is some(:at(node)) { stored[node].number } else { key.number }
  expect replaced == expected.put(number, key.number) and contents(changed) == expected
  map = changed
  check_links(map)
  true
}

fn check_remove(edit map: KeyMap, key: Key) {
  var expected = contents(map)
  if map.remove(key) is some(removed) { expected.retain((_, value) => value != removed) }
  expect contents(map) == expected
  check_links(map)
}

// Moves to a key whose number is new. Just one value moves, or nothing changes, or else it panics.
fn check_move(edit map: KeyMap, old_key: Key, new_key: Key) -> Bool {
  stored = map.entries().map(entry => copy entry.key)
  found = search.find(diagram_in(map), node => compare_keys(stored[node], old_key))
  place = unless_contradicted(() => {
    search.locate(diagram_in(map), node => compare_keys(stored[node], new_key))
  })

  ending = unless_contradicted(() => {
    var changed = copy map
    outcome = changed.move(old_key, new_key)
    (changed, outcome)
  })

  expect (ending is none) == (found is not none and place is none)
  (changed, outcome) = ending else return false

  var expected = contents(map)
  if outcome is :moved {
    node = found else panic("the old key was found")
    expected[new_key.number] = expected.swap_remove(stored[node].number) else panic("it's stored")
  }

  expect contents(changed) == expected
  map = changed
  check_links(map)
  true
}

// It takes out just what listing gives, or else both of them panic.
fn check_remove_selected(edit map: KeyMap, kind: Kind, given: [Key]) -> Bool {
  _ = unless_contradicted(() => map.select_closest(selection_of(kind, given)).size)
  listed = unless_contradicted(() => {
    map.select(selection_of(kind, given)).map(entry => (entry.key.number, copy entry.value))
  })

  outcome = unless_contradicted(() => {
    var changed = copy map
    removed = changed.remove_selected(selection_of(kind, given))
    (changed, removed.map(item => (item.key.number, item.value)))
  })

  expect (outcome is none) == (listed is none)
  (changed, removed) = outcome else return false

  var expected = contents(map)
  for (number, value) in removed { expect expected.swap_remove(number) == value }
  expect listed == removed and contents(changed) == expected
  map = changed
  check_links(map)
  true
}

// Each query ends, and only the closest-key ones may panic.
fn check_queries(map: KeyMap, key: Key, high: Key) {
  expect map.has(key) == (map.neighbors_above(key) is not none)
  expect map.has(key) == (map.neighbors_below(key) is not none)
  expect map.between(key, high).size <= map.size()
  _ = map.between_inclusive(key, high)
  _ = unless_contradicted(() => map.closest_above(key).size + map.closest_at_or_above(key).size)
  _ = unless_contradicted(() => map.closest_below(key).size + map.closest_at_or_below(key).size)
}

fn map_of(bits: [u8]) -> KeyMap {
  var map = KeyMap.new(compare_keys)
  for number, each in bits { map.put(Key { number, bits: each }, number) }
  map
}

test "a put panics at a contradiction" {
  sim.allow_panics(2)

  // The top key is said to be unrelated to the new one, though the key below it is above that.
  var map = map_of([0b11, 0b01])
  expect not check_put(edit map, Key { number: 2, lies: [:incomparable, :above] })
}

test "a move panics at a contradiction" {
  sim.allow_panics(2)
  var map = map_of([0b11, 0b01])
  liar = Key { number: 3, lies: [:incomparable, :above] }
  expect not check_move(edit map, Key { number: 2, bits: each(0b11, 0b01) }, liar)
}

// A root, four branches and eight leaves. The leaves are so many that a search for what's below a
// key starts from the root, and so can meet a contradiction.
const tree: List<u8> = [0xff, 0x03, 0x0c, 0x30, 0xc0, 1, 2, 4, 8, 16, 32, 64, 128]

test "removing a selection panics at a contradiction, even for its second key" {
  sim.allow_panics(3)

  // The root is said to be unrelated to the second key, though the keys below it are above that.
  var map = map_of(tree)
  liar = Key { number: 14, lies: [Relation.incomparable] + List.filled(12, Relation.above) }
  kind = Kind { is_above: false, needs_every: false, counts_equal: true }
  expect not check_remove_selected(edit map, kind, [Key { number: 13, bits: 0x03 }, liar])
}

test "random answers can't make a selection's removal damage a tree" (seed: u16) {
  sim.allow_panics(24)
  var rng = random.new(seed)
  for kind in every_kind {
    var map = map_of(tree)
    given = List.filled_by(1 + rng.below(3), at => {
      Key { number: 13 + at, lies: tree.map(_ => Relation.all[rng.below(4)]) }
    })

    _ = check_remove_selected(edit map, kind, given)
  }
}

test "random answers can't make a query from a tree's catch-all panic" (seed: u16) {
  var rng = random.new(seed)
  map = map_of(tree + [0])
  low = Key { number: 14 }
  high = Key { number: 15, bits: 0xff, lies: tree.map(_ => Relation.all[rng.below(4)]) }
  expect map.between(low, high).size <= map.size()
}

test "no answers at all can damage a map of four keys" {
  sim.allow_panics(1000)
  map = map_of(each(every_order(4)))
  for lies in every_list_of_answers(4) {
    key = Key { number: 4, lies }
    var grown = copy map, shrunk = copy map
    _ = check_put(edit grown, key)
    check_remove(edit shrunk, key)
  }
}

// Whatever is said of the old key, the lookup finds one of the stored keys or none.
test "no answers at all about a move's new key can damage a map of four keys" {
  sim.allow_panics(1000)
  keys = each(every_order(4))
  map = map_of(keys)
  old_key = Key { number: 4, bits: each(keys) }
  for lies in every_list_of_answers(4) {
    var moved = copy map
    _ = check_move(edit moved, old_key, Key { number: 5, lies })
  }
}

test "no answers at all can make a selection's removal damage a map of four keys" {
  sim.allow_panics(1000)
  map = map_of(each(every_order(4)))
  is_above = each(false, true)
  for lies in every_list_of_answers(4) {
    var shrunk = copy map
    kind = Kind { is_above, needs_every: false, counts_equal: true }
    _ = check_remove_selected(edit shrunk, kind, [Key { number: 4, lies }])
  }
}

// Most answers are true, so that the map grows deep, and later calls meet what a lie left in it.
test "a map survives many calls that are sometimes lied to" (seed: u16) {
  sim.allow_panics(1000)
  var map = KeyMap.new(compare_keys), rng = random.new(seed), keys = List<Key>()
  for number in 0..60 {
    bits = u8(rng.below(64))
    lies = keys.map(earlier => {
      if rng.below(8) > 0 { compare_bits(earlier.bits, bits) } else { Relation.all[rng.below(4)] }
    })

    key = Key { number, bits, lies }
    keys.push(key)
    check_queries(map, try rng.choice(keys), key)
    given = [try rng.choice(keys), key].first_items(rng.below(3))
    var shrunk = copy map
    _ = check_remove_selected(edit shrunk, try rng.choice(every_kind), given)
    var moved = copy map
    _ = check_move(edit moved, try rng.choice(keys), key)
    if number % 4 == 3 { check_remove(edit map, key) } else { _ = check_put(edit map, key) }
  }
}
