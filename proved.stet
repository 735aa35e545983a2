// This file is only here for its proofs. They're about every map that a user can build, in the
// words of the comparison. The claims in pomap.stet are each about one call, and are in terms of
// Points.
//
// A proof only covers the comparisons that the package itself stores in a map. A table can stand
// for any comparison, since a program only ever compares finitely many keys.

part proved_lemmas

import ./graph/diagram { Direction, are_picked, has_no_repeats, swap_removed }
import ./graph/order {
  Point, is_direct, is_partial_order, point_of, points_stand_for_keys, true_relation,
}
import ./graph/search { Bounds, Quantifier, Rule }
import ./pomap { Entry, Item, MoveOutcome, PoMap, Relation, Selection }

pub type Table = Map<(Int, Int), Relation>
pub type IntMap = PoMap<Int, Int>
pub type IntEntry = Entry<Int, Int>
pub type IntItem = Item<Int, Int>

// A key that's left out is equal only to itself, or no table would be a partial order of all Ints.
fn look_up(first: Int, second: Int, table: Table) -> Relation {
  table.get((first, second)) else if first == second { :equal } else { :incomparable }
}

// These are all the ways to change a map.
pub type Step =
  | put(IntItem)
  | remove(Int)
  | edit_in_place(IntItem)
  | move(Move)
  | remove_selected(Wanted)

pub data Move { old_key: Int, new_key: Int }

// Any map that a user can build is valid, so the claims on the queries below apply to it.
pub fn build(table: Table, steps: [Step]) -> IntMap {
  claim terminates
  claim before pomap.taken_twice() { not is_order(table) }
  claim before search.contradiction() { not is_order(table) }
  claim before search.went_in_a_circle() { not is_order(table) }
  claim is_ordered_by(result, table)
  claim if is_order(table) {
    is_valid(result) and every key: Int { holds(result, key, value_after(table, steps, key)) }
  }

  var map = IntMap.new(look_up(_, _, table))
  proof empty_is_valid(map)
  for at, step in steps {
    invariant is_ordered_by(map, table)
    invariant if is_order(table) {
      is_valid(map) and every key: Int { holds(map, key, value_after(table, steps[..at], key)) }
    }

    spec before = map
    match step {
      :put(item) => _ = put(edit map, item.key, item.value)
      :remove(key) => _ = remove(edit map, key)
      :edit_in_place(item) => _ = edit_in_place(edit map, item.key, item.value)
      :move(keys) => _ = move(edit map, keys)
      :remove_selected(wanted) => _ = remove_selected(edit map, wanted)
    }

    proof values_follow_steps(table, steps[..at + 1], before, map)
  }

  map
}

// A value stays under its key until it's replaced, removed or moved, whatever happens to the other
// keys.
pub fn get_after(table: Table, steps: [Step], key: Int) -> Int? {
  claim terminates
  claim never uses search.contradiction except [build]
  claim before search.went_in_a_circle() { not is_order(table) }
  claim if is_order(table) { result == value_after(table, steps, key) }

  map = build(table, steps)
  proof one_value(map, key)
  proof has_points(map, [key])
  proof stored_is_matched(map, [key], key)
  map.get(key)
}

pub fn has(map: IntMap, key: Int) -> Bool {
  claim terminates
  claim never uses search.contradiction
  claim before search.went_in_a_circle() { not is_valid(map) }
  claim if is_valid(map) { result == stores(map, key) } by { has_points(map, [key]) }

  proof has_points(map, [key])
  map.has(key)
}

// A put returns the value that its key had, and changes no other.
pub fn put(edit map: IntMap, key: Int, value: Int) -> Int? {
  claim terminates
  claim before search.contradiction() { not is_valid(old map) }
  claim before search.went_in_a_circle() { not is_valid(old map) }
  claim identical(map.compare, old map.compare)
  claim if is_valid(old map) {
    is_valid(map)
      and holds(old map, key, result)
      and has_changed(old map, map, key, if_stored: value, if_missing: value)
  }

  spec before = map
  proof has_points(map, [key])
  proof stored_is_matched(map, [key], key)
  replaced = map.put(key, value)
  proof adding_is_valid(before, map, key)
  proof same_keys_are_valid(before, map, key)
  proof changes_one_value(before, map, key, if_stored: value, if_missing: value)
  replaced
}

// A removal returns the value that its key had, and takes out no other.
pub fn remove(edit map: IntMap, key: Int) -> Int? {
  claim terminates
  claim never uses search.contradiction
  claim before search.went_in_a_circle() { not is_valid(old map) }
  claim identical(map.compare, old map.compare)
  claim if is_valid(old map) {
    is_valid(map)
      and holds(old map, key, result)
      and has_changed(old map, map, key, if_stored: none, if_missing: none)
  }

  spec before = map
  proof has_points(map, [key])
  proof stored_is_matched(map, [key], key)
  removed = map.remove(key)
  proof removing_is_valid(before, map, key)
  proof changes_one_value(before, map, key, if_stored: none, if_missing: none)
  removed
}

// An edit through `get` changes just that key's value, and only if the key is stored.
pub fn edit_in_place(edit map: IntMap, key: Int, value: Int) -> Int? {
  claim terminates
  claim never uses search.contradiction
  claim before search.went_in_a_circle() { not is_valid(old map) }
  claim identical(map.compare, old map.compare)
  claim if is_valid(old map) {
    is_valid(map)
      and holds(old map, key, result)
      and has_changed(old map, map, key, if_stored: value, if_missing: none)
  }

  spec before = map
  proof has_points(map, [key])
  proof stored_is_matched(map, [key], key)
  replaced = if edit map.get(key) is some(stored) {
    some(replace(edit stored, value))
  } else {
    none
  }

  proof changes_one_value(before, map, key, if_stored: value, if_missing: none)
  replaced
}

// An entry is moved if its key is stored, unless another entry has the new one. Otherwise the map
// is as it was.
pub fn move(edit map: IntMap, keys: Move) -> MoveOutcome {
  claim terminates
  claim before search.contradiction() { not is_valid(old map) }
  claim before search.went_in_a_circle() { not is_valid(old map) }
  claim identical(map.compare, old map.compare)
  claim result is :moved or identical(map, old map)
  claim if is_valid(old map) {
    is_valid(map) and result == outcome_of(old map, keys) and has_moved(old map, map, keys)
  }

  // The same entry has the new key, just as it was given, and no entry is lost.
  claim if is_valid(old map) and result is :moved {
    any node: Size { has_moved_item(old map, map, keys, node) }
  }

  claim map.size() == (old map).size()

  spec before = map
  spec given = [keys.old_key, keys.new_key]
  proof has_points(map, given)
  proof stored_is_matched(map, given, keys.old_key)
  proof stored_is_matched(map, given, keys.new_key)
  outcome = map.move(keys.old_key, keys.new_key)
  proof moving_is_valid(before, map, keys)
  prove if is_valid(before) { outcome == outcome_of(before, keys) }
  proof moves_one_value(before, map, keys)
  outcome
}

// The closest-key queries give every closest key, and no other.
pub fn closest(map: IntMap, key: Int, side: Direction, bounds: Bounds) -> List<IntEntry> {
  claim terminates
  claim before search.contradiction() { not is_valid(map) }
  claim before search.went_in_a_circle() { not is_valid(map) }
  claim if is_valid(map) { lists_closest(map, result, key, side, bounds) } by {
    closest_are_listed(map, result, key, side, bounds)
  }

  proof has_points(map, [key])
  match (side, bounds) {
    (:up, :exclusive) => map.closest_above(key)
    (:down, :exclusive) => map.closest_below(key)
    (:up, :inclusive) => map.closest_at_or_above(key)
    (:down, :inclusive) => map.closest_at_or_below(key)
  }
}

// A stored key's neighbors are its closest keys, and any other key has none.
pub fn neighbors(map: IntMap, key: Int, side: Direction) -> List<IntEntry>? {
  claim terminates
  claim never uses search.contradiction
  claim before search.went_in_a_circle() { not is_valid(map) }
  claim if is_valid(map) { lists_neighbors(map, result, key, side) } by {
    neighbors_are_listed(map, result, key, side)
  }

  proof has_points(map, [key])
  if side is :up { map.neighbors_above(key) } else { map.neighbors_below(key) }
}

// The queries between two keys give every key that's between them and no other, lowest first.
pub fn between(map: IntMap, low: Int, high: Int, bounds: Bounds) -> List<IntEntry> {
  claim terminates
  claim never uses search.contradiction
  claim before search.went_in_a_circle() { not is_valid(map) }
  claim if is_valid(map) { lists_between(map, result, low, high, bounds) } by {
    between_are_listed(map, result, low, high, bounds)
  }

  proof has_points(map, [low, high])
  if bounds is :inclusive { map.between_inclusive(low, high) } else { map.between(low, high) }
}

// These are all the ways to describe a selection.
pub data Wanted { side: Direction, keys: List<Int>, quantifier: Quantifier, bounds: Bounds }

fn Wanted.selection(self) -> Selection<Int> {
  claim describes(result, self)

  exclusive = match (@side, @quantifier) {
    (:up, :any_one) => if @keys is [key] {
      Selection.above(key)
    } else {
      Selection.above_any(@keys)
    }
    (:down, :any_one) => if @keys is [key] {
      Selection.below(key)
    } else {
      Selection.below_any(@keys)
    }
    (:up, :every_one) => Selection.above_every(@keys)
    (:down, :every_one) => Selection.below_every(@keys)
  }

  if @bounds is :inclusive { exclusive.or_equal() } else { exclusive }
}

// A selection gives every selected key and no other, nearest first.
pub fn select(map: IntMap, wanted: Wanted) -> List<IntEntry> {
  from map
  claim terminates
  claim before search.contradiction() { not is_valid(map) }
  claim before search.went_in_a_circle() { not is_valid(map) }
  claim if is_valid(map) { lists_selected(map, result, wanted) } by {
    selected_are_listed(map, result, wanted.selection(), wanted)
  }

  selection = wanted.selection()
  proof selection_has_points(map, selection, wanted)
  map.select(selection)
}

// Its closest entries are all of those that have no other between them and the given keys.
pub fn select_closest(map: IntMap, wanted: Wanted) -> List<IntEntry> {
  from map
  claim terminates
  claim before search.contradiction() { not is_valid(map) }
  claim before search.went_in_a_circle() { not is_valid(map) }
  claim if is_valid(map) {
    lists(map, result, stored => is_closest_selected(map, stored, wanted))
  } by {
    closest_selected_are_listed(map, result, wanted.selection(), wanted)
  }

  selection = wanted.selection()
  proof selection_has_points(map, selection, wanted)
  map.select_closest(selection)
}

// A removal returns what `select` would list, and takes out just that.
pub fn remove_selected(edit map: IntMap, wanted: Wanted) -> List<IntItem> {
  claim terminates
  claim before search.contradiction() { not is_valid(old map) }
  claim before search.went_in_a_circle() { not is_valid(old map) }
  claim before pomap.taken_twice() { not is_valid(old map) }
  claim identical(map.compare, old map.compare)
  claim if is_valid(old map) {
    is_valid(map)
      and has_lost(old map, map, wanted)
      and lists_selected(old map, as_entries(result), wanted)
  }

  spec before = map
  selection = wanted.selection()
  proof selection_has_points(map, selection, wanted)
  removed = map.remove_selected(selection)
  prove if is_valid(before) {
    is_valid(map)
      and has_lost(before, map, wanted)
      and lists_selected(before, as_entries(removed), wanted)
  } by {
    removal_is_exact(before, map, selection, wanted, removed)
  }

  removed
}

// The ends are the keys that have no other beyond them.
pub fn ends(map: IntMap, side: Direction) -> List<IntEntry> {
  claim terminates
  claim never uses search.contradiction
  claim never uses search.went_in_a_circle
  claim if is_valid(map) { lists(map, result, stored => is_end(map, stored, side)) } by {
    ends_are_listed(map, result, side)
  }

  if side is :up { map.most_general() } else { map.most_specific() }
}

pub proof fn entries_are_exact(map: IntMap) {
  require is_valid(map)

  claim lists(map, map.entries(), _ => true)
  claim map.size() == map.entries().size and map.is_empty() == map.entries().is_empty()
}

// The conditions above can be met. In this table, 1 is below 2.
pub proof fn a_table_can_be_an_order(table: Table) {
  require table.get((1, 2)) is some(:below), table.get((2, 1)) is some(:above)
  require every pair, _ in table { pair == (1, 2) or pair == (2, 1) }
  claim is_order(table)
}

// The claims are written in terms of these definitions, which are never compiled.

spec fn is_order(table: Table) -> Bool {
  is_partial_order((first: Int, second: Int) => look_up(first, second, table))
}

spec fn is_ordered_by(map: IntMap, table: Table) -> Bool {
  every first: Int {
    every second: Int { map.compare(first, second) == look_up(first, second, table) }
  }
}

// The comparison is a partial order, and no two keys are equal. Two keys are linked exactly when
// one is below the other with no stored key between them.
spec fn is_valid(map: IntMap) -> Bool {
  opaque

  size = map.items.size
  is_partial_order(map.compare)
    and map.diagram.size() == size
    and map.diagram.is_tidy()
    and every lower: Size {
      every upper: Size {
        if lower < size and upper < size {
          (lower == upper or map.compare(map.items[lower].key, map.items[upper].key) is not :equal)
            and map.diagram.links_up(lower, upper)
              == is_just_below(map, map.items[lower].key, map.items[upper].key)
        }
      }
    }
}

// Whether one key is below another, with no stored key between them.
spec fn is_just_below(map: IntMap, lower: Int, upper: Int) -> Bool {
  map.compare(lower, upper) is :below and every item in map.items {
    not (map.compare(lower, item.key) is :below and map.compare(item.key, upper) is :below)
  }
}

spec fn is_same(map: IntMap, stored: Int, key: Int) -> Bool { map.compare(stored, key) is :equal }

spec fn stores(map: IntMap, key: Int) -> Bool {
  any item in map.items { is_same(map, item.key, key) }
}

// Whether this is the value of the stored key that's equal to `key`, or none if there isn't one.
spec fn holds(map: IntMap, key: Int, value: Int?) -> Bool {
  if value is none { return not stores(map, key) }
  any item in map.items { is_same(map, item.key, key) and item.value == value }
}

// What the steps that name a key equal to `key`, or select it, have left under it.
spec fn value_after(table: Table, steps: [Step], key: Int) -> Int? {
  last = steps.last() else return none
  rest = steps[..steps.size - 1]
  earlier = value_after(table, rest, key)
  match last {
    :put(item) => if look_up(item.key, key, table) is :equal { item.value } else { earlier }
    :remove(removed) => if look_up(removed, key, table) is :equal { none } else { earlier }
    :edit_in_place(item) => {
      is_edited = earlier is not none and look_up(item.key, key, table) is :equal
      if is_edited { item.value } else { earlier }
    }
    :move(keys) => {
      moving = value_after(table, rest, keys.old_key)
      is_taken = value_after(table, rest, keys.new_key) is not none
        and look_up(keys.old_key, keys.new_key, table) is not :equal
      if moving is none or is_taken { return earlier }
      if look_up(keys.new_key, key, table) is :equal { return moving }
      if look_up(keys.old_key, key, table) is :equal { none } else { earlier }
    }
    :remove_selected(wanted) => if is_selected(
      (first, second) => look_up(first, second, table),
      key,
      wanted,
    ) {
      none
    } else {
      earlier
    }
  }
}

// The selected keys have lost their values, and no other value has changed.
spec fn has_lost(before: IntMap, after: IntMap, wanted: Wanted) -> Bool {
  opaque

  every key: Int {
    every value: Int? {
      if holds(before, key, value) {
        holds(after, key, if is_selected(before.compare, key, wanted) { none } else { value })
      }
    }
  }
}

spec fn outcome_of(map: IntMap, keys: Move) -> MoveOutcome {
  if not stores(map, keys.old_key) { return :old_key_missing }
  is_taken = stores(map, keys.new_key) and not is_same(map, keys.old_key, keys.new_key)
  if is_taken { :new_key_taken } else { :moved }
}

spec fn has_moved_item(before: IntMap, after: IntMap, keys: Move, node: Size) -> Bool {
  after.has_new_key(before, node, keys.new_key)
    and is_same(before, before.items[node].key, keys.old_key)
}

// If the entry moves, the new key has the old key's value, and the old key has none unless it's
// equal to the new one. No other value changes.
spec fn has_moved(before: IntMap, after: IntMap, keys: Move) -> Bool {
  opaque

  is_moved = outcome_of(before, keys) is :moved
  every key: Int {
    every value: Int? {
      if is_moved and is_same(before, keys.new_key, key) {
        not holds(before, keys.old_key, value) or holds(after, key, value)
      } else if is_moved and is_same(before, keys.old_key, key) {
        holds(after, key, none)
      } else {
        not holds(before, key, value) or holds(after, key, value)
      }
    }
  }
}

// Any key that's equal to `changed` now gives `if_stored` if it had a value, and `if_missing` if it
// didn't. No other value has changed.
spec fn has_changed(
  before: IntMap,
  after: IntMap,
  changed: Int,
  if_stored: Int?,
  if_missing: Int?,
) -> Bool {
  opaque

  every key: Int {
    every value: Int? {
      if holds(before, key, value) {
        if is_same(before, changed, key) {
          holds(after, key, if value is none { if_missing } else { if_stored })
        } else {
          holds(after, key, value)
        }
      }
    }
  }
}

// The entries are the stored keys that are wanted, once each and with their values, and no others.
spec fn lists(map: IntMap, entries: [IntEntry], is_wanted: fn(Int) -> Bool) -> Bool {
  opaque

  (every later in 0..entries.size {
    every earlier in 0..later { entries[earlier].key != entries[later].key }
  })
    and (every entry in entries {
      is_wanted(entry.key)
        and any item in map.items { item.key == entry.key and item.value == entry.value }
    })
    and every item in map.items {
      not is_wanted(item.key) or any entry in entries { entry.key == item.key }
    }
}

spec fn lists_closest(
  map: IntMap,
  entries: [IntEntry],
  key: Int,
  side: Direction,
  bounds: Bounds,
) -> Bool {
  lists(map, entries, stored => is_closest(map, stored, key, side, bounds))
}

spec fn is_closest(map: IntMap, stored: Int, key: Int, side: Direction, bounds: Bounds) -> Bool {
  if bounds is :inclusive and stores(map, key) { return is_same(map, stored, key) }
  if side is :up { is_just_below(map, key, stored) } else { is_just_below(map, stored, key) }
}

spec fn lists_neighbors(map: IntMap, entries: List<IntEntry>?, key: Int, side: Direction) -> Bool {
  match entries {
    some(found) => stores(map, key) and lists_closest(map, found, key, side, :exclusive)
    none => not stores(map, key)
  }
}

// No key comes after one that's above it.
spec fn lists_between(
  map: IntMap,
  entries: [IntEntry],
  low: Int,
  high: Int,
  bounds: Bounds,
) -> Bool {
  lists(map, entries, stored => is_between(map, stored, low, high, bounds))
    and every later in 0..entries.size {
      every earlier in 0..later {
        map.compare(entries[later].key, entries[earlier].key) is not :below
      }
    }
}

spec fn is_between(map: IntMap, stored: Int, low: Int, high: Int, bounds: Bounds) -> Bool {
  (from_low, to_high) = (map.compare(low, stored), map.compare(stored, high))
  match bounds {
    :exclusive => from_low is :below and to_high is :below
    :inclusive => from_low is :below | :equal and to_high is :below | :equal
  }
}

spec fn is_end(map: IntMap, stored: Int, side: Direction) -> Bool {
  every item in map.items {
    map.compare(item.key, stored) != if side is :up { Relation.above } else { :below }
  }
}

// What the comparison says of a key that's on the wanted side of another.
spec fn Wanted.relation(self) -> Relation {
  if @side is :up { :above } else { :below }
}

spec fn Wanted.accepts(self, relation: Relation) -> Bool {
  relation == @relation() or (@bounds is :inclusive and relation is :equal)
}

spec fn is_selected(compare: fn(Int, Int) -> Relation, key: Int, wanted: Wanted) -> Bool {
  match wanted.quantifier {
    :every_one => every given in wanted.keys { wanted.accepts(compare(key, given)) }
    :any_one => any given in wanted.keys { wanted.accepts(compare(key, given)) }
  }
}

// No key comes after one that's on the wanted side of it.
spec fn lists_selected(map: IntMap, entries: [IntEntry], wanted: Wanted) -> Bool {
  lists(map, entries, stored => is_selected(map.compare, stored, wanted))
    and every later in 0..entries.size {
      every earlier in 0..later {
        map.compare(entries[earlier].key, entries[later].key) != wanted.relation()
      }
    }
}

spec fn is_closest_selected(map: IntMap, stored: Int, wanted: Wanted) -> Bool {
  is_selected(map.compare, stored, wanted) and every item in map.items {
    not (is_selected(map.compare, item.key, wanted)
      and map.compare(stored, item.key) == wanted.relation())
  }
}

spec fn as_entries(items: [IntItem]) -> [IntEntry] {
  items.map(item => Entry { key: item.key, value: item.value })
}
