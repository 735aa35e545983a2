// A move, or a call on a selection, makes no more comparisons than the simpler calls that it stands
// for. As in calls.tests, it takes a tested claim to watch them.

import random
import /graph/orders { compare_bits }
import /pomap { PoMap, Relation, selection_of }
import ./support/model { Kind, every_kind }

// A key's number tells it from an equal one, and its use tells which call a question comes from.
data Key { number: Size, bits: u8, use: Use }
type Use = stored | simpler | examined

fn ask(first: Key, second: Key) -> Relation { compare_bits(first.bits, second.bits) }

fn draw_key(edit rng: random.Rng, number: Size, use: Use) -> Key {
  Key { number, bits: u8(rng.below(64)), use }
}

// Puts up to 24 random keys, and returns them.
fn fill(edit map: PoMap<Key, Size>, edit rng: random.Rng) -> List<Key> {
  keys = List.filled_by(5 + rng.below(20), number => draw_key(edit rng, number, :stored))
  for key in keys { map.put(key, key.number) }
  keys
}

type Call = select | select_closest | remove_selected

// Makes the closest query for each given key, and then a call on their selection.
fn examine_selection(seed: u16, call: Call, kind: Kind) {
  // The selection only asks what those queries asked, and nothing twice.
  tested claim before ask(first, second) {
    second.use is not :examined
      or (ask(first, Key { ..second, use: :simpler }) returned _
        and not ask(first, second) returned _)
  }

  var map = PoMap<Key, Size>.new(ask), rng = random.new(seed)
  _ = fill(edit map, edit rng)
  queries = List.filled_by(1 + rng.below(4), number => draw_key(edit rng, number, :simpler))
  for key in queries {
    _ = if kind.is_above { map.closest_above(key) } else { map.closest_below(key) }
  }

  given = queries.map(key => Key { ..key, use: :examined })
  selection = selection_of(kind, given)
  match call {
    :select => _ = map.select(selection)
    :select_closest => _ = map.select_closest(selection)
    :remove_selected => map.remove_selected(selection)
  }
}

test "a selection asks no more than the closest query for each key in turn" (seed: u16) {
  examine_selection(seed, each(Call.all), each(every_kind))
}

// Makes the lookup and the put on a copy of a map, and then the move on the map itself.
fn examine_move(seed: u16, is_old_key_stored: Bool) {
  // The move only asks what those calls asked, and nothing twice.
  tested claim before ask(first, second) {
    first.use is :stored
      and (second.use is not :examined
        or (ask(first, Key { ..second, use: :simpler }) returned _
          and not ask(first, second) returned _))
  }

  // The claim above would hold if it saw none of the move's questions.
  tested claim any ask(_, second) returned _ { second.use is :examined }

  var map = PoMap<Key, Size>.new(ask), rng = random.new(seed)
  stored = fill(edit map, edit rng)
  var old_key = draw_key(edit rng, 0, :simpler)
  if is_old_key_stored { old_key.bits = stored[rng.below(stored.size)].bits }
  new_key = draw_key(edit rng, 1, :simpler)

  var other = copy map
  _ = other.get(old_key)
  other.put(new_key, 0)
  _ = map.move(Key { ..old_key, use: :examined }, Key { ..new_key, use: :examined })
}

test "a move asks no more than a lookup and a put" (seed: u16) {
  examine_move(seed, each(true, false))
}
