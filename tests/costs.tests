// A move, or a call on a selection, makes no more comparisons than the simpler calls that it stands
// for. As in calls.tests, it takes a tested claim to watch them.

import random
import /graph/orders { compare_bits }
import /pomap { PoMap, Relation, selection_of }
import ./support/model { Kind, every_kind }

// A key's number tells it from an equal one, and its use tells which call a question comes from.
data Key { number: Size, bits: u8, use: Use }
type Use = stored | simpler | examined

fn ask(first: Key, second: Key) -> Relation { compare_bits(first.bits, second.bits) }

fn draw_key(edit rng: random.Rng, number: Size, use: Use) -> Key {
  Key { number, bits: u8(rng.below(64)), use }
}

type Call =
  | select(Kind)
  | select_closest(Kind)
  | remove_selected(Kind)
  | move_stored_key
  | move_any_key

// Makes the simpler calls on a random map, and then the one that's examined. The map has to be made
// in here and nowhere else in this file, or the claims may not see its comparisons.
fn examine(seed: u16, call: Call) {
  // The examined call only asks what the simpler ones asked, and nothing twice.
  tested claim before ask(first, second) {
    first.use is :stored
      and (second.use is not :examined
        or (ask(first, Key { ..second, use: :simpler }) returned _
          and not ask(first, second) returned _))
  }

  // The claim above would hold if it saw none of the examined call's questions.
  tested claim any ask(_, second) returned _ { second.use is :examined }

  var map = PoMap<Key, Size>.new(ask), rng = random.new(seed)
  stored = List.filled_by(5 + rng.below(20), number => draw_key(edit rng, number, :stored))
  for key in stored { map.put(key, key.number) }

  match call {
    :select(kind) => _ = map.select(selection_of(kind, query_each(map, kind, edit rng)))
    :select_closest(kind) => {
      _ = map.select_closest(selection_of(kind, query_each(map, kind, edit rng)))
    }
    :remove_selected(kind) => {
      map.remove_selected(selection_of(kind, query_each(map, kind, edit rng)))
    }
    :move_stored_key => try_then_move(edit map, stored[rng.below(stored.size)].bits, edit rng)
    :move_any_key => try_then_move(edit map, u8(rng.below(64)), edit rng)
  }
}

// Makes the closest query for each of a few random keys, and returns them to give to a selection.
fn query_each(map: PoMap<Key, Size>, kind: Kind, edit rng: random.Rng) -> List<Key> {
  keys = List.filled_by(1 + rng.below(4), number => draw_key(edit rng, number, :simpler))
  for key in keys {
    _ = if kind.is_above { map.closest_above(key) } else { map.closest_below(key) }
  }

  keys.map(key => Key { ..key, use: :examined })
}

// Makes the lookup and the put on a copy of the map, and then the move on the map itself.
fn try_then_move(edit map: PoMap<Key, Size>, old_bits: u8, edit rng: random.Rng) {
  old_key = Key { number: 0, bits: old_bits, use: :simpler }
  new_key = draw_key(edit rng, 1, :simpler)
  var other = copy map
  _ = other.get(old_key)
  other.put(new_key, 0)
  _ = map.move(Key { ..old_key, use: :examined }, Key { ..new_key, use: :examined })
}

test "a selection asks no more than the closest query for each key in turn" (seed: u16) {
  kind = each(every_kind)
  examine(seed, each(Call.select(kind), Call.select_closest(kind), Call.remove_selected(kind)))
}

test "a move asks no more than a lookup and a put" (seed: u16) {
  examine(seed, each(Call.move_stored_key, Call.move_any_key))
}
