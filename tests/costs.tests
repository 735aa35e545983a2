// No call on a selection makes more comparisons than the closest query would, for each given key in
// turn. As in calls.tests, it takes a tested claim to watch them.

import random
import /graph/orders { compare_bits }
import /pomap { PoMap, Relation, selection_of }
import ./support/model { Kind, every_kind }

// A key's number tells it from an equal one, and its use tells which call a question comes from.
data Key { number: Size, bits: u8, use: Use }
type Use = stored | closest | selection

fn ask(first: Key, second: Key) -> Relation { compare_bits(first.bits, second.bits) }

type Call = select | select_closest | remove_selected

// Makes the closest query for each given key, and then a call on their selection.
fn examine(seed: u16, call: Call, kind: Kind) {
  // The selection only asks what those queries asked, and nothing twice.
  tested claim before ask(first, second) {
    second.use is not :selection
      or (ask(first, Key { ..second, use: :closest }) returned _
        and not ask(first, second) returned _)
  }

  var map = PoMap<Key, Size>.new(ask), rng = random.new(seed)
  for number in 0..5 + rng.below(20) {
    map.put(Key { number, bits: u8(rng.below(64)), use: :stored }, number)
  }

  queries = List.filled_by(1 + rng.below(4), number => Key {
    number,
    bits: u8(rng.below(64)),
    use: :closest,
  })

  for key in queries {
    _ = if kind.is_above { map.closest_above(key) } else { map.closest_below(key) }
  }

  given = queries.map(key => Key { ..key, use: :selection })
  selection = selection_of(kind, given)
  match call {
    :select => _ = map.select(selection)
    :select_closest => _ = map.select_closest(selection)
    :remove_selected => map.remove_selected(selection)
  }
}

test "a selection asks no more than the closest query for each key in turn" (seed: u16) {
  examine(seed, each(Call.all), each(every_kind))
}
