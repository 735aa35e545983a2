// A move makes no more comparisons than looking up the old key and putting the new one would. As in
// calls.tests, it takes a tested claim to watch them.

import random
import /graph/orders { compare_bits }
import /pomap { PoMap, Relation }

// A key's number tells it from an equal one, and its use tells which call a question comes from.
data Key { number: Size, bits: u8, use: Use }
type Use = stored | lookup_or_put | move

fn ask(first: Key, second: Key) -> Relation { compare_bits(first.bits, second.bits) }

// Makes the lookup and the put on a copy of a map, and then the move on the map itself.
fn examine(seed: u16, is_old_key_stored: Bool) {
  // The move only asks what those calls asked, and nothing twice.
  tested claim before ask(first, second) {
    first.use is :stored
      and (second.use is not :move
        or (ask(first, Key { ..second, use: :lookup_or_put }) returned _
          and not ask(first, second) returned _))
  }

  // The claim above would hold if it saw none of the move's questions.
  tested claim any ask(_, second) returned _ { second.use is :move }

  var map = PoMap<Key, Size>.new(ask), rng = random.new(seed)
  stored = List.filled_by(5 + rng.below(20), _ => u8(rng.below(64)))
  for number, bits in stored { map.put(Key { number, bits, use: :stored }, number) }

  old_bits = if is_old_key_stored { stored[rng.below(stored.size)] } else { u8(rng.below(64)) }
  old_key = Key { number: 0, bits: old_bits, use: :lookup_or_put }
  new_key = Key { number: 1, bits: u8(rng.below(64)), use: :lookup_or_put }
  var other = copy map
  _ = other.get(old_key)
  other.put(new_key, 0)
  _ = map.move(Key { ..old_key, use: :move }, Key { ..new_key, use: :move })
}

test "a move asks no more than a lookup and a put" (seed: u16) { examine(seed, each(true, false)) }
