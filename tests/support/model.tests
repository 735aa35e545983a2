// A slow, plain map, written from the spec's words. It has no links and calls nothing of the
// package's. A key is a set of bits, and is below its supersets.

pub data Model { values: Map<u8, Int> = Map() }

pub fn is_below(a: u8, b: u8) -> Bool { a != b and (a | b) == b }

pub fn Model.keys(self) -> List<u8> { @values.keys().sorted() }

pub fn Model.between(self, low: u8, high: u8) -> List<u8> {
  @keys().filter(key => is_below(low, key) and is_below(key, high))
}

pub fn Model.between_inclusive(self, low: u8, high: u8) -> List<u8> {
  @keys().filter(key => (key == low or is_below(low, key)) and (key == high or is_below(key, high)))
}

pub fn Model.closest_above(self, query: u8) -> List<u8> {
  above = @keys().filter(key => is_below(query, key))
  above.filter(key => not above.any(other => is_below(other, key)))
}

pub fn Model.closest_below(self, query: u8) -> List<u8> {
  below = @keys().filter(key => is_below(key, query))
  below.filter(key => not below.any(other => is_below(key, other)))
}

// Returns whether the entry was moved. Another entry's value is never lost.
pub fn Model.move(edit self, old_key: u8, new_key: u8) -> Bool {
  if new_key != old_key and @values.has(new_key) { return false }
  value = @values.swap_remove(old_key) else return false
  @values[new_key] = value
  true
}

// A selection, in the ticket's words.
pub data Wanted { is_above: Bool, keys: List<u8>, needs_every: Bool, counts_equal: Bool }

// Whether `key` is on the wanted side of `other`.
pub fn Wanted.is_past(self, key: u8, other: u8) -> Bool {
  if @is_above { is_below(other, key) } else { is_below(key, other) }
}

pub fn Model.select(self, wanted: Wanted) -> List<u8> {
  @keys().filter(key => {
    count = wanted.keys.count(
      given => wanted.is_past(key, given) or (wanted.counts_equal and key == given)
    )
    if wanted.needs_every { count == wanted.keys.size } else { count > 0 }
  })
}

pub fn Model.select_closest(self, wanted: Wanted) -> List<u8> {
  selected = @select(wanted)
  selected.filter(key => not selected.any(other => wanted.is_past(key, other)))
}

// Every selection that has these given keys.
pub fn every_wanted(keys: [u8]) -> List<Wanted> {
  List.filled_by(8, bits => Wanted {
    is_above: (bits & 1) != 0,
    keys: copy keys,
    needs_every: (bits & 2) != 0,
    counts_equal: (bits & 4) != 0,
  })
}
