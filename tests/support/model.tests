// A slow, plain map, written from the spec's words. It has no links and calls nothing of the
// package's. A key is a set of bits, and is below its supersets.

pub data Model { values: Map<u8, Int> = Map() }

pub fn is_below(a: u8, b: u8) -> Bool { a != b and (a | b) == b }

pub fn Model.keys(self) -> List<u8> { @values.keys().sorted() }

pub fn Model.between(self, low: u8, high: u8) -> List<u8> {
  @keys().filter(key => is_below(low, key) and is_below(key, high))
}

pub fn Model.between_inclusive(self, low: u8, high: u8) -> List<u8> {
  @keys().filter(key => (key == low or is_below(low, key)) and (key == high or is_below(key, high)))
}

pub fn Model.closest_above(self, query: u8) -> List<u8> {
  above = @keys().filter(key => is_below(query, key))
  above.filter(key => not above.any(other => is_below(other, key)))
}

pub fn Model.closest_below(self, query: u8) -> List<u8> {
  below = @keys().filter(key => is_below(key, query))
  below.filter(key => not below.any(other => is_below(key, other)))
}

// Returns whether the entry was moved. Another entry's value is never lost.
pub fn Model.move(edit self, old_key: u8, new_key: u8) -> Bool {
  if new_key != old_key and @values.has(new_key) { return false }
  value = @values.swap_remove(old_key) else return false
  @values[new_key] = value
  true
}

// All that describes a selection, apart from its given keys.
pub data Kind { is_above: Bool, needs_every: Bool, counts_equal: Bool }

pub const every_kind: List<Kind> = [false, true].flat_map(counts_equal => {
  [false, true].flat_map(needs_every => {
    [false, true].map(is_above => Kind { is_above, needs_every, counts_equal })
  })
})

// Whether `key` is on the selected side of `other`.
pub fn Kind.is_past(self, key: u8, other: u8) -> Bool {
  if @is_above { is_below(other, key) } else { is_below(key, other) }
}

pub fn Model.select(self, kind: Kind, given: [u8]) -> List<u8> {
  @keys().filter(key => {
    count = given.count(other => kind.is_past(key, other) or (kind.counts_equal and key == other))
    if kind.needs_every { count == given.size } else { count > 0 }
  })
}

pub fn Model.select_closest(self, kind: Kind, given: [u8]) -> List<u8> {
  selected = @select(kind, given)
  selected.filter(key => not selected.any(other => kind.is_past(key, other)))
}
