// Partial orders for tests. Any finite partial order is the same as some family of sets, so a key
// is a set of bits, and is below its supersets.

import ./diagram { Diagram }
import ./relation { Relation }
import ./search { locate }

pub fn compare_bits(a: u8, b: u8) -> Relation { Relation.of((a & b) == a, (a & b) == b) }

// Node i stands for keys[i], and the keys all differ.
pub fn diagram_of(keys: [u8]) -> Diagram {
  var diagram = Diagram.new()
  for key in keys {
    :gap(gap) = locate(diagram, node => compare_bits(keys[node], key)) else panic("a key repeats")
    diagram.add(gap.above, gap.below)
  }

  diagram
}

// Every partial order of `size` keys, in every order that they could arrive in. Key i has bit i,
// and the bits of the keys below it.
pub fn every_order(size: Size) -> List<List<u8>> {
  if size == 0 { return [[]] }

  bit = u8(1 << (size - 1))
  var orders = List<List<u8>>()
  for smaller in every_order(size - 1) {
    for below in 0..bit {
      for above in 0..bit {
        if (above & below) != 0 { continue }
        keys = List.filled_by(size, i => {
          if i == size - 1 {
            bit | below
          } else {
            smaller[i] | if has_bit(above, i) { bit } else { 0 }
          }
        })

        if is_transitive(keys) { orders.push(keys) }
      }
    }
  }

  orders
}

fn has_bit(bits: u8, i: Size) -> Bool { ((bits >> i) & 1) == 1 }

fn is_transitive(keys: [u8]) -> Bool {
  for i, lower in keys {
    if keys.any(key => has_bit(key, i) and (key & lower) != lower) { return false }
  }

  true
}

// These are the known counts of partial orders on labeled elements (OEIS A001035).
expect [1, 2, 3, 4, 5].map(size => every_order(size).size) == [1, 3, 19, 219, 4231]
