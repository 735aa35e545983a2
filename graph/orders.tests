// Partial orders for tests. Any finite partial order is the same as some family of sets, so a key
// is a set of bits, and is below its supersets.

import ./diagram { Diagram }
import ./relation { Relation }
import ./search { locate }

pub fn compare_bits(a: u8, b: u8) -> Relation { Relation.of((a & b) == a, (a & b) == b) }

// Node i stands for keys[i], and the keys all differ.
pub fn diagram_of(keys: [u8]) -> Diagram {
  var diagram = Diagram.new()
  for key in keys {
    :gap(gap) = locate(diagram, node => compare_bits(keys[node], key)) else panic("a key repeats")
    diagram.add(gap.above, gap.below)
  }

  diagram
}

// Every partial order of `size` keys, in every order that they could arrive in. Key i has bit i,
// and the bits of the keys below it.
pub fn every_order(size: Size) -> List<List<u8>> {
  if size == 0 { return [[]] }

  every_order(size - 1)
    .flat_map(smaller => every_extension(smaller))
    .filter(keys => Set.of(keys).size == size)
}

// Every way to add one more key to such an order, including as the equal of one that's there.
pub fn every_extension(smaller: [u8]) -> List<List<u8>> {
  bit = u8(1 << smaller.size)
  var orders = List<List<u8>>()
  for at_most in 0..bit {
    for at_least in 0..bit {
      var keys = List.filled_by(smaller.size, i => {
        smaller[i] | if has_bit(at_least, i) { bit } else { 0 }
      })

      keys.push(bit | at_most)
      if is_transitive(keys) { orders.push(keys) }
    }
  }

  orders
}

fn has_bit(bits: u8, i: Size) -> Bool { ((bits >> i) & 1) == 1 }

fn is_transitive(keys: [u8]) -> Bool {
  for i, lower in keys {
    if keys.any(key => has_bit(key, i) and (key & lower) != lower) { return false }
  }

  true
}

// These are the known counts of partial orders on labeled elements (OEIS A001035).
expect [1, 2, 3, 4, 5].map(size => every_order(size).size) == [1, 3, 19, 219, 4231]

// A fifth key is either equal to one of four, or makes an order of five with them.
expect every_order(4).sum(keys => every_extension(keys).size) == 4 * 219 + 4231
