// Orders whose keys are numbers, which are quick to compare.

import pomap { PoMap, Relation }
import ./shapes { relation_of, tree_of }

pub type Numbers = PoMap<Int, Int>

// Each key is its own value.
pub fn map_of(take compare: fn(Int, Int) -> Relation, keys: [Int]) -> Numbers {
  var map = Numbers.new(compare)
  for key in keys { map.put(key, key) }
  map
}

pub fn count_from(start: Int, count: Size) -> List<Int> { List.filled_by(count, i => start + i) }

pub fn compare_numbers(a: Int, b: Int) -> Relation { Relation.of(a <= b, a >= b) }

// A set of bits is below its supersets.
pub fn compare_sets(a: Int, b: Int) -> Relation { Relation.of((a & b) == a, (a & b) == b) }

// In a tree of numbers, a child is its parent with one more digit. Those are hexadecimal, unless a
// script needs room beside a parent's 16 children.
pub fn digit_tree(root: Int, depth: Size, digit_bits: Size = 4) -> List<Int> {
  tree_of(root, 16, depth, (parent, i) => (parent << digit_bits) + i)
}

pub fn starts_with(number: Int, prefix: Int, digit_bits: Size = 4) -> Bool {
  var rest = number
  while rest > prefix { rest >>= digit_bits }
  rest == prefix
}

// A number is within those that its hexadecimal digits start with.
pub fn compare_digits(a: Int, b: Int, is_upside_down: Bool) -> Relation {
  relation_of(starts_with(a, b), starts_with(b, a), is_upside_down)
}

// The same, with the root at the top, and -1 below every other key.
pub fn compare_digits_with_catch_all(a: Int, b: Int) -> Relation {
  if a < 0 or b < 0 { compare_numbers(a, b) } else { compare_digits(a, b, false) }
}
