// Maps of numbers, for examples that can be worked out by hand.

import pomap { PoMap, Relation }
import random

pub type Numbers = PoMap<Int, Int>

// A number is below its multiples, and is equal to its negative.
pub fn compare_divisors(a: Int, b: Int) -> Relation { Relation.of(b % a == 0, a % b == 0) }

// Each value is ten times its key. The seed decides the order of arrival.
pub fn numbers_of(take keys: List<Int>, seed: u16) -> Numbers {
  var map = Numbers.new(compare_divisors), rng = random.new(seed)
  rng.shuffle(edit keys)
  for key in keys { map.put(key, 10 * key) }
  map
}

pub fn nine_numbers(seed: u16) -> Numbers { numbers_of([2, 3, 4, 5, 6, 12, 18, 36, 60], seed) }

// A number that can't be copied.
pub unique type Badge { pub number: Int }

pub fn compare_badges(a: Badge, b: Badge) -> Relation { compare_divisors(a.number, b.number) }
