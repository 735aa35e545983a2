// The partial order that the claims are about. None of this is compiled.

import ./relation { Relation }

// What a map asks of its comparison.
pub spec fn is_partial_order<K: Owned>(compare: fn(K, K) -> Relation) -> Bool {
  opaque

  every a: K {
    compare(a, a) is :equal and every b: K {
      (compare(a, b) is :below) == (compare(b, a) is :above)
        and every c: K { keeps_order(compare, a, b, c) }
    }
  }
}

spec fn keeps_order<K: Owned>(compare: fn(K, K) -> Relation, a: K, b: K, c: K) -> Bool {
  match compare(a, b) {
    :equal => compare(a, c) == compare(b, c) and compare(c, a) == compare(c, b)
    :below => compare(b, c) is not :below or compare(a, c) is :below
    :above | :incomparable => true
  }
}

// A set of numbers, which is below its supersets. It has i if members[i] is true. The searches and
// the diagram are proved for Points, which can stand for any keys (`points_stand_for_keys`).
pub spec data Point { members: List<Bool> }

pub spec fn Point.size(self) -> Int {
  opaque

  claim result >= 0

  @members.count(is_member => is_member)
}

pub spec fn Point.is_within(self, other: Point) -> Bool {
  @members.size == other.members.size
    and every i in 0..@members.size { not @members[i] or other.members[i] }
}

pub spec fn is_below(lower: Point, upper: Point) -> Bool {
  opaque

  claim if result { lower.size() < upper.size() }

  lower.is_within(upper) and lower.size() < upper.size()
}

pub proof fn below_is_transitive(a: Point, b: Point, c: Point) {
  about is_below(a, b), is_below(b, c)
  claim if is_below(a, b) and is_below(b, c) { is_below(a, c) }
}

// Whether keys[lower] is below keys[upper], with none of the keys between them.
pub spec fn is_direct(keys: [Point], lower: Size, upper: Size) -> Bool {
  lower < keys.size
    and upper < keys.size
    and is_below(keys[lower], keys[upper])
    and every i in 0..keys.size {
      not (is_below(keys[lower], keys[i]) and is_below(keys[i], keys[upper]))
    }
}

// What a lawful comparison says of two keys.
pub spec fn true_relation(first: Point, second: Point) -> Relation {
  if identical(first, second) { return :equal }
  if is_below(first, second) {
    :below
  } else if is_below(second, first) {
    :above
  } else {
    :incomparable
  }
}

// A key's point is the set of the keys that are below it or equal to it.
pub spec fn point_of<K: Owned>(compare: fn(K, K) -> Relation, keys: [K], key: K) -> Point {
  opaque

  Point { members: keys.map(other => compare(other, key) is :below | :equal) }
}

// Any finite number of keys are related just as their points are.
pub proof fn points_stand_for_keys<K: Owned>(
  compare: fn(K, K) -> Relation,
  keys: [K],
  i: Int,
  j: Int,
) {
  require is_partial_order(compare), 0 <= i < keys.size, 0 <= j < keys.size

  spec first = point_of(compare, keys, keys[i])
  spec second = point_of(compare, keys, keys[j])

  claim compare(keys[i], keys[j]) == true_relation(first, second)

  // Each answer follows from whether the first key is at most the second, and the other way round.
  at_most_is_within(compare, keys, i, j)
  at_most_is_within(compare, keys, j, i)  // This is the other way round.
  subset_is_smaller(first, second)
  subset_is_smaller(second, first)
}

proof fn at_most_is_within<K: Owned>(compare: fn(K, K) -> Relation, keys: [K], i: Int, j: Int) {
  require is_partial_order(compare), 0 <= i < keys.size, 0 <= j < keys.size

  spec first = point_of(compare, keys, keys[i])
  spec second = point_of(compare, keys, keys[j])

  claim first.is_within(second) == (compare(keys[i], keys[j]) is :below | :equal)
}

proof fn subset_is_smaller(lower: Point, upper: Point) {
  decreases lower.members.size
  claim if lower.is_within(upper) { identical(lower, upper) or lower.size() < upper.size() }

  if lower.is_within(upper) and lower.members.size > 0 {
    subset_is_smaller(Point { members: lower.members[1..] }, Point { members: upper.members[1..] })
  }
}
