// The partial order that the claims are about. None of this is compiled.

import ./relation { Relation }

// Any finite partial order is the same as some family of sets, each below its supersets. So what's
// proved for every list of Points holds for the keys of any map.
pub type Point = Set<Int>

pub spec fn is_below(lower: Point, upper: Point) -> Bool {
  opaque

  claim if result { lower.size < upper.size }

  upper.has_all(lower) and lower.size < upper.size
}

pub proof fn below_is_transitive(a: Point, b: Point, c: Point) {
  about is_below(a, b), is_below(b, c)
  claim if is_below(a, b) and is_below(b, c) { is_below(a, c) }
}

// Whether keys[lower] is below keys[upper], with none of the keys between them.
pub spec fn is_direct(keys: [Point], lower: Size, upper: Size) -> Bool {
  lower < keys.size
    and upper < keys.size
    and is_below(keys[lower], keys[upper])
    and every i in 0..keys.size {
      not (is_below(keys[lower], keys[i]) and is_below(keys[i], keys[upper]))
    }
}

// What a lawful comparison says of two keys.
pub spec fn true_relation(first: Point, second: Point) -> Relation {
  if identical(first, second) { return :equal }
  if is_below(first, second) {
    :below
  } else if is_below(second, first) {
    :above
  } else {
    :incomparable
  }
}
