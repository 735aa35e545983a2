// What the scripts' orders have in common, whatever their keys are.

import pomap { Relation }

// A key is below those that it's within, unless the order is upside down.
pub fn relation_of(is_within: Bool, contains: Bool, is_upside_down: Bool) -> Relation {
  if is_upside_down { Relation.of(contains, is_within) } else { Relation.of(is_within, contains) }
}

// A root and the levels under it, with parents first. So each key is a leaf when it's added.
pub fn tree_of<K: Owned + Copy>(
  root: K,
  child_count: Size,
  depth: Size,
  child_of: fn(K, Size) -> K,
) -> List<K> {
  var level: List<K> = [root], keys = copy level
  for _ in 0..depth {
    level = level.flat_map(parent => List.filled_by(child_count, i => child_of(parent, i)))
    keys.extend(level)
  }

  keys
}
