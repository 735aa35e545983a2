// Large trees of paths, for the scripts that time them. A path is within those that it starts with.

import pomap { PoMap, Relation, Selection }
import ./shapes { relation_of, tree_of }

pub type PathMap = PoMap<Text, Int>

// A key that ends with a star is a catch-all. It's within the folder that it names, and within
// every other key in that folder.
pub const catch_all = "/*"

fn is_within(inner: Str, outer: Str) -> Bool {
  inner.starts_with(outer)
    or (inner.strip_suffix("*") is some(folder) and outer.starts_with(folder))
}

fn compare(a: Text, b: Text, is_upside_down: Bool) -> Relation {
  relation_of(is_within(a, b), is_within(b, a), is_upside_down)
}

// A folder and the levels under it, with parents first.
pub fn tree(folder: Str, child_count: Size, depth: Size) -> List<Text> {
  tree_of(Text(folder), child_count, depth, (parent, i) => "{parent}{i}/")
}

// Each value is its key's position in the list.
pub fn map_of(paths: [Text], is_upside_down: Bool) -> PathMap {
  var map = PathMap.new(compare(_, _, is_upside_down))
  for at, path in paths { map.put(path, at) }
  map
}

// Toward the root or away from it, whichever way up the order is.
pub type Side = outward | inward

pub fn Side.of_any(self, keys: [Text], is_upside_down: Bool) -> Selection<Text> {
  from keys

  if (self is :outward) != is_upside_down {
    Selection.above_any(keys)
  } else {
    Selection.below_any(keys)
  }
}
