// A map for keys that are only sometimes comparable, such as formats, capabilities or filters.
//
// It keeps only the direct links between its keys, and uses them to skip the comparisons whose
// answers already follow. Think of a more general key as above a more specific one.

pub module

part map/queries, map/selecting, map/take_all, map/definitions

import ./graph/diagram {
  Diagram, Direction, are_neighbors, are_picked, are_rest, has_no_repeats, is_dropping_order,
  next_survivors, survivors, survivors_are_rest, swap_removed,
}
import ./graph/order { Point, true_relation }
import ./graph/relation
import ./graph/search { Bounds, Quantifier, Rule, is_answer, is_equal, is_match }

// A comparison's answer: the first key is below, above, equal to or incomparable with the second.
pub type Relation = relation.Relation

// Node i of the diagram stands for items[i]. proved.stet reads the fields.
pub type PoMap<K: Owned, V: Owned> {
  internal readonly compare: fn(K, K) -> Relation,
  internal readonly items: List<Item<K, V>>,
  internal readonly diagram: Diagram,
}

// A key and its value, which a removal hands over.
pub data Item<K: Owned, V: Owned> { key: K, value: V }

// A stored key and its value, which are borrowed from the map.
pub data Entry<K: Owned, V: Owned> { key: read K, value: read V }

// Whether an entry was moved, and if not, why not.
pub type MoveOutcome = moved | old_key_missing | new_key_taken

// Describes the stored keys that are on one side of some given keys, which it borrows. Those
// needn't be stored, and their order and repeats don't matter. Being equal to one doesn't count,
// unless you add `or_equal()`.
pub type Selection<K: Owned> { internal readonly keys: List<read K>, internal readonly rule: Rule }

pub fn Selection.above(key: K) -> Selection<K> { Selection.of([key], :up, :any_one) }

pub fn Selection.below(key: K) -> Selection<K> { Selection.of([key], :down, :any_one) }

// The stored keys that are above at least one of `keys`. With no keys, there are none.
pub fn Selection.above_any(keys: [K]) -> Selection<K> {
  Selection.of(borrowed(keys), :up, :any_one)
}

// The stored keys that are below at least one of `keys`. With no keys, there are none.
pub fn Selection.below_any(keys: [K]) -> Selection<K> {
  Selection.of(borrowed(keys), :down, :any_one)
}

// The stored keys that are above all of `keys`. With no keys, that's the whole map.
pub fn Selection.above_every(keys: [K]) -> Selection<K> {
  Selection.of(borrowed(keys), :up, :every_one)
}

// The stored keys that are below all of `keys`. With no keys, that's the whole map.
pub fn Selection.below_every(keys: [K]) -> Selection<K> {
  Selection.of(borrowed(keys), :down, :every_one)
}

// The same selection, but being equal to a given key counts as being on that side of it.
pub fn Selection.or_equal(take self) -> Selection<K> {
  Selection { ..self, rule: Rule { ..@rule, bounds: :inclusive } }
}

// Makes an empty map. `compare(a, b)` says how a relates to b, and has to be a partial order:
// - A key is equal to itself, and equal keys relate to any other key in the same way.
// - a is below b exactly when b is above a.
// - If a is below b and b is below c, then a is below c.
// Otherwise the map may give wrong answers, and it panics if it meets the contradiction.
//
// Given `compare(_, _, hierarchy)`, the map keeps its own copy, and never sees your later changes.
pub fn PoMap.new(take compare: fn(K, K) -> Relation) -> PoMap<K, V> {
  claim identical(result.compare, old compare)
  claim result.items.is_empty() and result.diagram.draws([])

  PoMap { compare, items: [], diagram: Diagram.new() }
}

pub fn PoMap.size(self) -> Size { @items.size }

pub fn PoMap.is_empty(self) -> Bool { @items.is_empty() }

// Stores a value. If an equal key is stored already, that key stays, and its old value is returned.
pub fn PoMap.put(edit self, take key: K, take value: V) -> ignorable V? {
  claim identical(@compare, old @compare)

  // Only an equal key's value is replaced. Any other key is added, and then exactly the direct
  // links of all the keys are kept.
  claim every points: List<Point> {
    every query: Point {
      if (old self).is_lawful(points, old key, query) {
        if result is some(replaced) {
          @diagram.draws(points) and any node: Size {
            is_equal(points, query, node)
              and identical(replaced, (old @items)[node].value)
              and identical(@items, (old @items).with_item_at(node, Item {
                key: (old @items)[node].key,
                value: old value,
              }))
          }
        } else {
          is_match(points, query, none)
            and @diagram.draws(points + [query])
            and identical(@items, old @items + [Item { key: old key, value: old value }])
        }
      }
    }
  }

  place = search.locate(@diagram, node => @relation_of(node, key))

  // The search panics if it meets a contradiction, so nothing may change before it has ended.
  prove identical(self, old self)
  match place {
    :at(node) => replace(edit @items[node].value, value)
    :gap(gap) => {
      @diagram.add(gap.above, gap.below)
      @items.push(Item { key, value })
      none
    }
  }
}

// Removes the stored key that's equal to `key`, reconnects its neighbors, and returns its value.
pub fn PoMap.remove(edit self, key: K) -> ignorable V? {
  claim identical(@compare, old @compare)

  // Only the equal key's entry goes, and exactly the direct links of the other keys are left.
  claim every points: List<Point> {
    every query: Point {
      if (old self).is_lawful(points, key, query) {
        if result is some(value) {
          any node: Size {
            is_equal(points, query, node)
              and identical(value, (old @items)[node].value)
              and identical(@items, swap_removed(old @items, node))
              and @diagram.draws(swap_removed(points, node))
          }
        } else {
          is_match(points, query, none) and identical(self, old self)
        }
      }
    }
  }

  node = try @find(key)
  @diagram.remove(node)
  @items.swap_remove(node).value
}

// Moves the entry whose key is equal to `old_key`, so that it's stored under `new_key`, just as
// given. The two may be equal. Nothing changes if there's no such entry, or if another entry's key
// is equal to `new_key`.
pub fn PoMap.move(edit self, old_key: K, take new_key: K) -> MoveOutcome {
  claim identical(@compare, old @compare)

  // Whatever the comparison answers, a move changes one key and no value, or else nothing at all.
  claim if result is :moved {
    any node: Size { @has_new_key(old self, node, old new_key) }
  } else {
    identical(self, old self)
  }

  // It's the old key's entry that moves, and then exactly the direct links of all the keys are
  // kept.
  claim every points: List<Point> {
    every old_point: Point {
      every new_point: Point {
        if (old self).is_lawful(points, old_key, old_point)
            and (old self).is_lawful(points, old new_key, new_point)
            and search.all_differ(points) {
          match result {
            :old_key_missing => is_match(points, old_point, none)
            :new_key_taken => not is_match(points, old_point, none)
              and not is_match(points, new_point, none)
              and not identical(old_point, new_point)
            :moved => any node: Size {
              is_equal(points, old_point, node)
                and (is_equal(points, new_point, node) or is_match(points, new_point, none))
                and @has_new_key(old self, node, old new_key)
                and @diagram.draws(points.with_item_at(node, new_point))
            }
          }
        }
      }
    }
  }

  node = @find(old_key) else return :old_key_missing
  place = search.locate(@diagram, other => @relation_of(other, new_key))

  // The search panics if it meets a contradiction, so nothing may change before it has ended.
  prove identical(self, old self)
  match place {
    :at(holder) => if holder != node { return :new_key_taken }
    :gap(gap) => {
      prove every points: List<Point> {
        every query: Point {
          if @is_lawful(points, new_key, query) {
            are_neighbors(points + [query], @items.size, gap.above, gap.below)
          }
        }
      } by {
        search.closest_become_neighbors(points, query, gap)
      }

      @diagram.move(node, gap.above, gap.below)
    }
  }

  @items[node].key = new_key
  :moved
}

// Removes the entries that `select` would list, and returns them in that order, with their keys as
// they were stored. Take care: `above_every` or `below_every` with no keys empties the map.
pub fn PoMap.remove_selected(edit self, selection: Selection<K>) -> ignorable List<Item<K, V>> {
  claim identical(@compare, old @compare)
  claim @has_removed(old self, selection, result)

  spec before = self
  nodes = @selected_nodes(selection)

  // The search panics if it meets a contradiction, so nothing may change before it has ended.
  prove identical(self, old self)
  order = @diagram.remove_all(nodes, selection.rule.side)
  removed = take_all(edit @items, nodes, order)
  prove every points: List<Point> {
    every queries: List<Point> {
      if before.is_lawful_for(points, selection, queries) {
        search.are_selected(points, queries, selection.rule, nodes)
          and @has_removed_nodes(
            before,
            points,
            nodes,
            survivors(before.items.size, order),
            removed,
          )
      }
    }
  } by {
    search.selection_includes_all_past(selection.rule, nodes)
    prove before.diagram.can_remove_all(points, nodes, selection.rule.side)
    survivors_are_rest(before.items.size, order, nodes)
  }

  removed
}

// The value of the stored key that's equal to `key`. To change it in place, write
// "if edit map.get(key) is some(value)".
pub fn PoMap.get(self, key: K) -> edit V? { @items[try @find(key)].value }

pub fn PoMap.has(self, key: K) -> Bool {
  claim every points: List<Point> {
    every query: Point {
      if @is_lawful(points, key, query) { result == not is_match(points, query, none) }
    }
  }

  @find(key) is not none
}

// Every entry, in no particular order.
pub fn PoMap.entries(self) -> List<Entry<K, V>> {
  claim result.size == @items.size and every i, item in @items {
    identical(result[i].key, item.key) and identical(result[i].value, item.value)
  }

  List.filled_by(@size(), node => @entry(node))
}

// The most specific stored keys that are above `key`, in no particular order. `key` needn't be
// stored. If it is, these are its neighbors, and it isn't one of them.
pub fn PoMap.closest_above(self, key: K) -> List<Entry<K, V>> {
  from self
  claim @are_closest(result, key, :up, :exclusive)

  @closest(key, :up, :exclusive)
}

// The most general stored keys that are below `key`, in no particular order. `key` needn't be
// stored. If it is, these are its neighbors, and it isn't one of them.
pub fn PoMap.closest_below(self, key: K) -> List<Entry<K, V>> {
  from self
  claim @are_closest(result, key, :down, :exclusive)

  @closest(key, :down, :exclusive)
}

// The stored key that's equal to `key`, if there is one, and otherwise the closest ones above it.
pub fn PoMap.closest_at_or_above(self, key: K) -> List<Entry<K, V>> {
  from self
  claim @are_closest(result, key, :up, :inclusive)

  @closest(key, :up, :inclusive)
}

// The stored key that's equal to `key`, if there is one, and otherwise the closest ones below it.
pub fn PoMap.closest_at_or_below(self, key: K) -> List<Entry<K, V>> {
  from self
  claim @are_closest(result, key, :down, :inclusive)

  @closest(key, :down, :inclusive)
}

// The stored keys that are above `low` and below `high`, neither of which needs to be stored. Each
// comes before any that are above it. There are none unless `low` is below `high`.
pub fn PoMap.between(self, low: K, high: K) -> List<Entry<K, V>> {
  from self
  claim @are_between(result, low, high, :exclusive)

  @entries_at(@nodes_between(low, high, :exclusive))
}

// The same as `between`, but with any stored key that's equal to `low` or `high` too. There are
// none unless `low` is below `high` or equal to it.
pub fn PoMap.between_inclusive(self, low: K, high: K) -> List<Entry<K, V>> {
  from self
  claim @are_between(result, low, high, :inclusive)

  @entries_at(@nodes_between(low, high, :inclusive))
}

// The selected entries, nearest first. If they're above the given keys, each comes before any that
// are above it, and if they're below, before any that are below it.
pub fn PoMap.select(self, selection: Selection<K>) -> List<Entry<K, V>> {
  from self
  claim @are_selected(result, selection)

  @entries_at(@selected_nodes(selection))
}

// The selected entries that are closest to the given keys, in no particular order. If they're above
// those, they're the ones with no selected key below them, and the reverse if they're below.
pub fn PoMap.select_closest(self, selection: Selection<K>) -> List<Entry<K, V>> {
  from self
  claim @are_closest_selected(result, selection)

  @entries_at(@closest_selected_nodes(selection))
}

// The keys that a stored key is linked to above it, or none if it isn't stored. They're the same as
// its closest ones, but this usually takes fewer comparisons.
pub fn PoMap.neighbors_above(self, key: K) -> List<Entry<K, V>>? {
  from self
  claim @are_linked_to(result, key, :up)

  @linked_to(key, :up)
}

// The keys that a stored key is linked to below it, or none if it isn't stored.
pub fn PoMap.neighbors_below(self, key: K) -> List<Entry<K, V>>? {
  from self
  claim @are_linked_to(result, key, :down)

  @linked_to(key, :down)
}

// The keys that have no stored key above them, in no particular order.
pub fn PoMap.most_general(self) -> List<Entry<K, V>> {
  claim @are_ends(result, :up)

  @ends(:up)
}

// The keys that have no stored key below them, in no particular order.
pub fn PoMap.most_specific(self) -> List<Entry<K, V>> {
  claim @are_ends(result, :down)

  @ends(:down)
}
