// Takes several items out of a list, in step with the diagram's `remove_all`.

part of pomap

// Takes out the items at some positions, with a swap_remove of each in the given order, and returns
// them in the order of `positions`.
fn take_all<T: Owned>(edit items: List<T>, positions: [Size], order: [Size]) -> List<T> {
  spec size = old items.size
  spec is_fair = has_no_repeats(positions) and is_dropping_order(order, positions, size)

  claim if is_fair {
    are_picked(old items, positions, result)
      and are_picked(old items, survivors(size, order), items)
  }

  claim before taken_twice() { not is_fair }

  var taken = Map<Size, T>(), found = List<T>()
  taken.reserve(positions.size)
  for at, position in order {
    invariant if is_fair { are_picked(old items, survivors(size, order[..at]), items) }
    invariant if is_fair { are_held(old items, order[..at], taken) }

    prove if is_fair {
      position < items.size
        and identical(items[position], (old items)[position])
        and survivors(size, order[..at + 1]) == swap_removed(survivors(size, order[..at]), position)
    } by {
      next_survivors(size, order, at)
    }

    taken[position] = items.swap_remove(position)
  }

  for at, position in positions {
    invariant if is_fair { are_picked(old items, positions[..at], found) }
    invariant if is_fair { are_held(old items, positions[at..], taken) }

    prove if is_fair {
      positions[at..].has(position) and not positions[at + 1..].has(position)
    }

    found.push(taken.swap_remove(position) else taken_twice())
  }

  found
}

// Only a bug could lead here.
fn taken_twice() -> never { panic("a removal named the same entry twice") }

// Whether `taken` has the item at each of these positions.
spec fn are_held<T: Owned>(items: [T], positions: [Size], taken: Map<Size, T>) -> Bool {
  every position: Size {
    if positions.has(position) {
      position < items.size
        and taken.get(position) is some(item)
        and identical(item, items[position])
    }
  }
}
