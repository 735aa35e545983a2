// The last step of any removal. It drops nodes that have no links left, and gives their numbers to
// the last nodes, so that the numbers have no gaps.

part of diagram

// Drops a node that has no links, and gives its number to the last node.
fn Diagram.drop_isolated(edit self, dropped: Size) {
  claim if (old self).can_drop(dropped) { @has_dropped(old self, dropped) }

  spec before = self
  @swap_remove(dropped)
  last = @nodes.size
  if dropped == last { return }

  spec start = self
  moved = @nodes[dropped]
  for at, upper in moved.up {
    invariant if before.can_drop(dropped) { @is_renumbering(start, dropped, moved.up[..at], []) }

    replace_one_number(edit @nodes[upper].down, last, dropped)
  }

  for at, lower in moved.down {
    invariant if before.can_drop(dropped) {
      @is_renumbering(start, dropped, moved.up, moved.down[..at])
    }

    replace_one_number(edit @nodes[lower].up, last, dropped)
  }

  prove if before.can_drop(dropped) { @has_renumbered_links(before, dropped) } by {
    renumbering_is_complete(before, start, self, dropped)
  }
}

// Puts the last node in another's place, but leaves its old number in its neighbors' lists.
fn Diagram.swap_remove(edit self, dropped: Size) {
  @tops.swap_remove(dropped)
  @bottoms.swap_remove(dropped)
  @nodes.swap_remove(dropped)
  last = @nodes.size
  if @tops.swap_remove(last) { @tops.add(dropped) }
  if @bottoms.swap_remove(last) { @bottoms.add(dropped) }
}

fn replace_one_number(edit nodes: [Size], before: Size, after: Size) {
  claim is_renumbered(old nodes, nodes, before, after)

  for edit node in nodes {
    if node == before { node = after }
  }
}

// An order in which none of these nodes is renumbered before its turn, and no other node more than
// once. The last node goes if it's one of them, and otherwise it moves to the lowest one's place.
fn dropping_order(nodes: [Size], size: Size) -> List<Size> {
  claim if are_nodes(nodes, size) { is_dropping_order(result, nodes, size) }

  var rising = copy nodes, order = List<Size>(), low = 0, high = nodes.size
  rising.sort_by_int(node => node)
  while low < high {
    decreases high - low
    invariant if are_nodes(nodes, size) { is_ordering(rising, low, high, order, size) }

    if rising[high - 1] == size - 1 - order.size {
      high -= 1
      order.push(rising[high])
    } else {
      prove if are_nodes(nodes, size) { rising[low] + nodes.size < size } by {
        rises_by_steps(rising, low, high - 1)
      }

      order.push(rising[low])
      low += 1
    }
  }

  order
}

// Drops some nodes that have no links, as `drop_isolated` would each in turn.
fn Diagram.drop_all_isolated(edit self, order: [Size]) {
  spec size = old @nodes.size
  spec is_fair = (old self).can_drop_all(order)
    and every node: Size { not (old self).links_up(node, node) }

  claim if is_fair { @has_kept(old self, survivors(size, order)) }

  if order.size > few {
    @drop_together(order)
    return
  }

  spec before = self
  for at, node in order {
    // The nodes that are left have the links that they had, under their new numbers.
    invariant if is_fair { @has_kept(before, survivors(size, order[..at])) }

    spec earlier = self
    @drop_isolated(node)
    prove if is_fair { @has_kept(before, survivors(size, order[..at + 1])) } by {
      dropping_next_keeps(before, earlier, self, order, at)
    }
  }
}

// The quicker way to drop many. The last nodes may all have one neighbor, whose long list is then
// renumbered just once.
fn Diagram.drop_together(edit self, order: [Size]) {
  spec size = old @nodes.size

  claim if (old self).can_drop_all(order) { @has_kept(old self, survivors(size, order)) }

  spec before = self
  spec is_fair = @can_drop_all(order)
  lowers = @neighbors_of_last(order.size, :down)
  uppers = @neighbors_of_last(order.size, :up)
  @renumber_lists_of(lowers, :up, order)
  spec halfway = self
  @renumber_lists_of(uppers, :down, order)
  spec renumbered = self
  for at, node in order {
    invariant if is_fair { @has_picked(renumbered, survivors(size, order[..at])) }

    spec earlier = self
    @swap_remove(node)
    prove if is_fair { @has_picked(renumbered, survivors(size, order[..at + 1])) } by {
      next_survivors(size, order, at)
    }
  }

  prove if is_fair { @has_kept(before, survivors(size, order)) } by {
    renumbering_reaches_all(before, before, halfway, lowers, :up, order)
    renumbering_reaches_all(before, halfway, renumbered, uppers, :down, order)
    dropping_together_keeps(before, renumbered, self, order)
  }
}

// The neighbors of the last `count` nodes. One may be repeated if its own list is short.
fn Diagram.neighbors_of_last(self, count: Size, direction: Direction) -> List<Size> {
  claim @has_neighbors_of(result, @nodes.size - count, @nodes.size, direction)

  var found = List<Size>(), seen = Set<Size>()
  for node in @size() - count..@size() {
    invariant every each: Size {
      if seen.has(each) { found.has(each) }
    }

    for at, next in @neighbors(node, direction) {
      invariant @has_neighbors_of(found, @nodes.size - count, node, direction)
      invariant every each: Size {
        if seen.has(each) { found.has(each) }
      }

      invariant every each in @neighbors(node, direction)[..at] { found.has(each) }

      if @neighbors(next, direction.opposite()).size <= few or seen.add(next) { found.push(next) }
    }
  }

  found
}

// In these nodes' lists, gives each node the number that it will have once `order` is dropped.
fn Diagram.renumber_lists_of(edit self, nodes: [Size], direction: Direction, order: [Size]) {
  claim @has_same_ends(old self)
  claim if moves_once(order, @nodes.size) { @has_new_numbers(old self, nodes, direction, order) }

  spec before = self
  size = @size()
  for at, node in nodes {
    invariant if moves_once(order, size) { @has_new_numbers(before, nodes[..at], direction, order) }

    replace_last_numbers(edit @nodes[node].toward(direction), order, size)
  }
}

// In one list, each of the last nodes gets the number of the dropped one whose place it will take.
fn replace_last_numbers(edit nodes: [Size], order: [Size], size: Size) {
  claim are_new_numbers(old nodes, nodes, order, size)

  for edit node in nodes {
    if node >= size - order.size { node = order[size - 1 - node] }
  }
}

// The claims are written in terms of these definitions, which are never compiled.

// It has the same nodes, and a swap_remove of each in turn never moves one that's still to come.
pub spec fn is_dropping_order(order: [Size], nodes: [Size], size: Size) -> Bool {
  stays_in_place(order, size)
    and moves_once(order, size)
    and every node: Size { order.has(node) == nodes.has(node) }
}

// Each is either the last node when its turn comes, or in a place that will still be there at the
// end.
pub spec fn moves_once(order: [Size], size: Size) -> Bool {
  every at in 0..order.size { order[at] + at + 1 == size or order[at] + order.size < size }
}

pub spec fn stays_in_place(order: [Size], size: Size) -> Bool {
  has_no_repeats(order) and every at in 0..order.size { order[at] + at < size }
}

// The former number of each node that's left after a swap_remove of each of these in turn.
pub spec fn survivors(size: Size, order: [Size]) -> [Size] {
  last = order.last() else return numbers_below(size)
  swap_removed(survivors(size, order[..order.size - 1]), last)
}

spec fn numbers_below(size: Size) -> [Size] {
  claim result.size == size and every i in 0..size { result[i] == i }

  if size == 0 { [] } else { numbers_below(size - 1) + [Size(size - 1)] }
}

// Whether `kept` has every node but the removed ones, once each.
pub spec fn are_rest(kept: [Size], removed: [Size], size: Size) -> Bool {
  has_no_repeats(kept)
    and every node: Size { kept.has(node) == (node < size and not removed.has(node)) }
}

// Whether `picked` has the items at these positions.
pub spec fn are_picked<T: Exact>(items: [T], positions: [Size], picked: [T]) -> Bool {
  picked.size == positions.size and every i in 0..picked.size {
    positions[i] < items.size and identical(picked[i], items[positions[i]])
  }
}

// What's left of a list after a swap_remove.
pub spec fn swap_removed<T: Exact>(items: [T], removed: Size) -> [T] {
  if removed >= items.size { return items }
  items.with_item_at(removed, items[items.size - 1])[..items.size - 1]
}
