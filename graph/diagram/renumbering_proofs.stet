// The lemmas behind the claims in renumbering.stet.

part of diagram

// One node

spec fn Diagram.can_drop(self, dropped: Size) -> Bool {
  dropped < @nodes.size
    and @has_tidy_links()
    and (every other: Size {
      not @links_up(dropped, other)
        and not @links_up(other, dropped)
        and not @links_up(other, other)
    })
}

spec fn is_renumbered(was: [Size], now: [Size], before: Size, after: Size) -> Bool {
  now.size == was.size and every i in 0..now.size {
    now[i] == if was[i] == before { after } else { was[i] }
  }
}

spec fn Diagram.is_renumbering(
  self,
  start: Diagram,
  dropped: Size,
  above: [Size],
  below: [Size],
) -> Bool {
  @has_same_ends(start) and every node: Size {
    if node < @nodes.size {
      (if above.has(node) {
        is_renumbered(start.nodes[node].down, @nodes[node].down, @nodes.size, dropped)
      } else {
        @nodes[node].down == start.nodes[node].down
      })
        and if below.has(node) {
          is_renumbered(start.nodes[node].up, @nodes[node].up, @nodes.size, dropped)
        } else {
          @nodes[node].up == start.nodes[node].up
        }
    }
  }
}

// The number that a node had before the last one took the place of another.
spec fn former(node: Size, dropped: Size, last: Size) -> Size {
  if node == dropped { last } else { node }
}

spec fn Diagram.has_renumbered_links(self, before: Diagram, dropped: Size) -> Bool {
  last = @nodes.size
  before.nodes.size == last + 1 and @has_tidy_links() and every lower: Size {
    every upper: Size {
      @links_up(lower, upper)
        == (lower < last
          and upper < last
          and before.links_up(former(lower, dropped, last), former(upper, dropped, last)))
    }
  }
}

spec fn Diagram.has_dropped(self, before: Diagram, dropped: Size) -> Bool {
  last = @nodes.size
  @has_renumbered_links(before, dropped)
    and (every node: Size {
      if node != last {
        @tops.has(node) == before.tops.has(former(node, dropped, last))
      } else {
        not @tops.has(node)
      }
    })
    and every node: Size {
      if node != last {
        @bottoms.has(node) == before.bottoms.has(former(node, dropped, last))
      } else {
        not @bottoms.has(node)
      }
    }
}

proof fn renumbered_members(was: [Size], now: [Size], before: Size, after: Size) {
  require is_renumbered(was, now, before, after),
    has_no_repeats(was),
    not was.has(after),
    before != after
  claim has_no_repeats(now)
  claim every node: Size {
    now.has(node) == (node != before and was.has(former(node, after, before)))
  }
}

proof fn renumbering_is_complete(before: Diagram, start: Diagram, after: Diagram, dropped: Size) {
  spec last = start.nodes.size

  require before.can_drop(dropped), before.nodes.size == last + 1, dropped < last
  require every node: Size {
    if node < last {
      start.nodes[node] == before.nodes[former(node, dropped, last)]
    }
  }

  require after.is_renumbering(start, dropped, before.nodes[last].up, before.nodes[last].down)

  claim after.has_renumbered_links(before, dropped)

  prove every node: Size {
    if node < last {
      has_no_repeats(after.nodes[node].up) and every upper: Size {
        after.links_up(node, upper)
          == (upper != last
            and before.links_up(former(node, dropped, last), former(upper, dropped, last)))
      }
    }
  }

  prove every node: Size {
    if node < last {
      has_no_repeats(after.nodes[node].down) and every lower: Size {
        after.links_down(lower, node)
          == (lower != last
            and before.links_down(former(lower, dropped, last), former(node, dropped, last)))
      }
    }
  } by {
    renumbered_members(start.nodes[node].down, after.nodes[node].down, last, dropped)
  }
}

proof fn dropping_keeps_marks(before: Diagram, after: Diagram, dropped: Size, node: Size) {
  require before.can_drop(dropped), after.has_dropped(before, dropped)
  require every other: Size {
    if other != dropped { before.marks_rightly(other) }
  }

  claim after.marks_rightly(node)

  spec last = after.nodes.size
  spec was = former(node, dropped, last)
  prove if node != last { before.marks_rightly(was) }
  prove every other: Size {
    if node < last and before.links_up(was, other) {
      after.links_up(node, if other == last { dropped } else { other })
    }
  }
}

// Several nodes

// The order has the nodes outside low..high so far, and those inside are still in their places.
spec fn is_ordering(rising: [Size], low: Int, high: Int, order: [Size], size: Size) -> Bool {
  0 <= low <= high <= rising.size
    and order.size == low + rising.size - high
    and stays_in_place(order, size)
    and (every at in 0..order.size { order[at] + at + 1 == size or order[at] + rising.size < size })
    and (every node in order { rising.has(node) })
    and (every i in 0..rising.size { order.has(rising[i]) == (i < low or i >= high) })
    and every i in low..high { rising[i] + order.size < size }
}

proof fn rises_by_steps(rising: [Size], low: Int, high: Int) {
  require 0 <= low <= high < rising.size, every i in 1..rising.size { rising[i - 1] < rising[i] }
  decreases high - low
  claim rising[low] + high - low <= rising[high]

  if low < high { rises_by_steps(rising, low, high - 1) }
}

// The survivors are the other nodes, and one that's low enough is still in its place.
pub proof fn survivors_stay(size: Size, order: [Size]) {
  require stays_in_place(order, size)

  spec kept = survivors(size, order)

  decreases order.size

  claim kept.size == size - order.size and are_rest(kept, order, size)
  claim every node: Size {
    if node < kept.size and not order.has(node) { kept[node] == node }
  }

  if order.last() is some(last) {
    spec earlier = order[..order.size - 1]
    survivors_stay(size, earlier)
  }
}

pub proof fn survivors_are_rest(size: Size, order: [Size], removed: [Size]) {
  require is_dropping_order(order, removed, size)
  claim are_rest(survivors(size, order), removed, size)

  survivors_stay(size, order)
}

// The next node to go is still in its place.
pub proof fn next_survivors(size: Size, order: [Size], at: Int) {
  require stays_in_place(order, size), 0 <= at < order.size

  spec kept = survivors(size, order[..at])

  claim order[at] < kept.size and kept[order[at]] == order[at]
  claim survivors(size, order[..at + 1]) == swap_removed(kept, order[at])

  survivors_stay(size, order[..at])
}

// Node i is what kept[i] was before.
spec fn Diagram.has_kept(self, before: Diagram, kept: [Size]) -> Bool {
  size = kept.size
  @nodes.size == size
    and @has_tidy_links()
    and (every lower: Size {
      every upper: Size {
        @links_up(lower, upper)
          == (lower < size and upper < size and before.links_up(kept[lower], kept[upper]))
      }
    })
    and every node: Size {
      @tops.has(node) == (node < size and before.tops.has(kept[node]))
        and @bottoms.has(node) == (node < size and before.bottoms.has(kept[node]))
    }
}

proof fn dropping_next_keeps(
  before: Diagram,
  earlier: Diagram,
  after: Diagram,
  order: [Size],
  at: Int,
) {
  spec size = before.nodes.size

  require before.can_drop_all(order), every node: Size { not before.links_up(node, node) }
  require 0 <= at < order.size, earlier.has_kept(before, survivors(size, order[..at]))
  require if earlier.can_drop(order[at]) { after.has_dropped(earlier, order[at]) }

  claim after.has_kept(before, survivors(size, order[..at + 1]))

  next_survivors(size, order, at)
  prove order.has(order[at])
  prove earlier.can_drop(order[at])
}

// The nodes in `order` have no links.
spec fn Diagram.can_drop_all(self, order: [Size]) -> Bool {
  @has_tidy_links()
    and stays_in_place(order, @nodes.size)
    and moves_once(order, @nodes.size)
    and (every node: Size {
      if @tops.has(node) or @bottoms.has(node) { node < @nodes.size }
    })
    and every lower: Size {
      every upper: Size {
        if @links_up(lower, upper) { not order.has(lower) and not order.has(upper) }
      }
    }
}

// A node's number once those in `order` have gone. One of the last takes the place of the node
// whose turn it is.
spec fn new_number(node: Size, order: [Size], size: Size) -> Size {
  if size - order.size <= node < size { order[size - 1 - node] } else { node }
}

proof fn new_numbers_are_places(size: Size, order: [Size]) {
  require stays_in_place(order, size), moves_once(order, size)

  spec kept = survivors(size, order)

  claim every node: Size {
    if node < size and not order.has(node) {
      new_number(node, order, size) < kept.size and kept[new_number(node, order, size)] == node
    }
  }

  survivors_stay(size, order)
}

spec fn are_new_numbers(was: [Size], now: [Size], order: [Size], size: Size) -> Bool {
  now.size == was.size and every i in 0..now.size { now[i] == new_number(was[i], order, size) }
}

// Whether `found` has every neighbor of the nodes in low..high.
spec fn Diagram.has_neighbors_of(
  self,
  found: [Size],
  low: Int,
  high: Int,
  direction: Direction,
) -> Bool {
  every node: Size {
    every next: Size {
      if low <= node < high and @leads(node, direction, next) { found.has(next) }
    }
  }
}

// Only the lists on one side of the nodes in `done` have been renumbered.
spec fn Diagram.has_new_numbers(
  self,
  before: Diagram,
  done: [Size],
  direction: Direction,
  order: [Size],
) -> Bool {
  every node: Size {
    @next_to(node, direction.opposite()) == before.next_to(node, direction.opposite())
      and if done.has(node) {
        @is_up_to_date(before, node, direction, order)
      } else {
        @next_to(node, direction) == before.next_to(node, direction)
      }
  }
}

spec fn Diagram.is_up_to_date(
  self,
  before: Diagram,
  node: Size,
  direction: Direction,
  order: [Size],
) -> Bool {
  are_new_numbers(before.next_to(node, direction), @next_to(node, direction), order, @nodes.size)
}

// A list that wasn't renumbered had none of the last nodes in it.
proof fn renumbering_reaches_all(
  before: Diagram,
  earlier: Diagram,
  after: Diagram,
  nodes: [Size],
  direction: Direction,
  order: [Size],
) {
  spec size = before.nodes.size

  require before.has_tidy_links(), after.nodes.size == size
  require before.has_neighbors_of(nodes, size - order.size, size, direction.opposite())
  require every node: Size {
    earlier.next_to(node, direction) == before.next_to(node, direction)
  }

  require after.has_new_numbers(earlier, nodes, direction, order)

  claim every node: Size { after.is_up_to_date(before, node, direction, order) }
}

// Node i has the lists that kept[i] had before, and is an end if that was.
spec fn Diagram.has_picked(self, before: Diagram, kept: [Size]) -> Bool {
  are_picked(before.nodes, kept, @nodes) and every node: Size {
    @tops.has(node) == (node < kept.size and before.tops.has(kept[node]))
      and @bottoms.has(node) == (node < kept.size and before.bottoms.has(kept[node]))
  }
}

proof fn new_numbers_keep_members(was: [Size], now: [Size], order: [Size], size: Size) {
  require stays_in_place(order, size), moves_once(order, size)
  require are_new_numbers(was, now, order, size), are_nodes(was, size)
  require every node in was { not order.has(node) }

  spec kept = survivors(size, order)

  claim has_no_repeats(now)
  claim every node: Size { now.has(node) == (node < kept.size and was.has(kept[node])) }

  survivors_stay(size, order)
  new_numbers_are_places(size, order)
}

spec fn Diagram.has_kept_list(
  self,
  before: Diagram,
  kept: [Size],
  node: Size,
  direction: Direction,
) -> Bool {
  node < kept.size and has_no_repeats(@next_to(node, direction)) and every next: Size {
    @leads(node, direction, next)
      == (next < kept.size and before.leads(kept[node], direction, kept[next]))
  }
}

proof fn list_is_kept(
  before: Diagram,
  after: Diagram,
  order: [Size],
  node: Size,
  direction: Direction,
) {
  spec size = before.nodes.size
  spec kept = survivors(size, order)

  require before.can_drop_all(order), node < kept.size

  spec was = before.next_to(kept[node], direction)

  require are_new_numbers(was, after.next_to(node, direction), order, size)

  claim after.has_kept_list(before, kept, node, direction)

  new_numbers_keep_members(was, after.next_to(node, direction), order, size)
}

proof fn dropping_together_keeps(
  before: Diagram,
  renumbered: Diagram,
  after: Diagram,
  order: [Size],
) {
  spec size = before.nodes.size
  spec kept = survivors(size, order)

  require before.can_drop_all(order), renumbered.has_same_ends(before)
  require every node: Size {
    renumbered.is_up_to_date(before, node, :up, order)
      and renumbered.is_up_to_date(before, node, :down, order)
  }

  require after.has_picked(renumbered, kept)

  claim after.has_kept(before, kept)

  prove every node: Size {
    if node < kept.size {
      after.has_kept_list(before, kept, node, :up)
        and after.has_kept_list(before, kept, node, :down)
    }
  } by {
    list_is_kept(before, after, order, node, :up)
    list_is_kept(before, after, order, node, :down)  // The same goes for the other list.
  }
}
