// The lemmas behind the claims on removing several nodes at once.

part of diagram

// Cutting the nodes off

// No link leads out of the removed nodes on that side.
spec fn Diagram.can_cut_off(self, removed: [Size], side: Direction) -> Bool {
  @is_tidy() and every node: Size {
    every next: Size {
      if removed.has(node) and @leads(node, side, next) { removed.has(next) }
    }
  }
}

spec fn Diagram.has_cut_off(self, before: Diagram, removed: [Size]) -> Bool {
  @nodes.size == before.nodes.size
    and @has_tidy_links()
    and (every lower: Size {
      every upper: Size {
        @links_up(lower, upper)
          == (before.links_up(lower, upper) and not removed.has(lower) and not removed.has(upper))
      }
    })
    and every node: Size { removed.has(node) or @marks_rightly(node) }
}

proof fn same_links(first: Diagram, second: Diagram, removed: [Size], side: Direction) {
  require first.nodes == second.nodes, first.has_same_ends(second)
  claim if first.can_cut_off(removed, side) { second.can_cut_off(removed, side) }
  claim every lower: Size {
    every upper: Size {
      first.links_up(lower, upper) == second.links_up(lower, upper)
    }
  }
}

spec fn Diagram.has_cleared(self, before: Diagram, side: Direction, done: [Size]) -> Bool {
  every node: Size {
    @next_to(node, side.opposite()) == before.next_to(node, side.opposite())
      and if done.has(node) {
        @next_to(node, side).is_empty()
      } else {
        @next_to(node, side) == before.next_to(node, side)
      }
  }
}

spec fn is_noted(losses: Losses, node: Size, removed: Size) -> Bool {
  losses.get(node) is some(lost) and lost.has(removed)
}

// The nodes in `done` have no links left, except for those that are noted.
spec fn Diagram.is_cutting_off(
  self,
  before: Diagram,
  removed: [Size],
  side: Direction,
  done: [Size],
  losses: Losses,
) -> Bool {
  opaque

  @nodes.size == before.nodes.size
    and @has_no_repeated_link()
    and (every node: Size {
      every next: Size {
        @leads(node, side.opposite(), next)
          == (before.leads(node, side.opposite(), next) and not done.has(node))
      }
    })
    and (every node: Size {
      every next: Size {
        if @leads(node, side, next) { before.leads(node, side, next) and not removed.has(node) }
      }
    })
    and (every node: Size {
      every next: Size {
        (@leads(node, side, next) and not is_noted(losses, node, next))
          == (before.leads(node, side, next) and not removed.has(node) and not done.has(next))
      }
    })
    and (every node: Size {
      @ends(side.opposite()).has(node) == before.ends(side.opposite()).has(node)
    })
    and every node: Size {
      removed.has(node)
        or @ends(side).has(node) == (node < @nodes.size and @next_to(node, side).is_empty())
    }
}

// Some links on one side have gone, and a node that lost its last one has become an end.
spec fn Diagram.has_only_unlinked(self, before: Diagram, side: Direction) -> Bool {
  @nodes.size == before.nodes.size
    and @has_no_repeated_link()
    and (every node: Size {
      @next_to(node, side.opposite()) == before.next_to(node, side.opposite())
    })
    and (every node: Size {
      if before.next_to(node, side).is_empty() { @next_to(node, side).is_empty() }
    })
    and (every node: Size {
      @ends(side.opposite()).has(node) == before.ends(side.opposite()).has(node)
    })
    and every node: Size {
      @ends(side).has(node)
        == (before.ends(side).has(node)
          or (@next_to(node, side).is_empty() and not before.next_to(node, side).is_empty()))
    }
}

spec fn Diagram.has_unlinked(
  self,
  before: Diagram,
  unlinked: Size,
  side: Direction,
  removed: [Size],
) -> Bool {
  @has_only_unlinked(before, side) and every node: Size {
    every next: Size {
      @leads(node, side, next)
        == (before.leads(node, side, next) and not (node == unlinked and removed.has(next)))
    }
  }
}

spec fn Diagram.has_unlinked_or_noted(
  self,
  before: Diagram,
  nodes: [Size],
  side: Direction,
  removed: Size,
  earlier_losses: Losses,
  losses: Losses,
) -> Bool {
  @has_only_unlinked(before, side)
    and (every node: Size {
      every next: Size {
        if @leads(node, side, next) { before.leads(node, side, next) }
      }
    })
    and every node: Size {
      every next: Size {
        (@leads(node, side, next) and not is_noted(losses, node, next))
          == (before.leads(node, side, next)
            and not is_noted(earlier_losses, node, next)
            and not (next == removed and nodes.has(node)))
      }
    }
}

spec fn Diagram.has_unlinked_noted(self, before: Diagram, side: Direction, losses: Losses) -> Bool {
  @has_only_unlinked(before, side) and every node: Size {
    every next: Size {
      @leads(node, side, next)
        == (before.leads(node, side, next) and not is_noted(losses, node, next))
    }
  }
}

proof fn clearing_starts_cutting(
  before: Diagram,
  after: Diagram,
  removed: [Size],
  side: Direction,
  losses: Losses,
) {
  require before.can_cut_off(removed, side),
    after.has_same_ends(before),
    after.has_cleared(before, side, removed),
    losses.is_empty()
  claim after.is_cutting_off(before, removed, side, [], losses)

  prove every node: Size {
    before.ends(side).has(node)
      == (node < before.nodes.size and before.next_to(node, side).is_empty())
  } by {
    ends_have_no_neighbors(before, node)
  }
}

proof fn taking_goes_on_cutting(
  before: Diagram,
  earlier: Diagram,
  taken: Diagram,
  after: Diagram,
  removed: [Size],
  side: Direction,
  at: Int,
  behind: [Size],
  earlier_losses: Losses,
  losses: Losses,
) {
  require 0 <= at < removed.size

  spec current = removed[at]

  require before.has_tidy_links(),
    earlier.is_cutting_off(before, removed, side, removed[..at], earlier_losses)
  require taken.has_same_ends(earlier), taken.has_cleared(earlier, side.opposite(), [current])
  require behind == earlier.next_to(current, side.opposite())
  require if taken.has_no_repeated_link() {
    after.has_unlinked_or_noted(taken, behind, side, current, earlier_losses, losses)
  }

  claim after.is_cutting_off(before, removed, side, removed[..at + 1], losses)

  prove taken.has_no_repeated_link()
  prove every node: Size {
    behind.has(node) == earlier.leads(current, side.opposite(), node)
  }

  prove every node: Size {
    removed[..at + 1].has(node) == (node == current or removed[..at].has(node))
  }
}

proof fn cutting_is_complete(
  before: Diagram,
  noted: Diagram,
  after: Diagram,
  removed: [Size],
  side: Direction,
  losses: Losses,
) {
  require before.can_cut_off(removed, side),
    noted.is_cutting_off(before, removed, side, removed, losses)
  require if noted.has_no_repeated_link() { after.has_unlinked_noted(noted, side, losses) }
  claim after.has_cut_off(before, removed)

  prove every node: Size {
    every next: Size {
      after.leads(node, side, next)
          == (before.leads(node, side, next) and not removed.has(node) and not removed.has(next))
        and after.leads(next, side.opposite(), node) == after.leads(node, side, next)
    }
  }

  prove every node: Size {
    if not removed.has(node) { after.marks_rightly(node) }
  } by {
    ends_have_no_neighbors(after, node)
  }
}

// Discarding them

// The order has the nodes outside low..high so far, and those inside are still in their places.
spec fn is_ordering(rising: [Size], low: Int, high: Int, order: [Size], size: Size) -> Bool {
  0 <= low <= high <= rising.size
    and order.size == low + rising.size - high
    and stays_in_place(order, size)
    and (every at in 0..order.size { order[at] + at + 1 == size or order[at] + rising.size < size })
    and (every node in order { rising.has(node) })
    and (every i in 0..rising.size { order.has(rising[i]) == (i < low or i >= high) })
    and every i in low..high { rising[i] + order.size < size }
}

proof fn rises_by_steps(rising: [Size], low: Int, high: Int) {
  require 0 <= low <= high < rising.size, every i in 1..rising.size { rising[i - 1] < rising[i] }
  decreases high - low
  claim rising[low] + high - low <= rising[high]

  if low < high { rises_by_steps(rising, low, high - 1) }
}

// The survivors are the other nodes, and one that's low enough is still in its place.
pub proof fn survivors_stay(size: Size, order: [Size]) {
  require stays_in_place(order, size)

  spec kept = survivors(size, order)

  decreases order.size

  claim kept.size == size - order.size and are_rest(kept, order, size)
  claim every node: Size {
    if node < kept.size and not order.has(node) { kept[node] == node }
  }

  if order.last() is some(last) {
    spec earlier = order[..order.size - 1]
    survivors_stay(size, earlier)
  }
}

pub proof fn survivors_are_rest(size: Size, order: [Size], removed: [Size]) {
  require is_discarding_order(order, removed, size)
  claim are_rest(survivors(size, order), removed, size)

  survivors_stay(size, order)
}

// The next node to go is still in its place.
pub proof fn next_survivors(size: Size, order: [Size], at: Int) {
  require stays_in_place(order, size), 0 <= at < order.size

  spec kept = survivors(size, order[..at])

  claim order[at] < kept.size and kept[order[at]] == order[at]
  claim survivors(size, order[..at + 1]) == swap_removed(kept, order[at])

  survivors_stay(size, order[..at])
}

// Node i is what kept[i] was before.
spec fn Diagram.has_kept(self, before: Diagram, kept: [Size]) -> Bool {
  size = kept.size
  @nodes.size == size
    and @has_tidy_links()
    and (every lower: Size {
      every upper: Size {
        @links_up(lower, upper)
          == (lower < size and upper < size and before.links_up(kept[lower], kept[upper]))
      }
    })
    and every node: Size {
      @tops.has(node) == (node < size and before.tops.has(kept[node]))
        and @bottoms.has(node) == (node < size and before.bottoms.has(kept[node]))
    }
}

proof fn discarding_keeps(
  before: Diagram,
  cut: Diagram,
  earlier: Diagram,
  after: Diagram,
  removed: [Size],
  order: [Size],
  at: Int,
) {
  spec size = before.nodes.size

  require cut.has_cut_off(before, removed), every node: Size { not before.links_up(node, node) }
  require is_discarding_order(order, removed, size), 0 <= at < order.size
  require earlier.has_kept(cut, survivors(size, order[..at]))
  require if earlier.can_discard(order[at]) { after.has_discarded(earlier, order[at]) }

  claim after.has_kept(cut, survivors(size, order[..at + 1]))

  next_survivors(size, order, at)
  prove removed.has(order[at])
  prove earlier.can_discard(order[at])
}

// The nodes in `order` have no links.
spec fn Diagram.can_discard_all(self, order: [Size]) -> Bool {
  @has_tidy_links()
    and stays_in_place(order, @nodes.size)
    and moves_once(order, @nodes.size)
    and (every node: Size {
      if @tops.has(node) or @bottoms.has(node) { node < @nodes.size }
    })
    and every lower: Size {
      every upper: Size {
        if @links_up(lower, upper) { not order.has(lower) and not order.has(upper) }
      }
    }
}

// A node's number once those in `order` have gone. One of the last takes the place of the node
// whose turn it is.
spec fn new_number(node: Size, order: [Size], size: Size) -> Size {
  if size - order.size <= node < size { order[size - 1 - node] } else { node }
}

proof fn new_numbers_are_places(size: Size, order: [Size]) {
  require stays_in_place(order, size), moves_once(order, size)

  spec kept = survivors(size, order)

  claim every node: Size {
    if node < size and not order.has(node) {
      new_number(node, order, size) < kept.size and kept[new_number(node, order, size)] == node
    }
  }

  survivors_stay(size, order)
}

spec fn are_new_numbers(was: [Size], now: [Size], order: [Size], size: Size) -> Bool {
  now.size == was.size and every i in 0..now.size { now[i] == new_number(was[i], order, size) }
}

// Whether `found` has every neighbor of the nodes in low..high.
spec fn Diagram.has_neighbors_of(
  self,
  found: [Size],
  low: Int,
  high: Int,
  direction: Direction,
) -> Bool {
  every node: Size {
    every next: Size {
      if low <= node < high and @leads(node, direction, next) { found.has(next) }
    }
  }
}

// Only the lists on one side of the nodes in `done` have been renumbered.
spec fn Diagram.has_new_numbers(
  self,
  before: Diagram,
  done: [Size],
  direction: Direction,
  order: [Size],
) -> Bool {
  every node: Size {
    @next_to(node, direction.opposite()) == before.next_to(node, direction.opposite())
      and if done.has(node) {
        @is_up_to_date(before, node, direction, order)
      } else {
        @next_to(node, direction) == before.next_to(node, direction)
      }
  }
}

spec fn Diagram.is_up_to_date(
  self,
  before: Diagram,
  node: Size,
  direction: Direction,
  order: [Size],
) -> Bool {
  are_new_numbers(before.next_to(node, direction), @next_to(node, direction), order, @nodes.size)
}

// A list that wasn't renumbered had none of the last nodes in it.
proof fn renumbering_reaches_all(
  before: Diagram,
  earlier: Diagram,
  after: Diagram,
  nodes: [Size],
  direction: Direction,
  order: [Size],
) {
  spec size = before.nodes.size

  require before.has_tidy_links(), after.nodes.size == size
  require before.has_neighbors_of(nodes, size - order.size, size, direction.opposite())
  require every node: Size {
    earlier.next_to(node, direction) == before.next_to(node, direction)
  }

  require after.has_new_numbers(earlier, nodes, direction, order)

  claim every node: Size { after.is_up_to_date(before, node, direction, order) }
}

// Node i has the lists that kept[i] had before, and is an end if that was.
spec fn Diagram.has_picked(self, before: Diagram, kept: [Size]) -> Bool {
  are_picked(before.nodes, kept, @nodes) and every node: Size {
    @tops.has(node) == (node < kept.size and before.tops.has(kept[node]))
      and @bottoms.has(node) == (node < kept.size and before.bottoms.has(kept[node]))
  }
}

proof fn new_numbers_keep_members(was: [Size], now: [Size], order: [Size], size: Size) {
  require stays_in_place(order, size), moves_once(order, size)
  require are_new_numbers(was, now, order, size), are_nodes(was, size)
  require every node in was { not order.has(node) }

  spec kept = survivors(size, order)

  claim has_no_repeats(now)
  claim every node: Size { now.has(node) == (node < kept.size and was.has(kept[node])) }

  survivors_stay(size, order)
  new_numbers_are_places(size, order)
  prove every i in 0..now.size { now[i] < kept.size and kept[now[i]] == was[i] }
}

spec fn Diagram.has_kept_list(
  self,
  before: Diagram,
  kept: [Size],
  node: Size,
  direction: Direction,
) -> Bool {
  node < kept.size and has_no_repeats(@next_to(node, direction)) and every next: Size {
    @leads(node, direction, next)
      == (next < kept.size and before.leads(kept[node], direction, kept[next]))
  }
}

proof fn list_is_kept(
  before: Diagram,
  after: Diagram,
  order: [Size],
  node: Size,
  direction: Direction,
) {
  spec size = before.nodes.size
  spec kept = survivors(size, order)

  require before.can_discard_all(order), node < kept.size

  spec was = before.next_to(kept[node], direction)

  require are_new_numbers(was, after.next_to(node, direction), order, size)

  claim after.has_kept_list(before, kept, node, direction)

  new_numbers_keep_members(was, after.next_to(node, direction), order, size)
}

proof fn discarding_all_keeps(before: Diagram, renumbered: Diagram, after: Diagram, order: [Size]) {
  spec size = before.nodes.size
  spec kept = survivors(size, order)

  require before.can_discard_all(order), renumbered.has_same_ends(before)
  require every node: Size {
    renumbered.is_up_to_date(before, node, :up, order)
      and renumbered.is_up_to_date(before, node, :down, order)
  }

  require after.has_picked(renumbered, kept)

  claim after.has_kept(before, kept)

  prove every node: Size {
    if node < kept.size {
      after.has_kept_list(before, kept, node, :up)
        and after.has_kept_list(before, kept, node, :down)
    }
  } by {
    list_is_kept(before, after, order, node, :up)
    list_is_kept(before, after, order, node, :down)  // The same goes for the other list.
  }
}

// No removed key was between two that are left.
proof fn direct_after_removing_all(
  keys: [Point],
  removed: [Size],
  side: Direction,
  kept: [Size],
  rest: [Point],
  lower: Size,
  upper: Size,
) {
  require includes_all_past(keys, side, removed),
    keys.size <= 1 << 56,
    are_rest(kept, removed, Size(keys.size))
  require are_picked(keys, kept, rest), lower < rest.size, upper < rest.size
  claim is_direct(rest, lower, upper) == is_direct(keys, kept[lower], kept[upper])
}

proof fn removing_all_draws(
  before: Diagram,
  cut: Diagram,
  after: Diagram,
  removed: [Size],
  side: Direction,
  kept: [Size],
  keys: [Point],
  rest: [Point],
) {
  require before.can_remove_all(keys, removed, side), cut.has_cut_off(before, removed)
  require after.has_kept(cut, kept),
    are_rest(kept, removed, before.nodes.size),
    are_picked(keys, kept, rest)
  claim after.draws(rest)

  prove every i in 0..kept.size { kept.has(kept[i]) }
  prove every lower: Size {
    every upper: Size {
      if lower < rest.size and upper < rest.size {
        after.links_up(lower, upper) == is_direct(rest, lower, upper)
      }
    }
  } by {
    direct_after_removing_all(keys, removed, side, kept, rest, lower, upper)
  }

  prove every node: Size { after.marks_rightly(node) } by {
    if node < kept.size {
      prove cut.marks_rightly(kept[node])
      prove every other: Size {
        if cut.links_up(kept[node], other) { kept.has(other) and not after.is_top(node) }
      }

      prove every other: Size {
        if cut.links_up(other, kept[node]) { kept.has(other) and not after.is_bottom(node) }
      }
    }
  }
}
