// The lemmas behind the diagram's claims.

part of diagram

pub spec fn are_nodes(nodes: [Size], size: Int) -> Bool {
  has_no_repeats(nodes) and every node in nodes { node < size }
}

// The nodes in `done` are linked down to the new node, in place of those below it.
spec fn Diagram.has_added_down(self, before: Diagram, done: [Size], below: [Size]) -> Bool {
  added = before.nodes.size
  @nodes.size == added
    and identical(@tops, before.tops)
    and (every node in 0..added {
      @nodes[node].up == before.nodes[node].up and has_no_repeats(@nodes[node].down)
    })
    and (every node: Size {
      @bottoms.has(node) == (before.bottoms.has(node) and not done.has(node))
    })
    and every upper: Size {
      every lower: Size {
        @links_down(lower, upper)
          == if lower == added {
            done.has(upper)
          } else {
            before.links_down(lower, upper) and not (done.has(upper) and below.has(lower))
          }
      }
    }
}

// The nodes in `done` are linked up to the new node, in place of those above it.
spec fn Diagram.has_added_up(self, before: Diagram, above: [Size], done: [Size]) -> Bool {
  added = before.nodes.size
  @nodes.size == added
    and identical(@bottoms, before.bottoms)
    and (every node in 0..added {
      @nodes[node].down == before.nodes[node].down and has_no_repeats(@nodes[node].up)
    })
    and (every node: Size {
      @tops.has(node) == (before.tops.has(node) and not done.has(node))
    })
    and every lower: Size {
      every upper: Size {
        @links_up(lower, upper)
          == if upper == added {
            done.has(lower)
          } else {
            before.links_up(lower, upper) and not (done.has(lower) and above.has(upper))
          }
      }
    }
}

spec fn is_linked_after_adding(
  was_linked: Bool,
  added: Int,
  above: [Size],
  below: [Size],
  lower: Size,
  upper: Size,
) -> Bool {
  if lower == added { return above.has(upper) }
  if upper == added { return below.has(lower) }
  was_linked and not (above.has(upper) and below.has(lower))
}

spec fn Diagram.has_added(self, before: Diagram, above: [Size], below: [Size]) -> Bool {
  added = before.nodes.size
  @nodes.size == added + 1
    and @has_tidy_links()
    and (every lower: Size {
      every upper: Size {
        @links_up(lower, upper) == is_linked_after_adding(
          before.links_up(lower, upper),
          added,
          above,
          below,
          lower,
          upper,
        )
      }
    })
    and (every node: Size {
      @tops.has(node)
        == if node == added {
          above.is_empty()
        } else {
          before.tops.has(node) and not below.has(node)
        }
    })
    and every node: Size {
      @bottoms.has(node)
        == if node == added {
          below.is_empty()
        } else {
          before.bottoms.has(node) and not above.has(node)
        }
    }
}

proof fn adding_draws(
  before: Diagram,
  after: Diagram,
  above: [Size],
  below: [Size],
  keys: [Point],
) {
  spec added = before.nodes.size

  require keys.size == added + 1,
    before.draws(keys[..added]),
    are_neighbors(keys, added, above, below)
  require after.has_added(before, above, below)

  claim after.draws(keys)

  prove above.is_empty() or above.has(above[0])
  prove below.is_empty() or below.has(below[0])
  prove every node: Size { after.marks_rightly(node) }
}

// Walking

pub spec fn Diagram.leads(self, node: Size, direction: Direction, next: Size) -> Bool {
  if direction is :up { @links_up(node, next) } else { @links_down(next, node) }
}

pub spec fn Diagram.leads_into(self, node: Size, direction: Direction, nodes: Set<Size>) -> Bool {
  every next: Size {
    if @leads(node, direction, next) { nodes.has(next) }
  }
}

// No link leads out of these nodes, or from a start to any other.
pub spec fn Diagram.is_closed(
  self,
  starts: [Size],
  direction: Direction,
  nodes: Set<Size>,
) -> Bool {
  every node: Size {
    if starts.has(node) or nodes.has(node) { @leads_into(node, direction, nodes) }
  }
}

// The same, except that links may lead out of `stop`.
spec fn Diagram.is_closed_up_to(
  self,
  starts: [Size],
  direction: Direction,
  stop: Size?,
  nodes: Set<Size>,
) -> Bool {
  every node: Size {
    if starts.has(node) or (nodes.has(node) and node != stop) {
      @leads_into(node, direction, nodes)
    }
  }
}

// A link leads to each of these nodes, from a start or from another of them.
pub spec fn Diagram.is_supported(
  self,
  starts: [Size],
  direction: Direction,
  nodes: Set<Size>,
) -> Bool {
  every node: Size {
    if nodes.has(node) {
      any earlier: Size {
        (starts.has(earlier) or nodes.has(earlier)) and @leads(earlier, direction, node)
      }
    }
  }
}

// Whether `other` is on that side of `node`.
pub spec fn is_past(keys: [Point], node: Size, direction: Direction, other: Size) -> Bool {
  node < keys.size
    and other < keys.size
    and if direction is :up {
      is_below(keys[node], keys[other])
    } else {
      is_below(keys[other], keys[node])
    }
}

pub spec fn are_past(keys: [Point], node: Size, direction: Direction, others: Set<Size>) -> Bool {
  every other: Size {
    if others.has(other) { is_past(keys, node, direction, other) }
  }
}

pub spec fn is_past_any(keys: [Point], nodes: [Size], direction: Direction, other: Size) -> Bool {
  any node in nodes { is_past(keys, node, direction, other) }
}

pub spec fn are_past_any(
  keys: [Point],
  nodes: [Size],
  direction: Direction,
  others: Set<Size>,
) -> Bool {
  every other: Size {
    if others.has(other) { is_past_any(keys, nodes, direction, other) }
  }
}

pub spec fn Diagram.next_to(self, node: Size, direction: Direction) -> [Size] {
  if node >= @nodes.size { return [] }
  if direction is :up { @nodes[node].up } else { @nodes[node].down }
}

// Every link goes the right way.
pub spec fn Diagram.follows(self, keys: [Point]) -> Bool {
  every lower: Size {
    every upper: Size {
      if @links_up(lower, upper) or @links_down(lower, upper) { is_past(keys, lower, :up, upper) }
    }
  }
}

// The diagram has the direct links of all the keys, apart from those that touch `skipped`.
spec fn Diagram.draws_around(self, keys: [Point], skipped: Size) -> Bool {
  every lower: Size {
    every upper: Size {
      @links_up(lower, upper)
          == (is_direct(keys, lower, upper) and lower != skipped and upper != skipped)
        and @links_down(lower, upper) == @links_up(lower, upper)
    }
  }
}

// The same as `is_closed`, for a list. A proof can join two lists of any size, but not two sets.
spec fn Diagram.has_all_next(self, starts: [Size], direction: Direction, nodes: [Size]) -> Bool {
  every node: Size {
    every next: Size {
      if (starts.has(node) or nodes.has(node)) and @leads(node, direction, next) { nodes.has(next) }
    }
  }
}

// If one key is past another, a path of direct links leads there.
proof fn walk_reaches(
  diagram: Diagram,
  keys: [Point],
  skipped: Size,
  starts: [Size],
  direction: Direction,
  reached: [Size],
  node: Size,
  other: Size,
) {
  require diagram.draws_around(keys, skipped), diagram.has_all_next(starts, direction, reached)
  require starts.has(node) or reached.has(node), is_past(keys, node, direction, other)
  require node != skipped, other != skipped
  require not (is_past(keys, node, direction, skipped) and is_past(keys, skipped, direction, other))
  decreases (keys[node].size() - keys[other].size()).abs()
  claim reached.has(other)

  if range_list(0, keys.size).first_where(
    i => 0 <= i < keys.size
      and is_past(keys, Size(i), direction, other)
      and is_past(keys, node, direction, Size(i))
  ) is some(middle) {
    walk_reaches(diagram, keys, skipped, starts, direction, reached, node, Size(middle))
    walk_reaches(diagram, keys, skipped, starts, direction, reached, Size(middle), other)
  } else {
    prove every i in 0..keys.size { range_list(0, keys.size)[i] == i }
    prove diagram.leads(node, direction, other)
  }
}

// If one key is past another, the first link of a path leads at least that far.
pub proof fn first_step(
  diagram: Diagram,
  keys: [Point],
  node: Size,
  direction: Direction,
  goal: Size,
) {
  require diagram.draws(keys), is_past(keys, node, direction, goal)
  decreases (keys[node].size() - keys[goal].size()).abs()
  claim any next: Size {
    diagram.leads(node, direction, next) and (next == goal or is_past(keys, next, direction, goal))
  }

  if range_list(0, keys.size).first_where(
    i => 0 <= i < keys.size
      and is_past(keys, Size(i), direction, goal)
      and is_past(keys, node, direction, Size(i))
  ) is some(middle) {
    first_step(diagram, keys, node, direction, Size(middle))
  } else {
    prove every i in 0..keys.size { range_list(0, keys.size)[i] == i }
    prove diagram.leads(node, direction, goal)
  }
}

// This gets smaller with each step in a direction, so a path can't go on forever.
pub spec fn room_past(keys: [Point], node: Size, direction: Direction) -> Int {
  claim result >= 0

  if node >= keys.size { return 0 }
  if direction is :up { keys.sum(key => key.size()) - keys[node].size() } else { keys[node].size() }
}

// Removing

spec fn Diagram.has_same_ends(self, other: Diagram) -> Bool {
  @nodes.size == other.nodes.size
    and identical(@tops, other.tops)
    and identical(@bottoms, other.bottoms)
}

spec fn Diagram.has_no_repeated_link(self) -> Bool {
  every node in 0..@nodes.size {
    has_no_repeats(@nodes[node].up) and has_no_repeats(@nodes[node].down)
  }
}

spec fn Diagram.is_detaching(
  self,
  before: Diagram,
  detached: Size,
  above: [Size],
  below: [Size],
) -> Bool {
  @has_same_ends(before)
    and @has_no_repeated_link()
    and (every lower: Size {
      every upper: Size {
        @links_up(lower, upper)
          == (before.links_up(lower, upper)
            and lower != detached
            and not (upper == detached and below.has(lower)))
      }
    })
    and every lower: Size {
      every upper: Size {
        @links_down(lower, upper)
          == (before.links_down(lower, upper)
            and upper != detached
            and not (lower == detached and above.has(upper)))
      }
    }
}

spec fn Diagram.has_detached(self, before: Diagram, detached: Size) -> Bool {
  @has_same_ends(before) and @has_tidy_links() and every lower: Size {
    every upper: Size {
      @links_up(lower, upper)
        == (before.links_up(lower, upper) and lower != detached and upper != detached)
    }
  }
}

// The diagram lacks only the links of the removed node, whose neighbors these were.
spec fn Diagram.is_missing(
  self,
  keys: [Point],
  removed: Size,
  above: [Size],
  below: [Size],
) -> Bool {
  @draws_around(keys, removed) and are_neighbors(keys, removed, above, below)
}

spec fn has_another_between(keys: [Point], removed: Size, lower: Size, upper: Size) -> Bool {
  any other: Size {
    other != removed and is_past(keys, lower, :up, other) and is_past(keys, other, :up, upper)
  }
}

spec fn are_new_links(
  keys: [Point],
  removed: Size,
  above: [Size],
  below: [Size],
  pairs: [(Size, Size)],
) -> Bool {
  every upper: Size {
    every lower: Size {
      pairs.has((upper, lower))
        == (above.has(upper)
          and below.has(lower)
          and not has_another_between(keys, removed, lower, upper))
    }
  }
}

// Whether these are just the nodes that links lead to from the start.
spec fn Diagram.are_reached(self, start: Size, direction: Direction, nodes: [Size]) -> Bool {
  @has_all_next([start], direction, nodes)
    and (every node: Size {
      if nodes.has(node) {
        any earlier: Size {
          (earlier == start or nodes.has(earlier)) and @leads(earlier, direction, node)
        }
      }
    })
    and every keys: List<Point> {
      every node: Size {
        if @follows(keys) and nodes.has(node) { is_past(keys, start, direction, node) }
      }
    }
}

proof fn path_means_another_between(
  diagram: Diagram,
  keys: [Point],
  removed: Size,
  above: [Size],
  below: [Size],
  direction: Direction,
  start: Size,
  target: Size,
  reached: [Size],
) {
  spec lower = if direction is :up { start } else { target }
  spec upper = if direction is :up { target } else { start }

  require diagram.is_missing(keys, removed, above, below), above.has(upper), below.has(lower)
  require diagram.are_reached(start, direction, reached)

  claim reached.has(target) == has_another_between(keys, removed, lower, upper)

  prove diagram.follows(keys)
  prove is_direct(keys, lower, removed) and is_direct(keys, removed, upper)
  prove every other: Size {
    if other != removed and is_past(keys, lower, :up, other) and is_past(keys, other, :up, upper) {
      reached.has(target)
    }
  } by {
    walk_reaches(diagram, keys, removed, [start], direction, reached, start, other)
    walk_reaches(diagram, keys, removed, [start], direction, reached, other, target)
  }
}

// These are the nodes beyond the start, apart from any that only `stop` leads to.
spec fn Diagram.has_walked(
  self,
  start: Size,
  direction: Direction,
  stop: Size?,
  nodes: Set<Size>,
) -> Bool {
  @is_closed_up_to([start], direction, stop, nodes)
    and @is_supported([start], direction, nodes)
    and every keys: List<Point> {
      if @follows(keys) { are_past(keys, start, direction, nodes) }
    }
}

// A walk up to the hub and one from there are as good as a walk that goes through it.
proof fn walks_join(
  diagram: Diagram,
  start: Size,
  direction: Direction,
  hub: Size?,
  walked: Set<Size>,
  past_hub: Set<Size>,
  reached: [Size],
) {
  spec came_to_hub = hub is some(node) and walked.has(node)

  require diagram.has_walked(start, direction, hub, walked)
  require if hub is some(node) { diagram.has_walked(node, direction, none, past_hub) }
  require every node: Size {
    reached.has(node) == (walked.has(node) or (came_to_hub and past_hub.has(node)))
  }

  claim diagram.are_reached(start, direction, reached)
}

proof fn paths_mean_others_between(
  diagram: Diagram,
  above: [Size],
  below: [Size],
  direction: Direction,
  start: Size,
  reached: [Size],
) {
  spec targets = if direction is :up { above } else { below }

  require if direction is :up { below.has(start) } else { above.has(start) }
  require diagram.are_reached(start, direction, reached)

  claim every keys: List<Point> {
    every removed: Size {
      every target in targets {
        if diagram.is_missing(keys, removed, above, below) {
          reached.has(target)
            == if direction is :up {
              has_another_between(keys, removed, start, target)
            } else {
              has_another_between(keys, removed, target, start)
            }
        }
      }
    }
  } by {
    path_means_another_between(
      diagram, keys, removed, above, below, direction, start, target, reached,
    )
  }
}

spec fn all_start_from(pairs: [(Size, Size)], starts: [Size], direction: Direction) -> Bool {
  every upper: Size {
    every lower: Size {
      if pairs.has((upper, lower)) {
        starts.has(if direction is :up { lower } else { upper })
      }
    }
  }
}

// The pairs are the new links of the starts that have been walked from.
spec fn Diagram.has_new_links_from(
  self,
  starts: [Size],
  direction: Direction,
  above: [Size],
  below: [Size],
  pairs: [(Size, Size)],
) -> Bool {
  (uppers, lowers) = if direction is :up { (above, starts) } else { (starts, below) }
  every keys: List<Point> {
    every removed: Size {
      if @is_missing(keys, removed, above, below) {
        are_new_links(keys, removed, uppers, lowers, pairs)
      }
    }
  }
}

// The pairs are the earlier ones, and the start with each target that it didn't reach.
spec fn has_unreached(
  earlier: [(Size, Size)],
  pairs: [(Size, Size)],
  start: Size,
  direction: Direction,
  targets: [Size],
  reached: [Size],
) -> Bool {
  every upper: Size {
    every lower: Size {
      pairs.has((upper, lower))
        == (earlier.has((upper, lower))
          or if direction is :up {
            lower == start and targets.has(upper) and not reached.has(upper)
          } else {
            upper == start and targets.has(lower) and not reached.has(lower)
          })
    }
  }
}

spec fn Diagram.can_link(self, pairs: [(Size, Size)]) -> Bool {
  @has_tidy_links()
    and pairs.all_distinct(pair => pair)
    and every pair in pairs { not @links_up(pair.1, pair.0) }
}

spec fn Diagram.has_linked(self, before: Diagram, pairs: [(Size, Size)]) -> Bool {
  @has_same_ends(before) and @has_tidy_links() and every lower: Size {
    every upper: Size {
      @links_up(lower, upper) == (before.links_up(lower, upper) or pairs.has((upper, lower)))
    }
  }
}

spec fn Diagram.has_marked(self, before: Diagram, above: [Size], below: [Size]) -> Bool {
  @nodes == before.nodes
    and (every node: Size {
      @tops.has(node)
        == (before.tops.has(node)
          or (below.has(node) and node < @nodes.size and @nodes[node].up.is_empty()))
    })
    and every node: Size {
      @bottoms.has(node)
        == (before.bottoms.has(node)
          or (above.has(node) and node < @nodes.size and @nodes[node].down.is_empty()))
    }
}

spec fn Diagram.can_discard(self, discarded: Size) -> Bool {
  discarded < @nodes.size
    and @has_tidy_links()
    and (every other: Size {
      not @links_up(discarded, other)
        and not @links_up(other, discarded)
        and not @links_up(other, other)
    })
}

spec fn is_renumbered(was: [Size], now: [Size], before: Size, after: Size) -> Bool {
  now.size == was.size and every i in 0..now.size {
    now[i] == if was[i] == before { after } else { was[i] }
  }
}

spec fn Diagram.is_renumbering(
  self,
  start: Diagram,
  discarded: Size,
  above: [Size],
  below: [Size],
) -> Bool {
  @has_same_ends(start) and every node: Size {
    if node < @nodes.size {
      (if above.has(node) {
        is_renumbered(start.nodes[node].down, @nodes[node].down, @nodes.size, discarded)
      } else {
        @nodes[node].down == start.nodes[node].down
      })
        and if below.has(node) {
          is_renumbered(start.nodes[node].up, @nodes[node].up, @nodes.size, discarded)
        } else {
          @nodes[node].up == start.nodes[node].up
        }
    }
  }
}

// The number that a node had before the last one took the place of another.
spec fn former(node: Size, discarded: Size, last: Size) -> Size {
  if node == discarded { last } else { node }
}

spec fn Diagram.has_renumbered_links(self, before: Diagram, discarded: Size) -> Bool {
  last = @nodes.size
  before.nodes.size == last + 1 and @has_tidy_links() and every lower: Size {
    every upper: Size {
      @links_up(lower, upper)
        == (lower < last
          and upper < last
          and before.links_up(former(lower, discarded, last), former(upper, discarded, last)))
    }
  }
}

spec fn Diagram.has_discarded(self, before: Diagram, discarded: Size) -> Bool {
  last = @nodes.size
  @has_renumbered_links(before, discarded)
    and (every node: Size {
      if node != last {
        @tops.has(node) == before.tops.has(former(node, discarded, last))
      } else {
        not @tops.has(node)
      }
    })
    and every node: Size {
      if node != last {
        @bottoms.has(node) == before.bottoms.has(former(node, discarded, last))
      } else {
        not @bottoms.has(node)
      }
    }
}

proof fn renumbered_members(was: [Size], now: [Size], before: Size, after: Size) {
  require is_renumbered(was, now, before, after),
    has_no_repeats(was),
    not was.has(after),
    before != after
  claim has_no_repeats(now)
  claim every node: Size {
    now.has(node) == (node != before and was.has(former(node, after, before)))
  }
}

proof fn renumbering_is_complete(before: Diagram, start: Diagram, after: Diagram, discarded: Size) {
  spec last = start.nodes.size

  require before.can_discard(discarded), before.nodes.size == last + 1, discarded < last
  require every node: Size {
    if node < last {
      start.nodes[node] == before.nodes[former(node, discarded, last)]
    }
  }

  require after.is_renumbering(start, discarded, before.nodes[last].up, before.nodes[last].down)

  claim after.has_renumbered_links(before, discarded)

  prove every node: Size {
    if node < last {
      has_no_repeats(after.nodes[node].up) and every upper: Size {
        after.links_up(node, upper)
          == (upper != last
            and before.links_up(former(node, discarded, last), former(upper, discarded, last)))
      }
    }
  }

  prove every node: Size {
    if node < last {
      has_no_repeats(after.nodes[node].down) and every lower: Size {
        after.links_down(lower, node)
          == (lower != last
            and before.links_down(former(lower, discarded, last), former(node, discarded, last)))
      }
    }
  } by {
    renumbered_members(start.nodes[node].down, after.nodes[node].down, last, discarded)
  }
}

// Two of the remaining keys are linked if they were before, or if only the removed key came
// between them.
proof fn direct_after_removing(keys: [Point], removed: Size, lower: Size, upper: Size) {
  require removed < keys.size, lower < keys.size - 1, upper < keys.size - 1

  spec last = Size(keys.size - 1)
  spec low = former(lower, removed, last)
  spec high = former(upper, removed, last)
  spec rest = swap_removed(keys, removed)

  claim is_direct(rest, lower, upper)
    == (is_direct(keys, low, high)
      or (is_direct(keys, low, removed)
        and is_direct(keys, removed, high)
        and not has_another_between(keys, removed, low, high)))
}

proof fn removing_draws(
  before: Diagram,
  detached: Diagram,
  linked: Diagram,
  marked: Diagram,
  after: Diagram,
  pairs: [(Size, Size)],
  keys: [Point],
  removed: Size,
) {
  require before.draws(keys), removed < keys.size

  spec above = before.nodes[removed].up
  spec below = before.nodes[removed].down
  spec last = Size(keys.size - 1)

  require detached.has_detached(before, removed), pairs.all_distinct(pair => pair)
  require if detached.is_missing(keys, removed, above, below) {
    are_new_links(keys, removed, above, below, pairs)
  }

  require if detached.can_link(pairs) { linked.has_linked(detached, pairs) }
  require marked.has_marked(linked, above, below)
  require if marked.can_discard(removed) { after.has_discarded(marked, removed) }

  claim after.draws(swap_removed(keys, removed))

  prove every other: Size {
    above.has(other) == before.links_up(removed, other)
      and below.has(other) == before.links_down(other, removed)
  }

  prove detached.is_missing(keys, removed, above, below)
  prove every pair in pairs { pairs.has((pair.0, pair.1)) }
  prove detached.can_link(pairs)
  prove every lower: Size {
    every upper: Size {
      marked.links_up(lower, upper) == linked.links_up(lower, upper)
        and marked.links_down(lower, upper) == linked.links_down(lower, upper)
    }
  }

  prove marked.can_discard(removed)
  prove every node: Size {
    if node != removed { marked.marks_rightly(node) }
  } by {
    prove before.marks_rightly(node)
    ends_have_no_neighbors(marked, node)
  }

  prove every node: Size { after.marks_rightly(node) } by {
    discarding_keeps_marks(marked, after, removed, node)
  }

  prove every lower: Size {
    every upper: Size {
      if lower < last and upper < last {
        after.links_up(lower, upper) == is_direct(swap_removed(keys, removed), lower, upper)
      }
    }
  } by {
    direct_after_removing(keys, removed, lower, upper)
  }
}

proof fn ends_have_no_neighbors(diagram: Diagram, node: Size) {
  require diagram.has_tidy_links()
  claim diagram.is_top(node) == (node < diagram.nodes.size and diagram.nodes[node].up.is_empty())
  claim diagram.is_bottom(node)
    == (node < diagram.nodes.size and diagram.nodes[node].down.is_empty())

  if node < diagram.nodes.size {
    spec links = diagram.nodes[node]
    prove links.down.is_empty() or diagram.links_down(links.down[0], node)
  }
}

proof fn discarding_keeps_marks(before: Diagram, after: Diagram, discarded: Size, node: Size) {
  require before.can_discard(discarded), after.has_discarded(before, discarded)
  require every other: Size {
    if other != discarded { before.marks_rightly(other) }
  }

  claim after.marks_rightly(node)

  spec last = after.nodes.size
  spec was = former(node, discarded, last)
  prove if node != last { before.marks_rightly(was) }
  prove every other: Size {
    if node < last and before.links_up(was, other) {
      after.links_up(node, if other == last { discarded } else { other })
    }
  }
}
