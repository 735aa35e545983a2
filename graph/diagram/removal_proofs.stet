// The lemmas behind the claims in removal.stet.

part of diagram

spec fn Diagram.is_isolating(
  self,
  before: Diagram,
  isolated: Size,
  above: [Size],
  below: [Size],
) -> Bool {
  @has_same_ends(before)
    and @has_no_repeated_link()
    and (every lower: Size {
      every upper: Size {
        @links_up(lower, upper)
          == (before.links_up(lower, upper)
            and lower != isolated
            and not (upper == isolated and below.has(lower)))
      }
    })
    and every lower: Size {
      every upper: Size {
        @links_down(lower, upper)
          == (before.links_down(lower, upper)
            and upper != isolated
            and not (lower == isolated and above.has(upper)))
      }
    }
}

spec fn Diagram.has_isolated(self, before: Diagram, isolated: Size) -> Bool {
  @has_same_ends(before) and @has_tidy_links() and every lower: Size {
    every upper: Size {
      @links_up(lower, upper)
        == (before.links_up(lower, upper) and lower != isolated and upper != isolated)
    }
  }
}

// The diagram lacks only the links of the removed node, whose neighbors these were.
spec fn Diagram.is_missing(
  self,
  keys: [Point],
  removed: Size,
  above: [Size],
  below: [Size],
) -> Bool {
  @draws_around(keys, removed) and are_neighbors(keys, removed, above, below)
}

spec fn has_another_between(keys: [Point], removed: Size, lower: Size, upper: Size) -> Bool {
  any other: Size {
    other != removed and is_past(keys, lower, :up, other) and is_past(keys, other, :up, upper)
  }
}

spec fn are_new_links(
  keys: [Point],
  removed: Size,
  above: [Size],
  below: [Size],
  pairs: [(Size, Size)],
) -> Bool {
  every upper: Size {
    every lower: Size {
      pairs.has((upper, lower))
        == (above.has(upper)
          and below.has(lower)
          and not has_another_between(keys, removed, lower, upper))
    }
  }
}

// The pairs are the links that are needed in place of a removed node's, once each.
spec fn Diagram.are_unconnected(self, above: [Size], below: [Size], pairs: [(Size, Size)]) -> Bool {
  (not (has_no_repeats(above) and has_no_repeats(below)) or pairs.all_distinct(pair => pair))
    and every keys: List<Point> {
      every removed: Size {
        if @is_missing(keys, removed, above, below) {
          are_new_links(keys, removed, above, below, pairs)
        }
      }
    }
}

// Whether these are just the nodes that links lead to from the start.
spec fn Diagram.are_reached(self, start: Size, direction: Direction, nodes: [Size]) -> Bool {
  @has_all_next([start], direction, nodes)
    and (every node: Size {
      if nodes.has(node) {
        any earlier: Size {
          (earlier == start or nodes.has(earlier)) and @leads(earlier, direction, node)
        }
      }
    })
    and every keys: List<Point> {
      every node: Size {
        if @follows(keys) and nodes.has(node) { is_past(keys, start, direction, node) }
      }
    }
}

proof fn path_means_another_between(
  diagram: Diagram,
  keys: [Point],
  removed: Size,
  above: [Size],
  below: [Size],
  direction: Direction,
  start: Size,
  target: Size,
  reached: [Size],
) {
  spec lower = if direction is :up { start } else { target }
  spec upper = if direction is :up { target } else { start }

  require diagram.is_missing(keys, removed, above, below), above.has(upper), below.has(lower)
  require diagram.are_reached(start, direction, reached)

  claim reached.has(target) == has_another_between(keys, removed, lower, upper)

  prove diagram.follows(keys)
  prove is_direct(keys, lower, removed) and is_direct(keys, removed, upper)
  prove every other: Size {
    if other != removed and is_past(keys, lower, :up, other) and is_past(keys, other, :up, upper) {
      reached.has(target)
    }
  } by {
    walk_reaches(diagram, keys, removed, [start], direction, reached, start, other)
    walk_reaches(diagram, keys, removed, [start], direction, reached, other, target)
  }
}

proof fn paths_mean_others_between(
  diagram: Diagram,
  above: [Size],
  below: [Size],
  direction: Direction,
  start: Size,
  reached: [Size],
) {
  spec targets = if direction is :up { above } else { below }

  require if direction is :up { below.has(start) } else { above.has(start) }
  require diagram.are_reached(start, direction, reached)

  claim every keys: List<Point> {
    every removed: Size {
      every target in targets {
        if diagram.is_missing(keys, removed, above, below) {
          reached.has(target)
            == if direction is :up {
              has_another_between(keys, removed, start, target)
            } else {
              has_another_between(keys, removed, target, start)
            }
        }
      }
    }
  } by {
    path_means_another_between(
      diagram, keys, removed, above, below, direction, start, target, reached,
    )
  }
}

spec fn all_start_from(pairs: [(Size, Size)], starts: [Size], direction: Direction) -> Bool {
  every upper: Size {
    every lower: Size {
      if pairs.has((upper, lower)) {
        starts.has(if direction is :up { lower } else { upper })
      }
    }
  }
}

// The same as `are_unconnected`, for just the starts that have been walked from.
spec fn Diagram.are_unconnected_from(
  self,
  starts: [Size],
  direction: Direction,
  above: [Size],
  below: [Size],
  pairs: [(Size, Size)],
) -> Bool {
  (uppers, lowers) = if direction is :up { (above, starts) } else { (starts, below) }
  all_start_from(pairs, starts, direction)
    and (not (has_no_repeats(above) and has_no_repeats(below)) or pairs.all_distinct(pair => pair))
    and every keys: List<Point> {
      every removed: Size {
        if @is_missing(keys, removed, above, below) {
          are_new_links(keys, removed, uppers, lowers, pairs)
        }
      }
    }
}

// The pairs are the earlier ones, and the start with each target that it didn't reach. A start
// that's new adds no repeats.
spec fn has_paired(
  earlier: [(Size, Size)],
  pairs: [(Size, Size)],
  start: Size,
  direction: Direction,
  targets: [Size],
  is_reached: fn(Size) -> Bool,
) -> Bool {
  is_new = earlier.all_distinct(pair => pair) and has_no_repeats(targets) and every target: Size {
    if direction is :up {
      not earlier.has((target, start))
    } else {
      not earlier.has((start, target))
    }
  }

  (not is_new or pairs.all_distinct(pair => pair)) and every upper: Size {
    every lower: Size {
      pairs.has((upper, lower))
        == (earlier.has((upper, lower))
          or if direction is :up {
            lower == start and targets.has(upper) and not is_reached(upper)
          } else {
            upper == start and targets.has(lower) and not is_reached(lower)
          })
    }
  }
}

spec fn Diagram.can_link(self, pairs: [(Size, Size)]) -> Bool {
  @has_tidy_links()
    and pairs.all_distinct(pair => pair)
    and every pair in pairs { not @links_up(pair.1, pair.0) }
}

spec fn Diagram.has_linked(self, before: Diagram, pairs: [(Size, Size)]) -> Bool {
  @has_same_ends(before) and @has_tidy_links() and every lower: Size {
    every upper: Size {
      @links_up(lower, upper) == (before.links_up(lower, upper) or pairs.has((upper, lower)))
    }
  }
}

spec fn Diagram.has_marked(self, before: Diagram, above: [Size], below: [Size]) -> Bool {
  @nodes == before.nodes
    and (every node: Size {
      @tops.has(node)
        == (before.tops.has(node)
          or (below.has(node) and node < @nodes.size and @nodes[node].up.is_empty()))
    })
    and every node: Size {
      @bottoms.has(node)
        == (before.bottoms.has(node)
          or (above.has(node) and node < @nodes.size and @nodes[node].down.is_empty()))
    }
}

// Two of the remaining keys are linked if they were before, or if only the removed key came
// between them.
proof fn direct_after_removing(keys: [Point], removed: Size, lower: Size, upper: Size) {
  require removed < keys.size, lower < keys.size - 1, upper < keys.size - 1

  spec last = Size(keys.size - 1)
  spec low = former(lower, removed, last)
  spec high = former(upper, removed, last)
  spec rest = swap_removed(keys, removed)

  claim is_direct(rest, lower, upper)
    == (is_direct(keys, low, high)
      or (is_direct(keys, low, removed)
        and is_direct(keys, removed, high)
        and not has_another_between(keys, removed, low, high)))
}

// A diagram of these keys has lost one node's links, and its ends are still marked as they were.
spec fn Diagram.can_finish_removal(
  self,
  keys: [Point],
  removed: Size,
  links: Links,
  pairs: [(Size, Size)],
) -> Bool {
  @nodes.size == keys.size
    and removed < keys.size
    and @has_tidy_links()
    and @is_missing(keys, removed, links.up, links.down)
    and pairs.all_distinct(pair => pair)
    and are_new_links(keys, removed, links.up, links.down, pairs)
    and every node: Size {
      if node != removed {
        @tops.has(node) == (@is_top(node) and not links.down.has(node))
          and @bottoms.has(node) == (@is_bottom(node) and not links.up.has(node))
      }
    }
}

proof fn isolating_prepares_removal(
  before: Diagram,
  after: Diagram,
  removed: Size,
  links: Links,
  pairs: [(Size, Size)],
) {
  require removed < before.nodes.size, links == before.nodes[removed]
  require if before.has_tidy_links() { after.has_isolated(before, removed) }
  require after.are_unconnected(links.up, links.down, pairs)

  claim every keys: List<Point> {
    if before.draws(keys) { after.can_finish_removal(keys, removed, links, pairs) }
  } by {
    prove every other: Size {
      links.up.has(other) == before.links_up(removed, other)
        and links.down.has(other) == before.links_down(other, removed)
    }

    prove after.is_missing(keys, removed, links.up, links.down)
  }
}

proof fn removing_draws(
  isolated: Diagram,
  linked: Diagram,
  marked: Diagram,
  after: Diagram,
  keys: [Point],
  removed: Size,
  links: Links,
  pairs: [(Size, Size)],
) {
  require isolated.can_finish_removal(keys, removed, links, pairs)

  spec last = Size(keys.size - 1)

  require if isolated.can_link(pairs) { linked.has_linked(isolated, pairs) }
  require marked.has_marked(linked, links.up, links.down)
  require if marked.can_drop(removed) { after.has_dropped(marked, removed) }

  claim after.draws(swap_removed(keys, removed))

  prove every pair in pairs { pairs.has((pair.0, pair.1)) }
  prove isolated.can_link(pairs)
  prove every lower: Size {
    every upper: Size {
      marked.links_up(lower, upper) == linked.links_up(lower, upper)
        and marked.links_down(lower, upper) == linked.links_down(lower, upper)
    }
  }

  prove marked.can_drop(removed)
  prove every node: Size {
    if node != removed { marked.marks_rightly(node) }
  } by {
    ends_have_no_neighbors(marked, node)
  }

  prove every node: Size { after.marks_rightly(node) } by {
    dropping_keeps_marks(marked, after, removed, node)
  }

  prove every lower: Size {
    every upper: Size {
      if lower < last and upper < last {
        after.links_up(lower, upper) == is_direct(swap_removed(keys, removed), lower, upper)
      }
    }
  } by {
    direct_after_removing(keys, removed, lower, upper)
  }
}

proof fn ends_have_no_neighbors(diagram: Diagram, node: Size) {
  require diagram.has_tidy_links()
  claim diagram.is_top(node) == (node < diagram.nodes.size and diagram.nodes[node].up.is_empty())
  claim diagram.is_bottom(node)
    == (node < diagram.nodes.size and diagram.nodes[node].down.is_empty())

  if node < diagram.nodes.size {
    spec links = diagram.nodes[node]
    prove links.down.is_empty() or diagram.links_down(links.down[0], node)
  }
}
