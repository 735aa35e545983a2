// The lemmas behind the claims in bulk_removal.stet.

part of diagram

// No link leads out of the removed nodes on that side.
spec fn Diagram.can_isolate_all(self, removed: [Size], side: Direction) -> Bool {
  @is_tidy() and every node: Size {
    every next: Size {
      if removed.has(node) and @leads(node, side, next) { removed.has(next) }
    }
  }
}

spec fn Diagram.has_isolated_all(self, before: Diagram, removed: [Size]) -> Bool {
  @nodes.size == before.nodes.size
    and @has_tidy_links()
    and (every lower: Size {
      every upper: Size {
        @links_up(lower, upper)
          == (before.links_up(lower, upper) and not removed.has(lower) and not removed.has(upper))
      }
    })
    and every node: Size { removed.has(node) or @marks_rightly(node) }
}

proof fn same_links(first: Diagram, second: Diagram, removed: [Size], side: Direction) {
  require first.nodes == second.nodes, first.has_same_ends(second)
  claim if first.can_isolate_all(removed, side) { second.can_isolate_all(removed, side) }
  claim every lower: Size {
    every upper: Size {
      first.links_up(lower, upper) == second.links_up(lower, upper)
    }
  }
}

spec fn Diagram.has_cleared(self, before: Diagram, side: Direction, done: [Size]) -> Bool {
  every node: Size {
    @next_to(node, side.opposite()) == before.next_to(node, side.opposite())
      and if done.has(node) {
        @next_to(node, side).is_empty()
      } else {
        @next_to(node, side) == before.next_to(node, side)
      }
  }
}

spec fn is_noted(losses: Losses, node: Size, removed: Size) -> Bool {
  losses.get(node) is some(lost) and lost.has(removed)
}

// The nodes in `done` have no links left, except for those that are noted.
spec fn Diagram.is_isolating_all(
  self,
  before: Diagram,
  removed: [Size],
  side: Direction,
  done: [Size],
  losses: Losses,
) -> Bool {
  opaque

  @nodes.size == before.nodes.size
    and @has_no_repeated_link()
    and (every node: Size {
      every next: Size {
        @leads(node, side.opposite(), next)
          == (before.leads(node, side.opposite(), next) and not done.has(node))
      }
    })
    and (every node: Size {
      every next: Size {
        if @leads(node, side, next) { before.leads(node, side, next) and not removed.has(node) }
      }
    })
    and (every node: Size {
      every next: Size {
        (@leads(node, side, next) and not is_noted(losses, node, next))
          == (before.leads(node, side, next) and not removed.has(node) and not done.has(next))
      }
    })
    and (every node: Size {
      @ends(side.opposite()).has(node) == before.ends(side.opposite()).has(node)
    })
    and every node: Size {
      removed.has(node)
        or @ends(side).has(node) == (node < @nodes.size and @next_to(node, side).is_empty())
    }
}

// Some links on one side have gone, and a node that lost its last one has become an end.
spec fn Diagram.has_only_forgotten(self, before: Diagram, side: Direction) -> Bool {
  @nodes.size == before.nodes.size
    and @has_no_repeated_link()
    and (every node: Size {
      @next_to(node, side.opposite()) == before.next_to(node, side.opposite())
    })
    and (every node: Size {
      if before.next_to(node, side).is_empty() { @next_to(node, side).is_empty() }
    })
    and (every node: Size {
      @ends(side.opposite()).has(node) == before.ends(side.opposite()).has(node)
    })
    and every node: Size {
      @ends(side).has(node)
        == (before.ends(side).has(node)
          or (@next_to(node, side).is_empty() and not before.next_to(node, side).is_empty()))
    }
}

spec fn Diagram.has_forgotten(
  self,
  before: Diagram,
  owner: Size,
  side: Direction,
  removed: [Size],
) -> Bool {
  @has_only_forgotten(before, side) and every node: Size {
    every next: Size {
      @leads(node, side, next)
        == (before.leads(node, side, next) and not (node == owner and removed.has(next)))
    }
  }
}

spec fn Diagram.has_forgotten_or_noted(
  self,
  before: Diagram,
  nodes: [Size],
  side: Direction,
  removed: Size,
  earlier_losses: Losses,
  losses: Losses,
) -> Bool {
  @has_only_forgotten(before, side)
    and (every node: Size {
      every next: Size {
        if @leads(node, side, next) { before.leads(node, side, next) }
      }
    })
    and every node: Size {
      every next: Size {
        (@leads(node, side, next) and not is_noted(losses, node, next))
          == (before.leads(node, side, next)
            and not is_noted(earlier_losses, node, next)
            and not (next == removed and nodes.has(node)))
      }
    }
}

spec fn Diagram.has_forgotten_noted(
  self,
  before: Diagram,
  side: Direction,
  losses: Losses,
) -> Bool {
  @has_only_forgotten(before, side) and every node: Size {
    every next: Size {
      @leads(node, side, next)
        == (before.leads(node, side, next) and not is_noted(losses, node, next))
    }
  }
}

proof fn clearing_starts_isolating(
  before: Diagram,
  after: Diagram,
  removed: [Size],
  side: Direction,
  losses: Losses,
) {
  require before.can_isolate_all(removed, side),
    after.has_same_ends(before),
    after.has_cleared(before, side, removed),
    losses.is_empty()
  claim after.is_isolating_all(before, removed, side, [], losses)

  prove every node: Size {
    before.ends(side).has(node)
      == (node < before.nodes.size and before.next_to(node, side).is_empty())
  } by {
    ends_have_no_neighbors(before, node)
  }
}

proof fn taking_goes_on_isolating(
  before: Diagram,
  earlier: Diagram,
  taken: Diagram,
  after: Diagram,
  removed: [Size],
  side: Direction,
  at: Int,
  behind: [Size],
  earlier_losses: Losses,
  losses: Losses,
) {
  require 0 <= at < removed.size

  spec current = removed[at]

  require before.has_tidy_links(),
    earlier.is_isolating_all(before, removed, side, removed[..at], earlier_losses)
  require taken.has_same_ends(earlier), taken.has_cleared(earlier, side.opposite(), [current])
  require behind == earlier.next_to(current, side.opposite())
  require if taken.has_no_repeated_link() {
    after.has_forgotten_or_noted(taken, behind, side, current, earlier_losses, losses)
  }

  claim after.is_isolating_all(before, removed, side, removed[..at + 1], losses)

  prove taken.has_no_repeated_link()
  prove every node: Size {
    behind.has(node) == earlier.leads(current, side.opposite(), node)
  }

  prove every node: Size {
    removed[..at + 1].has(node) == (node == current or removed[..at].has(node))
  }
}

proof fn isolating_is_complete(
  before: Diagram,
  noted: Diagram,
  after: Diagram,
  removed: [Size],
  side: Direction,
  losses: Losses,
) {
  require before.can_isolate_all(removed, side),
    noted.is_isolating_all(before, removed, side, removed, losses)
  require if noted.has_no_repeated_link() { after.has_forgotten_noted(noted, side, losses) }
  claim after.has_isolated_all(before, removed)

  prove every node: Size {
    every next: Size {
      after.leads(node, side, next)
          == (before.leads(node, side, next) and not removed.has(node) and not removed.has(next))
        and after.leads(next, side.opposite(), node) == after.leads(node, side, next)
    }
  }

  prove every node: Size {
    if not removed.has(node) { after.marks_rightly(node) }
  } by {
    ends_have_no_neighbors(after, node)
  }
}

// No removed key was between two that are left.
proof fn direct_after_removing_all(
  keys: [Point],
  removed: [Size],
  side: Direction,
  kept: [Size],
  rest: [Point],
  lower: Size,
  upper: Size,
) {
  require includes_all_past(keys, side, removed),
    keys.size <= 1 << 56,
    are_rest(kept, removed, Size(keys.size))
  require are_picked(keys, kept, rest), lower < rest.size, upper < rest.size
  claim is_direct(rest, lower, upper) == is_direct(keys, kept[lower], kept[upper])
}

proof fn removing_all_draws(
  before: Diagram,
  isolated: Diagram,
  after: Diagram,
  removed: [Size],
  side: Direction,
  kept: [Size],
  keys: [Point],
  rest: [Point],
) {
  require before.can_remove_all(keys, removed, side), isolated.has_isolated_all(before, removed)
  require after.has_kept(isolated, kept),
    are_rest(kept, removed, before.nodes.size),
    are_picked(keys, kept, rest)
  claim after.draws(rest)

  prove every i in 0..kept.size { kept.has(kept[i]) }
  prove every lower: Size {
    every upper: Size {
      if lower < rest.size and upper < rest.size {
        after.links_up(lower, upper) == is_direct(rest, lower, upper)
      }
    }
  } by {
    direct_after_removing_all(keys, removed, side, kept, rest, lower, upper)
  }

  prove every node: Size { after.marks_rightly(node) } by {
    if node < kept.size {
      prove isolated.marks_rightly(kept[node])
      prove every other: Size {
        if isolated.links_up(kept[node], other) { kept.has(other) and not after.is_top(node) }
      }

      prove every other: Size {
        if isolated.links_up(other, kept[node]) { kept.has(other) and not after.is_bottom(node) }
      }
    }
  }
}
