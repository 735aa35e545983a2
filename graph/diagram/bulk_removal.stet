// Removes a selection's nodes all at once.

part of diagram

// Removes some nodes, which have to include all that's on one side of any of them. So they never
// come between two that stay, and no new link is needed. The others are renumbered as in a list's
// swap_remove of each, in the order that's returned.
pub fn Diagram.remove_all(edit self, removed: [Size], side: Direction) -> List<Size> {
  claim if are_nodes(removed, old @nodes.size) {
    is_dropping_order(result, removed, old @nodes.size)
  }

  // A diagram of some keys becomes a diagram of the rest.
  claim every keys: List<Point> {
    every rest: List<Point> {
      if (old self).can_remove_all(keys, removed, side)
          and are_picked(keys, survivors(old @nodes.size, result), rest) {
        @draws(rest)
      }
    }
  }

  size = @size()
  spec before = self
  spec is_fair = @can_isolate_all(removed, side)
    and are_nodes(removed, size)
    and every node: Size { not @links_up(node, node) }
  @tally(removed, -1)
  spec tallied = self
  proof same_links(before, tallied, removed, side)
  @isolate_all(removed, side)
  spec isolated = self
  order = dropping_order(removed, size)
  @drop_all_isolated(order)

  prove every keys: List<Point> {
    every rest: List<Point> {
      if before.can_remove_all(keys, removed, side)
          and are_picked(keys, survivors(size, order), rest) {
        @draws(rest)
      }
    }
  } by {
    prove is_fair
    survivors_are_rest(size, order, removed)
    removing_all_draws(before, isolated, self, removed, side, survivors(size, order), keys, rest)
  }

  order
}

// For some nodes that stay, the removed ones that they're still linked to.
type Losses = Map<Size, List<Size>>

// Takes away all the links of such nodes. Going through a catch-all node's list for each of its
// links would take quadratic time. So those among the removed nodes go a whole list at a time, and
// a long list that stays is mended last, when all that it loses is known.
fn Diagram.isolate_all(edit self, removed: [Size], side: Direction) {
  claim @nodes.size == old @nodes.size
  claim if (old self).can_isolate_all(removed, side) { @has_isolated_all(old self, removed) }

  spec before = self
  spec is_fair = @can_isolate_all(removed, side)
  for node in removed { @nodes[node].toward(side).clear() }

  var losses = Losses()
  prove if is_fair { @is_isolating_all(before, removed, side, [], losses) } by {
    clearing_starts_isolating(before, self, removed, side, losses)
  }

  for at, node in removed {
    // Each link of the nodes so far has either gone or been noted.
    invariant if is_fair {
      @is_isolating_all(before, removed, side, removed[..at], losses)
    }

    spec (earlier, earlier_losses) = (self, losses)
    behind = @nodes[node].toward(side.opposite()).take()
    spec taken = self
    @forget_or_note(behind, side, node, edit losses)
    prove if is_fair {
      @is_isolating_all(before, removed, side, removed[..at + 1], losses)
    } by {
      taking_goes_on_isolating(
        before, earlier, taken, self, removed, side, at, behind, earlier_losses, losses,
      )
    }
  }

  spec noted = self
  @forget_noted(losses, side)
  prove if is_fair { @has_isolated_all(before, removed) } by {
    isolating_is_complete(before, noted, self, removed, side, losses)
  }
}

// Takes a removed node out of these nodes' lists, or notes the loss if a list is long.
fn Diagram.forget_or_note(
  edit self,
  nodes: [Size],
  side: Direction,
  removed: Size,
  edit losses: Losses,
) {
  claim @nodes.size == old @nodes.size
  claim if (old self).has_no_repeated_link() {
    @has_forgotten_or_noted(old self, nodes, side, removed, old losses, losses)
  }

  spec before = self
  for at, node in nodes {
    invariant @nodes.size == before.nodes.size
    invariant if before.has_no_repeated_link() {
      @has_forgotten_or_noted(before, nodes[..at], side, removed, old losses, losses)
    }

    if @neighbors(node, side).size > few {
      losses.get_or_insert(node, []).push(removed)
    } else {
      @forget_neighbors(node, side, [removed])
    }
  }
}

fn Diagram.forget_noted(edit self, losses: Losses, side: Direction) {
  claim @nodes.size == old @nodes.size
  claim if (old self).has_no_repeated_link() { @has_forgotten_noted(old self, side, losses) }

  spec before = self
  for node, lost in losses {
    invariant if before.has_no_repeated_link() {
      @has_only_forgotten(before, side) and every each: Size {
        every next: Size {
          @leads(each, side, next)
            == (before.leads(each, side, next)
              and (_rest.has(each) or not is_noted(losses, each, next)))
        }
      }
    }

    @forget_neighbors(node, side, lost)
  }
}

// Takes some removed nodes out of one node's list, unless that has been cleared. The other ends of
// those links are left to the caller.
fn Diagram.forget_neighbors(edit self, node: Size, side: Direction, removed: [Size]) {
  claim @nodes.size == old @nodes.size
  claim if (old self).has_no_repeated_link() { @has_forgotten(old self, node, side, removed) }

  if @neighbors(node, side).is_empty() { return }
  @tally([node], -1)
  remove_from_list(edit @nodes[node].toward(side), removed)
  @tally([node], 1)
  if @neighbors(node, side).is_empty() {
    if side is :up { @tops.add(node) } else { @bottoms.add(node) }
  }
}

fn remove_from_list(edit nodes: List<Size>, removed: [Size]) {
  claim if has_no_repeats(old nodes) { has_no_repeats(nodes) }
  claim every node: Size {
    nodes.has(node) == ((old nodes).has(node) and not removed.has(node))
  }

  if removed.size > few {
    removed_set = Set.of(removed)
    nodes.retain(node => not removed_set.has(node))
    return
  }

  for gone in removed { nodes.retain(node => node != gone) }
}

// The claims are written in terms of these definitions, which are never compiled.

// Whether these are keys' nodes, and all that's on one side of any of them is among them too.
pub spec fn includes_all_past(keys: [Point], side: Direction, nodes: [Size]) -> Bool {
  every node: Size {
    if nodes.has(node) {
      node < keys.size and every other: Size {
        if is_past(keys, node, side, other) { nodes.has(other) }
      }
    }
  }
}

pub spec fn Diagram.can_remove_all(self, keys: [Point], removed: [Size], side: Direction) -> Bool {
  @draws(keys) and has_no_repeats(removed) and includes_all_past(keys, side, removed)
}
