// Removes one node, and reconnects its neighbors.

part of diagram

// Removes a node, and links each pair of its neighbors that only it came between. The last node
// then takes its number, as in a list's swap_remove.
pub fn Diagram.remove(edit self, removed: Size) {
  // A diagram of some keys becomes a diagram of the rest.
  claim every keys: List<Point> {
    if (old self).draws(keys) and removed < keys.size { @draws(swap_removed(keys, removed)) }
  }

  direction = @cheaper_walk(removed)
  links = @isolate(removed)
  pairs = @unconnected_pairs(links.up, links.down, direction)
  proof isolating_prepares_removal(old self, self, removed, links, pairs)
  @finish_removal(removed, links, pairs)
}

// Which way to look for other paths between a node's neighbors, once it's gone. Either way would
// do, but a walk that starts at a catch-all node would cover the whole diagram.
fn Diagram.cheaper_walk(self, node: Size) -> Direction {
  (above, below) = (@neighbors(node, :up), @neighbors(node, :down))
  upward = @link_count(below, :up) - below.size
  downward = @link_count(above, :down) - above.size
  if upward <= downward { :up } else { :down }
}

// Takes away a node's links, from both of their ends, and returns them. Its neighbors are left out
// of the totals until `finish_removal`.
fn Diagram.isolate(edit self, isolated: Size) -> Links {
  claim isolated < old @nodes.size and result == (old @nodes)[isolated]
  claim if (old self).has_tidy_links() { @has_isolated(old self, isolated) }

  spec before = self
  @tally(@nodes[isolated].up + @nodes[isolated].down + [isolated], -1)
  links = replace(edit @nodes[isolated], Links { up: [], down: [] })
  for at, upper in links.up {
    invariant if before.has_tidy_links() { @is_isolating(before, isolated, links.up[..at], []) }

    @nodes[upper].down.retain(node => node != isolated)
  }

  for at, lower in links.down {
    invariant if before.has_tidy_links() {
      @is_isolating(before, isolated, links.up, links.down[..at])
    }

    @nodes[lower].up.retain(node => node != isolated)
  }

  links
}

// The pairs of a node from `above` and one from `below` that no path of links connects. The
// direction of the walks only affects how long they take, and the order of the pairs.
fn Diagram.unconnected_pairs(
  self,
  above: [Size],
  below: [Size],
  direction: Direction,
) -> List<(Size, Size)> {
  claim @are_unconnected(above, below, result)

  var pairs = List<(Size, Size)>()
  if above.is_empty() or below.is_empty() { return pairs }

  (starts, targets) = if direction is :up { (below, above) } else { (above, below) }
  for at, start in starts {
    invariant @are_unconnected_from(starts[..at], direction, above, below, pairs)

    walked = @walk([start], direction, _ => true)
    spec reached = walked.keys()
    prove every node: Size { walked.has(node) == reached.has(node) }
    proof paths_mean_others_between(self, above, below, direction, start, reached)
    pair_with_unreached(edit pairs, start, direction, targets, target => walked.has(target))
  }

  pairs
}

// Adds a pair for the start and each target that it doesn't reach, with the upper node first.
fn pair_with_unreached(
  edit pairs: List<(Size, Size)>,
  start: Size,
  direction: Direction,
  targets: [Size],
  is_reached: fn(Size) -> Bool,
) {
  claim has_paired(old pairs, pairs, start, direction, targets, is_reached)

  for target in targets {
    if is_reached(target) { continue }
    pairs.push(if direction is :up { (target, start) } else { (start, target) })
  }
}

// Links the pairs of neighbors that only an isolated node came between, and then drops that node.
fn Diagram.finish_removal(edit self, removed: Size, links: Links, pairs: [(Size, Size)]) {
  claim every keys: List<Point> {
    if (old self).can_finish_removal(keys, removed, links, pairs) {
      @draws(swap_removed(keys, removed))
    }
  }

  @link(pairs)
  @tally(links.up, 1)
  @tally(links.down, 1)
  spec linked = self
  @mark_ends(links.up, links.down)
  spec marked = self
  @drop_isolated(removed)

  prove every keys: List<Point> {
    if (old self).can_finish_removal(keys, removed, links, pairs) {
      @draws(swap_removed(keys, removed))
    }
  } by {
    removing_draws(old self, linked, marked, self, keys, removed, links, pairs)
  }
}

fn Diagram.link(edit self, pairs: [(Size, Size)]) {
  claim if (old self).can_link(pairs) { @has_linked(old self, pairs) }

  spec before = self
  for at, (upper, lower) in pairs {
    invariant if before.can_link(pairs) { @has_linked(before, pairs[..at]) }

    prove if before.can_link(pairs) {
      not @links_up(lower, upper) and not @links_down(lower, upper)
    }

    @nodes[upper].down.push(lower)
    @nodes[lower].up.push(upper)
  }
}

// Records which of a removed node's neighbors have been left as ends.
fn Diagram.mark_ends(edit self, above: [Size], below: [Size]) {
  claim @has_marked(old self, above, below)

  spec before = self
  for at, upper in above {
    invariant @has_marked(before, above[..at], [])

    if @nodes[upper].down.is_empty() { @bottoms.add(upper) }
  }

  for lower in below {
    if @nodes[lower].up.is_empty() { @tops.add(lower) }
  }
}
