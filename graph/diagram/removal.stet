// Removes one node, and reconnects its neighbors.

part of diagram

// Removes a node, and links each pair of its neighbors that only it came between. The last node
// then takes its number, as in a list's swap_remove.
pub fn Diagram.remove(edit self, removed: Size) {
  // A diagram of some keys becomes a diagram of the rest.
  claim every keys: List<Point> {
    if (old self).draws(keys) and removed < keys.size { @draws(swap_removed(keys, removed)) }
  }

  @remove_walking(removed, @cheaper_walk(removed), hub: none)
}

// Which way to look for other paths between a node's neighbors, once it's gone. Either way would
// do, but a walk that starts at a catch-all node would cover the whole diagram.
fn Diagram.cheaper_walk(self, node: Size) -> Direction {
  (above, below) = (@neighbors(node, :up), @neighbors(node, :down))
  upward = @link_count(below, :up) - below.size
  downward = @link_count(above, :down) - above.size
  if upward <= downward { :up } else { :down }
}

fn Diagram.remove_walking(edit self, removed: Size, direction: Direction, hub: Size?) {
  claim every keys: List<Point> {
    if (old self).draws(keys) and removed < keys.size { @draws(swap_removed(keys, removed)) }
  }

  touched = @nodes[removed].up + @nodes[removed].down
  @tally(touched + [removed], -1)
  links = @isolate(removed)
  spec isolated = self
  pairs = @unconnected_pairs(links.up, links.down, direction, hub)
  @link(pairs)
  @tally(touched, 1)
  spec linked = self
  @mark_ends(links.up, links.down)
  spec marked = self
  @drop_isolated(removed)

  prove every keys: List<Point> {
    if (old self).draws(keys) and removed < keys.size { @draws(swap_removed(keys, removed)) }
  } by {
    removing_draws(old self, isolated, linked, marked, self, pairs, keys, removed)
  }
}

// Takes away a node's links, from both of their ends.
fn Diagram.isolate(edit self, isolated: Size) -> Links {
  claim isolated < old @nodes.size and result == (old @nodes)[isolated]
  claim if (old self).has_tidy_links() { @has_isolated(old self, isolated) }

  spec before = self
  links = replace(edit @nodes[isolated], Links { up: [], down: [] })
  for at, upper in links.up {
    invariant if before.has_tidy_links() { @is_isolating(before, isolated, links.up[..at], []) }

    @nodes[upper].down.retain(node => node != isolated)
  }

  for at, lower in links.down {
    invariant if before.has_tidy_links() {
      @is_isolating(before, isolated, links.up, links.down[..at])
    }

    @nodes[lower].up.retain(node => node != isolated)
  }

  links
}

// The pairs of a node from `above` and one from `below` that no path of links connects. It walks
// from each node on one side, and those that come to `hub` share one walk from there. The hub and
// the direction only affect how long that takes, and the order of the pairs.
fn Diagram.unconnected_pairs(
  self,
  above: [Size],
  below: [Size],
  direction: Direction,
  hub: Size?,
) -> List<(Size, Size)> {
  claim if has_no_repeats(above) and has_no_repeats(below) { result.all_distinct(pair => pair) }
  claim every keys: List<Point> {
    every removed: Size {
      if @is_missing(keys, removed, above, below) {
        are_new_links(keys, removed, above, below, result)
      }
    }
  }

  var pairs = List<(Size, Size)>()
  if above.is_empty() or below.is_empty() { return pairs }

  (starts, targets) = if direction is :up { (below, above) } else { (above, below) }
  spec is_fair = has_no_repeats(above) and has_no_repeats(below)
  past_hub = if hub is some(node) { @beyond(node, direction) } else { Set() }
  for at, start in starts {
    invariant all_start_from(pairs, starts[..at], direction)
    invariant @has_new_links_from(starts[..at], direction, above, below, pairs)

    walked = @walk([start], direction, stop: hub)
    came_to_hub = hub is some(node) and walked.has(node)
    spec reached = if came_to_hub { walked.keys() + past_hub.keys() } else { walked.keys() }
    proof walks_join(self, start, direction, hub, walked, past_hub, reached)
    proof paths_mean_others_between(self, above, below, direction, start, reached)
    spec earlier = pairs
    for done, target in targets {
      invariant if is_fair { pairs.all_distinct(pair => pair) }
      invariant has_unreached(earlier, pairs, start, direction, targets[..done], reached)

      if walked.has(target) or (came_to_hub and past_hub.has(target)) { continue }
      pairs.push(if direction is :up { (target, start) } else { (start, target) })
    }
  }

  pairs
}

fn Diagram.link(edit self, pairs: [(Size, Size)]) {
  claim if (old self).can_link(pairs) { @has_linked(old self, pairs) }

  spec before = self
  for at, (upper, lower) in pairs {
    invariant if before.can_link(pairs) { @has_linked(before, pairs[..at]) }

    prove if before.can_link(pairs) {
      not @links_up(lower, upper) and not @links_down(lower, upper)
    }

    @nodes[upper].down.push(lower)
    @nodes[lower].up.push(upper)
  }
}

// Records which of a removed node's neighbors have been left as ends.
fn Diagram.mark_ends(edit self, above: [Size], below: [Size]) {
  claim @has_marked(old self, above, below)

  spec before = self
  for at, upper in above {
    invariant @has_marked(before, above[..at], [])

    if @nodes[upper].down.is_empty() { @bottoms.add(upper) }
  }

  for lower in below {
    if @nodes[lower].up.is_empty() { @tops.add(lower) }
  }
}
