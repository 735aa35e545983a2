// Adds one node.

part of diagram

// Adds a node between the closest ones above and below it. Its number is the diagram's old size.
pub fn Diagram.add(edit self, take above: List<Size>, take below: List<Size>) {
  claim @nodes.size == old @nodes.size + 1

  // Given the last key's true neighbors, a diagram of the other keys becomes one of them all.
  claim every keys: List<Point> {
    if keys.size == old @nodes.size + 1
        and (old self).draws(keys[..old @nodes.size])
        and are_neighbors(keys, old @nodes.size, old above, old below) {
      @draws(keys)
    }
  } by {
    adding_draws(old self, self, old above, old below, keys)
  }

  added = @nodes.size
  touched = above + below
  @tally(touched, -1)
  spec before = self
  spec is_fair = @is_tidy() and are_nodes(above, added) and are_nodes(below, added)

  // A link from one of those above to one of those below now has the new node in its way.
  above_set = Set.of(above)
  below_set = Set.of(below)
  for at, upper in above {
    invariant if is_fair { @has_added_down(before, above[..at], below) }

    if not below.is_empty() { @nodes[upper].down.retain(node => not below_set.has(node)) }
    @nodes[upper].down.push(added)
    @bottoms.swap_remove(upper)
  }

  spec middle = self
  for at, lower in below {
    invariant if is_fair { @has_added_up(middle, above, below[..at]) }

    if not above.is_empty() { @nodes[lower].up.retain(node => not above_set.has(node)) }
    @nodes[lower].up.push(added)
    @tops.swap_remove(lower)
  }

  if above.is_empty() { @tops.add(added) }
  if below.is_empty() { @bottoms.add(added) }
  @nodes.push(Links { up: above, down: below })
  @tally(touched + [added], 1)
  prove if is_fair { @has_added(before, old above, old below) }
}
