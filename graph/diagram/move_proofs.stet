// The lemmas behind the claims in moves.stet.

part of diagram

// A walk up to the added node and one from there are as good as a walk that goes through it.
proof fn walks_join(
  diagram: Diagram,
  start: Size,
  direction: Direction,
  added: Size,
  walked: Set<Size>,
  past_added: Set<Size>,
  reached: [Size],
) {
  require diagram.has_walked([start], direction, node => node != added, walked)
  require diagram.has_walked([added], direction, _ => true, past_added)
  require every node: Size {
    reached.has(node) == (walked.has(node) or (walked.has(added) and past_added.has(node)))
  }

  claim diagram.are_reached(start, direction, reached)
}

// Adding a key and then removing another puts the new key in the other's place.
proof fn moving_draws(
  before: Diagram,
  with_both: Diagram,
  after: Diagram,
  moved: Size,
  above: [Size],
  below: [Size],
) {
  spec size = before.nodes.size

  // This shows that one more key still fits in a list.
  require with_both.nodes.size == size + 1

  require every keys: List<Point> {
    if keys.size == size + 1
        and before.draws(keys[..size])
        and are_neighbors(keys, size, above, below) {
      with_both.draws(keys)
    }
  }

  require every keys: List<Point> {
    if with_both.draws(keys) { after.draws(swap_removed(keys, moved)) }
  }

  claim every keys: List<Point> {
    every key: Point {
      if before.draws(keys)
          and moved < keys.size
          and are_neighbors(keys + [key], size, above, below) {
        after.draws(keys.with_item_at(moved, key))
      }
    }
  } by {
    prove identical((keys + [key])[..size], keys)

    // Halfway through, the diagram has both keys.
    prove with_both.draws(keys + [key])
    prove identical(swap_removed(keys + [key], moved), keys.with_item_at(moved, key))
  }
}
