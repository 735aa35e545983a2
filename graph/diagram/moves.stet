// Moves a node, by adding one at its new place and then removing it from its old one.

part of diagram

// Gives a node a new place, between the closest ones above and below that place. The node itself
// may be one of those. No node's number changes.
pub fn Diagram.move(edit self, moved: Size, take above: List<Size>, take below: List<Size>) {
  // Given the true neighbors of one more key, that key takes the place of the node's own.
  claim every keys: List<Point> {
    every key: Point {
      if (old self).draws(keys)
          and moved < keys.size
          and are_neighbors(keys + [key], old @nodes.size, old above, old below) {
        @draws(keys.with_item_at(moved, key))
      }
    }
  }

  // The new links could tip the choice toward a far longer walk than a removal would make. Going a
  // removal's way only adds what's above or below the new place, which is walked just once.
  direction = @cheaper_walk(moved)
  added = @size()
  @add(above, below)
  spec with_both = self
  links = @isolate(moved)
  pairs = @unconnected_pairs_beside(added, links.up, links.down, direction)
  proof isolating_prepares_removal(with_both, self, moved, links, pairs)

  // The added node is the last one, so it takes the removed one's number.
  @finish_removal(moved, links, pairs)
}

// Gives the same pairs as `unconnected_pairs`. After a short move, most of the old neighbors lead
// to the added node. So their walks stop there, and share one walk of all that's past it.
fn Diagram.unconnected_pairs_beside(
  self,
  added: Size,
  above: [Size],
  below: [Size],
  direction: Direction,
) -> List<(Size, Size)> {
  claim @are_unconnected(above, below, result)

  var pairs = List<(Size, Size)>()
  if above.is_empty() or below.is_empty() { return pairs }

  (starts, targets) = if direction is :up { (below, above) } else { (above, below) }
  past_added = @walk([added], direction, _ => true)
  for at, start in starts {
    invariant @are_unconnected_from(starts[..at], direction, above, below, pairs)

    walked = @walk([start], direction, node => node != added)
    came_to_added = walked.has(added)
    spec reached = if came_to_added { walked.keys() + past_added.keys() } else { walked.keys() }
    proof walks_join(self, start, direction, added, walked, past_added, reached)
    proof paths_mean_others_between(self, above, below, direction, start, reached)
    pair_with_unreached(edit pairs, start, direction, targets, target => {
      walked.has(target) or (came_to_added and past_added.has(target))
    })
  }

  pairs
}
