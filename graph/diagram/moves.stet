// Moves a node, by adding one at its new place and then removing it from its old one.

part of diagram

// Gives a node a new place, between the closest ones above and below that place. The node itself
// may be one of those. No node's number changes.
pub fn Diagram.move(edit self, moved: Size, take above: List<Size>, take below: List<Size>) {
  // Given the true neighbors of one more key, that key takes the place of the node's own.
  claim every keys: List<Point> {
    every key: Point {
      if (old self).draws(keys)
          and moved < keys.size
          and are_neighbors(keys + [key], old @nodes.size, old above, old below) {
        @draws(keys.with_item_at(moved, key))
      }
    }
  } by {
    prove identical((keys + [key])[..keys.size], keys)
    prove identical(swap_removed(keys + [key], moved), keys.with_item_at(moved, key))
  }

  // The new links could tip the choice toward a far longer walk than a removal would make. Going a
  // removal's way only adds what's above or below the new place, which is walked just once.
  direction = @cheaper_walk(moved)
  added = @size()

  // The added node is the last one, so it takes the removed one's number.
  @add(above, below)
  @remove_walking(moved, direction, hub: added)
}
