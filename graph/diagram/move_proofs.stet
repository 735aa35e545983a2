// The lemmas behind the claims in moves.stet.

part of diagram

// A walk up to the hub and one from there are as good as a walk that goes through it.
proof fn walks_join(
  diagram: Diagram,
  start: Size,
  direction: Direction,
  hub: Size?,
  walked: Set<Size>,
  past_hub: Set<Size>,
  reached: [Size],
) {
  spec came_to_hub = hub is some(node) and walked.has(node)

  require diagram.has_walked(start, direction, hub, walked)
  require if hub is some(node) { diagram.has_walked(node, direction, none, past_hub) }
  require every node: Size {
    reached.has(node) == (walked.has(node) or (came_to_hub and past_hub.has(node)))
  }

  claim diagram.are_reached(start, direction, reached)
}
