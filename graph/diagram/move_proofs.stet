// The lemmas behind the claims in moves.stet.

part of diagram

// A walk up to the added node and one from there are as good as a walk that goes through it.
proof fn walks_join(
  diagram: Diagram,
  start: Size,
  direction: Direction,
  added: Size,
  walked: Set<Size>,
  past_added: Set<Size>,
  reached: [Size],
) {
  require diagram.has_walked([start], direction, node => node != added, walked)
  require diagram.has_walked([added], direction, _ => true, past_added)
  require every node: Size {
    reached.has(node) == (walked.has(node) or (walked.has(added) and past_added.has(node)))
  }

  claim diagram.are_reached(start, direction, reached)
}
