// Follows the links from some nodes to all that they lead to.

part of diagram

// The nodes that are one or more links away from any of the starts, in a direction.
pub fn Diagram.beyond(self, starts: [Size], direction: Direction) -> Set<Size> {
  claim every keys: List<Point> {
    every node: Size {
      if @draws(keys) {
        result.has(node) == is_past_any(keys, starts, direction, node)
      }
    }
  } by {
    prove every start in starts {
      if is_past(keys, start, direction, node) { result.has(node) }
    } by {
      walk_reaches(self, keys, keys.size, starts, direction, result.keys(), start, node)
    }
  }

  @walk(starts, direction, _ => true)
}

// The nodes that links lead to from the starts. It finds one that it can't pass, but goes no
// further that way. Its claim holds even in the middle of a change, when some links are missing.
fn Diagram.walk(
  self,
  starts: [Size],
  direction: Direction,
  can_pass: fn(Size) -> Bool,
) -> Set<Size> {
  claim @has_walked(starts, direction, can_pass, result)

  var found = Set<Size>(), waiting = copy starts
  while waiting.pop() is some(node) {
    // A node is only queued when it's first found, and there are only so many numbers.
    decreases ((1 << 56) - found.size, waiting.size)
    invariant every each in waiting { starts.has(each) or found.has(each) }

    // Once a node has stopped waiting, all of its links have been followed.
    invariant every each: Size {
      if (starts.has(each) or (found.has(each) and can_pass(each))) and not waiting.has(each) {
        @leads_into(each, direction, found)
      }
    }

    spec (found_count, waiting_count) = (found.size, waiting.size)
    for at, next in @neighbors(node, direction) {
      // The queue only grows when a node is found, which is why the walk ends.
      invariant found.size > found_count
        or (found.size == found_count and waiting.size == waiting_count)
      invariant starts.has(node) or found.has(node)

      // The outer loop's facts still hold, apart from the links of the node at hand.
      invariant every each in waiting { starts.has(each) or found.has(each) }
      invariant every each: Size {
        if (starts.has(each) or (found.has(each) and can_pass(each)))
            and each != node
            and not waiting.has(each) {
          @leads_into(each, direction, found)
        }
      }

      invariant every each in @neighbors(node, direction)[..at] { found.has(each) }
      invariant @is_supported(starts, direction, found)
      invariant every keys: List<Point> {
        if @follows(keys) { are_past_any(keys, starts, direction, found) }
      }

      prove @leads(node, direction, next)
      if found.add(next) and can_pass(next) { waiting.push(next) }
    }
  }

  found
}
