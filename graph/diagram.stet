// The direct links of a partial order, which are known as its Hasse diagram. A node is a number
// from 0 up to the diagram's size. Nothing here knows about keys, or can compare them.

pub type Direction = up | down

pub table Direction.opposite(self) -> Direction {
  :up   => :down
  :down => :up
}

// The nodes that are linked to one node.
type Links { up: List<Size>, down: List<Size> }

// Each link is kept at both of its ends. The tops have no link upward, and the bottoms have none
// downward.
pub type Diagram { nodes: List<Links>, tops: Set<Size>, bottoms: Set<Size> }

pub fn Diagram.new() -> Diagram { Diagram { nodes: [], tops: Set(), bottoms: Set() } }

pub fn Diagram.size(self) -> Size { @nodes.size }

// The nodes that are one link away in a direction.
pub fn Diagram.neighbors(self, node: Size, direction: Direction) -> [Size] {
  match direction {
    :up => @nodes[node].up
    :down => @nodes[node].down
  }
}

// The nodes that have no neighbor in a direction.
pub fn Diagram.ends(self, direction: Direction) -> read Set<Size> {
  match direction {
    :up => @tops
    :down => @bottoms
  }
}

// Adds a node between the closest ones above and below it. Its number is the diagram's old size.
pub fn Diagram.add(edit self, take above: List<Size>, take below: List<Size>) {
  added = @nodes.size

  // A link from one of those above to one of those below now has the new node in its way.
  above_set = Set.of(above)
  below_set = Set.of(below)
  for upper in above {
    if not below.is_empty() { @nodes[upper].down.retain(node => not below_set.has(node)) }
    @nodes[upper].down.push(added)
    @bottoms.swap_remove(upper)
  }

  for lower in below {
    if not above.is_empty() { @nodes[lower].up.retain(node => not above_set.has(node)) }
    @nodes[lower].up.push(added)
    @tops.swap_remove(lower)
  }

  if above.is_empty() { @tops.add(added) }
  if below.is_empty() { @bottoms.add(added) }
  @nodes.push(Links { up: above, down: below })
}

// The nodes that are one or more links away from any of the starts, in a direction.
pub fn Diagram.beyond(self, starts: [Size], direction: Direction) -> Set<Size> {
  var found = Set<Size>(), waiting = copy starts
  while waiting.pop() is some(node) {
    for next in @neighbors(node, direction) {
      if found.add(next) { waiting.push(next) }
    }
  }

  found
}
