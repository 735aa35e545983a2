// The direct links of a partial order, which are known as its Hasse diagram. A node is a number
// from 0 up to the diagram's size. Nothing here knows about keys, or can compare them.

part diagram/starts
part diagram/walks, diagram/walk_proofs
part diagram/adding, diagram/adding_proofs
part diagram/removal, diagram/removal_proofs
part diagram/moves, diagram/move_proofs
part diagram/bulk_removal, diagram/bulk_removal_proofs
part diagram/renumbering, diagram/renumbering_proofs

import ./order { Point, is_below, is_direct }

pub type Direction = up | down

pub table Direction.opposite(self) -> Direction {
  :up   => :down
  :down => :up
}

// The nodes that are linked to one node.
type Links { up: List<Size>, down: List<Size> }

fn Links.toward(self, direction: Direction) -> edit List<Size> {
  if direction is :up { @up } else { @down }
}

// Looking through a list for one node is so quick that up to this many are handled one at a time.
// More are handled together, which takes longer for each link but only goes through a list once.
const few = 32

// Each link is kept at both of its ends. The tops have no link upward, and the bottoms have none
// downward. `squares` adds up the lists' sizes, squared, and `forks` counts those that have several
// links. They only decide where a search starts, so no answer depends on them.
pub type Diagram {
  nodes: List<Links>,
  tops: Set<Size>,
  bottoms: Set<Size>,
  squares: Totals,
  forks: Totals,
}

pub fn Diagram.new() -> Diagram {
  claim result.draws([])

  Diagram { nodes: [], tops: Set(), bottoms: Set(), squares: Totals {}, forks: Totals {} }
}

pub fn Diagram.size(self) -> Size { @nodes.size }

// The nodes that are one link away in a direction.
pub fn Diagram.neighbors(self, node: Size, direction: Direction) -> [Size] {
  match direction {
    :up => @nodes[node].up
    :down => @nodes[node].down
  }
}

// Those of a node's neighbors that are in a region.
pub fn Diagram.neighbors_in(
  self,
  node: Size,
  direction: Direction,
  region: Set<Size>,
) -> List<Size> {
  claim if @has_tidy_links() {
    has_no_repeats(result) and every other: Size {
      result.has(other) == (@leads(node, direction, other) and region.has(other))
    }
  }

  // A catch-all node may have far more links than the whole region, so look from the other side.
  neighbors = @neighbors(node, direction)
  if region.size < neighbors.size {
    back = direction.opposite()
    inside = region.keys()
    if @link_count(inside, back) < neighbors.size {
      return inside.filter(other => @neighbors(other, back).has(node))
    }
  }

  neighbors.filter(other => region.has(other))
}

fn Diagram.link_count(self, nodes: [Size], direction: Direction) -> Int {
  nodes.sum(node => @neighbors(node, direction).size)
}

// The nodes that have no neighbor in a direction.
pub fn Diagram.ends(self, direction: Direction) -> read Set<Size> {
  match direction {
    :up => @tops
    :down => @bottoms
  }
}

// The claims are written in terms of these definitions, which are never compiled.

// Node i stands for keys[i]. Two nodes are linked exactly when one's key is below the other's, with
// no key between them.
pub spec fn Diagram.draws(self, keys: [Point]) -> Bool {
  @nodes.size == keys.size and @is_tidy() and every lower: Size {
    every upper: Size { @links_up(lower, upper) == is_direct(keys, lower, upper) }
  }
}

// Both ends of each link have it, once, and the tops and bottoms are the nodes that they should be.
pub spec fn Diagram.is_tidy(self) -> Bool {
  @has_tidy_links() and every node: Size { @marks_rightly(node) }
}

pub spec fn Diagram.marks_rightly(self, node: Size) -> Bool {
  @tops.has(node) == @is_top(node) and @bottoms.has(node) == @is_bottom(node)
}

pub spec fn Diagram.is_top(self, node: Size) -> Bool {
  node < @nodes.size and every upper: Size { not @links_up(node, upper) }
}

pub spec fn Diagram.is_bottom(self, node: Size) -> Bool {
  node < @nodes.size and every lower: Size { not @links_up(lower, node) }
}

pub spec fn Diagram.has_tidy_links(self) -> Bool {
  (every lower: Size {
    every upper: Size { @links_up(lower, upper) == @links_down(lower, upper) }
  })
    and every node in 0..@nodes.size {
      has_no_repeats(@nodes[node].up) and has_no_repeats(@nodes[node].down)
    }
}

// Whether a link is recorded at its lower end.
pub spec fn Diagram.links_up(self, lower: Size, upper: Size) -> Bool {
  lower < @nodes.size and @nodes[lower].up.has(upper)
}

// Whether a link is recorded at its upper end.
pub spec fn Diagram.links_down(self, lower: Size, upper: Size) -> Bool {
  upper < @nodes.size and @nodes[upper].down.has(lower)
}

pub spec fn has_no_repeats(nodes: [Size]) -> Bool { nodes.all_distinct(node => node) }

// Whether the lists have just the keys that are directly above and below keys[node], once each.
pub spec fn are_neighbors(keys: [Point], node: Size, above: [Size], below: [Size]) -> Bool {
  has_no_repeats(above)
    and has_no_repeats(below)
    and (every other: Size { above.has(other) == is_direct(keys, node, other) })
    and every other: Size { below.has(other) == is_direct(keys, other, node) }
}

pub spec fn are_nodes(nodes: [Size], size: Int) -> Bool {
  has_no_repeats(nodes) and every node in nodes { node < size }
}

pub spec fn Diagram.leads(self, node: Size, direction: Direction, next: Size) -> Bool {
  if direction is :up { @links_up(node, next) } else { @links_down(next, node) }
}

pub spec fn Diagram.next_to(self, node: Size, direction: Direction) -> [Size] {
  if node >= @nodes.size { return [] }
  if direction is :up { @nodes[node].up } else { @nodes[node].down }
}

// Whether `other` is on that side of `node`.
pub spec fn is_past(keys: [Point], node: Size, direction: Direction, other: Size) -> Bool {
  node < keys.size
    and other < keys.size
    and if direction is :up {
      is_below(keys[node], keys[other])
    } else {
      is_below(keys[other], keys[node])
    }
}

pub spec fn is_past_any(keys: [Point], nodes: [Size], direction: Direction, other: Size) -> Bool {
  any node in nodes { is_past(keys, node, direction, other) }
}

spec fn Diagram.has_same_ends(self, other: Diagram) -> Bool {
  @nodes.size == other.nodes.size
    and identical(@tops, other.tops)
    and identical(@bottoms, other.bottoms)
}

spec fn Diagram.has_no_repeated_link(self) -> Bool {
  every node in 0..@nodes.size {
    has_no_repeats(@nodes[node].up) and has_no_repeats(@nodes[node].down)
  }
}
