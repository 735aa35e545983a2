// The lemmas behind the claims in adding.stet.

part of diagram

// The nodes in `done` are linked down to the new node, in place of those below it.
spec fn Diagram.has_added_down(self, before: Diagram, done: [Size], below: [Size]) -> Bool {
  added = before.nodes.size
  @nodes.size == added
    and identical(@tops, before.tops)
    and (every node in 0..added {
      @nodes[node].up == before.nodes[node].up and has_no_repeats(@nodes[node].down)
    })
    and (every node: Size {
      @bottoms.has(node) == (before.bottoms.has(node) and not done.has(node))
    })
    and every upper: Size {
      every lower: Size {
        @links_down(lower, upper)
          == if lower == added {
            done.has(upper)
          } else {
            before.links_down(lower, upper) and not (done.has(upper) and below.has(lower))
          }
      }
    }
}

// The nodes in `done` are linked up to the new node, in place of those above it.
spec fn Diagram.has_added_up(self, before: Diagram, above: [Size], done: [Size]) -> Bool {
  added = before.nodes.size
  @nodes.size == added
    and identical(@bottoms, before.bottoms)
    and (every node in 0..added {
      @nodes[node].down == before.nodes[node].down and has_no_repeats(@nodes[node].up)
    })
    and (every node: Size {
      @tops.has(node) == (before.tops.has(node) and not done.has(node))
    })
    and every lower: Size {
      every upper: Size {
        @links_up(lower, upper)
          == if upper == added {
            done.has(lower)
          } else {
            before.links_up(lower, upper) and not (done.has(lower) and above.has(upper))
          }
      }
    }
}

spec fn is_linked_after_adding(
  was_linked: Bool,
  added: Int,
  above: [Size],
  below: [Size],
  lower: Size,
  upper: Size,
) -> Bool {
  if lower == added { return above.has(upper) }
  if upper == added { return below.has(lower) }
  was_linked and not (above.has(upper) and below.has(lower))
}

spec fn Diagram.has_added(self, before: Diagram, above: [Size], below: [Size]) -> Bool {
  added = before.nodes.size
  @nodes.size == added + 1
    and @has_tidy_links()
    and (every lower: Size {
      every upper: Size {
        @links_up(lower, upper) == is_linked_after_adding(
          before.links_up(lower, upper),
          added,
          above,
          below,
          lower,
          upper,
        )
      }
    })
    and (every node: Size {
      @tops.has(node)
        == if node == added {
          above.is_empty()
        } else {
          before.tops.has(node) and not below.has(node)
        }
    })
    and every node: Size {
      @bottoms.has(node)
        == if node == added {
          below.is_empty()
        } else {
          before.bottoms.has(node) and not above.has(node)
        }
    }
}

proof fn adding_draws(
  before: Diagram,
  after: Diagram,
  above: [Size],
  below: [Size],
  keys: [Point],
) {
  spec added = before.nodes.size

  require keys.size == added + 1,
    before.draws(keys[..added]),
    are_neighbors(keys, added, above, below)
  require after.has_added(before, above, below)

  claim after.draws(keys)

  prove above.is_empty() or above.has(above[0])
  prove below.is_empty() or below.has(below[0])
  prove every node: Size { after.marks_rightly(node) }
}
