// Finds where a query belongs among a diagram's nodes, with no comparison whose answer already
// follows. Each search takes a function that says how a node relates to the query.

part search/find_proofs
part search/sweeps, search/sweep_proofs
part search/between, search/between_proofs
part search/selections, search/selection_proofs

import ./diagram {
  Diagram, Direction, are_neighbors, first_step, has_no_repeats, is_past, is_past_any, room_past,
  includes_all_past,
}
import ./order { Point, is_below, is_direct, true_relation }
import ./relation { Relation }

// The node that's equal to the query, or else the closest ones on each side of it.
pub type Place = at(Size) | gap(Gap)
pub data Gap { above: List<Size>, below: List<Size> }

// Finds the query's place, starting from the diagram's narrow end.
pub fn locate(diagram: Diagram, relation_of: fn(Size) -> Relation) -> Place {
  claim every keys: List<Point> {
    every query: Point {
      if diagram.draws(keys) and is_truthful(relation_of, keys, query) {
        is_place(keys, query, result)
      }
    }
  }

  claim before contradiction() { not is_lawful(diagram, relation_of) }
  claim before went_in_a_circle() { not is_lawful(diagram, relation_of) }

  side = diagram.narrow_end()
  first = sweep_from_end(diagram, side, relation_of)
  if first.ending is :equal(node) { return :at(node) }

  first_closest = first.closest(diagram, side)

  // True answers leave the second sweep all that it needs, so it can't panic.
  prove if is_lawful(diagram, relation_of) {
    can_go_on(diagram, side, first, first_closest, relation_of)
  }

  second_closest = closest_opposite(diagram, side, first, first_closest, relation_of)
  match side {
    :up => :gap(Gap { above: first_closest, below: second_closest })
    :down => :gap(Gap { above: second_closest, below: first_closest })
  }
}

// The node that's equal to the query. Any node that's on one side of the query leads to it, so this
// follows a single path.
pub fn find(diagram: Diagram, relation_of: fn(Size) -> Relation) -> Size? {
  claim every keys: List<Point> {
    every query: Point {
      if diagram.draws(keys) and is_truthful(relation_of, keys, query) {
        is_match(keys, query, result)
      }
    }
  }

  claim before went_in_a_circle() { not is_lawful(diagram, relation_of) }

  side = diagram.narrow_end()
  starts = diagram.ends(side).keys()
  var choices: [Size] = starts, dead_ends = Set<Size>()
  proof ends_cover_all(diagram, side, starts)
  spec var path = List<Size>()

  // No path has more nodes than the diagram.
  for depth in 0..diagram.size() + 1 {
    invariant path.size == depth
    invariant every keys: List<Point> {
      if diagram.draws(keys) { is_path_to(keys, side, path, choices) }
    }

    invariant every keys: List<Point> {
      every query: Point {
        if diagram.draws(keys) and is_truthful(relation_of, keys, query) {
          are_on_course(keys, query, side, choices) and are_dead_ends(keys, query, side, dead_ends)
        }
      }
    }

    (node, relation) = try first_related(diagram, side, choices, edit dead_ends, relation_of)
    if relation is :equal { return node }

    // The query is inside a link or beyond an end, where there's no node.
    if relation != relation_on(side) { return none }
    proof path_grows(diagram, side, path, choices, node)
    spec path = path + [node]
    choices = diagram.neighbors(node, side.opposite())
    proof neighbors_cover_rest(diagram, side, node, choices)
  }

  went_in_a_circle()
}

// The first of the choices that's comparable with the query, apart from those that come just after
// a dead end. Those that it passes over are dead ends too.
fn first_related(
  diagram: Diagram,
  side: Direction,
  choices: [Size],
  edit dead_ends: Set<Size>,
  relation_of: fn(Size) -> Relation,
) -> (Size, Relation)? {
  claim if result is some((node, relation)) {
    choices.has(node) and relation == relation_of(node) and relation is not :incomparable
  }

  claim every keys: List<Point> {
    every query: Point {
      if diagram.draws(keys)
          and is_truthful(relation_of, keys, query)
          and are_dead_ends(keys, query, side, old dead_ends) {
        are_dead_ends(keys, query, side, dead_ends)
          and (result is not none
            or every node in choices { not leads_to(keys, query, side, node) })
      }
    }
  }

  for at, node in choices {
    invariant every keys: List<Point> {
      every query: Point {
        if diagram.draws(keys)
            and is_truthful(relation_of, keys, query)
            and are_dead_ends(keys, query, side, old dead_ends) {
          are_dead_ends(keys, query, side, dead_ends)
            and every done in choices[..at] { not leads_to(keys, query, side, done) }
        }
      }
    }

    if diagram.neighbors_in(node, side, dead_ends).is_empty() {
      relation = relation_of(node)
      if relation is not :incomparable { return (node, relation) }
    }

    if not diagram.neighbors(node, side.opposite()).is_empty() { dead_ends.add(node) }
  }

  none
}

// Whether a search's answer may have a node that's equal to a query.
pub type Bounds = exclusive | inclusive

// The closest nodes on one side of the query.
pub fn closest(
  diagram: Diagram,
  side: Direction,
  bounds: Bounds,
  relation_of: fn(Size) -> Relation,
) -> List<Size> {
  claim every keys: List<Point> {
    every query: Point {
      if diagram.draws(keys) and is_truthful(relation_of, keys, query) {
        is_answer(keys, query, side, bounds, result)
      }
    }
  }

  claim before contradiction() { not is_lawful(diagram, relation_of) }
  claim before went_in_a_circle() { not is_lawful(diagram, relation_of) }

  if diagram.start_for(side) == side {
    found = sweep_from_end(diagram, side, relation_of)
    if found.ending is :equal(node) and bounds is :inclusive { return [node] }
    return found.closest(diagram, side)
  }

  match locate(diagram, relation_of) {
    :at(node) => if bounds is :inclusive { [node] } else { copy diagram.neighbors(node, side) }
    :gap(gap) => if side is :up { gap.above } else { gap.below }
  }
}

fn contradiction() -> never { panic("the map's comparison isn't a partial order") }

// Only a bug could lead here. Testing for it means that a search ends whatever it's given.
fn went_in_a_circle() -> never { panic("a search came back to a node that it had passed") }

// The claims are written in terms of these definitions, which are never compiled.

// Whether a search is told how each key really relates to the query.
pub spec fn is_truthful(relation_of: fn(Size) -> Relation, keys: [Point], query: Point) -> Bool {
  every node: Size {
    if node < keys.size { relation_of(node) == true_relation(keys[node], query) }
  }
}

// Whether the diagram is of some keys, and the answers are true of some query.
spec fn is_lawful(diagram: Diagram, relation_of: fn(Size) -> Relation) -> Bool {
  any keys: List<Point> {
    any query: Point {
      diagram.draws(keys) and is_truthful(relation_of, keys, query)
    }
  }
}

pub spec fn is_equal(keys: [Point], query: Point, node: Size) -> Bool {
  node < keys.size and identical(keys[node], query)
}

pub spec fn is_on_side(keys: [Point], query: Point, side: Direction, node: Size) -> Bool {
  node < keys.size
    and if side is :up { is_below(query, keys[node]) } else { is_below(keys[node], query) }
}

// Whether this is a node that's equal to the query, or none if there isn't one.
pub spec fn is_match(keys: [Point], query: Point, found: Size?) -> Bool {
  if found is some(node) {
    is_equal(keys, query, node)
  } else {
    every node: Size { not is_equal(keys, query, node) }
  }
}

// Whether a key is on one side of the query, with no other key between them.
pub spec fn is_closest(keys: [Point], query: Point, side: Direction, node: Size) -> Bool {
  is_on_side(keys, query, side, node) and every other: Size {
    not (is_on_side(keys, query, side, other) and is_past(keys, other, side, node))
  }
}

// Whether these are all of the closest keys on that side, once each, and no others.
pub spec fn are_closest(keys: [Point], query: Point, side: Direction, nodes: [Size]) -> Bool {
  has_no_repeats(nodes)
    and every node: Size { nodes.has(node) == is_closest(keys, query, side, node) }
}

// Whether these are all of the keys that have no other on that side, once each, and no others.
pub spec fn are_ends(keys: [Point], side: Direction, nodes: [Size]) -> Bool {
  has_no_repeats(nodes) and every node: Size {
    nodes.has(node)
      == (node < keys.size and every other: Size { not is_past(keys, node, side, other) })
  }
}

pub spec fn is_place(keys: [Point], query: Point, place: Place) -> Bool {
  match place {
    :at(node) => is_equal(keys, query, node)
    :gap(gap) => is_match(keys, query, none)
      and are_closest(keys, query, :up, gap.above)
      and are_closest(keys, query, :down, gap.below)
  }
}

// The right answer to a closest-key query.
pub spec fn is_answer(
  keys: [Point],
  query: Point,
  side: Direction,
  bounds: Bounds,
  nodes: [Size],
) -> Bool {
  if bounds is :exclusive or is_match(keys, query, none) {
    return are_closest(keys, query, side, nodes)
  }

  nodes.size == 1 and is_equal(keys, query, nodes[0])
}

pub spec fn all_differ(keys: [Point]) -> Bool {
  every i in 0..keys.size {
    every j in 0..keys.size { i == j or not identical(keys[i], keys[j]) }
  }
}

// Whether a key is on one side of the query, or is equal to it and the bounds allow that.
pub spec fn is_within(
  keys: [Point],
  query: Point,
  side: Direction,
  bounds: Bounds,
  node: Size,
) -> Bool {
  is_on_side(keys, query, side, node) or (bounds is :inclusive and is_equal(keys, query, node))
}

// Whether each key comes before any that are on that side of it.
pub spec fn is_in_order(keys: [Point], side: Direction, nodes: [Size]) -> Bool {
  every later in 0..nodes.size {
    every earlier in 0..later { not is_past(keys, nodes[later], side, nodes[earlier]) }
  }
}
