// Finds where a query belongs among a diagram's nodes, with no comparison whose answer already
// follows. Each search takes a function that says how a node relates to the query.

part selections, search_proofs, selection_proofs

import ./diagram {
  Diagram, Direction, are_neighbors, first_step, has_no_repeats, is_past, is_past_any, room_past,
  includes_all_past,
}
import ./order { Point, is_below, is_direct, true_relation }
import ./relation { Relation }

// The node that's equal to the query, or else the closest ones on each side of it.
pub type Place = at(Size) | gap(Gap)
pub data Gap { above: List<Size>, below: List<Size> }

// Finds the query's place, starting from the diagram's narrow end.
pub fn locate(diagram: Diagram, relation_of: fn(Size) -> Relation) -> Place {
  claim every keys: List<Point> {
    every query: Point {
      if diagram.draws(keys) and is_truthful(relation_of, keys, query) {
        is_place(keys, query, result)
      }
    }
  }

  claim before contradiction() { not is_lawful(diagram, relation_of) }
  claim before went_in_a_circle() { not is_lawful(diagram, relation_of) }

  side = diagram.narrow_end()
  first = sweep_from_end(diagram, side, relation_of)
  if first.ending is :equal(node) { return :at(node) }

  near = first.closest(diagram, side)
  far = closest_opposite(diagram, side, first, near, relation_of)
  match side {
    :up => :gap(Gap { above: near, below: far })
    :down => :gap(Gap { above: far, below: near })
  }
}

// The node that's equal to the query. Any node that's on one side of the query leads to it, so this
// follows a single path.
pub fn find(diagram: Diagram, relation_of: fn(Size) -> Relation) -> Size? {
  claim every keys: List<Point> {
    every query: Point {
      if diagram.draws(keys) and is_truthful(relation_of, keys, query) {
        is_match(keys, query, result)
      }
    }
  }

  claim before went_in_a_circle() { not is_lawful(diagram, relation_of) }

  side = diagram.narrow_end()
  starts = diagram.ends(side).keys()
  var choices: [Size] = starts, dead_ends = Set<Size>()
  proof ends_cover_all(diagram, side, starts)
  spec var path = List<Size>()

  // No path has more nodes than the diagram.
  for depth in 0..diagram.size() + 1 {
    invariant path.size == depth
    invariant every keys: List<Point> {
      if diagram.draws(keys) { is_path_to(keys, side, path, choices) }
    }

    invariant every keys: List<Point> {
      every query: Point {
        if diagram.draws(keys) and is_truthful(relation_of, keys, query) {
          are_on_course(keys, query, side, choices) and are_dead_ends(keys, query, side, dead_ends)
        }
      }
    }

    (node, relation) = try first_related(diagram, side, choices, edit dead_ends, relation_of)
    if relation is :equal { return node }

    // The query is inside a link or beyond an end, where there's no node.
    if relation != relation_on(side) { return none }
    proof path_grows(diagram, side, path, choices, node)
    spec path = path + [node]
    choices = diagram.neighbors(node, side.opposite())
    proof neighbors_cover_rest(diagram, side, node, choices)
  }

  went_in_a_circle()
}

// The first of the choices that's comparable with the query, apart from those that come just after
// a dead end. Those that it passes over are dead ends too.
fn first_related(
  diagram: Diagram,
  side: Direction,
  choices: [Size],
  edit dead_ends: Set<Size>,
  relation_of: fn(Size) -> Relation,
) -> (Size, Relation)? {
  claim if result is some((node, relation)) {
    choices.has(node) and relation == relation_of(node) and relation is not :incomparable
  }

  claim every keys: List<Point> {
    every query: Point {
      if diagram.draws(keys)
          and is_truthful(relation_of, keys, query)
          and are_dead_ends(keys, query, side, old dead_ends) {
        are_dead_ends(keys, query, side, dead_ends)
          and (result is not none
            or every node in choices { not leads_to(keys, query, side, node) })
      }
    }
  }

  for at, node in choices {
    invariant every keys: List<Point> {
      every query: Point {
        if diagram.draws(keys)
            and is_truthful(relation_of, keys, query)
            and are_dead_ends(keys, query, side, old dead_ends) {
          are_dead_ends(keys, query, side, dead_ends)
            and every done in choices[..at] { not leads_to(keys, query, side, done) }
        }
      }
    }

    if diagram.neighbors_in(node, side, dead_ends).is_empty() {
      relation = relation_of(node)
      if relation is not :incomparable { return (node, relation) }
    }

    if not diagram.neighbors(node, side.opposite()).is_empty() { dead_ends.add(node) }
  }

  none
}

// Whether a search's answer may have a node that's equal to a query.
pub type Bounds = exclusive | inclusive

// The closest nodes on one side of the query.
pub fn closest(
  diagram: Diagram,
  side: Direction,
  bounds: Bounds,
  relation_of: fn(Size) -> Relation,
) -> List<Size> {
  claim every keys: List<Point> {
    every query: Point {
      if diagram.draws(keys) and is_truthful(relation_of, keys, query) {
        is_answer(keys, query, side, bounds, result)
      }
    }
  }

  claim before contradiction() { not is_lawful(diagram, relation_of) }
  claim before went_in_a_circle() { not is_lawful(diagram, relation_of) }

  // One sweep is enough if it starts on the side that's asked for. `locate` may take two, so it's
  // only worth it if the other side is much narrower.
  if not diagram.is_much_wider(side) {
    found = sweep_from_end(diagram, side, relation_of)
    if found.ending is :equal(node) and bounds is :inclusive { return [node] }
    return found.closest(diagram, side)
  }

  match locate(diagram, relation_of) {
    :at(node) => if bounds is :inclusive { [node] } else { copy diagram.neighbors(node, side) }
    :gap(gap) => if side is :up { gap.above } else { gap.below }
  }
}

// The nodes between two queries, of which the low one has to be below the high one. Each node comes
// before any that are above it.
pub fn between(
  diagram: Diagram,
  bounds: Bounds,
  relation_to_low: fn(Size) -> Relation,
  relation_to_high: fn(Size) -> Relation,
) -> List<Size> {
  claim every keys: List<Point> {
    every low: Point {
      every high: Point {
        if diagram.draws(keys)
            and all_differ(keys)
            and is_below(low, high)
            and is_truthful(relation_to_low, keys, low)
            and is_truthful(relation_to_high, keys, high) {
          are_between(keys, low, high, bounds, result)
        }
      }
    }
  }

  match diagram.narrow_end() {
    :up => between_from(diagram, :up, bounds, relation_to_low, relation_to_high)
    :down => between_from(diagram, :down, bounds, relation_to_high, relation_to_low).reversed()
  }
}

// The same, starting from one side, and listing the nodes that are farthest from it first. A sweep
// to a catch-all would pass the whole diagram, so if the far end is a single node, this asks about
// that one first. If the far query is at it or beyond it, only the near one needs a search.
fn between_from(
  diagram: Diagram,
  side: Direction,
  bounds: Bounds,
  relation_to_far: fn(Size) -> Relation,
  relation_to_near: fn(Size) -> Relation,
) -> List<Size> {
  claim every keys: List<Point> {
    every far: Point {
      every near: Point {
        if is_round_trip(diagram, keys, side, far, near)
            and is_truthful(relation_to_far, keys, far)
            and is_truthful(relation_to_near, keys, near) {
          are_on_the_way(keys, side, far, near, bounds, result)
        }
      }
    }
  }

  far_side = side.opposite()
  far_ends = diagram.ends(far_side)
  if far_ends.size != 1 {
    return there_and_back(diagram, side, bounds, relation_to_far, relation_to_near)
  }

  catch_all = far_ends.keys()[0]
  proof all_are_past_a_sole_end(diagram, far_side, catch_all)
  relation = relation_to_far(catch_all)
  if relation == relation_on(side) {
    return all_on_side(diagram, far_side, bounds, relation_to_near)
  }

  if relation is :equal {
    nodes = all_on_side(diagram, far_side, bounds, node => {
      if node == catch_all { relation_on(far_side) } else { relation_to_near(node) }
    })

    return if bounds is :inclusive { nodes } else { nodes.filter(node => node != catch_all) }
  }

  there_and_back(
    diagram,
    side,
    bounds,
    node => if node == catch_all { relation } else { relation_to_far(node) },
    relation_to_near,
  )
}

// The nodes on one side of the query, farthest first. It starts where `closest` would, but doesn't
// look for a contradiction.
fn all_on_side(
  diagram: Diagram,
  side: Direction,
  bounds: Bounds,
  relation_of: fn(Size) -> Relation,
) -> List<Size> {
  claim every keys: List<Point> {
    every query: Point {
      if diagram.draws(keys) and all_differ(keys) and is_truthful(relation_of, keys, query) {
        are_all_within(keys, query, side, bounds, result)
      }
    }
  }

  claim before went_in_a_circle() { not is_lawful(diagram, relation_of) }

  start = if diagram.is_much_wider(side) { side.opposite() } else { side }
  first = sweep_from_end(diagram, start, relation_of)
  nodes = if start == side {
    first.passed
  } else {
    all_opposite(diagram, start, first, relation_of)
  }

  proof equal_node_comes_last(diagram, start, first, side, nodes)
  if bounds is :inclusive { nodes + first.equal_nodes() } else { nodes }
}

// After a sweep from one side, this finds all the nodes on the other side, farthest first.
fn all_opposite(
  diagram: Diagram,
  side: Direction,
  first: Sweep,
  relation_of: fn(Size) -> Relation,
) -> List<Size> {
  claim every keys: List<Point> {
    every query: Point {
      if is_truthful(relation_of, keys, query)
          and first.agrees_with(relation_of, side)
          and diagram.draws(keys)
          and first.is_exact(diagram, keys, query, side, none) {
        are_all_within(keys, query, side.opposite(), :exclusive, result)
      }
    }
  }

  far_side = side.opposite()
  if first.ending is :equal(node) {
    region = diagram.beyond([node], far_side)
    prove every keys: List<Point> {
      if diagram.draws(keys) { includes_all_past(keys, far_side, region.keys()) }
    }

    nodes = nearest_first(diagram, far_side, region)
    proof reversing_turns_order(far_side, nodes, nodes.reversed())
    return nodes.reversed()
  }

  sweep_opposite(diagram, side, first, first.closest(diagram, side), relation_of).passed
}

// Sweeps from one end to the far query, and then back to the near one, through the nodes that
// passed. It returns the nodes that passed both times, in the order of the way back.
fn there_and_back(
  diagram: Diagram,
  side: Direction,
  bounds: Bounds,
  relation_to_far: fn(Size) -> Relation,
  relation_to_near: fn(Size) -> Relation,
) -> List<Size> {
  claim every keys: List<Point> {
    every far: Point {
      every near: Point {
        if is_round_trip(diagram, keys, side, far, near)
            and is_truthful(relation_to_far, keys, far)
            and is_truthful(relation_to_near, keys, near) {
          are_on_the_way(keys, side, far, near, bounds, result)
        }
      }
    }
  }

  claim before went_in_a_circle() { not is_lawful(diagram, relation_to_far) }

  there = sweep_from_end(diagram, side, relation_to_far)
  passed = Set.of(there.passed)
  starts = there.closest(diagram, side)
  spec back_starts = starts
  prove every keys: List<Point> {
    every far: Point {
      if diagram.draws(keys) and is_truthful(relation_to_far, keys, far) {
        can_sweep(diagram, side.opposite(), starts, passed)
      }
    }
  } by {
    can_sweep_back(diagram, keys, far, side, passed, starts)
  }

  back = sweep(diagram, side.opposite(), starts, passed, relation_to_near)
  spec way_back = back
  nodes = if bounds is :inclusive {
    there.equal_nodes() + back.passed + back.equal_nodes()
  } else {
    back.passed
  }

  prove every keys: List<Point> {
    every far: Point {
      every near: Point {
        if is_round_trip(diagram, keys, side, far, near)
            and is_truthful(relation_to_far, keys, far)
            and is_truthful(relation_to_near, keys, near) {
          are_on_the_way(keys, side, far, near, bounds, nodes)
        }
      }
    }
  } by {
    way_back_is_exact(diagram, keys, side, far, near, there, passed, back_starts, way_back)
    trip_is_exact(diagram, keys, side, far, near, there, passed, way_back, bounds, nodes)
  }

  nodes
}

// What a sweep found, as it went from one side toward the query.
data Sweep {
  // The nodes on that side of the query. Each comes after those that are farther from the query.
  passed: List<Size> = [],
  incomparable: List<Size> = [],
  ending: Ending = :exhausted,
}

// A sweep ends early at a node that's equal to the query or on its other side. All that's on the
// sweep's side of the query is then on that side of this node too, and so has already passed.
type Ending = exhausted | equal(Size) | crossed(Size)

fn Sweep.equal_nodes(self) -> List<Size> {
  if @ending is :equal(node) { [node] } else { [] }
}

// Goes from `starts` toward the query, and finds the nodes on one side of it. A node can only be
// on that side if all of its neighbors behind it are, so it isn't compared until they have passed.
// If `region` is given, the sweep starts inside it, and never looks at a node outside it.
fn sweep(
  diagram: Diagram,
  side: Direction,
  take starts: List<Size>,
  region: read Set<Size>?,
  relation_of: fn(Size) -> Relation,
) -> Sweep {
  claim result.agrees_with(relation_of, side)
  claim if can_sweep(diagram, side, old starts, region) {
    result.has_covered(diagram, side, old starts, region)
      and follows_links(diagram, side, result.passed)
  }

  claim before went_in_a_circle() { not can_sweep(diagram, side, old starts, region) }

  spec is_fair = can_sweep(diagram, side, starts, region)
  var found = Sweep {}, ready = starts, awaited = Map<Size, Int>()
  proof nothing_has_passed(diagram, side, region)
  while ready.pop() is some(node) {
    decreases (diagram.size() - found.passed.size, ready.size)
    invariant found.ending is :exhausted and found.agrees_with(relation_of, side)
    invariant if is_fair {
      found.is_queued(diagram, side, old starts, region, ready, [])
    }

    invariant if is_fair { follows_links(diagram, side, found.passed) }

    prove if is_fair {
      not ready.has(node)
        and not found.passed.has(node)
        and is_cleared(diagram, side, region, found.passed, node)
    }

    relation = relation_of(node)
    if relation is :incomparable {
      found.incomparable.push(node)
      continue
    }

    if relation != relation_on(side) {
      found.ending = if relation is :equal { :equal(node) } else { :crossed(node) }
      break
    }

    prove if is_fair { found.passed.size < diagram.size() } by {
      pigeonhole_in_range(found.passed + [node], each => each, 0, diagram.size())
    }

    // No node passes twice.
    if found.passed.size >= diagram.size() { went_in_a_circle() }
    spec earlier = found.passed
    found.passed.push(node)
    prove if is_fair { follows_links(diagram, side, found.passed) } by {
      passing_follows_links(diagram, side, region, earlier, node)
    }

    ahead: [Size] = match region {
      some(inside) => diagram.neighbors_in(node, side.opposite(), inside)
      none => diagram.neighbors(node, side.opposite())
    }

    prove if is_fair { are_ahead(diagram, side, region, node, ahead) }
    prove if is_fair {
      are_counts(awaited, diagram, side, region, found.passed, ahead)
    } by {
      passing_counts(awaited, diagram, side, region, earlier, node, ahead)
    }

    for at, next in ahead {
      invariant if is_fair {
        found.is_queued(diagram, side, old starts, region, ready, ahead[at..])
      }

      invariant if is_fair {
        are_counts(awaited, diagram, side, region, found.passed, ahead[at..])
      }

      prove if is_fair {
        diagram.leads(next, side, node)
          and is_inside(diagram, region, next)
          and ahead[at..].has(next)
          and not ahead[at + 1..].has(next)
      }

      prove every other: Size {
        other == next or ahead[at..].has(other) == ahead[at + 1..].has(other)
      }

      proof count_shows_cleared(diagram, side, region, found.passed, next)

      // A node with one neighbor behind it needs no count.
      behind = diagram.neighbors(next, side)
      if behind.size > 1 {
        edit count = awaited.get_or_insert_by(next, () => count_inside(behind, region))
        count -= 1
        if count > 0 { continue }
      }

      prove if is_fair { is_cleared(diagram, side, region, found.passed, next) }
      ready.push(next)
    }
  }

  found
}

fn count_inside(nodes: [Size], region: read Set<Size>?) -> Size {
  claim result == inside_count(nodes, region)

  if region is some(inside) { nodes.count(node => inside.has(node)) } else { nodes.size }
}

fn sweep_from_end(diagram: Diagram, side: Direction, relation_of: fn(Size) -> Relation) -> Sweep {
  claim result.agrees_with(relation_of, side)
  claim every keys: List<Point> {
    every query: Point {
      if diagram.draws(keys) and is_truthful(relation_of, keys, query) {
        result.is_exact(diagram, keys, query, side, none)
          and is_in_order(keys, side.opposite(), result.passed)
      }
    }
  } by {
    sweep_from_end_is_exact(diagram, keys, query, side, diagram.ends(side).keys(), result)
  }

  claim before went_in_a_circle() { not is_lawful(diagram, relation_of) }

  sweep(diagram, side, diagram.ends(side).keys(), none, relation_of)
}

// How a node on one side of the query relates to it.
table relation_on(side: Direction) -> Relation {
  :up   => :above
  :down => :below
}

// The nodes that passed, and have no other that passed between them and the query.
fn Sweep.closest(self, diagram: Diagram, side: Direction) -> List<Size> {
  claim every keys: List<Point> {
    every query: Point {
      if diagram.draws(keys) and @is_exact(diagram, keys, query, side, none) {
        are_closest(keys, query, side, result)
      }
    }
  } by {
    closest_of_sweep(diagram, keys, query, side, self, result)
  }

  match @ending {
    :equal(node) | :crossed(node) => copy diagram.neighbors(node, side)
    :exhausted => {
      var farther = Set<Size>()
      for at, node in @passed {
        invariant every other: Size {
          farther.has(other) == is_behind_any(diagram, side, @passed[..at], other)
        }

        farther.extend(diagram.neighbors(node, side))
      }

      @passed.filter(node => not farther.has(node))
    }
  }
}

// After a sweep from one side has found `near`, this finds the closest nodes on the other side.
fn closest_opposite(
  diagram: Diagram,
  side: Direction,
  first: Sweep,
  near: [Size],
  relation_of: fn(Size) -> Relation,
) -> List<Size> {
  claim every keys: List<Point> {
    every query: Point {
      if is_truthful(relation_of, keys, query)
          and first.agrees_with(relation_of, side)
          and is_halfway(diagram, keys, query, side, first, near) {
        are_closest(keys, query, side.opposite(), result)
      }
    }
  }

  claim before contradiction() { not can_go_on(diagram, side, first, near, relation_of) }
  claim before went_in_a_circle() { not can_go_on(diagram, side, first, near, relation_of) }

  second = sweep_opposite(diagram, side, first, near, relation_of)

  // The first sweep would have met such a node, if the comparison's answers agreed.
  if second.ending is not :exhausted { contradiction() }
  second.closest(diagram, side.opposite())
}

// The sweep from that other side, which only asks what the first one left open.
fn sweep_opposite(
  diagram: Diagram,
  side: Direction,
  first: Sweep,
  near: [Size],
  relation_of: fn(Size) -> Relation,
) -> Sweep {
  claim every keys: List<Point> {
    every query: Point {
      if is_truthful(relation_of, keys, query)
          and first.agrees_with(relation_of, side)
          and is_halfway(diagram, keys, query, side, first, near) {
        result.ending is :exhausted
          and result.is_exact(diagram, keys, query, side.opposite(), none)
          and is_in_order(keys, side, result.passed)
      }
    }
  }

  claim before went_in_a_circle() { not can_go_on(diagram, side, first, near, relation_of) }

  far_side = side.opposite()
  var known_far = Set<Size>()
  if first.ending is :crossed(node) {
    known_far = diagram.beyond([node], far_side)
    known_far.add(node)
  }

  // A node on the far side of the query is on that side of every near node too.
  candidates = beyond_all(diagram, near, far_side)
  region: read Set<Size>? = if near.is_empty() { none } else { candidates }
  starts = if near.is_empty() {
    diagram.ends(far_side).keys()
  } else {
    candidates.keys().filter(node => diagram.neighbors(node, far_side).is_empty())
  }

  spec far_starts = starts
  prove every keys: List<Point> {
    every query: Point {
      if is_halfway(diagram, keys, query, side, first, near) {
        is_ready_for_far_side(diagram, keys, query, far_side, known_far, region, starts)
      }
    }
  } by {
    far_side_is_narrowed(
      diagram, keys, query, side, first, near, known_far, candidates, region, starts,
    )
  }

  known_incomparable = Set.of(first.incomparable)
  second = sweep(diagram, far_side, starts, region, node => {
    if known_far.has(node) { return relation_on(far_side) }
    if known_incomparable.has(node) { :incomparable } else { relation_of(node) }
  })

  prove every keys: List<Point> {
    every query: Point {
      if is_truthful(relation_of, keys, query)
          and first.agrees_with(relation_of, side)
          and is_halfway(diagram, keys, query, side, first, near) {
        second.ending is :exhausted
          and second.is_exact(diagram, keys, query, far_side, none)
          and is_in_order(keys, side, second.passed)
      }
    }
  } by {
    prove second.is_sound(keys, query, far_side)
    far_sweep_is_exact(diagram, keys, query, far_side, known_far, region, far_starts, second)
  }

  second
}

// The nodes that are beyond every one of the starts, or none of them if there are no starts.
fn beyond_all(diagram: Diagram, starts: [Size], direction: Direction) -> Set<Size> {
  claim every keys: List<Point> {
    if diagram.draws(keys) and not starts.is_empty() {
      are_past_all(keys, starts, direction, result)
    }
  }

  first = starts.first() else return Set()
  var common = diagram.beyond([first], direction)
  for at, start in starts[1..] {
    invariant every keys: List<Point> {
      if diagram.draws(keys) { are_past_all(keys, starts[..at + 1], direction, common) }
    }

    if common.is_empty() { break }
    common.retain_all(diagram.beyond([start], direction))
  }

  common
}

fn contradiction() -> never { panic("the map's comparison isn't a partial order") }

// Only a bug could lead here. Testing for it means that a search ends whatever it's given.
fn went_in_a_circle() -> never { panic("a search came back to a node that it had passed") }

// The claims are written in terms of these definitions, which are never compiled.

// Whether a search is told how each key really relates to the query.
pub spec fn is_truthful(relation_of: fn(Size) -> Relation, keys: [Point], query: Point) -> Bool {
  every node: Size {
    if node < keys.size { relation_of(node) == true_relation(keys[node], query) }
  }
}

// Whether the diagram is of some keys, and the answers are true of some query.
spec fn is_lawful(diagram: Diagram, relation_of: fn(Size) -> Relation) -> Bool {
  any keys: List<Point> {
    any query: Point {
      diagram.draws(keys) and is_truthful(relation_of, keys, query)
    }
  }
}

pub spec fn is_equal(keys: [Point], query: Point, node: Size) -> Bool {
  node < keys.size and identical(keys[node], query)
}

pub spec fn is_on_side(keys: [Point], query: Point, side: Direction, node: Size) -> Bool {
  node < keys.size
    and if side is :up { is_below(query, keys[node]) } else { is_below(keys[node], query) }
}

// Whether this is a node that's equal to the query, or none if there isn't one.
pub spec fn is_match(keys: [Point], query: Point, found: Size?) -> Bool {
  if found is some(node) {
    is_equal(keys, query, node)
  } else {
    every node: Size { not is_equal(keys, query, node) }
  }
}

// Whether a key is on one side of the query, with no other key between them.
pub spec fn is_closest(keys: [Point], query: Point, side: Direction, node: Size) -> Bool {
  is_on_side(keys, query, side, node) and every other: Size {
    not (is_on_side(keys, query, side, other) and is_past(keys, other, side, node))
  }
}

// Whether these are all of the closest keys on that side, once each, and no others.
pub spec fn are_closest(keys: [Point], query: Point, side: Direction, nodes: [Size]) -> Bool {
  has_no_repeats(nodes)
    and every node: Size { nodes.has(node) == is_closest(keys, query, side, node) }
}

// Whether these are all of the keys that have no other on that side, once each, and no others.
pub spec fn are_ends(keys: [Point], side: Direction, nodes: [Size]) -> Bool {
  has_no_repeats(nodes) and every node: Size {
    nodes.has(node)
      == (node < keys.size and every other: Size { not is_past(keys, node, side, other) })
  }
}

pub spec fn is_place(keys: [Point], query: Point, place: Place) -> Bool {
  match place {
    :at(node) => is_equal(keys, query, node)
    :gap(gap) => is_match(keys, query, none)
      and are_closest(keys, query, :up, gap.above)
      and are_closest(keys, query, :down, gap.below)
  }
}

// The right answer to a closest-key query.
pub spec fn is_answer(
  keys: [Point],
  query: Point,
  side: Direction,
  bounds: Bounds,
  nodes: [Size],
) -> Bool {
  if bounds is :exclusive or is_match(keys, query, none) {
    return are_closest(keys, query, side, nodes)
  }

  nodes.size == 1 and is_equal(keys, query, nodes[0])
}

pub spec fn all_differ(keys: [Point]) -> Bool {
  every i in 0..keys.size {
    every j in 0..keys.size { i == j or not identical(keys[i], keys[j]) }
  }
}

// Whether a key is on one side of the query, or is equal to it and the bounds allow that.
pub spec fn is_within(
  keys: [Point],
  query: Point,
  side: Direction,
  bounds: Bounds,
  node: Size,
) -> Bool {
  is_on_side(keys, query, side, node) or (bounds is :inclusive and is_equal(keys, query, node))
}

// Whether each key comes before any that are on that side of it.
pub spec fn is_in_order(keys: [Point], side: Direction, nodes: [Size]) -> Bool {
  every later in 0..nodes.size {
    every earlier in 0..later { not is_past(keys, nodes[later], side, nodes[earlier]) }
  }
}

// Whether these are all of the keys between two queries, once each and lowest first, and no others.
pub spec fn are_between(
  keys: [Point],
  low: Point,
  high: Point,
  bounds: Bounds,
  nodes: [Size],
) -> Bool {
  has_no_repeats(nodes) and is_in_order(keys, :up, nodes) and every node: Size {
    nodes.has(node)
      == (is_within(keys, low, :up, bounds, node) and is_within(keys, high, :down, bounds, node))
  }
}
