// The direct links of a partial order, which are known as its Hasse diagram. A node is a number
// from 0 up to the diagram's size. Nothing here knows about keys, or can compare them.

part diagram_proofs, removal_proofs

import ./order { Point, is_below, is_direct }

pub type Direction = up | down

pub table Direction.opposite(self) -> Direction {
  :up   => :down
  :down => :up
}

// The nodes that are linked to one node.
type Links { up: List<Size>, down: List<Size> }

fn Links.toward(self, direction: Direction) -> edit List<Size> {
  if direction is :up { @up } else { @down }
}

// For each direction, a sum over all nodes' lists of links.
data Totals { up: Int = 0, down: Int = 0 }

// Each link is kept at both of its ends. The tops have no link upward, and the bottoms have none
// downward. `squares` adds up the lists' sizes, squared, and `forks` counts those that have several
// links. They only decide where a search starts, so no answer depends on them.
pub type Diagram {
  nodes: List<Links>,
  tops: Set<Size>,
  bottoms: Set<Size>,
  squares: Totals,
  forks: Totals,
}

pub fn Diagram.new() -> Diagram {
  claim result.draws([])

  Diagram { nodes: [], tops: Set(), bottoms: Set(), squares: Totals {}, forks: Totals {} }
}

pub fn Diagram.size(self) -> Size { @nodes.size }

// The nodes that are one link away in a direction.
pub fn Diagram.neighbors(self, node: Size, direction: Direction) -> [Size] {
  match direction {
    :up => @nodes[node].up
    :down => @nodes[node].down
  }
}

// Those of a node's neighbors that are in a region.
pub fn Diagram.neighbors_in(
  self,
  node: Size,
  direction: Direction,
  region: Set<Size>,
) -> List<Size> {
  claim if @has_tidy_links() {
    has_no_repeats(result) and every other: Size {
      result.has(other) == (@leads(node, direction, other) and region.has(other))
    }
  }

  // A catch-all node may have far more links than the whole region, so look from the other side.
  neighbors = @neighbors(node, direction)
  if region.size < neighbors.size {
    back = direction.opposite()
    inside = region.keys()
    if @link_count(inside, back) < neighbors.size {
      return inside.filter(other => @neighbors(other, back).has(node))
    }
  }

  neighbors.filter(other => region.has(other))
}

fn Diagram.link_count(self, nodes: [Size], direction: Direction) -> Int {
  nodes.sum(node => @neighbors(node, direction).size)
}

// The nodes that have no neighbor in a direction.
pub fn Diagram.ends(self, direction: Direction) -> read Set<Size> {
  match direction {
    :up => @tops
    :down => @bottoms
  }
}

// How costly it is to search from one end. A search chooses among the ends, and then among the
// neighbors of each node on its way. Each such list counts as its size squared, since a longer one
// takes longer to go through, and is on the way to more nodes.
fn Diagram.breadth(self, side: Direction) -> Int {
  @ends(side).size.pow(2) + if side is :up { @squares.down } else { @squares.up }
}

// Where a search is cheaper to start. In a tree that's at the root, even if there's just one
// bottom, below all of the leaves.
pub fn Diagram.narrow_end(self) -> Direction {
  if @breadth(:up) <= @breadth(:down) { :up } else { :down }
}

// How many of the lists that `breadth` counts have several nodes to choose among.
fn Diagram.fork_count(self, side: Direction) -> Int {
  Int(@ends(side).size > 1) + if side is :up { @forks.down } else { @forks.up }
}

// Whether searches from this end cost much more than from the other. One large folder can make a
// tree nearly as broad from its root as from its leaves. But the leaves are a single fork, which
// every search from there goes through, while from the root most searches miss most forks.
pub fn Diagram.is_much_wider(self, side: Direction) -> Bool {
  (own, other) = (@breadth(side), @breadth(side.opposite()))
  has_few_forks = @fork_count(side) <= @fork_count(side.opposite()).ceil_div(2)
  own > 2 * other or (own > other and has_few_forks)
}

// Takes some nodes out of the totals before their links change, or puts them in afterward.
fn Diagram.tally(edit self, nodes: [Size], sign: Int) {
  for node in nodes {
    (up, down) = (@nodes[node].up.size, @nodes[node].down.size)
    @squares.up += sign * up.pow(2)
    @squares.down += sign * down.pow(2)
    if up > 1 { @forks.up += sign }
    if down > 1 { @forks.down += sign }
  }
}

// Adds a node between the closest ones above and below it. Its number is the diagram's old size.
pub fn Diagram.add(edit self, take above: List<Size>, take below: List<Size>) {
  // Given the last key's true neighbors, a diagram of the other keys becomes one of them all.
  claim every keys: List<Point> {
    if keys.size == old @nodes.size + 1
        and (old self).draws(keys[..old @nodes.size])
        and are_neighbors(keys, old @nodes.size, old above, old below) {
      @draws(keys)
    }
  } by {
    adding_draws(old self, self, old above, old below, keys)
  }

  added = @nodes.size
  touched = above + below
  @tally(touched, -1)
  spec before = self
  spec is_fair = @is_tidy() and are_nodes(above, added) and are_nodes(below, added)

  // A link from one of those above to one of those below now has the new node in its way.
  above_set = Set.of(above)
  below_set = Set.of(below)
  for at, upper in above {
    invariant if is_fair { @has_added_down(before, above[..at], below) }

    if not below.is_empty() { @nodes[upper].down.retain(node => not below_set.has(node)) }
    @nodes[upper].down.push(added)
    @bottoms.swap_remove(upper)
  }

  spec middle = self
  for at, lower in below {
    invariant if is_fair { @has_added_up(middle, above, below[..at]) }

    if not above.is_empty() { @nodes[lower].up.retain(node => not above_set.has(node)) }
    @nodes[lower].up.push(added)
    @tops.swap_remove(lower)
  }

  if above.is_empty() { @tops.add(added) }
  if below.is_empty() { @bottoms.add(added) }
  @nodes.push(Links { up: above, down: below })
  @tally(touched + [added], 1)
  prove if is_fair { @has_added(before, old above, old below) }
}

// Removes a node, and links each pair of its neighbors that only it came between. The last node
// then takes its number, as in a list's swap_remove.
pub fn Diagram.remove(edit self, removed: Size) {
  // A diagram of some keys becomes a diagram of the rest.
  claim every keys: List<Point> {
    if (old self).draws(keys) and removed < keys.size { @draws(swap_removed(keys, removed)) }
  }

  @remove_walking(removed, @cheaper_walk(removed), hub: none)
}

// Which way to look for other paths between a node's neighbors, once it's gone. Either way would
// do, but a walk that starts at a catch-all node would cover the whole diagram.
fn Diagram.cheaper_walk(self, node: Size) -> Direction {
  (above, below) = (@neighbors(node, :up), @neighbors(node, :down))
  upward = @link_count(below, :up) - below.size
  downward = @link_count(above, :down) - above.size
  if upward <= downward { :up } else { :down }
}

fn Diagram.remove_walking(edit self, removed: Size, direction: Direction, hub: Size?) {
  claim every keys: List<Point> {
    if (old self).draws(keys) and removed < keys.size { @draws(swap_removed(keys, removed)) }
  }

  touched = @nodes[removed].up + @nodes[removed].down
  @tally(touched + [removed], -1)
  links = @detach(removed)
  spec detached = self
  pairs = @unconnected_pairs(links.up, links.down, direction, hub)
  @link(pairs)
  @tally(touched, 1)
  spec linked = self
  @mark_ends(links.up, links.down)
  spec marked = self
  @discard(removed)

  prove every keys: List<Point> {
    if (old self).draws(keys) and removed < keys.size { @draws(swap_removed(keys, removed)) }
  } by {
    removing_draws(old self, detached, linked, marked, self, pairs, keys, removed)
  }
}

// Gives a node a new place, between the closest ones above and below that place. The node itself
// may be one of those. No node's number changes.
pub fn Diagram.move(edit self, moved: Size, take above: List<Size>, take below: List<Size>) {
  // Given the true neighbors of one more key, that key takes the place of the node's own.
  claim every keys: List<Point> {
    every key: Point {
      if (old self).draws(keys)
          and moved < keys.size
          and are_neighbors(keys + [key], old @nodes.size, old above, old below) {
        @draws(keys.with_item_at(moved, key))
      }
    }
  } by {
    prove identical((keys + [key])[..keys.size], keys)
    prove identical(swap_removed(keys + [key], moved), keys.with_item_at(moved, key))
  }

  // The new links could tip the choice toward a far longer walk than a removal would make. Going a
  // removal's way only adds what's above or below the new place, which is walked just once.
  direction = @cheaper_walk(moved)
  added = @size()

  // The added node is the last one, so it takes the removed one's number.
  @add(above, below)
  @remove_walking(moved, direction, hub: added)
}

// Looking through a list for one node is so quick that up to this many are handled one at a time.
// More are handled together, which takes longer for each link but only goes through a list once.
const few = 32

// Removes some nodes, which have to include all that's on one side of any of them. So they never
// come between two that stay, and no new link is needed. The others are renumbered as in a list's
// swap_remove of each, in the order that's returned.
pub fn Diagram.remove_all(edit self, removed: [Size], side: Direction) -> List<Size> {
  claim if are_nodes(removed, old @nodes.size) {
    is_discarding_order(result, removed, old @nodes.size)
  }

  // A diagram of some keys becomes a diagram of the rest.
  claim every keys: List<Point> {
    every rest: List<Point> {
      if (old self).can_remove_all(keys, removed, side)
          and are_picked(keys, survivors(old @nodes.size, result), rest) {
        @draws(rest)
      }
    }
  }

  size = @size()
  spec before = self
  spec is_fair = @can_cut_off(removed, side)
    and are_nodes(removed, size)
    and every node: Size { not @links_up(node, node) }
  @tally(removed, -1)
  spec tallied = self
  proof same_links(before, tallied, removed, side)
  @cut_off(removed, side)
  spec cut = self
  order = discarding_order(removed, size)
  if order.size > few {
    @discard_all(order)
  } else {
    for at, node in order {
      invariant if is_fair { @has_kept(cut, survivors(size, order[..at])) }

      spec earlier = self
      @discard(node)
      prove if is_fair { @has_kept(cut, survivors(size, order[..at + 1])) } by {
        discarding_keeps(before, cut, earlier, self, removed, order, at)
      }
    }
  }

  prove every keys: List<Point> {
    every rest: List<Point> {
      if before.can_remove_all(keys, removed, side)
          and are_picked(keys, survivors(size, order), rest) {
        @draws(rest)
      }
    }
  } by {
    prove is_fair
    survivors_are_rest(size, order, removed)
    removing_all_draws(before, cut, self, removed, side, survivors(size, order), keys, rest)
  }

  order
}

// For some nodes that stay, the removed ones that they're still linked to.
type Losses = Map<Size, List<Size>>

// Takes away all the links of such nodes. Going through a catch-all node's list for each of its
// links would take quadratic time. So those among the removed nodes go a whole list at a time, and
// a long list that stays is mended last, when all that it loses is known.
fn Diagram.cut_off(edit self, removed: [Size], side: Direction) {
  claim @nodes.size == old @nodes.size
  claim if (old self).can_cut_off(removed, side) { @has_cut_off(old self, removed) }

  spec before = self
  spec is_fair = @can_cut_off(removed, side)
  for node in removed { @nodes[node].toward(side).clear() }

  var losses = Losses()
  prove if is_fair { @is_cutting_off(before, removed, side, [], losses) } by {
    clearing_starts_cutting(before, self, removed, side, losses)
  }

  for at, node in removed {
    // Each link of the nodes so far has either gone or been noted.
    invariant if is_fair {
      @is_cutting_off(before, removed, side, removed[..at], losses)
    }

    spec (earlier, earlier_losses) = (self, losses)
    behind = @nodes[node].toward(side.opposite()).take()
    spec taken = self
    @unlink_or_note(behind, side, node, edit losses)
    prove if is_fair {
      @is_cutting_off(before, removed, side, removed[..at + 1], losses)
    } by {
      taking_goes_on_cutting(
        before, earlier, taken, self, removed, side, at, behind, earlier_losses, losses,
      )
    }
  }

  spec noted = self
  @unlink_noted(losses, side)
  prove if is_fair { @has_cut_off(before, removed) } by {
    cutting_is_complete(before, noted, self, removed, side, losses)
  }
}

// Takes a removed node out of these nodes' lists, or notes the loss if a list is long.
fn Diagram.unlink_or_note(
  edit self,
  nodes: [Size],
  side: Direction,
  removed: Size,
  edit losses: Losses,
) {
  claim @nodes.size == old @nodes.size
  claim if (old self).has_no_repeated_link() {
    @has_unlinked_or_noted(old self, nodes, side, removed, old losses, losses)
  }

  spec before = self
  for at, node in nodes {
    invariant @nodes.size == before.nodes.size
    invariant if before.has_no_repeated_link() {
      @has_unlinked_or_noted(before, nodes[..at], side, removed, old losses, losses)
    }

    if @neighbors(node, side).size > few {
      losses.get_or_insert(node, []).push(removed)
    } else {
      @unlink(node, side, [removed])
    }
  }
}

fn Diagram.unlink_noted(edit self, losses: Losses, side: Direction) {
  claim @nodes.size == old @nodes.size
  claim if (old self).has_no_repeated_link() { @has_unlinked_noted(old self, side, losses) }

  spec before = self
  for node, lost in losses {
    invariant if before.has_no_repeated_link() {
      @has_only_unlinked(before, side) and every each: Size {
        every next: Size {
          @leads(each, side, next)
            == (before.leads(each, side, next)
              and (_rest.has(each) or not is_noted(losses, each, next)))
        }
      }
    }

    @unlink(node, side, lost)
  }
}

// Takes some removed nodes out of another's list, unless that has been cleared.
fn Diagram.unlink(edit self, node: Size, side: Direction, removed: [Size]) {
  claim @nodes.size == old @nodes.size
  claim if (old self).has_no_repeated_link() { @has_unlinked(old self, node, side, removed) }

  if @neighbors(node, side).is_empty() { return }
  @tally([node], -1)
  drop_all(edit @nodes[node].toward(side), removed)
  @tally([node], 1)
  if @neighbors(node, side).is_empty() {
    if side is :up { @tops.add(node) } else { @bottoms.add(node) }
  }
}

fn drop_all(edit nodes: List<Size>, dropped: [Size]) {
  claim if has_no_repeats(old nodes) { has_no_repeats(nodes) }
  claim every node: Size {
    nodes.has(node) == ((old nodes).has(node) and not dropped.has(node))
  }

  if dropped.size > few {
    dropped_set = Set.of(dropped)
    nodes.retain(node => not dropped_set.has(node))
    return
  }

  for gone in dropped { nodes.retain(node => node != gone) }
}

// An order in which none of these nodes is renumbered before its turn, and no other node more than
// once. The last node goes if it's one of them, and otherwise it moves to the lowest one's place.
fn discarding_order(nodes: [Size], size: Size) -> List<Size> {
  claim if are_nodes(nodes, size) { is_discarding_order(result, nodes, size) }

  var rising = copy nodes, order = List<Size>(), low = 0, high = nodes.size
  rising.sort_by_int(node => node)
  while low < high {
    decreases high - low
    invariant if are_nodes(nodes, size) { is_ordering(rising, low, high, order, size) }

    if rising[high - 1] == size - 1 - order.size {
      high -= 1
      order.push(rising[high])
    } else {
      prove if are_nodes(nodes, size) { rising[low] + nodes.size < size } by {
        rises_by_steps(rising, low, high - 1)
      }

      order.push(rising[low])
      low += 1
    }
  }

  order
}

// Drops some nodes that have no links, as `discard` would each in turn. The last nodes may all have
// one neighbor, whose long list is then renumbered just once.
fn Diagram.discard_all(edit self, order: [Size]) {
  spec size = old @nodes.size

  claim if (old self).can_discard_all(order) { @has_kept(old self, survivors(size, order)) }

  spec before = self
  spec is_fair = @can_discard_all(order)
  lowers = @neighbors_of_last(order.size, :down)
  uppers = @neighbors_of_last(order.size, :up)
  @renumber_all(lowers, :up, order)
  spec halfway = self
  @renumber_all(uppers, :down, order)
  spec renumbered = self
  for at, node in order {
    invariant if is_fair { @has_picked(renumbered, survivors(size, order[..at])) }

    spec earlier = self
    @swap_remove(node)
    prove if is_fair { @has_picked(renumbered, survivors(size, order[..at + 1])) } by {
      next_survivors(size, order, at)
    }
  }

  prove if is_fair { @has_kept(before, survivors(size, order)) } by {
    renumbering_reaches_all(before, before, halfway, lowers, :up, order)
    renumbering_reaches_all(before, halfway, renumbered, uppers, :down, order)
    discarding_all_keeps(before, renumbered, self, order)
  }
}

// The neighbors of the last `count` nodes. One may be repeated if its own list is short.
fn Diagram.neighbors_of_last(self, count: Size, direction: Direction) -> List<Size> {
  claim @has_neighbors_of(result, @nodes.size - count, @nodes.size, direction)

  var found = List<Size>(), seen = Set<Size>()
  for node in @size() - count..@size() {
    invariant every each: Size {
      if seen.has(each) { found.has(each) }
    }

    for at, next in @neighbors(node, direction) {
      invariant @has_neighbors_of(found, @nodes.size - count, node, direction)
      invariant every each: Size {
        if seen.has(each) { found.has(each) }
      }

      invariant every each in @neighbors(node, direction)[..at] { found.has(each) }

      if @neighbors(next, direction.opposite()).size <= few or seen.add(next) { found.push(next) }
    }
  }

  found
}

// In these nodes' lists, gives each node the number that it will have once `order` is discarded.
fn Diagram.renumber_all(edit self, nodes: [Size], direction: Direction, order: [Size]) {
  claim @has_same_ends(old self)
  claim if moves_once(order, @nodes.size) { @has_new_numbers(old self, nodes, direction, order) }

  spec before = self
  size = @size()
  for at, node in nodes {
    invariant if moves_once(order, size) { @has_new_numbers(before, nodes[..at], direction, order) }

    give_new_numbers(edit @nodes[node].toward(direction), order, size)
  }
}

fn give_new_numbers(edit nodes: [Size], order: [Size], size: Size) {
  claim are_new_numbers(old nodes, nodes, order, size)

  for edit node in nodes {
    if node >= size - order.size { node = order[size - 1 - node] }
  }
}

// Takes away a node's links, from both of their ends.
fn Diagram.detach(edit self, detached: Size) -> Links {
  claim detached < old @nodes.size and result == (old @nodes)[detached]
  claim if (old self).has_tidy_links() { @has_detached(old self, detached) }

  spec before = self
  links = replace(edit @nodes[detached], Links { up: [], down: [] })
  for at, upper in links.up {
    invariant if before.has_tidy_links() { @is_detaching(before, detached, links.up[..at], []) }

    @nodes[upper].down.retain(node => node != detached)
  }

  for at, lower in links.down {
    invariant if before.has_tidy_links() {
      @is_detaching(before, detached, links.up, links.down[..at])
    }

    @nodes[lower].up.retain(node => node != detached)
  }

  links
}

fn Diagram.link(edit self, pairs: [(Size, Size)]) {
  claim if (old self).can_link(pairs) { @has_linked(old self, pairs) }

  spec before = self
  for at, (upper, lower) in pairs {
    invariant if before.can_link(pairs) { @has_linked(before, pairs[..at]) }

    prove if before.can_link(pairs) {
      not @links_up(lower, upper) and not @links_down(lower, upper)
    }

    @nodes[upper].down.push(lower)
    @nodes[lower].up.push(upper)
  }
}

// Records which of a removed node's neighbors have been left as ends.
fn Diagram.mark_ends(edit self, above: [Size], below: [Size]) {
  claim @has_marked(old self, above, below)

  spec before = self
  for at, upper in above {
    invariant @has_marked(before, above[..at], [])

    if @nodes[upper].down.is_empty() { @bottoms.add(upper) }
  }

  for lower in below {
    if @nodes[lower].up.is_empty() { @tops.add(lower) }
  }
}

// The pairs of a node from `above` and one from `below` that no path of links connects. It walks
// from each node on one side, and those that come to `hub` share one walk from there. The hub and
// the direction only affect how long that takes, and the order of the pairs.
fn Diagram.unconnected_pairs(
  self,
  above: [Size],
  below: [Size],
  direction: Direction,
  hub: Size?,
) -> List<(Size, Size)> {
  claim if has_no_repeats(above) and has_no_repeats(below) { result.all_distinct(pair => pair) }
  claim every keys: List<Point> {
    every removed: Size {
      if @is_missing(keys, removed, above, below) {
        are_new_links(keys, removed, above, below, result)
      }
    }
  }

  var pairs = List<(Size, Size)>()
  if above.is_empty() or below.is_empty() { return pairs }

  (starts, targets) = if direction is :up { (below, above) } else { (above, below) }
  spec is_fair = has_no_repeats(above) and has_no_repeats(below)
  past_hub = if hub is some(node) { @beyond(node, direction) } else { Set() }
  for at, start in starts {
    invariant all_start_from(pairs, starts[..at], direction)
    invariant @has_new_links_from(starts[..at], direction, above, below, pairs)

    walked = @walk([start], direction, stop: hub)
    came_to_hub = hub is some(node) and walked.has(node)
    spec reached = if came_to_hub { walked.keys() + past_hub.keys() } else { walked.keys() }
    proof walks_join(self, start, direction, hub, walked, past_hub, reached)
    proof paths_mean_others_between(self, above, below, direction, start, reached)
    spec earlier = pairs
    for done, target in targets {
      invariant if is_fair { pairs.all_distinct(pair => pair) }
      invariant has_unreached(earlier, pairs, start, direction, targets[..done], reached)

      if walked.has(target) or (came_to_hub and past_hub.has(target)) { continue }
      pairs.push(if direction is :up { (target, start) } else { (start, target) })
    }
  }

  pairs
}

// Drops a node that has no links, and gives its number to the last node.
fn Diagram.discard(edit self, discarded: Size) {
  claim if (old self).can_discard(discarded) { @has_discarded(old self, discarded) }

  spec before = self
  @swap_remove(discarded)
  last = @nodes.size
  if discarded == last { return }

  spec start = self
  moved = @nodes[discarded]
  for at, upper in moved.up {
    invariant if before.can_discard(discarded) {
      @is_renumbering(start, discarded, moved.up[..at], [])
    }

    renumber(edit @nodes[upper].down, last, discarded)
  }

  for at, lower in moved.down {
    invariant if before.can_discard(discarded) {
      @is_renumbering(start, discarded, moved.up, moved.down[..at])
    }

    renumber(edit @nodes[lower].up, last, discarded)
  }

  prove if before.can_discard(discarded) { @has_renumbered_links(before, discarded) } by {
    renumbering_is_complete(before, start, self, discarded)
  }
}

// Puts the last node in another's place, but leaves its old number in its neighbors' lists.
fn Diagram.swap_remove(edit self, discarded: Size) {
  @tops.swap_remove(discarded)
  @bottoms.swap_remove(discarded)
  @nodes.swap_remove(discarded)
  last = @nodes.size
  if @tops.swap_remove(last) { @tops.add(discarded) }
  if @bottoms.swap_remove(last) { @bottoms.add(discarded) }
}

fn renumber(edit nodes: [Size], before: Size, after: Size) {
  claim is_renumbered(old nodes, nodes, before, after)

  for edit node in nodes {
    if node == before { node = after }
  }
}

// The nodes that are one or more links away from the start, in a direction.
pub fn Diagram.beyond(self, start: Size, direction: Direction) -> Set<Size> {
  claim @is_closed([start], direction, result)
  claim @is_supported([start], direction, result)
  claim every keys: List<Point> {
    if @follows(keys) { are_past(keys, start, direction, result) }
  }

  claim every keys: List<Point> {
    every node: Size {
      if @draws(keys) { result.has(node) == is_past(keys, start, direction, node) }
    }
  }

  @beyond_any([start], direction)
}

// The nodes that are one or more links away from any of the starts, in a direction.
pub fn Diagram.beyond_any(self, starts: [Size], direction: Direction) -> Set<Size> {
  claim @is_closed(starts, direction, result)
  claim @is_supported(starts, direction, result)
  claim every keys: List<Point> {
    if @follows(keys) { are_past_any(keys, starts, direction, result) }
  }

  claim every keys: List<Point> {
    every node: Size {
      if @draws(keys) {
        result.has(node) == is_past_any(keys, starts, direction, node)
      }
    }
  } by {
    prove every start in starts {
      if is_past(keys, start, direction, node) { result.has(node) }
    } by {
      walk_reaches(self, keys, keys.size, starts, direction, result.keys(), start, node)
    }
  }

  @walk(starts, direction, stop: none)
}

// The same, but it doesn't go on from `stop` if it comes to it.
fn Diagram.walk(self, starts: [Size], direction: Direction, stop: Size?) -> Set<Size> {
  claim @is_closed_up_to(starts, direction, stop, result)
  claim @is_supported(starts, direction, result)
  claim every keys: List<Point> {
    if @follows(keys) { are_past_any(keys, starts, direction, result) }
  }

  var found = Set<Size>(), waiting = copy starts
  while waiting.pop() is some(node) {
    // A node is only queued when it's first found, and there are only so many numbers.
    decreases ((1 << 56) - found.size, waiting.size)
    invariant every each in waiting { starts.has(each) or found.has(each) }

    // Once a node has stopped waiting, all of its links have been followed.
    invariant every each: Size {
      if (starts.has(each) or (found.has(each) and each != stop)) and not waiting.has(each) {
        @leads_into(each, direction, found)
      }
    }

    spec (found_count, waiting_count) = (found.size, waiting.size)
    for at, next in @neighbors(node, direction) {
      // The queue only grows when a node is found, which is why the walk ends.
      invariant found.size > found_count
        or (found.size == found_count and waiting.size == waiting_count)
      invariant starts.has(node) or found.has(node)

      // The outer loop's facts still hold, apart from the links of the node at hand.
      invariant every each in waiting { starts.has(each) or found.has(each) }
      invariant every each: Size {
        if (starts.has(each) or (found.has(each) and each != stop))
            and each != node
            and not waiting.has(each) {
          @leads_into(each, direction, found)
        }
      }

      invariant every each in @neighbors(node, direction)[..at] { found.has(each) }
      invariant @is_supported(starts, direction, found)
      invariant every keys: List<Point> {
        if @follows(keys) { are_past_any(keys, starts, direction, found) }
      }

      prove @leads(node, direction, next)
      if found.add(next) and next != stop { waiting.push(next) }
    }
  }

  found
}

// The claims are written in terms of these definitions, which are never compiled.

// Node i stands for keys[i]. Two nodes are linked exactly when one's key is below the other's, with
// no key between them.
pub spec fn Diagram.draws(self, keys: [Point]) -> Bool {
  @nodes.size == keys.size and @is_tidy() and every lower: Size {
    every upper: Size { @links_up(lower, upper) == is_direct(keys, lower, upper) }
  }
}

// Both ends of each link have it, once, and the tops and bottoms are the nodes that they should be.
pub spec fn Diagram.is_tidy(self) -> Bool {
  @has_tidy_links() and every node: Size { @marks_rightly(node) }
}

pub spec fn Diagram.marks_rightly(self, node: Size) -> Bool {
  @tops.has(node) == @is_top(node) and @bottoms.has(node) == @is_bottom(node)
}

pub spec fn Diagram.is_top(self, node: Size) -> Bool {
  node < @nodes.size and every upper: Size { not @links_up(node, upper) }
}

pub spec fn Diagram.is_bottom(self, node: Size) -> Bool {
  node < @nodes.size and every lower: Size { not @links_up(lower, node) }
}

pub spec fn Diagram.has_tidy_links(self) -> Bool {
  (every lower: Size {
    every upper: Size { @links_up(lower, upper) == @links_down(lower, upper) }
  })
    and every node in 0..@nodes.size {
      has_no_repeats(@nodes[node].up) and has_no_repeats(@nodes[node].down)
    }
}

// Whether a link is recorded at its lower end.
pub spec fn Diagram.links_up(self, lower: Size, upper: Size) -> Bool {
  lower < @nodes.size and @nodes[lower].up.has(upper)
}

// Whether a link is recorded at its upper end.
pub spec fn Diagram.links_down(self, lower: Size, upper: Size) -> Bool {
  upper < @nodes.size and @nodes[upper].down.has(lower)
}

pub spec fn has_no_repeats(nodes: [Size]) -> Bool { nodes.all_distinct(node => node) }

// Whether the lists have just the keys that are directly above and below keys[node], once each.
pub spec fn are_neighbors(keys: [Point], node: Size, above: [Size], below: [Size]) -> Bool {
  has_no_repeats(above)
    and has_no_repeats(below)
    and (every other: Size { above.has(other) == is_direct(keys, node, other) })
    and every other: Size { below.has(other) == is_direct(keys, other, node) }
}

// Whether these are keys' nodes, and all that's on one side of any of them is among them too.
pub spec fn includes_all_past(keys: [Point], side: Direction, nodes: [Size]) -> Bool {
  every node: Size {
    if nodes.has(node) {
      node < keys.size and every other: Size {
        if is_past(keys, node, side, other) { nodes.has(other) }
      }
    }
  }
}

pub spec fn Diagram.can_remove_all(self, keys: [Point], removed: [Size], side: Direction) -> Bool {
  @draws(keys) and has_no_repeats(removed) and includes_all_past(keys, side, removed)
}

// It has the same nodes, and a swap_remove of each in turn never moves one that's still to come.
pub spec fn is_discarding_order(order: [Size], nodes: [Size], size: Size) -> Bool {
  stays_in_place(order, size)
    and moves_once(order, size)
    and every node: Size { order.has(node) == nodes.has(node) }
}

// Each is either the last node when its turn comes, or in a place that will still be there at the
// end.
pub spec fn moves_once(order: [Size], size: Size) -> Bool {
  every at in 0..order.size { order[at] + at + 1 == size or order[at] + order.size < size }
}

pub spec fn stays_in_place(order: [Size], size: Size) -> Bool {
  has_no_repeats(order) and every at in 0..order.size { order[at] + at < size }
}

// The former number of each node that's left after a swap_remove of each of these in turn.
pub spec fn survivors(size: Size, order: [Size]) -> [Size] {
  last = order.last() else return numbers_below(size)
  swap_removed(survivors(size, order[..order.size - 1]), last)
}

spec fn numbers_below(size: Size) -> [Size] {
  claim result.size == size and every i in 0..size { result[i] == i }

  if size == 0 { [] } else { numbers_below(size - 1) + [Size(size - 1)] }
}

// Whether `kept` has every node but the removed ones, once each.
pub spec fn are_rest(kept: [Size], removed: [Size], size: Size) -> Bool {
  has_no_repeats(kept)
    and every node: Size { kept.has(node) == (node < size and not removed.has(node)) }
}

// Whether `picked` has the items at these positions.
pub spec fn are_picked<T: Exact>(items: [T], positions: [Size], picked: [T]) -> Bool {
  picked.size == positions.size and every i in 0..picked.size {
    positions[i] < items.size and identical(picked[i], items[positions[i]])
  }
}

// What's left of a list after a swap_remove.
pub spec fn swap_removed<T: Exact>(items: [T], removed: Size) -> [T] {
  if removed >= items.size { return items }
  items.with_item_at(removed, items[items.size - 1])[..items.size - 1]
}
