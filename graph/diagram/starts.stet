// Chooses the end that a search starts from. That only affects its cost, and never its answer.
// Outside trees the quickest end can only be guessed, so the rules are kept simple on purpose, and
// README.md gives their limits.

part of diagram

// Where a search is cheaper to start. In a tree that's at the root, even if there's just one
// bottom, below all of the leaves.
pub fn Diagram.narrow_end(self) -> Direction {
  if @breadth(:up) <= @breadth(:down) { :up } else { :down }
}

// Where to start a search for what's on just one side of a query. From that side it takes one
// sweep, and from the other it may take two, which is only worth it if that end is much narrower.
pub fn Diagram.start_for(self, side: Direction) -> Direction {
  if @is_much_wider(side) { side.opposite() } else { side }
}

// Whether searches from this end cost much more than from the other. One large folder can make a
// tree nearly as broad from its root as from its leaves. But the leaves are a single fork, which
// every search from there goes through, while from the root most searches miss most forks.
fn Diagram.is_much_wider(self, side: Direction) -> Bool {
  (own, other) = (@breadth(side), @breadth(side.opposite()))
  has_few_forks = @fork_count(side) <= @fork_count(side.opposite()).ceil_div(2)
  own > 2 * other or (own > other and has_few_forks)
}

// How costly it is to search from one end. A search chooses among the ends, and then among the
// neighbors of each node on its way. Each such list counts as its size squared, since a longer one
// takes longer to go through, and is on the way to more nodes.
fn Diagram.breadth(self, side: Direction) -> Int {
  @ends(side).size.pow(2) + if side is :up { @squares.down } else { @squares.up }
}

// How many of the lists that `breadth` counts have several nodes to choose among.
fn Diagram.fork_count(self, side: Direction) -> Int {
  Int(@ends(side).size > 1) + if side is :up { @forks.down } else { @forks.up }
}

// For each direction, a sum over all nodes' lists of links.
data Totals { up: Int = 0, down: Int = 0 }

// Takes some nodes out of the totals before their links change, or puts them in afterward.
fn Diagram.tally(edit self, nodes: [Size], sign: Int) {
  for node in nodes {
    (up, down) = (@nodes[node].up.size, @nodes[node].down.size)
    @squares.up += sign * up.pow(2)
    @squares.down += sign * down.pow(2)
    if up > 1 { @forks.up += sign }
    if down > 1 { @forks.down += sign }
  }
}
