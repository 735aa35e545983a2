import ./orders { diagram_of, every_order }

// Node 0 is above 1 and 2, which are both above 3.
fn diamond() -> Diagram {
  var diagram = Diagram.new()
  diagram.add([], [])
  diagram.add([0], [])
  diagram.add([0], [])
  diagram.add([1, 2], [])
  diagram
}

// Each link as (upper, lower), after checking that both of its ends have it.
fn Diagram.links(self) -> List<(Size, Size)> {
  var downward = List<(Size, Size)>(), upward = List<(Size, Size)>()
  for node in 0..@size() {
    for lower in @neighbors(node, :down) { downward.push((node, lower)) }
    for upper in @neighbors(node, :up) { upward.push((upper, node)) }
  }

  expect downward.sorted() == upward.sorted()
  downward.sorted()
}

test "a new node is linked to its neighbors, and takes over as an end" {
  diagram = diamond()
  expect diagram.links() == [(0, 1), (0, 2), (1, 3), (2, 3)]
  expect diagram.ends(:up).keys() == [0] and diagram.ends(:down).keys() == [3]
}

test "a new node replaces only the links that it comes between" {
  var diagram = diamond()
  diagram.add([0], [1])
  expect diagram.links() == [(0, 2), (0, 4), (1, 3), (2, 3), (4, 1)]
}

test "a walk finds what's beyond its start, but not the start" {
  diagram = diamond()
  expect diagram.beyond([0], :down).keys().sorted() == [1, 2, 3]
  expect diagram.beyond([1], :up).keys() == [0]
  expect diagram.beyond([3], :down).is_empty()
}

test "a walk from several starts only finds one that's beyond another" {
  diagram = diamond()
  expect diagram.beyond([1, 2], :up).keys() == [0]
  expect diagram.beyond([3, 1, 1], :up).keys().sorted() == [0, 1, 2]
  expect diagram.beyond([], :down).is_empty()
}

test "the last node takes the number of one that's removed" {
  var diagram = diamond()
  diagram.remove(1)
  expect diagram.links() == [(0, 2), (2, 1)] and diagram.ends(:down).keys() == [1]
}

test "the neighbors of a removed end become ends" {
  var diagram = diamond()
  diagram.remove(0)
  expect diagram.links() == [(1, 0), (2, 0)] and diagram.ends(:up).keys().sorted() == [1, 2]
}

test "a moved node keeps its number, even if its new place is next to its old one" {
  var diagram = diamond()
  diagram.move(0, [], [1])
  expect diagram.links() == [(0, 1), (1, 3), (2, 3)]
  diagram.move(1, [1, 2], [3])
  expect diagram.links() == [(0, 1), (1, 3), (2, 1)]
}

fn Diagram.check_totals(self) {
  expect @squares.up == @nodes.sum(links => links.up.size * links.up.size)
  expect @squares.down == @nodes.sum(links => links.down.size * links.down.size)
  expect @forks.up == @nodes.count(links => links.up.size > 1)
  expect @forks.down == @nodes.count(links => links.down.size > 1)
}

test "the totals keep up with every addition and removal" {
  for keys in every_order(5) {
    full = diagram_of(keys)
    full.check_totals()
    for node in 0..full.size() {
      var rest = copy full
      rest.remove(node)
      rest.check_totals()
    }
  }
}

test "the totals keep up when all that's on one side of a node is removed" {
  side = each(Direction.all)
  for keys in every_order(5) {
    full = diagram_of(keys)
    for node in 0..full.size() {
      var rest = copy full
      _ = rest.remove_all(full.beyond([node], side).keys() + [node], side)
      rest.check_totals()
    }
  }
}

test "the totals keep up when a long list loses many links at once" {
  var diagram = Diagram.new()
  diagram.add([], [])
  for _ in 0..100 { diagram.add([0], []) }
  _ = diagram.remove_all(List.filled_by(each(1, 60, 99, 100), at => Size(at + 1)), :down)
  diagram.check_totals()
}

test "removing several nodes renumbers none of them, and no other node twice" {
  bits = each(0..256)
  var numbers = List.filled_by(8, node => Size(node)), moved = Set<Size>()
  nodes = numbers.filter(node => ((bits >> node) & 1) == 1).reversed()
  order = dropping_order(nodes, numbers.size)
  expect order.sorted() == nodes.sorted()
  for node in order {
    expect numbers.swap_remove(node) == node
    if node < numbers.size { expect moved.add(numbers[node]) }
  }
}
