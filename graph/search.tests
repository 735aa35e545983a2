import sim
import tasks
import ./orders { compare_bits, diagram_of, every_order }

test "a query's place has every closest node on each side" {
  keys: [u8] = [0b0001, 0b0010, 0b0111, 0b1011, 0b1111, 0b1000]
  :gap(gap) = locate(diagram_of(keys), node => compare_bits(keys[node], 0b0011)) else {
    panic("no key is equal")
  }

  expect gap.above.sorted() == [2, 3] and gap.below.sorted() == [0, 1]
}

test "a query that's equal to a node is at that node" {
  for keys in every_order(4) {
    diagram = diagram_of(keys)
    for at, key in keys {
      expect locate(diagram, node => compare_bits(keys[node], key)) == :at(at)
    }
  }
}

test "a comparison that contradicts itself panics" {
  // Node 0 is said to be unrelated to the query, though the node below it is above the query.
  diagram = diagram_of([0b11, 0b01])
  sim.allow_panics(1)
  expect tasks.isolated(() => {
    locate(diagram, node => if node == 0 { :incomparable } else { :above })
  }) fails tasks.StopReport { reason: :panic, .. }
}

test "a search that would go round forever panics" {
  // Nodes 1 and 2 are each below the other, and both are below node 0.
  var diagram = diagram_of([0b11, 0b01])
  diagram.add([1], [1])
  diagram.add([2], [])
  sim.allow_panics(1)
  expect tasks.isolated(() => find(diagram, _ => :above)) fails tasks.StopReport {
    reason: :panic,
    ..,
  }
}
