// No search asks for a comparison whose answer already follows. To judge that, these tests list
// every way that a query could relate to the keys, and cross off those that each answer rules out.
// A question is needless if all that are left agree on its answer.

import random
import /graph/diagram { Diagram }
import /graph/orders { compare_bits, diagram_of, every_order }
import /graph/relation { Relation }
import /graph/search { Bounds }

// How each key relates to a query.
type Answers = List<Relation>

fn is_at_least(relation: Relation) -> Bool { relation is :above | :equal }
fn is_at_most(relation: Relation) -> Bool { relation is :below | :equal }

// Whether two different keys, and a query that they relate to like this, are a partial order.
fn is_possible(relation: Relation, first: Relation, second: Relation) -> Bool {
  if is_at_most(first) and is_at_least(second) and relation is not :below { return false }
  if relation is not :below { return true }
  (not is_at_least(first) or second is :above) and (not is_at_most(second) or first is :below)
}

fn every_query(keys: [u8]) -> List<Answers> {
  last = keys.last() else return [[]]
  var queries = List<Answers>()
  for earlier in every_query(keys[..keys.size - 1]) {
    for answer in Relation.all {
      fits = every i, other in earlier {
        is_possible(compare_bits(keys[i], last), other, answer)
          and is_possible(compare_bits(last, keys[i]), answer, other)
      }

      if fits { queries.push(earlier + [answer]) }
    }
  }

  queries
}

// A query is either equal to one of four keys, or makes an order of five with them.
expect every_order(4).sum(keys => every_query(keys).size) == 4 * 219 + 4231

port Questions {
  ask(question: Size) -> Relation
}

// Answers a search's questions from one of the cases, and keeps the cases that fit so far.
type Examiner { actual: Answers, possible: List<Answers> }

Examiner is Questions {
  fn ask(edit self, question: Size) -> Relation {
    answer = @actual[question]
    expect @possible.any(case => case[question] != answer)
    @possible.retain(case => case[question] == answer)
    answer
  }
}

type Search = find | locate | closest_above | closest_below

fn run(kind: Search, diagram: Diagram) {
  match kind {
    :find => _ = search.find(diagram, node => Questions.ask(node))
    :locate => _ = search.locate(diagram, node => Questions.ask(node))
    :closest_above => _ = search.closest(diagram, :up, :exclusive, node => Questions.ask(node))
    :closest_below => _ = search.closest(diagram, :down, :exclusive, node => Questions.ask(node))
  }
}

// The questions about the high bound are numbered after those about the low one.
fn run_between(diagram: Diagram, bounds: Bounds) {
  _ = search.between(
    diagram,
    bounds,
    node => Questions.ask(node),
    node => Questions.ask(diagram.size() + node),
  )
}

test "finding a key, its place or its closest keys asks nothing that follows" {
  kind = each(Search.all)
  for keys in every_order(4) {
    diagram = diagram_of(keys)
    queries = every_query(keys)
    for actual in queries {
      with Questions = Examiner { actual, possible: queries } { run(kind, diagram) }
    }
  }
}

// The answers for a low query and then for a high one, for every pair where it's below.
fn every_interval(keys: [u8]) -> List<Answers> {
  queries = every_query(keys)
  var intervals = List<Answers>()
  for low in queries {
    for high in queries {
      fits = every i in 0..keys.size { is_possible(:below, flipped(low[i]), flipped(high[i])) }
      if fits { intervals.push(low + high) }
    }
  }

  intervals
}

table flipped(relation: Relation) -> Relation {
  :below        => :above
  :above        => :below
  :equal        => :equal
  :incomparable => :incomparable
}

test "listing the keys between two others asks nothing that follows" {
  set_time_limit(120s)
  bounds = each(Bounds.all)
  for keys in every_order(4) {
    diagram = diagram_of(keys)
    intervals = every_interval(keys)
    for actual in intervals {
      with Questions = Examiner { actual, possible: intervals } { run_between(diagram, bounds) }
    }
  }
}

// Larger orders have too many cases to list. So a question is put to a judge, who looks for another
// answer that fits the keys' order and all that's been said. The queries are numbered after the
// keys.
type Judge { keys: List<u8>, queries: List<u8>, said: List<Statement> }
data Statement { first: Size, second: Size, relation: Relation }

// Whether the least order that puts keys where the statements do also bears all of them out.
fn Judge.is_consistent(self, statements: [Statement]) -> Bool {
  // Bit j of at_most[i] says that i is at most j.
  var at_most = List.filled_by(@keys.size + @queries.size, i => u64(1) << i)
  for i, lower in @keys {
    for j, upper in @keys {
      if is_at_most(compare_bits(lower, upper)) { at_most[i] |= 1 << j }
    }
  }

  stored = copy at_most[..@keys.size]
  for Statement { first, second, relation } in statements {
    if is_at_most(relation) { at_most[first] |= 1 << second }
    if is_at_least(relation) { at_most[second] |= 1 << first }
  }

  for middle in 0..at_most.size {
    for i in 0..at_most.size {
      if has_bit(at_most[i], middle) { at_most[i] |= at_most[middle] }
    }
  }

  stored == at_most[..@keys.size].map(bits => bits % (1 << @keys.size)) and statements.all(said => {
    said.relation == Relation.of(
      has_bit(at_most[said.first], said.second),
      has_bit(at_most[said.second], said.first),
    )
  })
}

fn has_bit(bits: u64, i: Size) -> Bool { ((bits >> i) & 1) == 1 }

Judge is Questions {
  fn ask(edit self, question: Size) -> Relation {
    (query, node) = (question / @keys.size, question % @keys.size)
    relation = compare_bits(@keys[node], @queries[query])
    truth = Statement { first: node, second: @keys.size + query, relation }
    expect Relation.all.any(other => {
      other != relation and @is_consistent(@said + [Statement { ..truth, relation: other }])
    })

    @said.push(truth)
    relation
  }
}

test "no search of a larger order asks what follows" (seed: u16) {
  var rng = random.new(seed)
  keys = Set.of(List.filled_by(5 + rng.below(30), _ => u8(rng.below(64)))).keys()
  diagram = diagram_of(keys)
  query = u8(rng.below(64))
  for kind in Search.all {
    with Questions = Judge { keys, queries: [query], said: [] } { run(kind, diagram) }
  }

  low = query & u8(rng.below(64))
  if low == query { return }
  bounds = Statement { first: keys.size, second: keys.size + 1, relation: :below }
  with Questions = Judge { keys, queries: [low, query], said: [bounds] } {
    run_between(diagram, :inclusive)
  }
}

// A root, three branches, seven leaves, and the catch-all 0x80. It's much wider from that end.
const tree: List<u8> = [0xff, 0x83, 0x8c, 0xf0, 0x81, 0x82, 0x84, 0x88, 0x90, 0xa0, 0xc0, 0x80]

test "a query from a tree's catch-all, or from beyond it, asks nothing that follows" {
  (inner, flip) = (each(u8(0x80), 0), each(u8(0), 0xff))
  keys = tree.map(key => key ^ flip)
  diagram = diagram_of(keys)
  bounds = Statement { first: keys.size, second: keys.size + 1, relation: :below }
  for outer in u8(0)..=0xff {
    if outer == inner or (outer & inner) != inner { continue }
    queries: List<u8> = if flip == 0 { [inner, outer] } else { [~outer, ~inner] }
    with Questions = Judge { keys, queries, said: [bounds] } { run_between(diagram, :inclusive) }
  }
}
