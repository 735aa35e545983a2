// None of the calls that a user makes asks for a comparison whose answer already follows. It's
// judged as in comparisons.tests, but over the whole call, however many searches that makes.
//
// A stored function can't use a port or keep a log, so it takes a tested claim to watch its calls.

import ./support/model { Kind, every_kind }
import /pomap { PoMap, Relation, selection_of }
import /graph/orders { compare_bits, every_extension, every_order }

// A case lists the bits of the stored keys and then of the queries. A key's number is its position.
type Case = List<u8>
data Key { number: Size, bits: u8 }

// One order of some stored keys, and every way that a call's queries could fit into it.
data Family { stored_count: Size, cases: List<Case> }

const with_one_key: List<Family> = families_up_to(4, query_count: 1)
const with_two_keys: List<Family> = families_up_to(3, query_count: 2)
const families: List<Family> = with_one_key + with_two_keys

fn families_up_to(most_stored: Size, query_count: Size) -> List<Family> {
  var found = List<Family>()
  for stored_count in 0..=most_stored {
    for stored in every_order(stored_count) {
      var cases: List<Case> = [stored]
      for _ in 0..query_count { cases = cases.flat_map(case => every_extension(case)) }
      found.push(Family { stored_count, cases })
    }
  }

  found
}

fn ask(first: Key, second: Key) -> Relation { compare_bits(first.bits, second.bits) }

fn answer_in(case: Case, first: Key, second: Key) -> Relation {
  compare_bits(case[first.number], case[second.number])
}

type Call =
  | put
  | remove
  | move
  | get
  | has
  | neighbors_above
  | neighbors_below
  | closest_above
  | closest_below
  | closest_at_or_above
  | closest_at_or_below
  | between
  | between_inclusive
  | select
  | select_closest
  | remove_selected

const calls_with_bounds: List<Call> = [:between, :between_inclusive]
const calls_with_two_keys: List<Call> = calls_with_bounds + [Call.move]
const calls_with_selections: List<Call> = [:select, :select_closest, :remove_selected]

// Makes one call in one case. Stet also calls this with generated arguments, so it takes positions,
// which are easy to check. The map has to be made in here, or the claim won't see its comparisons.
fn examine(family: Size, actual: Size, call: Call, kind: Kind) {
  require family < families.size, actual < families[family].cases.size

  // Some case fits all the answers so far, and has another answer to this question. For a
  // selection, only the answers about the same given key count.
  tested claim before ask(first, second) {
    not start_watching called or any case in families[family].cases {
      answer_in(case, first, second) != compare_bits(first.bits, second.bits)
        and every ask(a, b) returned answer {
          answer_in(case, a, b) == answer or (calls_with_selections.has(call) and b != second)
        }
    }
  }

  // The claim above would hold if it saw no questions.
  tested claim families[family].stored_count == 0 or after start_watching returned _ { ask called }

  bits = families[family].cases[actual]
  keys = List.filled_by(bits.size, number => Key { number, bits: bits[number] })
  stored_count = families[family].stored_count
  var map = PoMap<Key, Size>.new(ask)
  for key in keys[..stored_count] { map.put(key, key.number) }
  start_watching()
  make_call(edit map, call, keys[stored_count..], kind)
}

// This marks where the call begins, since the claim can't see that `make_call` is under way.
fn start_watching() {}

fn make_call(edit map: PoMap<Key, Size>, call: Call, given: [Key], kind: Kind) {
  (key, last) = (given[0], given[given.size - 1])
  selection = selection_of(kind, given)
  match call {
    :put => map.put(key, 0)
    :remove => map.remove(key)
    :move => _ = map.move(key, last)
    :get => _ = map.get(key)
    :has => _ = map.has(key)
    :neighbors_above => _ = map.neighbors_above(key)
    :neighbors_below => _ = map.neighbors_below(key)
    :closest_above => _ = map.closest_above(key)
    :closest_below => _ = map.closest_below(key)
    :closest_at_or_above => _ = map.closest_at_or_above(key)
    :closest_at_or_below => _ = map.closest_at_or_below(key)
    :between => _ = map.between(key, last)
    :between_inclusive => _ = map.between_inclusive(key, last)
    :select => _ = map.select(selection)
    :select_closest => _ = map.select_closest(selection)
    :remove_selected => map.remove_selected(selection)
  }
}

fn examine_family(family: Size, calls: [Call], kind: Kind = every_kind[0]) {
  case_count = families[family].cases.size

  // Stet is only sure to check a claim on a run's first 1,024 calls, so each family has its own
  // run.
  expect case_count * calls.size <= 1024
  for call in calls {
    for actual in 0..case_count { examine(family, actual, call, kind) }
  }
}

test "a call with one key asks nothing that follows" {
  calls = Call.all.filter(call => not calls_with_two_keys.has(call))
  examine_family(each(0..with_one_key.size), calls)
}

// The bounds may be in order, reversed, equal or incomparable.
test "a call with two bounds asks nothing that follows" {
  examine_family(each(with_one_key.size..families.size), [each(calls_with_bounds)])
}

// Either key may be stored or not, and they may relate to each other in any way.
test "a move asks nothing that follows" {
  examine_family(each(with_one_key.size..families.size), [:move])
}

test "a selection asks nothing that follows from its answers about the same given key" {
  examine_family(each(0..families.size), [each(calls_with_selections)], each(every_kind))
}
