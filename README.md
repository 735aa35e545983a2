# pomap
pomap is a Stet package with a map for keys that are only sometimes comparable, such as formats, capabilities or search filters. You supply a comparison that answers below, above, equal or incomparable. The map links each key to its immediate neighbors, and uses those links to find the closest stored keys around any query. Think of a more general key as above a more specific one.

## A first example
In an empty folder, make a program and add the package to it. Replace DIR with the path of the folder that has this README.

```sh
stet new . tool empty
stet add DIR local/pomap
```

Replace src/main.stet with this:

```stet
import local/pomap { PoMap, Relation }

// A number is below its multiples. This is only for numbers other than 0.
fn compare(a: Int, b: Int) -> Relation { Relation.of(is_at_most: b % a == 0, is_at_least: a % b == 0) }

fn main() {
  var map = PoMap<Int, Text>.new(compare)
  map.put(2, "pair")
  map.put(12, "dozen")
  map.put(18, "round of golf")
  map.put(144, "gross")

  // 144 is above 6 too, but 12 and 18 are closer.
  for entry in map.closest_above(6) { Console.print("{entry.key}: {entry.value}") }
}
```

Then `stet run` prints:

```text
12: dozen
18: round of golf
```

demo/main.stet is a longer program, which reuses the results of broader searches.

## The calls
| Call | What it gives |
|-|-|
| `put(key, value)` | Stores a value. If an equal key is stored, that key stays, and you get its old value. |
| `get(key)`, `has(key)` | The value, which you can change in place, or whether there is one. |
| `remove(key)` | Takes the value out, and reconnects the key's neighbors. |
| `move(old_key, new_key)` | Stores the old key's value under the new key instead, and tells you whether it did. See Moves, below. |
| `closest_above(key)`, `closest_below(key)` | The most specific keys above it, or the most general below it. |
| `closest_at_or_above(key)`, `closest_at_or_below(key)` | The equal key alone if it's stored, and otherwise the closest keys on that side. |
| `between(low, high)`, `between_inclusive(low, high)` | The keys between the two, each before any that are above it. |
| `select(selection)` | Everything above or below some keys, nearest first. See Selections, below. |
| `select_closest(selection)` | Just the closest of those. |
| `remove_selected(selection)` | Takes them all out, and gives you their keys and values, nearest first. |
| `neighbors_above(key)`, `neighbors_below(key)` | A stored key's links, or none if it isn't stored. |
| `most_general()`, `most_specific()` | The keys with nothing above them, or nothing below. |
| `entries()`, `size()`, `is_empty()` | What the map holds. |

A query's keys needn't be stored. It returns a list of entries, which borrow their `key` and `value` from the map. The list is in no particular order, unless the table gives one. "Above", "below" and "between" leave out a key that's equal to yours, and each query has a form that includes it.

### Moves
`move(old_key, new_key)` finds an entry as `get` would, and stores it under the new key, just as you gave it. That may be anywhere in the order. It may also be equal to the old key, which is how you respell one.

| Its `MoveOutcome` | What happened |
|-|-|
| `:moved` | The new key has the entry's value. The old key is no longer stored, unless the two are equal. |
| `:old_key_missing` | Nothing changed, since the old key isn't stored. |
| `:new_key_taken` | Nothing changed, since another entry's key is equal to the new one. To replace that entry, remove it first. |

A move only borrows the old key. Like a put, it takes the new one, and drops it if it isn't needed.

### Selections
A `Selection` describes the stored keys on one side of some given keys. Those needn't be stored, and their order and repeats don't matter.

| Selection | A stored key has to be |
|-|-|
| `Selection.above(key)`, `Selection.below(key)` | On that side of the key. |
| `Selection.above_any(keys)`, `Selection.below_any(keys)` | On that side of at least one of them. With no keys, nothing is selected. |
| `Selection.above_every(keys)`, `Selection.below_every(keys)` | On that side of all of them. With no keys, the whole map is selected. |
| `selection.or_equal()` | The same, but being equal to a given key counts too. |

**Removing an `every` selection with no keys empties the map.** If your list of keys might be empty, check it first.

Nearest first means that for above, each entry comes before any that are above it, and for below, before any that are below it. The closest entries above are those with no selected key below them, and the reverse for below. A removal returns `Item`s, which own their `key`, as it was stored, and their `value`. A selection only borrows its keys, so to remove around one of the map's own, pass `copy entry.key`.

This drops every cached search that matches a changed record:

```stet
import local/pomap { PoMap, Relation, Selection }

// A filter is the tags that a record must have. With fewer tags it's more general, so it's above.
type Tags = List<Text>

fn compare(a: Tags, b: Tags) -> Relation {
  Relation.of(is_at_most: b.all(tag => a.has(tag)), is_at_least: a.all(tag => b.has(tag)))
}

fn main() {
  var cache = PoMap<Tags, Int>.new(compare)
  cache.put(["vegan"], 800)
  cache.put(["vegan", "soup"], 40)
  cache.put(["quick", "soup"], 90)

  // A filter matches a record if it's above the record's tags, or has just the same ones.
  changed: List<Tags> = [["soup", "vegan"], ["cake", "quick"]]
  stale = cache.remove_selected(Selection.above_any(changed).or_equal())

  // Prints "vegan soup" and then "vegan". Only "quick soup" is still cached.
  for item in stale { Console.print(item.key.join(" ")) }
}
```

An `every` selection finds what several keys share. If a client can read its own format and those below it, then `formats.select_closest(Selection.below_every(clients).or_equal())` gives the best stored formats that all of the clients can read. There may be several, or none.

## Your comparison
`compare(a, b)` is a named function that says how a relates to b. It's all that the map knows of your keys, so they need no `==` or hash. It's up to you to make it a partial order:
- A key is equal to itself, and equal keys relate to any other key in the same way.
- a is below b exactly when b is above a.
- If a is below b and b is below c, then a is below c.

The map can't check that, since it skips the comparisons that would show it. With one that breaks these rules it may give wrong answers, and a put, a move, a `closest` call or a call on a selection may panic, before it changes anything.

Take care with a key that isn't equal to itself, such as a float's NaN. Each put of one adds an entry that no lookup finds and `remove` can't take out. Moving an entry to such a key succeeds too, and no lookup then finds it.

To give the comparison more to work with, such as a hierarchy of roles, pass `compare(_, _, hierarchy)`. **The map keeps its own copy of `hierarchy`,** as it was when you made the map, and never sees your later changes. If you add "viewer" under "admin" in yours and then put "viewer", nothing is above it. So when your hierarchy changes, make a new map with it, and put the entries in that:

```stet fragment
// This takes every entry out, with the most general first.
items = map.remove_selected(Selection.below_every([]))
map = PoMap.new(compare(_, _, hierarchy))
for item in take items { map.put(item.key, item.value) }
```

If the change makes two keys equal, the later one's value replaces the earlier one's, as in any put.

## Speed
The cost of a call depends on the order's shape. A search starts from the most general keys or the most specific ones, whichever gives it fewer to choose among, and follows the links toward your key. So it's quick on a branching order, and takes linear time on one long chain or on keys that are all unrelated.

Trees are the best case, whether the root is at the top or the bottom. A key's *way* is the keys that lead to it from the root, together with their siblings. A *catch-all* is an extra key beyond all the leaves, which is linked to each of them, such as a filter that matches nothing.

These are rough microseconds per call, from test/large.stet, with cheap comparisons. The queries are for stored keys.

| Keys | put | get | closest | remove |
|-|-:|-:|-:|-:|
| A tree of 70,000, added from the root | 2 | 1 | 0.5 | 20 |
| The same, with a catch-all | 50 | 1 | 0.5 | 35 |
| All 8,192 subsets of 13 things | 200 | 1 | 70 | 70 |
| A chain of 5,000 | 170 | 50 | 50 | 25 |
| 5,000 that are unrelated | 55 | 10 | 10 | 5 |
| 5 layers of 100, each wholly below the next | 3,000 | 20 | 170 | 3,000 |

### What's quick
These hold apart from the slow cases below. The times are for the tree of 70,000.
- **A call at a leaf of a tree** compares only the keys on its way, however large the other branches are, and with or without a catch-all. It doesn't walk the whole map, and neither does selecting a few keys near it. Listing a leaf's ancestors takes about a microsecond.
- **A query between two of a tree's keys** keeps to its way and the keys that it finds, even if one of the two is the catch-all.
- **A move** makes at most the comparisons of a `get` of the old key and a `put` of the new one. It takes about as long as a removal and a put, in the slower of their two orders, and moving a leaf only walks the whole map if one of those would. Moving a leaf under another takes about 10 microseconds.
- **A call on a selection** makes at most the comparisons of one `closest` call for each given key, and then follows the links through what each of those selects. With one given key, `select_closest` is just that call. Listing a branch of 4,368 keys takes 0.3 ms.
- **Removing a selection,** once it's found, is no slower than removing its keys one at a time. That branch takes 1.3 ms. Removing all that's beyond one key, even a catch-all, costs about as much as removing that key along with it.

### What's slow
- **Filling a tree is slow when parents don't come first.** A tree of 69,905 keys takes 0.14 s from the root, but 11 s shuffled and 33 s leaves first.
- **Filling a parent that has very many children is slow,** since each is compared with all the others. Adding 60,000 takes 54 s.
- **Dense layers are slow to change.** A put, a removal, or a `closest` call for a key that isn't stored may walk the links once for each of the key's neighbors. Five layers of 300 keys, each wholly below the next, take 70 s to fill in a mixed order.
- **Putting a leaf just under the root may walk the whole map.** A put has to rule out the keys on its far side, which in a tree are all the leaves under its parent. A `closest` call for a key that isn't stored may have to as well.
- **A change takes longer beside a catch-all,** since it goes through each neighbor's list of links. Removing a leaf just under the root may then walk the whole map.
- **A `closest` query for the catch-all itself may walk the whole map,** and so may a selection that has it as a given key.
- **Outside trees, where to start is a guess,** which comes from the numbers of links in the whole map and not from your key. So a query may compare most of the map when the other end would have been quick. The same goes for a tree that forks only once and has a catch-all, since it looks the same from both ends.
- **Some `between` queries compare the whole map.** One that starts from the top compares every key above its low key, and the reverse from the bottom. The only shortcut is for a key that's at or beyond a single stored catch-all. There's none from one of several catch-alls, or from beyond all the leaves when no catch-all is stored.

## What's proved
These hold for every map that can be built by puts, moves, removals of keys or of selections, and edits through `get`, if its comparison is a partial order. They're stated in proved.stet.
- Two keys are linked exactly when one is below the other with no stored key between them, and no two stored keys are equal.
- A value stays under its key until you change, move or remove it. `get` returns it for any equal key, and `has` says whether there is one.
- `put` and `remove` return the key's old value, and `move` has the outcome and the effect that Moves describes. None of them changes another entry.
- Every query in the table of calls returns each key that it should, once, with its value, and no other. Where the table gives an order, the keys come in that order. `size` and `is_empty` agree with `entries`.
- `remove_selected` returns the same entries as `select` would, nearest first, and takes out just those.
- No call reaches any of the package's three `panic` lines. They're for a comparison that contradicts itself, a search that goes round in a circle, and a removal that names an entry twice.

Changes, lookups and searches also end, whatever the comparison answers, as long as it does answer. For the searches that rests on a check at run time, which panics if one passes more keys than the map has.

### Where the proofs stop
- The answers are proved for calls that return. It isn't proved that every index is in range, or that no count of links overflows. Those are checked at run time, and would panic.
- The proofs use Int keys and values, in any partial order that can be written as a table. They should carry over to your own types, since the map only knows a key through your comparison, but that step isn't proved.
- Nothing is proved about how long a call takes, or how many comparisons it makes.

## What's only tested
- **No comparison is made whose answer follows** from the links and the call's earlier answers. A move's two keys each get their own search, even if they're the same, and so does each of a selection's given keys. Each call is tried with any one key on every order of up to four stored keys, or any two on up to three. The searches inside them are also tried on every order of four, and on random ones of up to 34.
- **All that's listed as quick is only tested.** Comparisons are counted on large trees, on random lopsided ones and, for moves and selections, on random orders of up to 24 keys. Times are measured against other calls, with a margin for noise. Removing a selection may take twice as long as single removals. A move may take three times as long as a removal and a put, and so may removing all that's beyond a key, against removing that key too.
- **A comparison that breaks the rules can't damage the map.** A call only panics before it changes anything, the links stay those of some partial order, and no change touches more than one entry, or than those that `select` would list. Puts, a move's new key and both kinds of removal are tried with every set of answers on every order of four keys, and all the searches on larger random maps.
- **No check of an index or a count fails** with a partial order. The tests compare the map with a plain model, on every order of five keys in every order of arrival, on every move in an order of four, and on larger random ones.
- **`Relation.of`** is tried on all four of its inputs.

## Working on the package
| Where | What's there |
|-|-|
| pomap.stet, map/ | The public calls, and their private helpers. |
| graph/diagram.stet, graph/diagram/ | The links, with a file for each job. |
| graph/search.stet, graph/search/ | The searches, which decide what to compare. |
| proved.stet | What's proved of a whole map. It rests on proved_lemmas.stet, the claims in the code and the files that end in _proofs.stet. |
| tests/, and the .tests files beside the code | Tests of answers and of numbers of comparisons. The plain model and other helpers are in tests/support/. |
| test/ | Scripts that time large maps, with their helpers in test/support/. A test only has a simulated clock, so these are programs, and Stet runs them from the folder of this name. |

In this folder, `stet test` runs the tests and `stet prove` checks the proofs. Before a change lands, run `stet prove --thorough` and then `stet test --thorough --scripts`, which also runs the scripts. Each takes a few minutes.
