# pomap
A map for keys that are only sometimes comparable, such as formats, capabilities or search filters. You supply a comparison that answers below, above, equal or incomparable. The map links each key to its immediate neighbors, and finds the closest stored keys around any query. Think of a more general key as above a more specific one.

Add it to your project with `stet add DIR local/pomap`, where DIR is this folder.

```stet
import local/pomap { PoMap, Relation }

// A number is below its multiples. This is only for numbers other than 0.
fn compare(a: Int, b: Int) -> Relation { Relation.of(is_at_most: b % a == 0, is_at_least: a % b == 0) }

fn main() {
  var map = PoMap<Int, Text>.new(compare)
  map.put(2, "pair")
  map.put(12, "dozen")
  map.put(18, "round of golf")
  map.put(144, "gross")

  // Prints 12 and 18, in either order. 144 is above 6 too, but 12 is closer.
  for entry in map.closest_above(6) { Console.print("{entry.key}: {entry.value}") }
}
```

demo/main.stet is a longer program, which reuses the results of broader searches.

| Call | What it gives |
|-|-|
| `put(key, value)` | Stores a value. If an equal key is stored, that key stays, and you get its old value. |
| `get(key)`, `has(key)` | The value, which you can change in place, or whether there is one. |
| `remove(key)` | Takes the value out, and reconnects the key's neighbors. |
| `move(old_key, new_key)` | Stores the old key's value under the new key instead, and tells you whether it did. See Moves, below. |
| `closest_above(key)`, `closest_below(key)` | The most specific keys above it, or the most general below it. |
| `closest_at_or_above(key)`, `closest_at_or_below(key)` | Just the equal key if it's stored, and otherwise the same as those. |
| `between(low, high)`, `between_inclusive(low, high)` | The keys between the two, each before any that are above it. |
| `select(selection)` | Everything above or below some keys, nearest first. See Selections, below. |
| `select_closest(selection)` | Just the closest of those. |
| `remove_selected(selection)` | Takes them all out, and gives you their keys and values, nearest first. |
| `neighbors_above(key)`, `neighbors_below(key)` | A stored key's links, or none if it isn't stored. |
| `most_general()`, `most_specific()` | The keys with nothing above them, or nothing below. |
| `entries()`, `size()`, `is_empty()` | What the map holds. |

A query's keys needn't be stored. It returns a list of entries, which borrow their `key` and `value` from the map. Apart from `select` and the two `between` calls, the list is in no particular order. "Above", "below" and "between" leave out a key that's equal to yours, and each query has a form that includes it.

## Moves
`move(old_key, new_key)` finds an entry as `get` would, and stores it under the new key, just as you gave it. That may be anywhere in the order. It may also be equal to the old key, which is how you respell one.

| Its `MoveOutcome` | What happened |
|-|-|
| `:moved` | The new key has the entry's value. The old key is no longer stored, unless the two are equal. |
| `:old_key_missing` | Nothing changed, since the old key isn't stored. |
| `:new_key_taken` | Nothing changed, since another entry's key is equal to the new one. To replace that entry, remove it first. |

A move only borrows the old key. Like a put, it takes the new one, and drops it if it isn't needed.

## Selections
A `Selection` describes the stored keys on one side of some given keys. Those needn't be stored, and their order and repeats don't matter.

| Selection | A stored key has to be |
|-|-|
| `Selection.above(key)`, `Selection.below(key)` | On that side of the key. |
| `Selection.above_any(keys)`, `Selection.below_any(keys)` | On that side of at least one of them. With no keys, nothing is selected. |
| `Selection.above_every(keys)`, `Selection.below_every(keys)` | On that side of all of them. With no keys, the whole map is selected. |
| `selection.or_equal()` | The same, but being equal to a given key counts too. |

**Removing an `every` selection with no keys empties the map.** If your list of keys might be empty, check it first.

Nearest first means that for above, each entry comes before any that are above it, and for below, before any that are below it. The closest entries above are those with no selected key below them, and the reverse for below. A removal returns `Item`s, which own their `key`, as it was stored, and their `value`. A selection only borrows its keys, so to remove around one of the map's own, pass `copy entry.key`.

This drops every cached search that matches a changed record:

```stet
import local/pomap { PoMap, Relation, Selection }

// A filter is the tags that a record must have. With fewer tags it's more general, so it's above.
type Tags = List<Text>

fn compare(a: Tags, b: Tags) -> Relation {
  Relation.of(is_at_most: b.all(tag => a.has(tag)), is_at_least: a.all(tag => b.has(tag)))
}

fn main() {
  var cache = PoMap<Tags, Int>.new(compare)
  cache.put(["vegan"], 800)
  cache.put(["vegan", "soup"], 40)
  cache.put(["quick", "soup"], 90)

  // A filter matches a record if it's above the record's tags, or has just the same ones.
  changed: List<Tags> = [["soup", "vegan"], ["cake", "quick"]]
  stale = cache.remove_selected(Selection.above_any(changed).or_equal())

  // Prints "vegan soup" and then "vegan". Only "quick soup" is still cached.
  for item in stale { Console.print(item.key.join(" ")) }
}
```

This finds the best format that several clients can all read:

```stet
import local/pomap { PoMap, Relation, Selection }

// A client that can read a format can also read those below it.
data Format { version: Int, color_bits: Int }

fn is_within(a: Format, b: Format) -> Bool { a.version <= b.version and a.color_bits <= b.color_bits }

fn compare(a: Format, b: Format) -> Relation { Relation.of(is_within(a, b), is_within(b, a)) }

fn main() {
  var formats = PoMap<Format, Text>.new(compare)
  formats.put(Format { version: 1, color_bits: 8 }, "legacy")
  formats.put(Format { version: 2, color_bits: 8 }, "standard")
  formats.put(Format { version: 3, color_bits: 10 }, "deep color")

  // Prints "standard". There may be several that are incomparable, or none.
  clients = [Format { version: 3, color_bits: 8 }, Format { version: 2, color_bits: 12 }]
  for entry in formats.select_closest(Selection.below_every(clients).or_equal()) {
    Console.print(entry.value)
  }
}
```

## The comparison
`compare(a, b)` is a named function that says how a relates to b. It's all that the map knows of your keys, so they need no `==` or hash. To give it more to work with, pass `compare(_, _, hierarchy)`, but see the warning below. The comparison has to be a partial order:
- A key is equal to itself, and equal keys relate to any other key in the same way.
- a is below b exactly when b is above a.
- If a is below b and b is below c, then a is below c.

The map can't check that, since it skips the comparisons that would show it. With one that breaks these rules it may give wrong answers, and a put, a move, a `closest` call or a call on a selection may panic, before it changes anything.

Take care with a key that isn't equal to itself, such as a float's NaN. Each put of one adds an entry that no lookup finds and `remove` can't take out. Moving an entry to such a key succeeds too, and no lookup then finds it.

**The map keeps its own copy of `hierarchy`,** as it was when you made the map, and never sees your later changes. If you add "viewer" under "admin" in yours and then put "viewer", nothing is above it. So when your hierarchy changes, make a new map with it, and put the entries in that:

```stet fragment
// This takes every entry out, with the most general first.
items = map.remove_selected(Selection.below_every([]))
map = PoMap.new(compare(_, _, hierarchy))
for item in take items { map.put(item.key, item.value) }
```

If the change makes two keys equal, the later one's value replaces the earlier one's, as in any put.

## Speed
The cost depends on the order's shape. A search compares the keys on its way from the most general or the most specific ones, whichever way it has fewer to choose among. So it's quick on a branching order, and takes linear time on one long chain or on keys that are all unrelated.

In a tree, either way up, a query at a stored leaf compares only the keys on its way from the root and their siblings, however large the other folders are. The tree may also have a catch-all, which is one key beyond all the leaves. A `between` query from the catch-all to a stored key keeps to that key's way, the siblings there, and what's under it.

A put also has to rule out the keys on its far side, and so may a `closest` call for a key that isn't stored. In a tree, those are all the leaves under the key's parent. Those calls and a removal may walk the links once for each of the key's neighbors, which is slow where many keys are all below many others. A change also goes through each neighbor's list of links, so it takes longer beside a catch-all key that has many.

A move makes at most the comparisons of a `get` of the old key and a `put` of the new one, and takes about as long as a removal and a put, in the slower of their two orders. It searches for each key separately, since it can't know that they're equal without asking. In a tree of 70,000 keys, moving a leaf under another takes about 10 microseconds (test/moves.stet).

A call on a selection makes at most the comparisons of one `closest` call for each given key, and then follows the links through what each of those selects. With one given key, `select_closest` is just that call. Once a selection is found, removing it is no slower than removing its keys one at a time, and needs no new links. Emptying a folder costs about the same as removing it whole, and so does removing all that's beyond a catch-all (test/emptying.stet). In a tree of 70,000 keys, listing a leaf's ancestors takes about a microsecond. Listing a branch of 4,368 takes 0.3 ms, and removing it 1.3 ms (test/removals.stet).

These are rough microseconds per call, from test/large.stet, with cheap comparisons. The queries are for stored keys.

| Keys | put | get | closest | remove |
|-|-:|-:|-:|-:|
| A tree of 70,000, added from the root | 2 | 1 | 0.5 | 20 |
| The same, with one more key below every leaf | 50 | 1 | 0.5 | 35 |
| All 8,192 subsets of 13 things | 200 | 1 | 70 | 70 |
| A chain of 5,000 | 170 | 50 | 50 | 25 |
| 5,000 that are unrelated | 55 | 10 | 10 | 5 |
| 5 layers of 100, each wholly below the next | 3,000 | 20 | 170 | 3,000 |

### What's slow
- **Filling a tree when parents don't come first.** A tree of 69,905 keys takes 0.14 s from the root, but 11 s shuffled and 33 s leaves first.
- **Filling a parent that has very many children,** since each is compared with all the others. 60,000 take 54 s.
- **Filling large dense layers.** Five layers of 300 keys, each wholly below the next, take 70 s in a mixed order.
- **Putting a leaf just under the root,** or removing it beside a catch-all, may walk the whole map.
- **A `closest` query for the catch-all itself** may walk the whole map too, and so may a selection that has it as a given key.
- **Other shapes than a tree.** Where to start is then a guess, from the numbers of links in the whole map and not from your key. So a query may compare most of the map when the other end would have been quick. The same goes for a tree that forks only once and has a catch-all, since it looks the same from both ends.
- **Some `between` queries.** One that starts from the top compares every key above its low key, and the reverse from the bottom. The only shortcut is for a key that's at or beyond a single stored catch-all. So a query from one of several catch-alls, or from beyond all the leaves when no catch-all is stored, may compare the whole map.

## What's proved
These hold for every map that can be built by puts, moves, removals of keys or of selections, and edits through `get`, if its comparison is a partial order. They're stated in proved.stet.
- Two keys are linked exactly when one is below the other with no stored key between them, and no two stored keys are equal.
- A value stays under its key until you change, move or remove it. `get` returns it for any equal key, and `has` says whether there is one.
- `put` and `remove` return the key's old value, and change no other entry.
- `move` says `:moved` exactly when the old key is stored and no other entry's key is equal to the new one. That entry then has the new key, just as it was given, and the value that it had, and no other entry changes. Otherwise it gives the right reason, and the map is as it was.
- The four `closest` calls return every closest key, once, with its value, and no other key. `neighbors_above` and `neighbors_below` do the same for a stored key, and return `none` for a key that isn't stored.
- The two `between` calls return every key that's between, once, with its value, and no other key. Each comes before any that are above it.
- `select` returns every key that fits the selection, once, with its value, and no other key, nearest first. `select_closest` returns every closest one of those, once, with its value, and no other.
- `remove_selected` returns the same entries as `select` would, nearest first, and takes out just those. Every other key keeps its value.
- `most_general`, `most_specific` and `entries` return just the keys that they should, once each, with their values. `size` and `is_empty` agree with `entries`.
- No call reaches any of the package's three `panic` lines. They're for a comparison that contradicts itself, a search that goes round in a circle, and a removal that names an entry twice.

Changes, lookups and searches also end, whatever the comparison answers, as long as it does answer. For the searches that rests on a check at run time, which panics if one passes more keys than the map has.

### Where the proofs stop
- The answers are proved for calls that return. It isn't proved that every index is in range, or that no count of links overflows. Those are checked at run time, and would panic.
- The proofs use Int keys and values, in any partial order that can be written as a table. They should carry over to your own types, since the map only knows a key through your comparison, but that step isn't proved.
- It's up to you to make your comparison a partial order. If it isn't one, the answers may be wrong.
- Nothing is proved about how long a call takes, or how many comparisons it makes.

## What's only tested
- No comparison is made whose answer follows from the links and the call's earlier answers. Each call that takes one key is tried with every query on every order of up to four keys. `move` and the `between` calls are tried with every two keys on up to three stored ones, and the searches inside them on four. The searches are also tried on random orders of up to 34 keys. A move's two keys each get their own search, even if they're the same. For a selection, the rule is for each given key by itself, and it's tried with one given key on up to four stored ones, and two on up to three.
- A call on a selection only asks what the `closest` call for each given key would, and nothing twice. That's tried on random orders of up to 24 keys.
- A move only asks what a `get` of the old key and a `put` of the new one would, and nothing twice about either. That's tried on random orders of up to 24 keys.
- With a partial order, no check of an index or a count fails.
- A call at a leaf of a hierarchy, apart from those listed as slow, compares only the keys on its way and their siblings, and doesn't walk the whole map. Nor does a selection of a few keys near it, or moving it, unless a put at its new key would. The `closest` calls are also tried on random lopsided trees.
- A `between` query in a tree, even from its catch-all, makes no more comparisons than for the keys on its way, their siblings and the keys that it finds. That's tried on the same trees.
- A move takes at most three times as long as a removal and a put. That's timed on spans with up to 10,000 neighbors.
- Emptying a folder, or all that's beyond a catch-all, takes at most three times as long as removing that key too. Random selections are also removed from wide maps, and timed against listing the whole map.
- Removing a selection keeps up with removing its keys one at a time, nearest or farthest first. The test allows twice the time, for noise.
- A comparison that breaks the rules leaves the links those of some partial order, and no change touches more than one entry, or than those that `select` would list. It can only make a call panic in a search, which can't change the map. Puts, a move's new key and both kinds of removal are tried with every set of answers on every order of four keys, and all the searches on larger random maps.
- `Relation.of`.

The tests also compare the map with a plain model, on every order of five keys in every order of arrival, on every move in an order of four, and on larger random ones.
