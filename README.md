# pomap
A map for keys that are only sometimes comparable, such as formats, capabilities or search filters. You supply a comparison that answers below, above, equal or incomparable. The map links each key to its immediate neighbors, and finds the closest stored keys around any query. Think of a more general key as above a more specific one.

Add it to your project with `stet add DIR local/pomap`, where DIR is this folder.

```stet
import local/pomap { PoMap, Relation }

// A number is below its multiples. This is only for numbers other than 0.
fn compare(a: Int, b: Int) -> Relation { Relation.of(is_at_most: b % a == 0, is_at_least: a % b == 0) }

fn main() {
  var map = PoMap<Int, Text>.new(compare)
  map.put(2, "pair")
  map.put(12, "dozen")
  map.put(18, "round of golf")
  map.put(144, "gross")

  // Prints 12 and 18, in either order. 144 is above 6 too, but 12 is closer.
  for entry in map.closest_above(6) { Console.print("{entry.key}: {entry.value}") }
}
```

demo/main.stet is a longer program, which reuses the results of broader searches.

| Call | What it gives |
|-|-|
| `put(key, value)` | Stores a value. If an equal key is stored, that key stays, and you get its old value. |
| `get(key)`, `has(key)` | The value, which you can change in place, or whether there is one. |
| `remove(key)` | Takes the value out, and reconnects the key's neighbors. |
| `closest_above(key)`, `closest_below(key)` | The most specific keys above it, or the most general below it. |
| `closest_at_or_above(key)`, `closest_at_or_below(key)` | Just the equal key if it's stored, and otherwise the same as those. |
| `between(low, high)`, `between_inclusive(low, high)` | The keys between the two, each before any that are above it. |
| `neighbors_above(key)`, `neighbors_below(key)` | A stored key's links, or none if it isn't stored. |
| `most_general()`, `most_specific()` | The keys with nothing above them, or nothing below. |
| `entries()`, `size()`, `is_empty()` | What the map holds. |

A query's keys needn't be stored. It returns a list of entries, which borrow their `key` and `value` from the map. Apart from the two `between` calls, the list is in no particular order.

## The comparison
`compare(a, b)` is a named function that says how a relates to b. It's all that the map knows of your keys, so they need no `==` or hash. To give it more to work with, pass `compare(_, _, hierarchy)`. It has to be a partial order:
- A key is equal to itself, and equal keys relate to any other key in the same way.
- a is below b exactly when b is above a.
- If a is below b and b is below c, then a is below c.

The map can't check that, since it skips the comparisons that would show it. With one that breaks these rules it may give wrong answers, and a put or a `closest` call may panic, before it changes anything. Take care with floats: NaN isn't equal to itself, so each put of such a key adds an entry that can't be found or removed.

## Speed
The cost depends on the order's shape. A search compares the keys on its way from the most general or the most specific ones, whichever way it has fewer to choose among. So it's quick on a branching order, even with a catch-all key beyond the leaves, and takes linear time on one long chain or on keys that are all unrelated.

A put also has to rule out the keys on its far side, and so may a `closest` call for a key that isn't stored. In a tree, those are all the leaves under the key's parent. Those calls and a removal may walk the links once for each of the key's neighbors, which is slow where many keys are all below many others. A change also goes through each neighbor's list of links, so it takes longer beside a catch-all key that has many.

These are rough microseconds per call, from test/large.stet, with cheap comparisons. The queries are for stored keys.

| Keys | put | get | closest | remove |
|-|-:|-:|-:|-:|
| A tree of 70,000, added from the root | 2 | 1 | 0.5 | 20 |
| The same, with one more key below every leaf | 50 | 1 | 0.5 | 35 |
| All 8,192 subsets of 13 things | 200 | 1 | 70 | 70 |
| A chain of 5,000 | 170 | 50 | 50 | 25 |
| 5,000 that are unrelated | 55 | 10 | 10 | 5 |
| 5 layers of 100, each wholly below the next | 3,000 | 20 | 170 | 3,000 |

## What's proved
These hold for every map that can be built by puts, removals and edits through `get`, if its comparison is a partial order. They're stated in proved.stet.
- Two keys are linked exactly when one is below the other with no stored key between them, and no two stored keys are equal.
- `get` returns the last value that was given to an equal key, unless that key has since been removed, and `has` says whether there is one. A put or a removal returns the old value, and changes no other entry.
- The four `closest` calls return every closest key, once, with its value, and no other key. `neighbors_above` and `neighbors_below` do the same for a stored key, and return none for any other.
- The two `between` calls return every key that's between, once, with its value, and no other key. Each comes before any that are above it.
- `most_general`, `most_specific` and `entries` return just the keys that they should, once each, with their values. `size` and `is_empty` agree with `entries`.
- No call reaches either of the package's two `panic` lines. One is for a comparison that contradicts itself, and the other for a search that goes round in a circle.

Changes, lookups and searches also end, whatever the comparison answers, as long as it does answer. For the searches that rests on a check at run time, which panics if one passes more keys than the map has.

### Where the proofs stop
- The answers are proved for calls that return. It isn't proved that every index is in range, or that no count of links overflows. Those are checked at run time, and would panic.
- They're proved for Int keys and values, compared by any table of answers. That stands for your types and your comparison, since the map knows nothing else of a key, but that step isn't itself proved.
- The searches are proved for sets, each below its supersets. That such sets can stand for the keys of any partial order is proved too, in graph/order.stet.
- A comparison that isn't a partial order gets no proof of its answers.

## What's only tested
- No comparison is made whose answer follows from the links and the call's earlier answers. Each call that takes one key is tried with every query on every order of up to four keys. The `between` calls are tried with every two bounds on up to three keys, and the search inside them on four. The searches are also tried on random orders of up to 34 keys.
- With a partial order, no check of an index or a count fails.
- A call at a leaf of a hierarchy compares only the keys on its way and their siblings, and doesn't walk the whole map.
- A comparison that breaks the rules leaves the links those of some partial order, and no change touches more than one entry. It can only make a call panic in a search, which can't change the map. Puts and removals are tried with every set of answers on every order of four keys, and all the searches on larger random maps.
- `Relation.of`.

The tests also compare the map with a plain model, on every order of five keys in every order of arrival, and on larger random ones.
