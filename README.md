# pomap
A map for keys that are only sometimes comparable, such as formats, capabilities or search filters. You supply a comparison that answers below, above, equal or incomparable. The map links each key to its immediate neighbors, and finds the closest stored keys around any query. Think of a more general key as above a more specific one.

Add it to your project with `stet add DIR local/pomap`, where DIR is this folder.

```stet
import local/pomap { PoMap, Relation }

// A number is below its multiples.
fn compare(a: Int, b: Int) -> Relation { Relation.of(is_at_most: b % a == 0, is_at_least: a % b == 0) }

fn main() {
  var map = PoMap<Int, Text>.new(compare)
  map.put(2, "pair")
  map.put(12, "dozen")
  map.put(18, "round of golf")
  map.put(144, "gross")

  // Prints 12 and 18, in either order. 144 is above 6 too, but 12 is closer.
  for entry in map.closest_above(6) { Console.print("{entry.key}: {entry.value}") }
}
```

demo/main.stet is a longer program, which reuses the results of broader searches.

| Call | What it gives |
|-|-|
| `put(key, value)` | Stores a value. If an equal key is stored, that key stays, and you get its old value. |
| `get(key)`, `has(key)` | The value, which you can change in place, or whether there is one. |
| `remove(key)` | Takes the value out, and reconnects the key's neighbors. |
| `closest_above(key)`, `closest_below(key)` | The most specific keys above it, or the most general below it. |
| `closest_at_or_above(key)`, `closest_at_or_below(key)` | Just the equal key if it's stored, and otherwise the same as those. |
| `between(low, high)`, `between_inclusive(low, high)` | The keys between the two, each before any that are above it. |
| `neighbors_above(key)`, `neighbors_below(key)` | A stored key's links, or none if it isn't stored. |
| `most_general()`, `most_specific()` | The keys with nothing above them, or nothing below. |
| `entries()`, `size()`, `is_empty()` | What the map holds. |

A query's keys needn't be stored. It returns a list of entries, which borrow their `key` and `value` from the map. Apart from the two `between` calls, the list is in no particular order.

## The comparison
`compare(a, b)` is a named function that says how a relates to b. It's all that the map knows of your keys, so they need no `==` or hash. To give it more to work with, pass `compare(_, _, hierarchy)`. It has to be a partial order:
- A key is equal to itself, and equal keys relate to any other key in the same way.
- If a is below b, then b is above a.
- If a is below b and b is below c, then a is below c.

The map can't check that, since it skips the comparisons that would show it. With one that breaks these rules it may give wrong answers, or panic before it changes anything.

## Speed
The cost depends on the order's shape. A search compares the keys on its way from the most general or the most specific ones, whichever are fewer. So it's quick on a branching order, and takes linear time on one long chain or on keys that are all unrelated. A put also has to rule out the keys on its far side, and a put or a removal may walk the links once for each of the key's neighbors.

These are rough microseconds per call, from test/large.stet, with cheap comparisons.

| Keys | put | get | closest | remove |
|-|-:|-:|-:|-:|
| A tree of 70,000, added from the root | 2 | 1 | 0.5 | 20 |
| All 8,192 subsets of 13 things | 200 | 1 | 70 | 70 |
| A chain of 5,000 | 170 | 50 | 50 | 25 |
| 5,000 that are unrelated | 55 | 10 | 10 | 5 |
| 5 layers of 100, each wholly below the next | 3,000 | 20 | 170 | 3,000 |

## What's proved
These hold for any comparison that's a partial order, on every call that returns.
- After each put and removal, two keys are linked exactly when one is below the other with no stored key between them.
- The four `closest` calls return every closest key, once, with its value, and no other key.
- The two `between` calls return every key that's between, once, with its value, and no other key.
- A put or a removal changes only the entry of the equal key, and returns its old value. `has` says whether there's such a key.

## What's only tested
- No comparison is made whose answer follows from the links and the call's earlier answers. That's tried for every query on every order of four keys.
- Calls end, and don't panic, if the comparison is a partial order.
- The order of `between`'s results, `Relation.of`, and the calls that aren't named above, such as `get` and `neighbors_above`.

The tests compare the map with a plain model, on every order of five keys in every order of arrival, and on larger random ones.
