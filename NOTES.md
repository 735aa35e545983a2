# Notes

## Open questions
None.

## Rules that must always hold
1. Two keys are linked exactly when one is below the other with no stored key between them, after
   every put, every move and every removal, whether of one key or of a selection.
2. A closest-key query gives me every closest key, once, and no other, whatever order the keys
   arrived in.
3. A query between two keys gives me every stored key that's between them, once, and no other. Each
   comes before any that are above it.
4. A value stays under its key until I replace it, remove it or move it.
5. My comparison is never asked something that follows from the links and from what it has already
   answered in that call. For a selection that holds for each given key by itself: what follows only
   from combining answers about two given keys may still be asked. A move's two keys each get their
   own search, even if they're the same.
6. Every call ends. If my comparison is a partial order, none panics. If it isn't, a call can only
   panic before it has changed the map.
7. "Above", "below" and "between" leave out a stored key that's equal to the one I give. Each query
   has a form that includes it.
8. A selection gives me every key that fits, once, and no other, whatever order the keys arrived in.
   So do its closest entries. The given keys' order and repeats don't affect which keys fit.
9. A selection is listed nearest first. For above, each key comes before any that are above it, and
   for below, before any that are below it.
10. Removing a selection takes out exactly what listing it would have given, and returns those
    entries nearest first, each with its key as it was stored. Every other key keeps its value.
11. Listing a selection, finding its closest entries or removing it makes no more comparisons than
    the closest-key query on that side would make for each given key in turn.
12. When I'm told that an entry was moved, the new key gives me exactly the value that the old key
    gave. It's stored just as I gave it, and the map has as many entries as before. The old key is
    no longer stored, unless it's equal to the new one.
13. When I'm told that an entry wasn't moved, the map is as it was.
14. A move makes no more comparisons than looking up the old key and putting the new one would.
15. A move onto another entry's key is refused, and changes nothing.

## Other rules
- Nothing is between two keys that are incomparable or given in reverse, and that isn't an error.
- The order of a list of results depends only on the calls made so far, but a put, a move or a
  removal may change it.
- With no given keys, "any" selects nothing and "every" selects the whole map.
- With one given key, a call that selects a few keys of a large hierarchy doesn't walk the whole
  map, unless the closest-key query would.
- Once a selection is found, removing it is no slower than removing its keys one at a time.
- Removing all that's beyond one key costs about as much as removing that key along with it.
- In a tree, a closest query or a selection at a leaf compares only the keys on its way and their
  siblings, however large the other folders are.
- In a tree, a query between the catch-all and a stored key keeps to that key's way, the siblings
  there, and what's under it.
- A move takes about as long as a removal and a put, in the slower of their two orders.
- Moving a leaf of a large hierarchy doesn't walk the whole map, unless a removal or a put there
  would.
- The speed that README.md gives for densely linked orders, and beside a catch-all key, is enough.
  So is all that it lists as slow. Where the quickest way can only be guessed, the map keeps to a
  simple rule, and README.md gives its limit.
- Index and overflow checks may stay tested only, as long as README.md says so.
