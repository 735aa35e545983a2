# Notes

## Open questions
None.

## Rules that must always hold
1. Two keys are linked exactly when one is below the other with no stored key between them, after
   every put, every move and every removal, whether of one key or of a selection.
2. A query gives me every key that it asks for, once, and no other, whatever order the keys arrived
   in. That goes for the closest keys, those between two keys, a selection and its closest entries.
   The order and repeats of a selection's given keys don't affect which keys it selects.
3. "Above", "below" and "between" leave out a stored key that's equal to the one I give. Each query
   has a form that includes it.
4. Between two keys, or in a selection above, each key comes before any that are above it. In a
   selection below, each comes before any that are below it.
5. A value stays under its key until I replace it, remove it or move it.
6. Removing a selection takes out exactly what listing it would have given, and returns those
   entries in that order, each with its key as it was stored.
7. When I'm told that an entry was moved, the new key gives me exactly the value that the old key
   gave. It's stored just as I gave it, and the map has as many entries as before. The old key is
   no longer stored, unless it's equal to the new one.
8. A move onto another entry's key is refused, and a move that's refused for any reason leaves the
   map as it was.
9. My comparison is never asked something that follows from the links and from what it has already
   answered in that call. For a selection that holds for each given key by itself: what follows only
   from combining answers about two given keys may still be asked. A move's two keys each get their
   own search, even if they're the same.
10. A call makes no more comparisons than the simpler calls that it stands for. For any call on a
    selection, those are the closest-key query on that side for each given key. For a move, they're
    a lookup of the old key and a put of the new one.
11. Every call ends. If my comparison is a partial order, none panics. If it isn't, a call can only
    panic before it has changed the map.

## Other rules
- Nothing is between two keys that are incomparable or given in reverse, and that isn't an error.
- The order of a list of results depends only on the calls made so far, but a put, a move or a
  removal may change it.
- With one given key, a call that selects a few keys of a large hierarchy doesn't walk the whole
  map, unless the closest-key query would.
