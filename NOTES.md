# Notes

## Open questions
- Does "above" or "between" include a stored key that's equal to the query? The spec lists equal as
  an answer of its own, so it doesn't. Each query has a second form that does.

## Rules that must always hold
1. Two keys are linked exactly when one is below the other with no stored key between them, after
   every put and every removal.
2. A closest-key query gives me every closest key, once, and no other, whatever order the keys
   arrived in.
3. A query between two keys gives me every stored key that's between them, once, and no other. Each
   comes before any that are above it.
4. A value stays under its key until I replace it or remove it.
5. My comparison is never asked something that follows from the links and from what it has already
   answered in that call.
6. Every call ends. If my comparison is a partial order, none panics. If it isn't, a call can only
   panic before it has changed the map.

## Other rules
- Nothing is between two keys that are incomparable or given in reverse, and that isn't an error.
- The order of a list of results depends only on the calls made so far, but a put or a removal may
  change it.
