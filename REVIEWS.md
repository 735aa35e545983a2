# Reviews

## 2027-01-07, at fedd91d
With a comparison that's a partial order, I found no wrong answer, lost entry or panic. I found two
bugs of speed, both with a catch-all key.

### What I tried
All of it was from another project, which added the package with `stet add`.
- README.md's three examples, which print what they say.
- 300,000 random puts, moves and removals of keys and selections, with every listing query checked
  against a model of my own at each step. The keys were texts with four spellings each, on maps of
  up to 352.
- Keys and values that are optional or can't be copied, an empty record as a value, empty tags, 0.0
  and -0.0, a move from a key to itself, and a move after the map was copied.
- Times on trees of up to 1.1 million keys, 67,000 tag filters, 20,000 ranges and 5,000 points. On
  the last three, a move takes about as long as a removal and a put.

### Bugs
Both use a tree with its root at the top and 16 children for each parent, added from the root. One
more key, `nothing`, is below all the others, and is added last.

**1. Removing all that's above a catch-all key takes minutes on a large tree.**
- Input: with five levels under the root, `map.remove_selected(Selection.above(nothing))`.
- Right: about a second. With `.or_equal()`, the call removes those keys and one more in 0.66 s.
- Seen: it returned all 1,118,481 entries after 166 s. With four levels it took 0.32 s, against
  18 ms, so 16 times the keys took 500 times as long.
- It does keep the rule of being no slower than single removals (1.1 s with four levels). NOTES.md
  accepts README.md's speed beside a catch-all key, but those times are for 70,000 keys.

**2. `between` compares the whole map if its low key is the catch-all, however near the high one is.**
- Input: with four levels under the root, `map.between(nothing, leaf)`, or
  `map.between(nothing, parent)` for a leaf's parent.
- Right: tens of comparisons. README.md says that a search is "quick on a branching order, even with
  a catch-all key beyond the leaves", and that a call at a leaf "doesn't walk the whole map".
  `select(Selection.below(parent))` gives the same 16 leaves, and `nothing`, in 32 comparisons.
- Seen: 71,142 comparisons to return no keys, and 71,156 to return 16, in a map of 69,906. Asking
  that of all 4,096 parents took 14 s, against 7 ms by `select`. With five levels, each call took
  90 ms.

### For the owner to decide
- **Does "a call at a leaf doesn't walk the whole map" mean any leaf?** README.md lists that as
  tested, but it doesn't hold just under the root. In the tree of four levels, putting a leaf there
  made 65,553 comparisons, as the section on speed allows. With `nothing` stored, removing that leaf
  takes 5 ms, against 1 us without it.
- **Is a `closest` call for the catch-all itself quick enough?** `closest_at_or_above(nothing)` made
  69,906 comparisons to return that one key, where `get` made 6.
- **Should a move refuse a key that isn't equal to itself?** With float keys, moving 0.0 to NaN says
  `:moved`, and then neither `get` nor another move finds the entry. README.md warns of NaN for a
  put, but a move strands a value that was safely stored. The entry still counts in `size`, and
  comes back if the whole map is removed.
- **Are dense orders quick enough when they're larger than README.md's?** Filling 5 layers of 300
  keys, each wholly below the next, in a mixed order took 70 s. One move then took 0.4 s.

## 2027-01-07, second review, at fcb484c
I found no wrong answer, lost entry or panic. I found two more bugs of speed, neither of which needs
a catch-all key. Each took seconds and not minutes, but README.md rules both out. The code hasn't
changed since the first review, so its two bugs are still open.

### What I tried
I looked where the first review didn't, again from a project that added the package.
- Lopsided trees of up to 161,000 paths, a tree that arrives shuffled or leaves first, a grid of
  200 by 200, and the numbers up to 50,000 by divisibility.
- Moving a key that has many neighbors, timed against a put and a removal in either order.
- Passing the map's own keys and values back to `put`, `move` and `remove`, maps as the keys and
  values of another map, and a comparison whose extra argument changes later.
- 3 million puts, moves and removals on up to 512 keys, with values and sizes checked against a
  plain `Map`. Memory didn't grow, and selections made from many tasks afterwards were right.

### Bugs
**1. One large folder makes a query below a leaf elsewhere compare most of the map.**
- Input: a key is a path, and is below those that it starts with. Under `/` are `/src/`, which has
  four levels of 12 children (`/src/0/` to `/src/11/11/11/11/`), and `/photos/`, which has 60,000
  (`/photos/0/` and so on). That's 82,623 keys, added from the root, with the photos last. Call
  `map.closest_below("/src/5/5/5/5/")`.
- Right: about 30 comparisons, since no photo is on that leaf's way, or a sibling of a key that is.
  README.md says that a call at a leaf "compares only the keys on its way and their siblings", and
  that a search starts from whichever end "has fewer to choose among". With 10,000 photos the call
  makes 31. With 60,000, `neighbors_below` still gives the same empty list in 26.
- Seen: 70,368 comparisons, and as many for `closest_at_or_below` and for
  `select(Selection.below(leaf))`. Asking it of all 20,736 leaves of `/src/` took 5.7 s, against
  5 ms with 10,000 photos. One `remove_selected(Selection.below_any(leaves).or_equal())` of those
  leaves took 6.4 s, against 24 ms. With 14 children and 120,000 photos, each took 22 s.

**2. Moving a key that has many neighbors can take 2,000 times as long as a put and a removal.**
- Input: a key is a span of numbers, and is below those that contain it. Store the span 0 to 50,001,
  the 50,000 single points from 1 to 50,000, and 20,000 wider spans, from 0 to each of 50,002 up to
  70,001. Then slide the first span by one, by moving it to 1 to 50,002.
- Right: under 10 ms. README.md says that a move "changes the links as that put and a removal
  would", and the ticket wants it to take their place. A removal and then a put took 5 ms, and a put
  and then a removal 7 ms.
- Seen: it said `:moved` after 14 s, and the key had the same numbers of neighbors as by those two.
  With 20,000 points and 2,000 wider spans it took 0.5 s, against 2 ms.

### For the owner to decide
- **Should README.md warn that the map keeps its own copy of `hierarchy`?** It suggests
  `compare(_, _, hierarchy)`. I made such a map, then added "viewer" under "admin" to my hierarchy,
  and put "viewer". `closest_above("viewer")` was empty, with no warning, though my comparison now
  says that it's below "admin". That's how Stet stores values, but no call gives the map a newer
  hierarchy, so a user whose roles change that way has to build a new map.
- **Is filling a tree quick enough when parents don't come first?** The tree of 69,905 keys that
  README.md fills in 0.14 s from the root took 11 s shuffled, and 38 s leaves first. README.md does
  say "added from the root", but not how much that matters.
- **Is filling one large folder quick enough?** The 82,623 paths above took 61 s to put, and the
  161,373 took 5 minutes, since each new photo is compared with all the others. That follows from
  README.md, but it gives a time only for 5,000 unrelated keys.

The first review's bug 1 has a milder twin with no catch-all key, which its fix should cover too.
`remove_selected(Selection.below("/photos/"))` took 0.63 s, and 7 ms with `.or_equal()`.
