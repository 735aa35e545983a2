# Reviews

## 2027-01-07, at fedd91d
With a comparison that's a partial order, I found no wrong answer, lost entry or panic. I found two
bugs of speed, both with a catch-all key.

### What I tried
All of it was from another project, which added the package with `stet add`.
- README.md's three examples, which print what they say.
- 300,000 random puts, moves and removals of keys and selections, with every listing query checked
  against a model of my own at each step. The keys were texts with four spellings each, on maps of
  up to 352.
- Keys and values that are optional or can't be copied, an empty record as a value, empty tags, 0.0
  and -0.0, a move from a key to itself, and a move after the map was copied.
- Times on trees of up to 1.1 million keys, 67,000 tag filters, 20,000 ranges and 5,000 points. On
  the last three, a move takes about as long as a removal and a put.

### Bugs
Both use a tree with its root at the top and 16 children for each parent, added from the root. One
more key, `nothing`, is below all the others, and is added last.

**1. Removing all that's above a catch-all key takes minutes on a large tree.**
- Input: with five levels under the root, `map.remove_selected(Selection.above(nothing))`.
- Right: about a second. With `.or_equal()`, the call removes those keys and one more in 0.66 s.
- Seen: it returned all 1,118,481 entries after 166 s. With four levels it took 0.32 s, against
  18 ms, so 16 times the keys took 500 times as long.
- It does keep the rule of being no slower than single removals (1.1 s with four levels). NOTES.md
  accepts README.md's speed beside a catch-all key, but those times are for 70,000 keys.

**2. `between` compares the whole map if its low key is the catch-all, however near the high one is.**
- Input: with four levels under the root, `map.between(nothing, leaf)`, or
  `map.between(nothing, parent)` for a leaf's parent.
- Right: tens of comparisons. README.md says that a search is "quick on a branching order, even with
  a catch-all key beyond the leaves", and that a call at a leaf "doesn't walk the whole map".
  `select(Selection.below(parent))` gives the same 16 leaves, and `nothing`, in 32 comparisons.
- Seen: 71,142 comparisons to return no keys, and 71,156 to return 16, in a map of 69,906. Asking
  that of all 4,096 parents took 14 s, against 7 ms by `select`. With five levels, each call took
  90 ms.

### For the owner to decide
- **Does "a call at a leaf doesn't walk the whole map" mean any leaf?** README.md lists that as
  tested, but it doesn't hold just under the root. In the tree of four levels, putting a leaf there
  made 65,553 comparisons, as the section on speed allows. With `nothing` stored, removing that leaf
  takes 5 ms, against 1 us without it.
- **Is a `closest` call for the catch-all itself quick enough?** `closest_at_or_above(nothing)` made
  69,906 comparisons to return that one key, where `get` made 6.
- **Should a move refuse a key that isn't equal to itself?** With float keys, moving 0.0 to NaN says
  `:moved`, and then neither `get` nor another move finds the entry. README.md warns of NaN for a
  put, but a move strands a value that was safely stored. The entry still counts in `size`, and
  comes back if the whole map is removed.
- **Are dense orders quick enough when they're larger than README.md's?** Filling 5 layers of 300
  keys, each wholly below the next, in a mixed order took 70 s. One move then took 0.4 s.
