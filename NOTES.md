# Notes

## Open questions
- SPEC.md refuses a range that is backwards or empty, without saying whether that covers the range
  of a query. Here it does, since "no clashes" would be a dangerous answer to a booking whose dates
  were swapped.
- Should the time of an insertion or a removal be independent of the longest endpoint in the tree?
  Here each level copies an upper endpoint, so one Text of 1 MB makes other insertions 150 times
  slower, unless the user makes endpoints `Frozen`. The tree could share all its upper ends itself,
  but with Int endpoints that took about 40% more time and 30% more memory.
- Should a tree refuse a handle from another tree? Here it can't tell. If two rooms' first bookings
  both start at 9, one's handle cancels the other's. Going back to a copy of a tree has the same
  risk. A name passed to `new` would catch the first mistake, but not the second.
- Should a NaN endpoint be refused? Here it's accepted under plain `<`, and spoils the answers about
  other entries too. `before` alone can't show a NaN, so refusing one would need `==` on endpoints,
  which SPEC.md doesn't ask the user for.
- Should a refused `insert` give its value back? Here it drops it, which loses a value that can't be
  copied. The failure could hold the value, or callers could have a way to check a range first.

## Rules that must always hold
1. A query finds every entry that matches and no other, just as checking each one in turn would.
2. Answers are sorted by lower end.
3. An entry stays until it is removed, and removing it touches no other, even one with the same
   range. So removing an entry just inserted restores all earlier answers. In the tree that it came
   from, a handle only ever names its own entry, so once that's removed, it finds nothing.
4. A range is refused exactly when its ends show it to be backwards or empty, and a refusal changes
   nothing in the tree.
5. No order of insertions and removals makes the tree slow. Each takes logarithmic time, and a query
   takes that for each result, plus one descent.
6. Even if the ordering is wrong, no call panics or runs forever, and no handle removes another's
   entry.
