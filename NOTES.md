# Notes

## Open questions
None.

## Rules that must always hold
1. A query for entries finds every one that matches and no other, just as checking each one in turn
   would.
2. Answers are sorted by lower end.
3. An entry stays until it is removed, and removing it touches no other, even one with the same
   range. So removing an entry just inserted restores all earlier answers. In the tree that it came
   from, a handle only ever names its own entry, so once that's removed, it finds nothing.
4. A range is refused exactly when its ends show it to be backwards or empty, and a refusal changes
   nothing in the tree. An insertion and every query refuse the same ranges for the same reasons,
   whatever the capacity.
5. No order of insertions and removals makes the tree slow. Each takes logarithmic time, and a query
   for entries takes that for each result, plus one descent. The free stretches take it for each
   entry that overlaps the window, plus one descent, however large the capacity.
6. Even if the ordering is wrong, no call panics or runs forever, and no handle removes another's
   entry.
7. The free stretches are exactly the parts of the window that fewer entries than the capacity
   cover, in order. None is empty, and no two overlap or could be joined.
8. Any stretch that's returned can be inserted as it is, and no place in it is then covered by more
   entries than the capacity.
9. The two "first" queries agree with the full lists, without paying for the rest of them. The first
   clash takes logarithmic time. The first stretch that suits pays only for the overlapping entries
   that start at or before the place where it ends.
