# Notes

## Rules that must always hold
1. **Queries.** A query for entries finds every one that matches and no other, just as checking each
   one in turn would, and its answers are sorted by lower end.
2. **Handles.** In the tree that it came from, a handle only ever names its own entry. Once that's
   removed, a removal or a change by the handle says so, and changes nothing. `is_same_as` says that
   two handles from one tree are the same exactly when they came from the same insertion, whatever
   the endpoints hold, and even after a change or a removal. It asks nothing of the endpoint or
   value types. Handles have `==` if their endpoints do, and are keys if their endpoints are.
3. **Edits.** An entry stays until it's removed, and a removal or a change touches no other entry,
   even one with the same range. A change alters only the upper end. The entry keeps its place among
   the answers, and every query sees it under its new range alone.
4. **Undoing.** Removing an entry just inserted restores all earlier answers. So does putting back
   the old upper end, which a change reports.
5. **Refusals.** A range is refused exactly when its ends show it to be backwards or empty, and a
   refusal changes nothing in the tree. An insertion, a change and every query refuse the same
   ranges for the same reasons, whatever the capacity. So no stored range is backwards or empty.
6. **Free stretches** are exactly the parts of the window that fewer entries than the capacity
   cover, in order. None is empty, and no two overlap or could be joined. Any of them can be
   inserted as it is, and no place in it is then covered by more entries than the capacity.
7. **The two "first" queries** agree with the full lists, without paying for the rest of them. The
   first stretch that suits pays only for the overlapping entries that start at or before the place
   where it ends.
8. **Time.** No order of insertions, removals and changes makes the tree slow. Each takes
   logarithmic time, as the first clash does. A query for entries takes that for each result, and
   the free stretches for each entry that overlaps the window, however large the capacity. Both also
   take one descent.
9. **A wrong ordering.** Even if the ordering is wrong, no call panics or runs forever, and no handle
   that this tree gave out removes or changes another's entry.
10. **The documentation** promises no kind of endpoint or value that the package turns away.
