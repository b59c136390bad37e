# Notes

## Open questions
None.

## Rules that must always hold
1. A query for entries finds every one that matches and no other, just as checking each one in turn
   would.
2. Answers are sorted by lower end.
3. An entry stays until it is removed, and removing it touches no other, even one with the same
   range. So removing an entry just inserted restores all earlier answers. In the tree that it came
   from, a handle only ever names its own entry, so once that's removed, it finds nothing.
4. A range is refused exactly when its ends show it to be backwards or empty, and a refusal changes
   nothing in the tree. An insertion, a change of an upper end and every query refuse the same
   ranges for the same reasons, whatever the capacity. So no stored range is backwards or empty.
5. No order of insertions, removals and changes makes the tree slow. Each takes logarithmic time,
   and a query for entries takes that for each result, plus one descent. The free stretches take it
   for each entry that overlaps the window, plus one descent, however large the capacity.
6. Even if the ordering is wrong, no call panics or runs forever, and no handle removes or changes
   another's entry.
7. The free stretches are exactly the parts of the window that fewer entries than the capacity
   cover, in order. None is empty, and no two overlap or could be joined.
8. Any stretch that's returned can be inserted as it is, and no place in it is then covered by more
   entries than the capacity.
9. The two "first" queries agree with the full lists, without paying for the rest of them. The first
   clash takes logarithmic time. The first stretch that suits pays only for the overlapping entries
   that start at or before the place where it ends.
10. After an entry's upper end is changed, every query sees it under its new range, and none under
    the old one. It keeps its lower end, its value, its handle and its place in the order of
    answers, and no other entry is touched.
11. A change reports the old upper end, and putting that back restores all earlier answers. If the
    entry has been removed, it says so and changes nothing.
12. `is_same_as` says that two handles from one tree are the same exactly when they came from the
    same insertion, whatever the endpoints hold, and even after the entry is changed or removed. It
    asks nothing of the endpoint or value types.
13. Handles have `==` if their endpoints do, and are keys of a Map or a Set if their endpoints are.
14. The documentation promises no kind of endpoint or value that the package turns away.
