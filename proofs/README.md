# Finding your way in the proofs

## What backs each rule
These are the rules under "What's proved" in the package's README.md. A claim about one call is on
that method, and the rest are in proved/.

| Rule | File | The claims on |
|-|-|-|
| Queries, and their cost | intervaltree.stet | `covering`, `overlapping`, `first_overlapping` |
| Stretches | intervaltree.stet | `free_stretches`, `first_free_stretch` |
| Insertions, removals, changes, no lost entries | intervaltree.stet | `insert`, `remove`, `change_upper` |
| The cost of edits | intervaltree.stet | The same three, and `is_shallow` |
| Refusals | intervaltree.stet | Each method that can fail. The rule is `Range.refusal` in ends.stet. |
| | proved/stories.stet | `ask_then_insert` |
| | proved/definitions.stet | `query_half_open` |
| No crashes | proved/types.stet | `make_calls` |
| Lasting handles | proved/stories.stet | `insert_and_remove_later`, `remove_twice`, `remove_a_result` |
| Undoing | proved/stories.stet | `insert_then_remove`, `change_then_undo` |
| No overbooking | proved/stories.stet | `book_a_stretch` |
| What ranges mean | proved/definitions.stet | `a_shared_point_is_an_overlap`, `usual_ranges_are_as_named`, `is_found_after_a_change` |
| Recognizing handles | proved/stories.stet | `recognize_handles` |
| Which orderings are strict weak orders | proved/definitions.stet | `less_than_is_an_ordering` |

Most claims are about a tree that `is_valid`, and `make_calls` shows that no series of calls under
one ordering makes any other kind. To prove the methods for another pair of types, add a caller like
`with_ints` beside it.

## The lemmas in this folder
Each file has one subject, and says which functions its lemmas serve.

| File | Subject |
|-|-|
| insertion.stet | Where a new entry goes, and what that keeps true |
| handles.stet | Finding a handle's entry, to remove it or to change it |
| overlaps.stet | Why a search misses nothing |
| cost.stet | The tree's depth, and the number of comparisons in a search |
| sweep.stet | The free stretches |

## found/
`stet prove --thorough` saves a file here for each proof that took a long search, so that other
machines get the same answer. Each is named for its function, which may have several. A proof of the
whole package also removes the files that it no longer needs, so there's nothing to weed by hand.
Commit what it adds and removes. Nothing in them is trusted, and deleting one only means that
`--thorough` has to search again.

## Two messages that look worse than they are
- **"Not proved, since this program doesn't build their code"** names the five invariants in the
  stretch queries, and the two steps in `collect_overlapping`. `stet prove` goes through the
  package's programs in turn, and not every one makes every query. Each line is proved with a
  program that does, and making an invariant or a step false stops the proof.
- **"weak"** is what `stet prove --list-claims` calls many of the methods' claims, as if a
  `covering` that finds nothing would meet them. That was tried, and it stops the proof too.
