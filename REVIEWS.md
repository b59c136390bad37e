# Reviews
The questions below are all closed, by the ticket "Recognize my own entry, and say which types are
allowed". Callers now compare handles by `is_same_as`, and README.md gives the limits on types. The
owner settled the rest as the package stands, and README.md warns of each.

## 2027-01-06, after `change_upper` was added
**No bug was found.** All of this ran in a separate program that added the package.

- Every call was compared with a new, plain model, over 30,000 random steps for each of 17 pairs of
  types. The endpoints included u8, u64, i128, Bool, Char, F32, Moment, tuples, lists, variants,
  optionals and `Frozen<Text>`. The steps had many ties, stale handles, refused ranges and changes,
  the least and greatest capacities, and going back to a copy of the tree. The program's release
  passed too.
- A million entries in each of six shapes, such as all the same, all unbounded and nested. An
  insertion, a change or a removal took about 2 microseconds or less, and listing the free stretches
  took under 0.2 s at four capacities from 1 to the greatest Int.
- Values of 256 KB inline and 5 MB on the heap, a tree inside a tree, a `suits` that queries the same
  tree, and removing results while looping over them, which either works or doesn't compile.
- `stet prove` says "Not proved, since this program doesn't build their code" of five invariants in
  the stretch queries. One that was made false in a scratch copy did stop the proof. So did a
  `covering` that finds nothing, though `--list-claims` calls its claims weak.

### Questions for the owner, now closed
README.md warns of the first three, and the ticket "Find what is free" settled them. But that was
before `change_upper`, which gives the first two a new way to happen.

1. **A handle from another tree changes someone else's entry.** Insert Ann under [9, 11) in one new
   tree, and Bo under [9, 17) in another. In Bo's tree, Ann's handle cuts Bo to an open 10, and then
   removes him. The same happens in one tree after going back to a copy, with a handle from since the
   copy was made. Should handles be checked?
2. **A change to NaN hides other entries.** With F64 and plain `<`, insert [5, 6], [7, 8] and
   [9, 10], and change the second's upper end to a closed NaN. That's accepted, and `overlapping` of
   (9, 10) then finds nothing. Is a warning still enough?
3. **One long endpoint slows every insertion.** 20,000 of them take 14 ms, or 1.8 s beside one Text
   upper end of 1 MB. Queries aren't slowed.
4. **A handle whose lower end is NaN isn't `==` to its entry's `handle()`,** even under the ordering
   that README.md suggests for giving NaN a place. Should `==` on handles ignore the endpoint?
5. **`Str` endpoints don't compile,** though README.md's first lines allow "any type that you can
   order and copy". Like values, endpoints have to borrow nothing. Is that meant?

## 2027-01-06, a second review of the same code
**No bug was found.** This looked where the review above didn't, again from a separate program.

- **Other targets.** Built for JavaScript and for Wasm, every call agreed with a new model written in
  JavaScript, over 120,000 random steps each. Both also ran 500,000 entries.
- **Dropping and memory.** Values with a `cleanup` were each dropped once, and only after a refusal, a
  removal or the tree's end. Three million rounds of all the edits and searches, with long Texts and
  refusals, peaked at 14 MB, as 10,000 rounds did.
- **Several callers.** 200 tasks booked and canceled openings in one shared tree, and never went over
  the capacity. Threads queried one tree in parallel. An ordering that panicked partway through an
  insertion ended only its isolated task. A `suits` that edits the tree or the window doesn't compile.
- **Known answers.** Twelve million shuffled entries, laid in three layers with planted holes, gave
  the right stretches at capacities 2, 3 and 4, in under 1.5 s each.
- **Sizes.** A 1 MB end on a window or an entry didn't slow `free_stretches`, and a 1 MB lower end
  didn't slow other insertions. Inline endpoints of 64 KB worked, as did inline values of 256 KB in
  tasks.
- **Other uses.** A tree as a `const`, handles in a Set, none as a value, Decimal and Duration
  endpoints, and a tree rebuilt from its entries' JSON all worked. A caller's own claims about u8
  endpoints with Text values were proved, as README.md suggests.

### Questions for the owner, now closed
These were new, and README.md then warned only of the first.

1. **With `<=` as the ordering, a stored entry is reported as gone.** Insert Ann under [9, 11).
   `remove` and `change_upper` both return none, and she stays stored. The point 9 finds nothing, and
   11 finds her. It's a slip of one character, and nothing fails. Is a warning enough?
2. **A value whose type says `must finish` doesn't compile,** though README.md allows "values of any
   type that borrows nothing". That seems right, since a refused insertion drops its value. Should
   README.md name the exception?
3. **Trees and handles can't be saved or sent as JSON,** though ranges can. So a service that gives
   its clients a way to cancel needs its own ids, and a map from those to handles. Is that meant?
