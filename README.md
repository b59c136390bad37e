# intervaltree
This Stet package stores values under ranges that may overlap. It finds the entries that cover a
point or overlap another range, and the stretches that they leave free. A booking system can use it
to find clashes and openings, and a debugger to find the scopes around an address.

You choose the types of the endpoints and the values, and pass a function that orders the endpoints.
Int, Text and most other types that own their data will do. Borrowed ones such as Str won't, and
[Limits](#limits) has the details.

## Getting started
Create a program and add the package to it, where DIR is the full path of this folder.

```sh
stet new booking tool empty
cd booking
stet add DIR local/intervaltree
```

Put this in src/main.stet, and run it with `stet run src/main.stet`. It books a room, lists the
bookings that clash with 10 to 12, and cancels one. It prints `Choir`, `Chess` and `0`.

```stet
import local/intervaltree { IntervalTree, Range }

fn earlier(a: Int, b: Int) -> Bool { a < b }

fn main() {
  var room = IntervalTree<Int, Text>.new()
  choir = room.insert(Range.half_open(9, 11), "Choir", earlier)
  _ = room.insert(Range.half_open(11, 13), "Chess", earlier)
  _ = room.insert(Range { lower: :closed(18), upper: :unbounded }, "Cleaning", earlier)

  for clash in room.overlapping(Range.half_open(10, 12), earlier) {
    Console.print(clash.value)  // Choir, and then Chess
  }

  _ = room.remove(choir, earlier)
  Console.print("{room.covering(10, earlier).size}")  // 0
}
```

demo/main.stet is a longer example, which turns down bookings that clash.

## Calls
| Call | What it does | Time, for n entries and k results |
|-|-|-|
| `insert(range, value, before)` | Stores a value, and returns its handle. | log n |
| `remove(handle, before)` | Takes the entry out and returns its value, or none if it's already gone. | log n |
| `change_upper(handle, upper, before)` | Changes the entry's upper end and returns the old one, or none if the entry is gone. | log n |
| `covering(point, before)` | Lists the entries that include a point. | (k + 1) log n |
| `overlapping(query, before)` | Lists the entries that overlap a range. | (k + 1) log n |
| `first_overlapping(window, before)` | Returns the first clash: the first entry that `overlapping` would list, or none. | log n |
| `free_stretches(window, capacity, before)` | Lists the parts of the window that fewer entries than the capacity cover. | (m + 1) log n, where m entries overlap the window |
| `first_free_stretch(window, capacity, suits, before)` | Returns the first of those that `suits` accepts, or none. | The same, but m leaves out entries that start after the answer ends |
| `entries()` | Lists all the entries. | n |
| `size` | Counts them. | constant |
| `handle.is_same_as(other)` | Says whether two handles from one tree came from the same insertion. | constant |

- **Ranges.** Each end is `:closed(x)`, `:open(x)` or `:unbounded`. `Range.closed(a, b)`,
  `Range.open(a, b)` and `Range.half_open(a, b)` make the usual ones. Only the ends are compared, so
  `Range.open(1, 2)` isn't empty, and overlaps itself, though it covers no integer. A `query` and a
  `window` are both just the range to look in.
- **The ordering.** `before(a, b)` says whether a comes strictly before b. Pass the same one to every
  call on a tree. It has to be a strict weak order, which `<=` isn't, and nor is `<` once a float is
  NaN. The tree doesn't check that, and gives wrong answers without it. Two endpoints are at the same
  place if neither comes before the other.
- **Entries** are sorted by lower end: unbounded first, and closed before open at the same place.
  Ties are in the order they were inserted. Each result has a `range`, a `value` and a `handle()`.
  They're borrowed from the tree, so to remove or change what you found, first collect the handles,
  as in `room.covering(12, earlier).map(entry => entry.handle())`.
- **Handles** tell apart entries with the same range. Use one only with the tree that it came from,
  since it may remove or change some other entry in another. A copy of a tree accepts the handles
  from before it was made, but is another tree for any that came later. So if you undo changes by
  going back to a copy, throw away the handles that you've had since.
- **Refusals.** Every call that takes a range or a window fails with `:backwards` for one such as
  `Range.closed(2, 1)`, and with `:empty` for one such as `Range.half_open(1, 1)`, whatever the
  capacity. The tree doesn't change, but the value that `insert` was given is dropped, even if it
  can't be copied. `first_overlapping` refuses exactly the same ranges, so asking it first protects
  the value.
- **Changing an end.** The new end may be earlier or later, and open, closed or unbounded. The entry
  keeps its value, its handle and its place among the answers, and may come to overlap others. To
  undo the change, pass the end that it returned. An end that would leave the range backwards or
  empty is refused as above, so cutting [9, 11) to `:open(9)` fails with `:empty`, and doesn't
  remove the entry. If the entry is gone, the result is none whatever the end.
- **Free stretches** come in order, and each is as long as it can be, even if the count changes
  inside it. A stretch is open beside an entry's closed end, closed beside an open one, and has the
  window's end at the window's edge. It may be a single point, or a range such as
  `Range.open(1, 2)`. Nothing is free at a capacity of zero or less. Stretches aren't borrowed, so
  you can keep them while you change the tree. `suits` is offered them whole, in order and once
  each, until it accepts one.

The package is an AVL tree in which each node records the last upper end below it. A million entries
with Int endpoints take about 100 MB, and a call in random order takes 1 to 2 microseconds.

## More examples
### Booking the next opening
This finds the first time from 9 onward when a club with two courts has room for two hours, and
books it.

```stet
import local/intervaltree { IntervalTree, Range }

const courts = 2

fn earlier(a: Int, b: Int) -> Bool { a < b }

// The first hours of a free stretch, or none if it's too short or has no start.
fn slot_in(stretch: Range<Int>, hours: Int) -> Range<Int>? {
  :closed(start) | :open(start) = stretch.lower else return none
  if stretch.upper is :closed(end) | :open(end) and end < start + hours { return none }
  Range { lower: stretch.lower, upper: :open(start + hours) }
}

fn main() {
  var club = IntervalTree<Int, Text>.new()
  _ = club.insert(Range.half_open(9, 17), "Coaching", earlier)
  _ = club.insert(Range.half_open(9, 11), "Ann", earlier)
  _ = club.insert(Range.half_open(12, 13), "Bo", earlier)

  hours = 2
  from_now_on = Range<Int> { lower: :closed(9), upper: :unbounded }
  opening =
    club.first_free_stretch(from_now_on, courts, free => slot_in(free, hours) is not none, earlier)

  // The opening is a whole stretch, which here never ends, so book just the part that's wanted.
  if opening is some(stretch) and slot_in(stretch, hours) is some(slot) {
    _ = club.insert(slot, "Cy", earlier)
    Console.print("{slot.lower} to {slot.upper}")  // closed(13) to open(15)
  }
}
```

The tree counts bookings, and doesn't say which court each one gets.

### Leaving out your own entry
A booking overlaps itself, so to list its clashes with the others, pick it out by its handle.

```stet
import local/intervaltree { IntervalTree, Range }

fn earlier(a: F64, b: F64) -> Bool { a < b or (b.is_nan() and not a.is_nan()) }

fn main() {
  var room = IntervalTree<F64, Text>.new()
  hours = Range.half_open(9.0, 10.5)
  mine = room.insert(hours, "Choir", earlier)
  _ = room.insert(hours, "Chess", earlier)

  for clash in room.overlapping(hours, earlier) {
    if not clash.handle().is_same_as(mine) { Console.print(clash.value) }  // Chess
  }
}
```

## Limits
- **Floats.** One NaN endpoint can make queries miss other entries, and `remove` or `change_upper`
  return none for one that's still stored. So declare `type Number = F64 where not it.is_nan()` for
  your endpoints, and make them with `Number.of(x)`, which is none for a NaN. Or give NaN a place in
  the ordering, as `a < b or (b.is_nan() and not a.is_nan())` is proved to do.
- **Comparing handles.** Use `is_same_as`, which works whatever the endpoints hold, and even after
  the entry is changed or removed. `==` compares the entry's lower endpoint too, and so do calls
  such as a list's `has`. So it falls short if that endpoint isn't equal to itself, as when it is or
  holds a NaN, even in a part that the ordering ignores. The handle then isn't `==` to any, even
  itself. If the endpoints have no `==`, nor do the handles. Handles can be keys of a Map or a Set
  if the endpoints can, as Int and Text can and floats can't.
- **Saving and sending.** Trees and handles can't be saved or sent, as JSON or in any other format.
  So a service needs ids of its own to give its clients, and a Map from those to handles. To keep a
  tree, save its entries' ranges and values, and insert them into a new one, which gives new
  handles.
- **Long endpoints.** An insertion, a removal or a change copies an upper endpoint on each level of
  the tree, so one of 100 KB slows the calls on all the other entries. If yours can be that long,
  make them `Frozen<Text>` or the like, which is shared and not copied.

### Which types are allowed
An endpoint's type has to be `Owned + Copy`. A value's has to be `Owned`, and one that may be
dropped, since a refused insertion drops its value. So these don't compile where it says no:

| A type that is or holds | Endpoint | Value | What to use instead |
|-|-|-|-|
| a borrow, such as `Str`, `[T]` or `read T` | no | no | Its owner, such as Text or a List. `Frozen<Text>` shares a long text. |
| a `must finish` type, which may never be dropped | no | no | An id. Keep the thing itself outside the tree. |
| a `check` | no | no | An id for what was checked. |
| a `later fn` | no | no | A stored function, or a variant that says what to do. |
| any other `unique` type | no | yes | The part that you order by. |
| a `sealed` value that owns memory | no | yes | The part that you order by. |

Neither type needs `==` or `<`. Put an array of many megabytes in a Box, or a call may run out of
stack.

## What's proved
Stet proves generic code only for the types that it's used with, so first find yours.

| Endpoints | Values | Which of the rules below are proved |
|-|-|-|
| Int | Int | The unmarked ones, and those marked *Int only* |
| Text | One type that can't be copied | The unmarked ones |
| F64, or `Number` from "Floats" above | Text | The unmarked ones |
| F64, including NaN | Int | Those marked *F64 only* |

Any other pair runs the same code, but isn't fully proved. That includes the examples' Int endpoints
with Text values. To rely on one, write a claim on your own function that calls the package.

The rules hold after any series of calls, on three conditions:
- Every call gets the same strict weak order, which `<` is proved to be for Int, Text and `Number`.
  A rule that says "even under a wrong ordering" doesn't need this.
- `before` and `suits` return, and have no side effects.
- In the rules about a handle's entry, the handle is one that this tree gave out, and you haven't
  undone its insertion by going back to a copy. Any other may remove or change the wrong entry.

These are the rules:
- **Queries.** `covering` and `overlapping` return exactly the entries that checking each in turn
  would, sorted by lower end, with ties in the order they were inserted. `first_overlapping` returns
  the first entry that `overlapping` would, or none if there's none.
- **Stretches.** `free_stretches` returns exactly the parts of the window that fewer entries than
  the capacity cover, even a gap such as `Range.open(1, 2)`. They're in order, none is empty, and no
  two overlap or could be joined. `first_free_stretch` returns the first of those that `suits`
  accepts, or none if it accepts none.
- **Insertions.** An insertion adds one entry, with the given range and value. It returns that
  entry's `handle()`, which names no other entry.
- **Removals.** A removal takes out the handle's entry and no other, and returns its value. If
  there's no such entry, it changes nothing.
- **Changes.** `change_upper` gives the handle's entry the new upper end, and returns the old one.
  All else stays as it was, including the order of the entries, and every query goes by the new
  range. If there's no such entry, it returns none and changes nothing.
- **Refusals.** A range or a window is refused exactly when it's backwards or empty, and the failure
  says which. So is a new upper end that would make its entry's range so. A refusal changes nothing
  in the tree, and no stored range is ever backwards or empty.
- **No crashes.** Even under a wrong ordering, no call panics or runs forever, in any series of up
  to 2^48 calls, unless it runs out of stack or memory.
- **No lost entries.** Even under a wrong ordering, an insertion keeps all the earlier entries, a
  removal takes out none but its handle's, and a change alters nothing but the upper end of its
  handle's entry. But a handle may then fail to find an entry that's still stored.
- **The cost of edits.** Even under a wrong ordering, a tree of n entries has a depth d of at most
  2 log2(n + 1). An insertion compares two ends at most 1 + 9d times, a removal at most 10d times,
  and a change at most 1 + 4d times.
- **The cost of queries.** With k results, `covering` and `overlapping` compare two ends at most
  2 + 4d(k + 1) times, and `first_overlapping` does at most 2 + 4d times. That counts unbounded ends
  too, and holds however wide the query is. Even under a wrong ordering, a query that's refused
  compares two ends at most once.
- **Lasting handles** (*Int only*). A handle finds its entry until that's removed, however many
  others come and go, and whichever ends are changed. After that, it never finds anything again. The
  `handle()` of a result of `overlapping` removes that result, and leaves all the other entries.
- **Undoing** (*Int only*). Removing an entry just inserted restores all earlier answers. So does
  undoing a change just made, by passing the end that it returned, which is never refused.
- **No overbooking** (*Int only*). Any stretch that `free_stretches` has just returned can be
  inserted as it is, and no place in it is then covered by more entries than the capacity.
- **What ranges mean** (*Int only*). Two ranges that include the same point always count as
  overlapping. With `<` as the order, `Range.closed`, `Range.open` and `Range.half_open` include
  just the points that they're named for, and a half-open booking whose end has moved is found at
  just its new hours.
- **Recognizing handles** (*F64 only*). Even under a wrong ordering, `is_same_as` says that two
  handles from `insert` are the same exactly when they came from the same insertion, whatever has
  been changed or removed since. Under a strict weak order, a stored entry's `handle()` is the same
  as the one from its own insertion, and no other's.

[proofs/README.md](proofs/README.md) says which claims back each of these.

## What's only tested
- The times in the table of calls are only tested, since the counts above leave out all other work.
  Tests count the calls of `before` for eleven patterns of ranges. test/against_a_scan.stet times
  calls with unbounded ends and wide queries that find little, and test/long_endpoint.stet times
  calls beside a long `Frozen<Text>`. test/million.stet runs a million entries, and
  test/million_changes.stet times changes among as many.
- No count is proved for `free_stretches` or `first_free_stretch`, so it's only tested that the
  second stops early. Tests count their calls of `before` for the same patterns, and
  test/million_free.stet times both, and `first_overlapping`, among a million entries.
- No count is proved for `entries()` either. test/against_a_scan.stet compares its time with that of
  a query for everything.
- Tests check that `suits` is offered the stretches in order and once each, and nothing if the
  window is refused.
- Tests try plain `<` on F64 endpoints that just happen not to be NaN, `is_same_as` for other
  endpoints, and handles as keys.
- test/allowed_types.sh holds the table of allowed types against the compiler, and test/readme.sh
  runs the examples above.

The tests also compare queries with a plain list, after generated insertions, removals and changes,
for Int, Text, float and pair endpoints.

## What's checked at run time
The package has no call of `panic`, but `stet add` reports 9 guards. Three are on counters: the
size, the number of insertions and a node's height. Those are proved not to fail in 2^48 calls. Six
check the stack in a recursion, which only goes one call deeper for each level of the tree.

It also reports 4 loops that may not terminate, which are behind the first clash and the free
stretches. They're proved to end, even under a wrong ordering.
