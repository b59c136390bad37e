# intervaltree
A Stet package that stores values under ranges that may overlap, and finds those that cover a point
or overlap another range. Endpoints can be of any type that you can order and copy, and values of
any type that borrows nothing.

Add it to a program with `stet add DIR local/intervaltree`, where DIR is this folder.

```stet
import local/intervaltree { IntervalTree, Range }

fn earlier(a: Int, b: Int) -> Bool { a < b }

fn main() {
  var room = IntervalTree<Int, Text>.new()
  choir = room.insert(Range.half_open(9, 11), "Choir", earlier)
  _ = room.insert(Range.half_open(11, 13), "Chess", earlier)
  _ = room.insert(Range { lower: :closed(18), upper: :unbounded }, "Cleaning", earlier)

  for clash in room.overlapping(Range.half_open(10, 12), earlier) {
    Console.print(clash.value)  // Choir, and then Chess
  }

  _ = room.remove(choir, earlier)
  Console.print("{room.covering(10, earlier).size}")  // 0
}
```

demo/main.stet is a longer example, which turns down bookings that clash.

## Calls
| Call | What it does | Time, for n entries and k results |
|-|-|-|
| `insert(range, value, before)` | Stores a value, and returns its handle. | log n |
| `remove(handle, before)` | Takes the entry out and returns its value, or none if it's already gone. | log n |
| `covering(point, before)` | Lists the entries that include a point. | (k + 1) log n |
| `overlapping(range, before)` | Lists the entries that overlap a range. | (k + 1) log n |
| `entries()` | Lists all the entries. | n |
| `size` | Counts them. | constant |

- **Ranges.** Each end is `:closed(x)`, `:open(x)` or `:unbounded`. `Range.closed(a, b)`,
  `Range.open(a, b)` and `Range.half_open(a, b)` make the usual ones. Only the ends are compared, so
  `Range.open(1, 2)` isn't empty, and overlaps itself, though it covers no integer.
- **Refusals.** `insert` and `overlapping` fail with `:backwards` for a range such as
  `Range.closed(2, 1)`, and with `:empty` for one such as `Range.half_open(1, 1)`. Nothing changes.
- **The ordering.** `before(a, b)` says whether a comes strictly before b. Pass the same one to every
  call on a tree. It has to be a strict weak order, which `<=` isn't, and nor is `<` once a float is
  NaN. The tree doesn't check that, and gives wrong answers without it. Two endpoints are at the same
  place if neither comes before the other.
- **Results** are sorted by lower end: unbounded first, and closed before open at the same place.
  Ties are in the order they were inserted. Each result has a `range`, a `value` and a `handle()`.
  They're borrowed from the tree, so to remove what you found, first collect the handles, as in
  `room.covering(12, earlier).map(entry => entry.handle())`.
- **Handles** tell apart entries with the same range. Use one only with the tree that it came from,
  since it may name some other entry in another.

It's an AVL tree in which each node records the last upper end below it. A million entries with Int
endpoints take about 100 MB, and a call in random order takes 1 to 2 microseconds.

## What's proved
These are proved for Int endpoints and values, under every strict weak order that has no side
effects, after any series of insertions and removals. They're about calls that return.

- `covering` and `overlapping` return exactly the entries that checking each in turn would, sorted
  by lower end, with ties in the order they were inserted.
- Two ranges that include the same point always count as overlapping.
- An insertion adds one entry, with the given range and value, and its handle names no other entry.
- A removal takes out the handle's entry and no other, and returns its value. If there's no such
  entry, it changes nothing.
- Removing an entry just inserted restores the earlier contents, and so all earlier answers.
- A range is refused exactly when it's backwards or empty, and a refusal changes nothing.
- The tree is never more than 2 log2(n + 1) levels deep.

## What's only tested
- The times in the table. Tests count the comparisons in each call, for seven patterns of ranges, and
  test/million.stet runs a million entries.
- That a removed entry's handle never finds a later one, and that an entry's `handle()` is the one
  that `insert` returned.
- Other types: Text and float endpoints, Text values, and a value that can't be copied.
- That `Range.closed`, `Range.open` and `Range.half_open` make the ends that they're named for.
- That no call panics or runs forever. Overflow and stack depth are checked at run time.

The tests also compare every small query with a plain list, after generated insertions and removals.
