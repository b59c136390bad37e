// Finds the free stretches of a window one at a time, by going through the entries that overlap it
// in order.
import ./avl { Search, Tree }
import ./ends { End, Range, beside, ends_before, reaches }

internal type Sweep<K: Owned + Copy, V: Owned> {
  window: read Range<K>,
  capacity: Int,
  search: Search<K, V>,

  // The upper ends of the entries so far that end last. There are fewer than `capacity` of them,
  // and any other entry so far has ended before the next place that could be full.
  uppers: Heap<read End<K>>,

  // The earliest that the next stretch can start, or none if there are no more.
  start: End<K>?,
}

internal fn Sweep.new(tree: Tree<K, V>, window: Range<K>, capacity: Int) -> Sweep<K, V> {
  start = if capacity > 0 { some(window.lower) } else { none }
  Sweep { window, capacity, search: Search.new(tree), uppers: Heap(), start }
}

// The next free stretch. This looks no further than the entry that ends it.
internal fn Sweep.next(edit self, before: fn(K, K) -> Bool) -> Range<K>? {
  while @start is not none {
    entry = @search.next(@window, before)
      else return stretch_between(try @start.take(), @window.upper, before)

    full_until = occupy(edit @uppers, entry.range, @capacity, before) else continue
    stretch = skip_full(edit @start, entry.range.lower, full_until, before)
    if stretch is not none { return stretch }
  }

  none
}

// Adds a range that starts no earlier than those before it. If that uses up the capacity where it
// starts, this returns how long that lasts, which is until the first of them ends.
fn occupy<K>(
  edit uppers: Heap<read End<K>>,
  take range: read Range<K>,
  capacity: Int,
  before: fn(K, K) -> Bool,
) -> read End<K>? {
  uppers.push(range.upper, (a, b) => ends_before(a, b, before))
  if uppers.size < capacity { return none }
  first = try uppers.pop((a, b) => ends_before(a, b, before))
  if reaches(first, range.lower, before) { first } else { none }
}

// Moves `start` past a range that's full, and returns any free stretch that comes before it.
fn skip_full<K: Owned + Copy>(
  edit start: End<K>?,
  lower: End<K>,
  upper: End<K>,
  before: fn(K, K) -> Bool,
) -> Range<K>? {
  // It may lie within one that has already been skipped.
  if not reaches(upper, try start, before) { return none }
  free_from = try replace(edit start, beside(upper))
  stretch_between(free_from, try beside(lower), before)
}

fn stretch_between<K: Owned + Copy>(
  take lower: End<K>,
  take upper: End<K>,
  before: fn(K, K) -> Bool,
) -> Range<K>? {
  if reaches(upper, lower, before) { Range { lower, upper } } else { none }
}
