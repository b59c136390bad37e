// Finds the free stretches of a window one at a time, by going through the entries that overlap it
// in order.
part proofs/sweep

import ./avl { Search, Tree }
import ./ends {
  End, Range, are_apart, beside, ends_before, is_nonempty, is_ordering, leaves_a_gap, reaches,
  starts_earlier,
}
import ./entry { Entry, count_at, is_in_order }

internal type Sweep<K: Owned + Copy, V: Owned> {
  window: read Range<K>,
  capacity: Int,
  search: Search<K, V>,

  // The upper ends of the entries so far that end last. There are fewer than `capacity` of them,
  // and any other entry so far ends before `start`, or before the next entry starts.
  uppers: Heap<read End<K>>,

  // The earliest that the next stretch can start, or none if there are no more.
  start: End<K>?,
}

internal fn Sweep.new(tree: Tree<K, V>, window: Range<K>, capacity: Int) -> Sweep<K, V> {
  start = if capacity > 0 { some(window.lower) } else { none }
  Sweep { window, capacity, search: Search.new(tree), uppers: Heap(), start }
}

// The next free stretch. This looks no further than the entry that ends it.
internal fn Sweep.next(edit self, before: fn(K, K) -> Bool) -> Range<K>? {
  spec was_valid = (old self).is_valid(before)
  claim if result is not none { @steps_left() < (old self).steps_left() }
  claim if result is none { @start is none }
  claim if was_valid { @is_valid(before) }
  claim if was_valid {
    every place: End<K> {
      (old self).will_find(place, before)
        == (is_in(place, result, before) or @will_find(place, before))
    }
  }

  claim if was_valid and result is some(stretch) {
    is_nonempty(stretch.lower, stretch.upper, before)
      and has_begun(old @start, stretch.lower, before)
      and is_clear_of(@start, stretch, before)
  }

  while @start is not none {
    decreases @search.unvisited().size
    invariant @search.unvisited().size <= (old @search).unvisited().size
    invariant @start is none or old @start is not none
    invariant if was_valid { @is_valid(before) }
    invariant if was_valid {
      every place: End<K> {
        @will_find(place, before) == (old self).will_find(place, before)
      }
    }

    spec earlier = self
    entry = @search.next(@window, before)
      else return stretch_between(try @start.take(), @window.upper, before)

    proof if was_valid {
      prove is_in_order(earlier.search.remaining(@window, before), before)
      counts_begin_at_the_first(entry, @search.remaining(@window, before), before)
    }

    // The entry overlaps the window, so a stretch that ends where it starts needs no trimming.
    full_until = occupy(edit @uppers, entry.range, @capacity, before) else continue
    stretch = skip_full(edit @start, entry.range.lower, full_until, before)
    if stretch is not none { return stretch }
  }

  none
}

// Adds a range that starts no earlier than those before it. If that uses up the capacity where it
// starts, this returns how long that lasts, which is until the first of them ends.
fn occupy<K>(
  edit uppers: Heap<read End<K>>,
  take range: read Range<K>,
  capacity: Int,
  before: fn(K, K) -> Bool,
) -> read End<K>? {
  spec was_valid = is_ordering(before) and has_room((old uppers).items(), capacity, before)
  claim if was_valid { has_room(uppers.items(), capacity, before) }
  claim if was_valid and result is some(upper) { is_nonempty(range.lower, upper, before) }
  claim if was_valid {
    every place: End<K> {
      accounts_for(place, (old uppers).items(), uppers.items(), range, result, capacity, before)
    }
  }

  proof if was_valid { uppers_are_ordered(uppers.items() + [range.upper], before) }
  uppers.push(range.upper, (a, b) => ends_before(a, b, before))
  if uppers.size < capacity { return none }

  spec all = uppers.items()
  proof if was_valid { uppers_are_ordered(all, before) }
  first = try uppers.pop((a, b) => ends_before(a, b, before))
  proof if was_valid {
    full_until_the_first_ends((old uppers).items(), all, uppers.items(), first, range, before)
  }

  if reaches(first, range.lower, before) { first } else { none }
}

// Moves `start` past a range that's full, and returns any free stretch that comes before it.
fn skip_full<K: Owned + Copy>(
  edit start: End<K>?,
  lower: End<K>,
  upper: End<K>,
  before: fn(K, K) -> Bool,
) -> Range<K>? {
  spec is_valid = is_ordering(before) and is_nonempty(lower, upper, before)
  claim start is none or old start is not none
  claim if is_valid and start is some(next) { has_begun(old start, next, before) }
  claim if is_valid {
    every place: End<K> {
      is_in(place, result, before)
        == (has_begun(old start, place, before) and starts_earlier(place, lower, before))
    }
  }

  claim if is_valid {
    every place: End<K> {
      has_begun(start, place, before)
        == (has_begun(old start, place, before) and not is_nonempty(place, upper, before))
    }
  }

  claim if is_valid and result is some(stretch) {
    is_nonempty(stretch.lower, stretch.upper, before)
      and identical(old start, some(stretch.lower))
      and is_clear_of(start, stretch, before)
  }

  // It may lie within one that has already been skipped.
  if not reaches(upper, try start, before) { return none }
  free_from = try replace(edit start, beside(upper))
  stretch_between(free_from, try beside(lower), before)
}

fn stretch_between<K: Owned + Copy>(
  take lower: End<K>,
  take upper: End<K>,
  before: fn(K, K) -> Bool,
) -> Range<K>? {
  if reaches(upper, lower, before) { Range { lower, upper } } else { none }
}

// Whether a place is in one of the stretches that `next` has yet to return. It does no harm to
// count the `uppers` from before their entries start, since they're too few to fill a place.
internal spec fn Sweep.will_find(self, place: End<K>, before: fn(K, K) -> Bool) -> Bool {
  later = count_at(@search.remaining(@window, before), place, before)
  has_begun(@start, place, before)
    and is_nonempty(place, @window.upper, before)
    and count_reaching(@uppers.items(), place, before) + later < @capacity
}

// The stretches that `next` has yet to return. This calls the code, so it says nothing of what's
// free. It's for claiming that two queries agree.
internal spec fn Sweep.remaining(self, before: fn(K, K) -> Bool) -> [Range<K>] {
  decreases @steps_left()

  (stretch, rest) = @advanced(before) else return []
  [stretch] + rest.remaining(before)
}

// `next`, in a form that a claim can call.
fn Sweep.advanced(self, before: fn(K, K) -> Bool) -> (Range<K>, Sweep<K, V>)? {
  var rest = copy self
  stretch = try rest.next(before)
  (stretch, rest)
}

internal spec fn Sweep.is_valid(self, before: fn(K, K) -> Bool) -> Bool {
  is_ordering(before)
    and (@start is none
      or (@search.is_valid(before) and has_room(@uppers.items(), @capacity, before)))
}

internal spec fn Sweep.steps_left(self) -> Int {
  @search.unvisited().size + Int(@start is not none)
}

// Whether no stretch that's still to come could be joined to one of these.
internal spec fn Sweep.is_beyond(self, stretches: [Range<K>], before: fn(K, K) -> Bool) -> Bool {
  every stretch in stretches { is_clear_of(@start, stretch, before) }
}

spec fn has_room<K>(uppers: [read End<K>], capacity: Int, before: fn(K, K) -> Bool) -> Bool {
  uppers.size < capacity and is_heap(uppers, (a, b) => ends_before(a, b, before))
}

spec fn count_reaching<K>(uppers: [read End<K>], place: End<K>, before: fn(K, K) -> Bool) -> Int {
  uppers.count(upper => is_nonempty(place, upper, before))
}

// From where a range starts, a place is either reported as full, or still has its exact count.
spec fn accounts_for<K>(
  place: End<K>,
  earlier: [read End<K>],
  kept: [read End<K>],
  range: Range<K>,
  full_until: read End<K>?,
  capacity: Int,
  before: fn(K, K) -> Bool,
) -> Bool {
  if starts_earlier(place, range.lower, before) { return true }
  count = count_reaching(earlier, place, before) + Int(is_nonempty(place, range.upper, before))
  if full_until is some(upper) and is_nonempty(place, upper, before) { return count >= capacity }
  count_reaching(kept, place, before) == count
}

spec fn has_begun<K>(start: End<K>?, place: End<K>, before: fn(K, K) -> Bool) -> Bool {
  start is some(lower) and not starts_earlier(place, lower, before)
}

spec fn is_in<K>(place: End<K>, stretch: Range<K>?, before: fn(K, K) -> Bool) -> Bool {
  stretch is some(range) and range.covers(place, before)
}

// Whether nothing from `start` on could be joined to a stretch.
spec fn is_clear_of<K>(start: End<K>?, stretch: Range<K>, before: fn(K, K) -> Bool) -> Bool {
  lower = start else return true
  leaves_a_gap(stretch.upper, lower, before)
}
