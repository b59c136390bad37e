// Lemmas on the free stretches. The last two are for `IntervalTree.free_stretches`, and the rest
// are for sweep.stet.
part of sweep

// Why a heap can hold upper ends.
proof fn uppers_are_ordered<K>(uppers: [read End<K>], before: fn(K, K) -> Bool) {
  require is_ordering(before)
  claim is_strict_weak_order(uppers, (a, b) => ends_before(a, b, before))
}

// A place that the first end reaches is reached by them all, and no other needs that end counted.
proof fn full_until_the_first_ends<K>(
  earlier: [read End<K>],
  all: [read End<K>],
  kept: [read End<K>],
  first: End<K>,
  range: Range<K>,
  before: fn(K, K) -> Bool,
) {
  spec full_until = if is_nonempty(range.lower, first, before) { some(first) } else { none }

  require is_ordering(before)
  require is_permutation(all, earlier + [range.upper]), is_permutation(kept + [first], all)
  require is_minimum(first, all, (a, b) => ends_before(a, b, before))

  claim every place: End<K> {
    accounts_for(place, earlier, kept, range, full_until, all.size, before)
  } by {
    spec count = count_reaching(all, place, before)
    prove count
      == count_reaching(earlier, place, before) + Int(is_nonempty(place, range.upper, before))
    prove count == count_reaching(kept, place, before) + Int(is_nonempty(place, first, before))
    if is_nonempty(place, first, before) {
      prove every upper in all { is_nonempty(place, upper, before) }
      prove count == all.size
    }
  }
}

// Why a stretch can be returned without a look at the later entries.
proof fn counts_begin_at_the_first<K: Owned, V: Owned>(
  first: Entry<K, V>,
  rest: [Entry<K, V>],
  before: fn(K, K) -> Bool,
) {
  require is_ordering(before), is_in_order([first] + rest, before)
  claim every place: End<K> {
    count_at([first] + rest, place, before)
      == Int(first.range.covers(place, before)) + count_at(rest, place, before)
  }

  claim every place: End<K> {
    if starts_earlier(place, first.range.lower, before) { count_at(rest, place, before) == 0 }
  } by {
    prove every entry in rest { first.precedes(entry, before) }
  }
}

// Why a sweep may leave out the entries that don't overlap its window.
internal proof fn only_clashes_count<K: Owned, V: Owned>(
  entries: [Entry<K, V>],
  window: Range<K>,
  before: fn(K, K) -> Bool,
) {
  spec clashes = entries.filter(entry => entry.range.overlaps(window, before))

  require is_ordering(before)

  claim every place: End<K> {
    if window.covers(place, before) {
      count_at(clashes, place, before) == count_at(entries, place, before)
    }
  } by {
    prove every entry in entries {
      if entry.range.covers(place, before) { entry.range.overlaps(window, before) }
    }
  }
}

// A stretch that comes between two states of a sweep is apart from all the others.
internal proof fn stays_apart<K: Owned + Copy, V: Owned>(
  found: [Range<K>],
  stretch: Range<K>,
  previous: Sweep<K, V>,
  next: Sweep<K, V>,
  before: fn(K, K) -> Bool,
) {
  require is_ordering(before), are_apart(found, before), previous.is_beyond(found, before)
  require is_nonempty(stretch.lower, stretch.upper, before)
  require has_begun(previous.start, stretch.lower, before), is_clear_of(next.start, stretch, before)

  claim are_apart(found + [stretch], before) and next.is_beyond(found + [stretch], before)
}
