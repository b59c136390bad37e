// Stores values under ranges that may overlap, and finds those that cover a point or overlap
// another range, and the stretches that they leave free.

pub module

// Each guard has to be provable without claims. One that needs them passes here, but stops the
// release of a program that adds the package. test/as_a_dependency.sh would catch that.
must only panic explicitly

import ./avl
import ./ends { are_apart, comparisons, is_ordering }
import ./entry {
  are_nonempty, count_at, differ_only_in_upper, is_in_order, is_right_change, is_right_refusal,
  with_entry, without_serial,
}
import ./sweep { Sweep }

pub type End<K> = ends.End<K>
pub type Range<K> = ends.Range<K>
pub type InvalidRange = ends.InvalidRange
pub type Entry<K: Owned, V: Owned> = entry.Entry<K, V>
pub type Handle<K: Owned> = entry.Handle<K>

// Values of type V, under ranges whose endpoints are of type K. Neither may borrow, so use Text and
// not Str. V can't be `must finish`, since a refused insertion drops its value. README.md lists all
// the limits.
//
// The tree doesn't store its ordering, so pass the same `before` to every call. It has to be a
// strict weak order, as `(a, b) => a < b` is for anything but a float that's NaN.
pub type IntervalTree<K: Owned + Copy, V: Owned> {
  root: avl.Tree<K, V>,
  next_serial: Int,
  pub readonly size: Size,
}
  // These hold even if the ordering is wrong, which is why a wrong one can't cause a panic.
  claim avl.is_balanced(@root)
  claim @size == avl.listed(@root).size
  claim every stored in avl.listed(@root) { stored.serial < @next_serial }

  // No method, even one that's added later, may start the numbering again and revive old handles.
  claim every pub method { @next_serial >= old @next_serial }

pub fn IntervalTree.new() -> IntervalTree<K, V> {
  claim result.contents().is_empty() and result.size == 0

  IntervalTree { root: none, next_serial: 0, size: 0 }
}

// Stores a value under a range, and returns a handle that this tree has never returned before.
pub fn IntervalTree.insert(
  edit self,
  take range: Range<K>,
  take value: V,
  before: fn(K, K) -> Bool,
) -> Handle<K> fails InvalidRange {
  claim comparisons() <= 1 + 9 * (old self).depth()
  claim if fails { identical(self, old self) }
  claim if (old self).is_valid(before) { @is_valid(before) }
  claim if (old self).is_valid(before) {
    if (old range).refusal(before) is some(reason) { fails reason } else { succeeds }
  }

  claim if succeeds { not (old self).has_issued(result) and @has_issued(result) }

  // Whatever the ordering, all the earlier entries stay, and none has the new handle's serial.
  claim if succeeds {
    identical(without_serial(@contents(), result.serial), (old self).contents())
  }

  // The contents gain one entry with this range and value, and the handle names it and no other.
  spec expected = Entry.of(old range, old value, old @next_serial)
  claim if succeeds and (old self).is_valid(before) {
    identical(@contents(), with_entry((old self).contents(), expected, before))
      and identical(result, expected.handle())
      and result.names(expected, before)
      and (every other in (old self).contents() { not result.names(other, before) })
      and identical(result.others_in(@contents(), before), (old self).contents())
  }

  ends.check(range, before)
  added = Entry.new(range, value, @next_serial)
  handle = added.handle()
  proof if @is_valid(before) {
    // The new entry is the youngest, so the order holds with it after any that it ties with.
    avl.insertion_keeps_order(@contents(), added, before)
    avl.removal_undoes_insertion(@contents(), added, handle, before)
    avl.insertion_keeps_nonempty(@contents(), added, before)
  }

  proof avl.is_shallow(@root)
  avl.insert(edit @root, added, before)
  @next_serial += 1
  @size += 1
  handle
}

// Removes an entry and returns its value, or returns none if it had already been removed.
pub fn IntervalTree.remove(edit self, handle: Handle<K>, before: fn(K, K) -> Bool) -> V? {
  spec earlier = (old self).contents()
  spec named = handle.named_in(earlier, before)
  claim comparisons() <= 10 * (old self).depth()
  claim if result is none { identical(self, old self) } else { @size == old @size - 1 }

  // Whatever the ordering, a handle can only take out the entry that has its serial.
  claim identical(
    without_serial(@contents(), handle.serial),
    without_serial(earlier, handle.serial),
  )

  claim if (old self).is_valid(before) {
    @is_valid(before)
      and identical(@contents(), handle.others_in(earlier, before))
      and if result is some(value) {
        named.size == 1 and identical(value, named[0].value)
      } else {
        named.is_empty()
      }
  }

  if @size == 0 { return none }
  proof if @is_valid(before) {
    avl.removal_keeps_the_rest_valid(@contents(), handle, before)
  }

  proof avl.is_shallow(@root)
  removed = try avl.remove(edit @root, handle, before)
  @size -= 1
  removed.into_value()
}

// Changes an entry's upper end and returns the old one, or returns none if the entry has been
// removed. The entry keeps its value, its handle and its place among the answers.
//
// It refuses an end that would leave the entry's range backwards or empty, as `insert` would.
pub fn IntervalTree.change_upper(
  edit self,
  handle: Handle<K>,
  take upper: End<K>,
  before: fn(K, K) -> Bool,
) -> End<K>? fails InvalidRange {
  spec earlier = (old self).contents()
  claim comparisons() <= 1 + 4 * (old self).depth()
  claim if fails or result is none { identical(self, old self) }

  // Whatever the ordering, all that can change is the upper end of the entry with this serial.
  claim differ_only_in_upper(earlier, @contents(), handle.serial) and @size == old @size

  claim if (old self).is_valid(before) { @is_valid(before) }
  claim if (old self).is_valid(before) and succeeds {
    is_right_change(earlier, @contents(), handle, old upper, result, before)
  }

  claim if (old self).is_valid(before) and fails reason {
    is_right_refusal(earlier, handle, old upper, reason, before)
  }

  proof avl.is_shallow(@root)
  avl.change_upper(edit @root, handle, upper, before)
}

// All the entries, sorted by lower end. Those that tie are in the order they were inserted.
pub fn IntervalTree.entries(self) -> List<read Entry<K, V>> {
  // This goes item by item, since `stet test --coverage` misjudges `identical` on a list of
  // borrows.
  claim result.size == @contents().size
  claim every at in 0..result.size { identical(result[at], @contents()[at]) }

  var found = List<read Entry<K, V>>()
  avl.collect_all(@root, edit found)
  found
}

// The entries whose ranges overlap `query`, in the same order as `entries`.
//
// `query` is just what the other calls name `window`. Both names have to stay, since a caller may
// label an argument with its parameter's name.
pub fn IntervalTree.overlapping(
  self,
  query: Range<K>,
  before: fn(K, K) -> Bool,
) -> List<read Entry<K, V>> fails InvalidRange {
  from self
  claim if @is_valid(before) {
    if query.refusal(before) is some(reason) { fails reason } else { succeeds }
  }

  claim if succeeds and @is_valid(before) {
    identical(result, @contents().filter(stored => stored.range.overlaps(query, before)))
  }

  claim if succeeds and @is_valid(before) { comparisons() <= 2 + 4 * @depth() * (result.size + 1) }
  claim if fails { comparisons() <= 1 }

  proof if @is_valid(before) { avl.search_is_cheap(@root, query, before) }
  ends.check(query, before)
  var found = List<read Entry<K, V>>()
  avl.collect_overlapping(@root, query, before, edit found)
  found
}

// The first entry that `overlapping` would list, in logarithmic time however many it would.
// `window` is that call's `query`.
//
// It refuses exactly the ranges that `insert` does, so asking it first protects a value that a
// refused insertion would drop.
pub fn IntervalTree.first_overlapping(
  self,
  window: Range<K>,
  before: fn(K, K) -> Bool,
) -> read Entry<K, V>? fails InvalidRange {
  from self
  claim if @is_valid(before) {
    if window.refusal(before) is some(reason) { fails reason } else { succeeds }
  }

  spec clashes = @contents().filter(stored => stored.range.overlaps(window, before))
  claim if succeeds and @is_valid(before) {
    if result is some(first) {
      clashes.size > 0 and identical(first, clashes[0])
    } else {
      clashes.is_empty()
    }
  }

  claim if succeeds and @is_valid(before) { comparisons() <= 2 + 4 * @depth() }
  claim if fails { comparisons() <= 1 }

  ends.check(window, before)
  var search = avl.Search.new(@root)
  search.next(window, before)
}

// The entries whose ranges include `point`, in the same order as `entries`.
pub fn IntervalTree.covering(self, point: K, before: fn(K, K) -> Bool) -> List<read Entry<K, V>> {
  from self
  claim if @is_valid(before) {
    identical(result, @contents().filter(stored => stored.range.includes(point, before)))
  }

  claim if @is_valid(before) { comparisons() <= 1 + 4 * @depth() * (result.size + 1) }

  proof if @is_valid(before) {
    avl.search_is_cheap(@root, Range.closed(point, point), before)
    avl.a_point_is_a_closed_range(@contents(), point, before)
  }

  var found = List<read Entry<K, V>>()
  avl.collect_overlapping(@root, Range.closed(point, point), before, edit found)
  found
}

// The parts of `window` that fewer than `capacity` entries cover, in order, and each as long as it
// can be. Nothing is free at a capacity of zero or less.
pub fn IntervalTree.free_stretches(
  self,
  window: Range<K>,
  capacity: Int,
  before: fn(K, K) -> Bool,
) -> List<Range<K>> fails InvalidRange {
  claim if @is_valid(before) {
    if window.refusal(before) is some(reason) { fails reason } else { succeeds }
  }

  claim if succeeds and @is_valid(before) {
    every place: End<K> {
      result.any(stretch => stretch.covers(place, before))
        == @is_free(place, window, capacity, before)
    }
  }

  claim if succeeds and @is_valid(before) { are_apart(result, before) }

  spec all = @swept(window, capacity, before)
  claim if succeeds and @is_valid(before) { identical(result, all) }
  claim if fails { comparisons() <= 1 }

  ends.check(window, before)
  var stretches = Sweep.new(@root, window, capacity), found = List<Range<K>>()
  proof if @is_valid(before) { sweep.only_clashes_count(@contents(), window, before) }

  // `stet prove` lists these invariants as "Not proved, since this program doesn't build their
  // code", but it does prove them. See proofs/README.md.
  loop {
    decreases stretches.steps_left()
    invariant if @is_valid(before) { stretches.is_valid(before) and are_apart(found, before) }
    invariant if @is_valid(before) { stretches.is_beyond(found, before) }
    invariant if @is_valid(before) { identical(found + stretches.remaining(before), all) }
    invariant if @is_valid(before) {
      every place: End<K> {
        @is_free(place, window, capacity, before)
          == (found.any(earlier => earlier.covers(place, before))
            or stretches.will_find(place, before))
      }
    }

    spec previous = stretches
    stretch = stretches.next(before) else return found
    proof if @is_valid(before) {
      sweep.stays_apart(found, stretch, previous, stretches, before)
    }

    found.push(stretch)
  }
}

// Offers `suits` the stretches that `free_stretches` would list, in order and once each, and
// returns the first that it accepts. Entries that start after that one ends cost nothing.
pub fn IntervalTree.first_free_stretch(
  self,
  window: Range<K>,
  capacity: Int,
  suits: fn(Range<K>) -> Bool,
  before: fn(K, K) -> Bool,
) -> Range<K>? fails InvalidRange {
  claim if @is_valid(before) {
    if window.refusal(before) is some(reason) { fails reason } else { succeeds }
  }

  spec expected = @swept(window, capacity, before).first_where(stretch => suits(stretch))
  claim if succeeds and @is_valid(before) { identical(result, expected) }
  claim if fails { comparisons() <= 1 }

  ends.check(window, before)
  var stretches = Sweep.new(@root, window, capacity)

  // As in `free_stretches`, the invariant is proved, though it's listed as "Not proved".
  while stretches.next(before) is some(stretch) {
    decreases stretches.steps_left()
    invariant if @is_valid(before) {
      identical(stretches.remaining(before).first_where(later => suits(later)), expected)
    }

    if suits(stretch) { return stretch }
  }

  none
}

// The claims above are written in terms of these definitions, which are never compiled.

pub spec fn IntervalTree.contents(self) -> [Entry<K, V>] { avl.listed(@root) }

// Whether a place is in the window, and fewer entries than the capacity cover it.
pub spec fn IntervalTree.is_free(
  self,
  place: End<K>,
  window: Range<K>,
  capacity: Int,
  before: fn(K, K) -> Bool,
) -> Bool {
  window.covers(place, before) and count_at(@contents(), place, before) < capacity
}

// What `free_stretches` returns.
pub spec fn IntervalTree.swept(
  self,
  window: Range<K>,
  capacity: Int,
  before: fn(K, K) -> Bool,
) -> [Range<K>] {
  Sweep.new(@root, window, capacity).remaining(before)
}

// How many entries have ever been inserted.
pub spec fn IntervalTree.insertions(self) -> Int { @next_serial }

// Whether the handle's number has been given out. Each insertion takes a new one.
pub spec fn IntervalTree.has_issued(self, handle: Handle<K>) -> Bool {
  handle.serial < @next_serial
}

// True of a new tree under any ordering, and kept by every call that's given that ordering.
pub spec fn IntervalTree.is_valid(self, before: fn(K, K) -> Bool) -> Bool {
  is_ordering(before)
    and avl.is_up_to_date(@root, before)
    and is_in_order(@contents(), before)
    and are_nonempty(@contents(), before)
}

// The number of nodes in the longest descent.
pub spec fn IntervalTree.depth(self) -> Int { avl.depth(@root) }

// Any tree of n entries is at most 2 * log2(n + 1) deep, whatever orderings it was given.
pub proof fn IntervalTree.is_shallow(self) {
  claim 1 << ((@depth() + 1) / 2) <= @size + 1

  avl.is_shallow(@root)
}
