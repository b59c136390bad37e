// This file is only here for its proofs. The package's users can't import it.
import ./ends { End, Range, beside, is_nonempty, is_ordering, leaves_a_gap, starts_earlier }
import ./entry { count_at, is_in_order, with_entry }
import ./intervaltree { Entry, Handle, IntervalTree, InvalidRange }

fn ascending(a: Int, b: Int) -> Bool { a < b }

pub type Change<K: Owned> =
  | insert(Range<K>, Int)
  | remove(Handle<K>)
  | change_upper(Handle<K>, End<K>)

pub type Call<K: Owned, V: Owned> =
  | insert(Range<K>, V)
  | remove(Handle<K>)
  | change_upper(Handle<K>, End<K>)
  | entries
  | covering(K)
  | overlapping(Range<K>)
  | first_overlapping(Range<K>)
  | free_stretches(Range<K>, Int)
  | first_free_stretch(Range<K>, Int)

// No series of calls panics or runs forever. Nothing is asked of `before` or of the handles. The
// prover can't rule out running out of stack, but `IntervalTree.is_shallow` limits the depth.
fn make_calls<K: Owned + Copy, V: Owned>(
  take calls: List<Call<K, V>>,
  suits: fn(Range<K>) -> Bool,
  before: fn(K, K) -> Bool,
) -> IntervalTree<K, V> {
  claim never panics except ["deep recursion"]
  claim terminates

  // Each method's claims are about a valid tree. This says that there's no other kind.
  claim if is_ordering(before) { result.is_valid(before) }

  var tree = IntervalTree<K, V>.new()
  for done, call in take calls {
    invariant tree.size <= tree.insertions() <= done

    match take call {
      :insert(range, value) => _ = tree.insert(range, value, before) catch _ { continue }
      :remove(handle) => _ = tree.remove(handle, before)
      :change_upper(handle, upper) => _ = tree.change_upper(handle, upper, before) catch _ {
        continue
      }
      :entries => _ = tree.entries().map(found => found.handle())
      :covering(point) => _ = tree.covering(point, before)
      :overlapping(range) => _ = tree.overlapping(range, before) catch _ { continue }
      :first_overlapping(window) => _ = tree.first_overlapping(window, before) catch _ { continue }
      :free_stretches(window, capacity) => {
        _ = tree.free_stretches(window, capacity, before) catch _ { continue }
      }
      :first_free_stretch(window, capacity) => {
        _ = tree.first_free_stretch(window, capacity, suits, before) catch _ { continue }
      }
    }
  }

  tree
}

// Generic code is proved just for the types that it's used with. These four have the claims of
// `make_calls`, and of every method, proved for theirs.

pub fn with_ints(
  take calls: List<Call<Int, Int>>,
  suits: fn(Range<Int>) -> Bool,
  before: fn(Int, Int) -> Bool,
) {
  _ = make_calls(calls, suits, before)
}

pub unique type Ticket { name: Text }

pub fn with_texts(
  take calls: List<Call<Text, Ticket>>,
  suits: fn(Range<Text>) -> Bool,
  before: fn(Text, Text) -> Bool,
) {
  _ = make_calls(calls, suits, before)
}

pub fn with_floats(
  take calls: List<Call<F64, Text>>,
  suits: fn(Range<F64>) -> Bool,
  before: fn(F64, F64) -> Bool,
) {
  _ = make_calls(calls, suits, before)
}

pub type Number = F64 where not it.is_nan()

pub fn with_numbers(
  take calls: List<Call<Number, Text>>,
  suits: fn(Range<Number>) -> Bool,
  before: fn(Number, Number) -> Bool,
) {
  _ = make_calls(calls, suits, before)
}

// Removing an entry just inserted gives its value back and restores the contents. The queries'
// claims say that their answers depend on nothing else.
pub fn insert_then_remove(
  edit tree: IntervalTree<Int, Int>,
  range: Range<Int>,
  value: Int,
  before: fn(Int, Int) -> Bool,
) -> Int? {
  claim if (old tree).is_valid(before) {
    tree.is_valid(before) and identical(tree.contents(), (old tree).contents())
  }

  claim if (old tree).is_valid(before) and succeeds { result == value }

  handle = tree.insert(range, value, before)
  tree.remove(handle, before)
}

// A change can always be undone: the end that it reports is never refused, and putting it back
// restores the contents. The result says whether the undoing, if any was needed, went through.
pub fn change_then_undo(
  edit tree: IntervalTree<Int, Int>,
  handle: Handle<Int>,
  upper: End<Int>,
  before: fn(Int, Int) -> Bool,
) -> Bool {
  claim if (old tree).is_valid(before) {
    result and tree.is_valid(before) and identical(tree.contents(), (old tree).contents())
  }

  previous = (tree.change_upper(handle, upper, before) catch _ { none }) else return true
  (tree.change_upper(handle, previous, before) catch _ { none }) == upper
}

// A booking that was canceled once can't cancel another. Whatever happens in between, the second
// removal finds nothing.
pub fn remove_twice(
  edit tree: IntervalTree<Int, Int>,
  handle: Handle<Int>,
  changes: [Change<Int>],
  before: fn(Int, Int) -> Bool,
) -> Int? {
  claim if (old tree).is_valid(before) { result is none }

  _ = try tree.remove(handle, before)
  for change in changes {
    invariant if (old tree).is_valid(before) {
      tree.is_valid(before)
        and tree.has_issued(handle)
        and every stored in tree.contents() { not handle.names(stored, before) }
    }

    match change {
      :insert(range, value) => _ = tree.insert(range, value, before) catch _ { continue }
      :remove(other) => _ = tree.remove(other, before)
      :change_upper(other, upper) => _ = tree.change_upper(other, upper, before) catch _ {
        continue
      }
    }
  }

  tree.remove(handle, before)
}

// An entry stays until it's removed, and its handle still finds it, however many others come and
// go, and however its end or theirs is changed. Every other handle from this tree has another
// serial, by `insert`'s claim on `has_issued`.
pub fn insert_and_remove_later(
  edit tree: IntervalTree<Int, Int>,
  range: Range<Int>,
  value: Int,
  changes: [Change<Int>],
  before: fn(Int, Int) -> Bool,
) -> Int? {
  claim if (old tree).is_valid(before) and succeeds { result == value }

  handle = tree.insert(range, value, before)
  for change in changes {
    invariant if (old tree).is_valid(before) {
      tree.is_valid(before)
        and any stored in tree.contents() { handle.names(stored, before) and stored.value == value }
    }

    match change {
      :insert(other_range, other) => _ = tree.insert(other_range, other, before) catch _ {
        continue
      }
      :remove(other) => if other.serial != handle.serial { _ = tree.remove(other, before) }
      :change_upper(other, upper) => _ = tree.change_upper(other, upper, before) catch _ {
        continue
      }
    }
  }

  tree.remove(handle, before)
}

// Two handles are recognized as the same exactly when they came from the same insertion, whatever
// has been changed or removed since. The endpoints are floats, since a NaN isn't equal to itself.
// The result has each insertion's handle, and each entry's value is its insertion's position there.
pub fn recognize_handles(
  changes: [Change<F64>],
  before: fn(F64, F64) -> Bool,
) -> (IntervalTree<F64, Int>, List<Handle<F64>>) {
  claim every i in 0..result.1.size {
    every j in 0..result.1.size { result.1[i].is_same_as(result.1[j]) == (i == j) }
  }

  // So is the `handle()` of anything that a query can return.
  claim if is_ordering(before) {
    every stored in result.0.contents() {
      0 <= stored.value < result.1.size and every i in 0..result.1.size {
        stored.handle().is_same_as(result.1[i]) == (stored.value == i)
      }
    }
  }

  var tree = IntervalTree<F64, Int>.new(), handles = List<Handle<F64>>()
  for change in changes {
    invariant tree.insertions() == handles.size
    invariant every i in 0..handles.size { handles[i].serial == i }
    invariant if is_ordering(before) {
      tree.is_valid(before)
        and every stored in tree.contents() { 0 <= stored.value == stored.serial }
    }

    match change {
      :insert(range, _) =>
        handles.push(tree.insert(range, handles.size, before) catch _ { continue })
      :remove(handle) => _ = tree.remove(handle, before)
      :change_upper(handle, upper) => _ = tree.change_upper(handle, upper, before) catch _ {
        continue
      }
    }
  }

  (tree, handles)
}

// The `handle()` of a query's result removes that result, and leaves every other entry in place.
pub fn remove_a_result(
  edit tree: IntervalTree<Int, Int>,
  query: Range<Int>,
  pick: Size,
  before: fn(Int, Int) -> Bool,
) -> Int? {
  spec earlier = (old tree).contents()
  spec results = earlier.filter(stored => stored.range.overlaps(query, before))
  claim if (old tree).is_valid(before) and succeeds and pick < results.size {
    result == results[pick].value
      and identical(tree.contents(), earlier.filter(stored => not identical(stored, results[pick])))
      and tree.size == (old tree).size - 1
  }

  handle = try tree.overlapping(query, before).get(pick)?.handle()
  proof if tree.is_valid(before) { names_only_its_entry(earlier, results[pick], before) }
  tree.remove(handle, before)
}

proof fn names_only_its_entry(
  entries: [Entry<Int, Int>],
  found: Entry<Int, Int>,
  before: fn(Int, Int) -> Bool,
) {
  require is_ordering(before), is_in_order(entries, before), entries.has(found)
  claim identical(
    found.handle().others_in(entries, before),
    entries.filter(stored => not identical(stored, found)),
  )

  prove every stored in entries {
    found.handle().names(stored, before) == identical(stored, found)
  }
}

// Asking for the first clash protects a value: an insertion is refused only if that was, and then
// for the same reason.
pub fn ask_then_insert(
  edit tree: IntervalTree<Int, Int>,
  range: Range<Int>,
  before: fn(Int, Int) -> Bool,
) -> (InvalidRange?, InvalidRange?) {
  claim if (old tree).is_valid(before) { result.0 == result.1 }

  var asking: InvalidRange? = none, inserting: InvalidRange? = none
  _ = tree.first_overlapping(range, before) catch reason { asking = reason }
  _ = tree.insert(range, 0, before) catch reason { inserting = reason }
  (asking, inserting)
}

// Nothing is overbooked: any free stretch can be inserted as it is, and no place in it is then
// covered by more entries than the capacity.
pub fn book_a_stretch(
  edit tree: IntervalTree<Int, Int>,
  window: Range<Int>,
  capacity: Int,
  pick: Size,
  before: fn(Int, Int) -> Bool,
) -> Range<Int>? {
  claim if (old tree).is_valid(before) { succeeds }
  claim if (old tree).is_valid(before) and succeeds and result is some(booked) {
    every place: End<Int> {
      if booked.covers(place, before) { count_at(tree.contents(), place, before) <= capacity }
    }
  }

  stretches = tree.free_stretches(window, capacity, before) catch _ { return none }
  stretch = try stretches.get(pick)
  spec added = Entry.of(stretch, 0, tree.insertions())
  proof if tree.is_valid(before) { an_entry_counts_once(tree.contents(), added, before) }
  _ = tree.insert(stretch, 0, before)
  stretch
}

proof fn an_entry_counts_once(
  entries: [Entry<Int, Int>],
  added: Entry<Int, Int>,
  before: fn(Int, Int) -> Bool,
) {
  claim every place: End<Int> {
    count_at(with_entry(entries, added, before), place, before)
      <= count_at(entries, place, before) + 1
  }
}

// The places in the claims on free stretches take in every point, and the gaps between integers.
pub proof fn places_are_points_and_gaps(range: Range<Int>, a: Int, b: Int, point: Int) {
  claim range.covers(:closed(point), ascending) == range.includes(point, ascending)
  claim Range.open(a, b).covers(:open(point), ascending) == (a <= point < b)
  claim Range.closed(a, b).covers(:open(point), ascending) == (a <= point < b)
}

// Two stretches that are said to be apart have a place between them that's in neither.
pub proof fn a_gap_has_a_place(first: Range<Int>, second: Range<Int>) {
  require leaves_a_gap(first.upper, second.lower, ascending)
  claim beside(first.upper) is some(place)
    and not is_nonempty(place, first.upper, ascending)
    and starts_earlier(place, second.lower, ascending)
}

// No clash is missed: two ranges that include the same point always overlap.
pub proof fn a_shared_point_is_an_overlap(
  a: Range<Int>,
  b: Range<Int>,
  point: Int,
  before: fn(Int, Int) -> Bool,
) {
  require is_ordering(before), a.includes(point, before), b.includes(point, before)
  claim a.overlaps(b, before)
}

// No range is refused if it includes a point.
pub proof fn a_range_with_a_point_is_nonempty(
  range: Range<Int>,
  point: Int,
  before: fn(Int, Int) -> Bool,
) {
  require is_ordering(before), range.includes(point, before)
  claim is_nonempty(range.lower, range.upper, before)
}

pub proof fn usual_ranges_are_as_named(a: Int, b: Int, point: Int) {
  claim Range.closed(a, b).includes(point, ascending) == (a <= point <= b)
  claim Range.open(a, b).includes(point, ascending) == (a < point < b)
  claim Range.half_open(a, b).includes(point, ascending) == (a <= point < b)
}

// This doesn't name `is_nonempty` or `is_backwards`, so it would catch a slip in those.
pub fn query_half_open(tree: IntervalTree<Int, Int>, start: Int, end: Int) {
  claim if tree.is_valid(ascending) {
    succeeds == (start < end)
      and (fails :empty) == (start == end)
      and (fails :backwards) == (start > end)
  }

  _ = tree.overlapping(Range.half_open(start, end), ascending)
}

// A booking whose end has moved is found at just its new hours. This doesn't name `with_upper` or
// `ending_at`, so it would catch a slip in those.
pub fn is_found_after_a_change(
  edit tree: IntervalTree<Int, Int>,
  start: Int,
  end: Int,
  new_end: Int,
  point: Int,
) -> Bool {
  claim if (old tree).is_valid(ascending) { succeeds == (start < end and start < new_end) }
  claim if (old tree).is_valid(ascending) and succeeds { result == (start <= point < new_end) }

  handle = tree.insert(Range.half_open(start, end), 0, ascending)
  _ = tree.change_upper(handle, :open(new_end), ascending)
  tree.covering(point, ascending).any(found => found.handle() == handle)
}

// No clash is made up: half-open bookings overlap only if both start before either ends.
pub proof fn half_open_ranges_overlap_at_a_point(a: Int, b: Int, c: Int, d: Int) {
  require a < b, c < d

  spec first = Range.half_open(a, b)
  spec second = Range.half_open(c, d)
  claim first.overlaps(second, (x, y) => x < y) == (max(a, c) < min(b, d))
}

// The claims that ask for an ordering aren't about nothing.
pub proof fn less_than_is_an_ordering() {
  claim is_ordering<Int>((a, b) => a < b)
  claim is_ordering<Text>((a, b) => a < b)

  // For floats it isn't one, until NaN is ruled out or given a place.
  claim is_ordering<Number>((a, b) => a < b)
  claim is_ordering<F64>((a, b) => a < b or (b.is_nan() and not a.is_nan()))
}
