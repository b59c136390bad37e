// This file is only here for its proofs. The package's users can't import it.
import ./ends { Range, is_nonempty, is_ordering }
import ./intervaltree { Handle, IntervalTree }

fn ascending(a: Int, b: Int) -> Bool { a < b }

pub type Change = insert(Range<Int>, Int) | remove(Handle<Int>)

// Each method's claims are about a valid tree. This says that there's no other kind, whatever is
// inserted or removed, and whichever handles are used.
pub fn after_changes(changes: [Change], before: fn(Int, Int) -> Bool) -> IntervalTree<Int, Int> {
  claim if is_ordering(before) { result.is_valid(before) }

  var tree = IntervalTree<Int, Int>.new()
  for change in changes {
    match change {
      :insert(range, value) => _ = tree.insert(range, value, before) catch _ { continue }
      :remove(handle) => _ = tree.remove(handle, before)
    }
  }

  tree
}

pub type Call =
  | insert(Range<Int>, Int)
  | remove(Handle<Int>)
  | entries
  | covering(Int)
  | overlapping(Range<Int>)

// No series of calls panics or runs forever. Nothing is asked of `before` or of the handles. The
// prover can't rule out running out of stack, but `IntervalTree.is_shallow` limits the depth.
pub fn make_calls(calls: [Call], before: fn(Int, Int) -> Bool) {
  claim never panics except ["deep recursion"]
  claim terminates

  var tree = IntervalTree<Int, Int>.new()
  for done, call in calls {
    invariant tree.size <= tree.insertions() <= done

    match call {
      :insert(range, value) => _ = tree.insert(range, value, before) catch _ { continue }
      :remove(handle) => _ = tree.remove(handle, before)
      :entries => _ = tree.entries().map(found => found.handle())
      :covering(point) => _ = tree.covering(point, before)
      :overlapping(range) => _ = tree.overlapping(range, before) catch _ { continue }
    }
  }
}

// Removing an entry just inserted gives its value back and restores the contents. The queries'
// claims say that their answers depend on nothing else.
pub fn insert_then_remove(
  edit tree: IntervalTree<Int, Int>,
  range: Range<Int>,
  value: Int,
  before: fn(Int, Int) -> Bool,
) -> Int? {
  claim if (old tree).is_valid(before) {
    tree.is_valid(before) and identical(tree.contents(), (old tree).contents())
  }

  claim if (old tree).is_valid(before) and succeeds { result == value }

  handle = tree.insert(range, value, before)
  tree.remove(handle, before)
}

// No clash is missed: two ranges that include the same point always overlap.
pub proof fn a_shared_point_is_an_overlap(
  a: Range<Int>,
  b: Range<Int>,
  point: Int,
  before: fn(Int, Int) -> Bool,
) {
  require is_ordering(before), a.includes(point, before), b.includes(point, before)
  claim a.overlaps(b, before)
}

// No range is refused if it includes a point.
pub proof fn a_range_with_a_point_is_nonempty(
  range: Range<Int>,
  point: Int,
  before: fn(Int, Int) -> Bool,
) {
  require is_ordering(before), range.includes(point, before)
  claim is_nonempty(range.lower, range.upper, before)
}

pub proof fn usual_ranges_are_as_named(a: Int, b: Int, point: Int) {
  claim Range.closed(a, b).includes(point, ascending) == (a <= point <= b)
  claim Range.open(a, b).includes(point, ascending) == (a < point < b)
  claim Range.half_open(a, b).includes(point, ascending) == (a <= point < b)
}

// This doesn't name `is_nonempty` or `is_backwards`, so it would catch a slip in those.
pub fn query_half_open(tree: IntervalTree<Int, Int>, start: Int, end: Int) {
  claim if tree.is_valid(ascending) {
    succeeds == (start < end)
      and (fails :empty) == (start == end)
      and (fails :backwards) == (start > end)
  }

  _ = tree.overlapping(Range.half_open(start, end), ascending)
}

// No clash is made up: half-open bookings overlap only if both start before either ends.
pub proof fn half_open_ranges_overlap_at_a_point(a: Int, b: Int, c: Int, d: Int) {
  require a < b, c < d

  spec first = Range.half_open(a, b)
  spec second = Range.half_open(c, d)
  claim first.overlaps(second, (x, y) => x < y) == (max(a, c) < min(b, d))
}

// The claims that ask for an ordering aren't about nothing.
pub proof fn less_than_is_an_ordering() { claim is_ordering<Int>((a, b) => a < b) }
