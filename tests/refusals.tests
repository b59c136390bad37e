// Every call that takes a range, a window or an upper end refuses one that's backwards or empty.
import intervaltree { End, IntervalTree, Range }
import ../number_line { ascending }
import ./helpers { everything, hours, noted, ranges_in, tree_of }

test "a refused range changes nothing" {
  var tree = IntervalTree<Int, Text>.new()
  _ = tree.insert(Range.closed(1, 2), "kept", ascending)
  earlier = copy tree
  expect tree.insert(Range.closed(2, 1), "lost", ascending) fails :backwards
  expect tree.insert(Range.half_open(1, 1), "lost", ascending) fails :empty
  expect tree == earlier
}

test "a backwards or empty query is refused, even by an empty tree" {
  tree = IntervalTree<Int, Text>.new()
  expect tree.overlapping(Range.closed(2, 1), ascending) fails :backwards
  expect tree.overlapping(Range.open(1, 1), ascending) fails :empty
}

test "a query is refused for the same reason as an insertion" {
  low = each(0, 1)
  high = each(0..=low)
  range = Range<Int> {
    lower: each(End.closed(low), End.open(low)),
    upper: each(End.closed(high), End.open(high)),
  }

  var tree = IntervalTree<Int, Text>.new()
  _ = tree.insert(Range.closed(0, 1), "kept", ascending)
  if high < low {
    expect tree.overlapping(range, ascending) fails :backwards
    expect tree.first_overlapping(range, ascending) fails :backwards
    expect tree.insert(range, "lost", ascending) fails :backwards
  } else if range != Range.closed(low, low) {
    expect tree.overlapping(range, ascending) fails :empty
    expect tree.first_overlapping(range, ascending) fails :empty
    expect tree.insert(range, "lost", ascending) fails :empty
  }
}

test "a backwards or empty window is refused, whatever the entries and the capacity" {
  tree = each(IntervalTree<Int, Int>.new(), tree_of([everything]))
  capacity = each(-1, 0, 1)
  expect tree.first_overlapping(Range.closed(5, 4), ascending) fails :backwards
  expect tree.first_overlapping(hours(5, 5), ascending) fails :empty
  expect tree.free_stretches(Range.closed(5, 4), capacity, ascending) fails :backwards
  expect tree.free_stretches(hours(5, 5), capacity, ascending) fails :empty

  var offered = List<Range<Int>>()
  expect tree.first_free_stretch(
    Range.closed(5, 4),
    capacity,
    free => noted(edit offered, free, true),
    ascending,
  ) fails :backwards
  expect tree.first_free_stretch(
    hours(5, 5),
    capacity,
    free => noted(edit offered, free, true),
    ascending,
  ) fails :empty
  expect offered.is_empty()
}

test "an end that would leave the range backwards or empty is refused, and changes nothing" {
  var tree = IntervalTree<Int, Text>.new()
  closed = tree.insert(hours(9, 11), "closed", ascending)
  open = tree.insert(Range.open(9, 11), "open", ascending)
  earlier = copy tree

  expect tree.change_upper(
    each(closed, open),
    each(End.closed(8), End.open(8)),
    ascending,
  ) fails :backwards
  expect tree.change_upper(closed, :open(9), ascending) fails :empty
  expect tree.change_upper(open, each(End.closed(9), End.open(9)), ascending) fails :empty
  expect tree == earlier

  // A single point isn't empty, and nor is the gap between neighboring integers.
  expect tree.change_upper(closed, :closed(9), ascending) == End.open(11)
  expect tree.change_upper(open, :open(10), ascending) == End.open(11)
  expect ranges_in(tree) == [Range.closed(9, 9), Range.open(9, 10)]
}
