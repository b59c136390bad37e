// Changing when an entry ends.
import intervaltree { End, Handle, IntervalTree, Range }
import ../number_line { ascending, ends_below, has_a_step, nonempty_ranges_below }
import ./helpers { hours, ignoring_case, ranges_in, values }
import ./list_model { Row, expect_same_answers }

type Tree = IntervalTree<Int, Text>

test "a meeting runs over, and keeps its handle" {
  var tree = Tree.new()
  a = tree.insert(hours(9, 11), "A", ascending)
  _ = tree.insert(hours(13, 14), "B", ascending)

  expect tree.change_upper(a, :open(12), ascending) == End.open(11)
  expect values(tree.covering(11, ascending)) == ["A"]
  expect tree.covering(12, ascending).is_empty()
  expect tree.free_stretches(hours(8, 15), 1, ascending)
    == [hours(8, 9), hours(12, 13), hours(14, 15)]
  expect tree.size == 2
  expect tree.remove(a, ascending) == "A"
}

test "a stay with no end gets one, and loses it again" {
  var tree = Tree.new()
  a = tree.insert(Range { lower: :closed(9), upper: :unbounded }, "A", ascending)

  expect tree.change_upper(a, :closed(17), ascending) is some(:unbounded)
  expect values(tree.covering(17, ascending)) == ["A"]
  expect tree.first_overlapping(Range { lower: :open(17), upper: :unbounded }, ascending) is none

  expect tree.change_upper(a, :open(17), ascending) == End.closed(17)
  expect tree.covering(17, ascending).is_empty()

  expect tree.change_upper(a, :unbounded, ascending) == End.open(17)
  expect values(tree.covering(1_000_000, ascending)) == ["A"]
}

test "a changed entry keeps its place among those that start with it" {
  var tree = Tree.new()
  handles = ["A", "B", "C"].map(name => tree.insert(hours(5, 7), name, ascending))
  expect tree.change_upper(handles[1], :closed(6), ascending) == End.open(7)
  expect tree.change_upper(handles[0], :open(9), ascending) == End.open(7)

  changed: List<Range<Int>> = [hours(5, 9), Range.closed(5, 6), hours(5, 7)]
  expect values(tree.entries()) == ["A", "B", "C"] and ranges_in(tree) == changed
  expect values(tree.overlapping(Range.open(6, 7), ascending)) == ["A", "C"]

  expect tree.change_upper(handles[2], :open(7), ascending) == End.open(7)
  expect values(tree.entries()) == ["A", "B", "C"] and ranges_in(tree) == changed
}

test "a removed entry is reported as gone, whatever the new end" {
  var tree = Tree.new()
  a = tree.insert(hours(1, 3), "A", ascending)
  expect tree.remove(a, ascending) == "A"
  upper = each(End.closed(8), End.open(1), End.closed(0))
  expect tree.change_upper(a, upper, ascending) is none

  _ = tree.insert(hours(1, 3), "B", ascending)
  expect tree.change_upper(a, upper, ascending) is none
  expect values(tree.entries()) == ["B"] and ranges_in(tree) == [hours(1, 3)]
}

test "a change may cause a clash, and putting the old end back undoes it" {
  var tree = Tree.new()
  a = tree.insert(hours(9, 11), "A", ascending)
  _ = tree.insert(hours(11, 13), "B", ascending)

  previous = try tree.change_upper(a, :open(12), ascending)
  expect values(tree.covering(11, ascending)) == ["A", "B"]
  expect tree.free_stretches(hours(9, 13), 2, ascending) == [hours(9, 11), hours(12, 13)]

  expect tree.change_upper(a, previous, ascending) == End.open(12)
  expect values(tree.covering(11, ascending)) == ["B"]
  expect tree.free_stretches(hours(9, 13), 2, ascending) == [hours(9, 13)]
}

test "another spelling of the same end is stored as it's given" {
  var tree = IntervalTree<Text, Int>.new()
  handle = tree.insert(Range.half_open("b", "F"), 1, ignoring_case)
  expect tree.change_upper(handle, :open("f"), ignoring_case) == End<Text>.open("F")
  expect tree.entries()[0].range == Range<Text>.half_open("b", "f")
  expect tree.change_upper(handle, :open("B"), ignoring_case) fails :empty
}

test "a change to a copy leaves the original as it was" {
  var tree = Tree.new()
  a = tree.insert(hours(9, 11), "A", ascending)
  var other = copy tree

  expect other.change_upper(a, :open(13), ascending) == End.open(11)
  expect values(other.covering(12, ascending)) == ["A"]
  expect tree.covering(12, ascending).is_empty()
  expect other.free_stretches(hours(9, 14), 1, ascending) == [hours(13, 14)]
  expect tree.free_stretches(hours(9, 14), 1, ascending) == [hours(11, 14)]
}

test "all that covers a point is cut short there, but for an entry that starts there" {
  var tree = Tree.new()
  _ = tree.insert(hours(9, 12), "A", ascending)
  _ = tree.insert(hours(10, 14), "B", ascending)
  _ = tree.insert(hours(11, 13), "C", ascending)

  handles = tree.covering(11, ascending).map(found => found.handle())
  expect handles.size == 3
  expect tree.change_upper(handles[0], :open(11), ascending) == End.open(12)
  expect tree.change_upper(handles[1], :open(11), ascending) == End.open(14)
  expect tree.change_upper(handles[2], :open(11), ascending) fails :empty

  expect values(tree.covering(11, ascending)) == ["C"]
  expect tree.free_stretches(hours(9, 14), 2, ascending) == [hours(9, 10), hours(11, 14)]
}

test "every query sees a changed end, and putting the old one back restores the tree" {
  ranges = nonempty_ranges_below(3)
  var tree = IntervalTree<Int, Int>.new(), model = List<Row>(), handles = List<Handle<Int>>()
  for value, range in ranges {
    handles.push(tree.insert(range, value, ascending))
    model.push(Row { range, value })
  }

  earlier = copy tree
  pick = each(0..ranges.size)
  for upper in ends_below(4) {
    model[pick].range.upper = upper
    if has_a_step(model[pick].range) {
      previous = try tree.change_upper(handles[pick], upper, ascending)
      expect_same_answers(tree, model)
      expect tree.change_upper(handles[pick], previous, ascending) == upper
    } else {
      expect tree.change_upper(handles[pick], upper, ascending) fails
    }

    expect tree == earlier
  }
}
