// Which entries a query finds, and in what order.
import intervaltree { IntervalTree, Range }
import ../number_line { ascending, nonempty_ranges_below }
import ./helpers { between, everything, hours, ignoring_case, tree_of, values }
import ./list_model { Row, expect_same_answers }

test "entries are sorted by lower end, and ties by age" {
  var tree = IntervalTree<Int, Text>.new()
  _ = tree.insert(Range.open(1, 2), "open", ascending)
  _ = tree.insert(Range.closed(5, 5), "late", ascending)
  _ = tree.insert(Range.closed(1, 9), "older", ascending)
  _ = tree.insert(Range.closed(1, 3), "newer", ascending)
  _ = tree.insert(Range { lower: :unbounded, upper: :open(7) }, "unbounded", ascending)
  expect values(tree.entries()) == ["unbounded", "older", "newer", "open", "late"]
  expect tree.size == 5
}

test "ranges that meet overlap only if both include the meeting point" {
  var tree = IntervalTree<Int, Text>.new()
  _ = tree.insert(Range.closed(1, 3), "closed", ascending)
  _ = tree.insert(Range.open(1, 3), "open", ascending)
  expect values(tree.overlapping(Range.closed(3, 4), ascending)) == ["closed"]
  expect tree.overlapping(Range.open(3, 4), ascending).is_empty()
  expect values(tree.covering(1, ascending)) == ["closed"]
  expect values(tree.covering(2, ascending)) == ["closed", "open"]
}

test "the open range between neighboring integers covers no point, but overlaps others" {
  var tree = IntervalTree<Int, Text>.new()
  _ = tree.insert(Range.open(1, 2), "gap", ascending)
  expect tree.covering(each(0..4), ascending).is_empty()
  expect values(tree.overlapping(Range.open(1, 2), ascending)) == ["gap"]
}

test "the first clash has its entry's range, value and handle" {
  var tree = IntervalTree<Int, Text>.new()
  _ = tree.insert(Range.open(5, 9), "A", ascending)
  _ = tree.insert(Range.half_open(5, 7), "B", ascending)
  _ = tree.insert(Range.closed(5, 6), "C", ascending)
  _ = tree.insert(Range.closed(1, 2), "D", ascending)

  clash = try tree.first_overlapping(Range.closed(6, 8), ascending)
  expect clash.value == "B" and clash.range == Range.half_open(5, 7)
  expect tree.remove(clash.handle(), ascending) == "B"
  expect tree.first_overlapping(Range.closed(6, 8), ascending)?.value == "C"

  after_six = Range<Int> { lower: :open(6), upper: :closed(8) }
  expect tree.first_overlapping(after_six, ascending)?.value == "A"
  expect tree.first_overlapping(Range.open(2, 5), ascending) is none
}

test "an unbounded end is beyond the least and the greatest endpoints" {
  least = Int.min_value()
  greatest = Int.max_value()
  var tree = IntervalTree<Int, Text>.new()
  _ = tree.insert(Range { lower: :open(greatest), upper: :unbounded }, "above", ascending)
  _ = tree.insert(Range.closed(least, greatest), "every Int", ascending)
  _ = tree.insert(Range { lower: :unbounded, upper: :open(least) }, "below", ascending)
  expect values(tree.covering(each(least, greatest), ascending)) == ["every Int"]
  expect values(tree.overlapping(everything, ascending)) == ["below", "every Int", "above"]
}

test "endpoints that the ordering can't tell apart are at the same place" {
  var tree = IntervalTree<Text, Int>.new()
  _ = tree.insert(Range.half_open("a", "M"), 1, ignoring_case)
  _ = tree.insert(Range.closed("m", "Z"), 2, ignoring_case)
  expect values(tree.covering(each("m", "M", "z"), ignoring_case)) == [2]
  expect values(tree.covering("Kite", ignoring_case)) == [1]
  expect tree.insert(Range.open("Q", "q"), 3, ignoring_case) fails :empty
}

test "a tree of every small range answers as a list does" {
  var tree = IntervalTree<Int, Int>.new(), model = List<Row>()
  for value, range in nonempty_ranges_below(6) {
    _ = tree.insert(range, value, ascending)
    model.push(Row { range, value })
  }

  expect_same_answers(tree, model)
}

test "a tree that's rebuilt from its entries answers in the same order" {
  var tree = IntervalTree<Int, Text>.new(), rebuilt = IntervalTree<Int, Text>.new()
  _ = tree.insert(hours(9, 11), "A", ascending)
  _ = tree.insert(Range.open(9, 12), "B", ascending)
  _ = tree.insert(between(:unbounded, :closed(9)), "C", ascending)
  _ = tree.insert(hours(9, 10), "D", ascending)
  for found in tree.entries() { _ = rebuilt.insert(found.range, found.value, ascending) }

  for either in [tree, rebuilt] {
    expect values(either.entries()) == ["C", "A", "D", "B"]
    expect values(either.covering(9, ascending)) == ["C", "A", "D"]
  }
}

// Renaming either parameter would stop a caller like this one from compiling.
test "a caller may label the range as `query` in one call, and as `window` in the other" {
  tree = tree_of([hours(9, 11)])
  expect values(tree.overlapping(query: hours(10, 12), ascending)) == [0]
  expect tree.first_overlapping(window: hours(10, 12), ascending)?.value == 0
}
