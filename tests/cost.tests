// Counts the calls of the ordering, which is a measure of time that's the same on every machine.
// An unbounded end costs no call, so test/against_a_scan.stet times those by the clock.
import intervaltree { End, Handle, IntervalTree, Range }
import random

const size = 4096

// An AVL tree with 18 levels has at least 6,764 nodes.
const levels = 17

type Shape =
  | rising
  | falling
  | zigzag
  | scattered
  | nested
  | identical
  | a_few_long
  | no_start
  | no_end
  | a_few_unbounded
  | far_apart

fn nth_range(shape: Shape, n: Int) -> Range<Int> {
  match shape {
    :rising => Range.half_open(n, n + 1)
    :falling => Range.half_open(size - n, size - n + 1)
    :zigzag => nth_range(if n % 2 == 0 { :rising } else { :falling }, n / 2)
    :scattered => nth_range(:rising, n * 1237 % size)
    :nested => Range.closed(n / 2, size - n / 2)
    :identical => Range.closed(100, 200)
    :a_few_long => Range.closed(n, if n % 500 == 0 { size } else { n })
    :no_start => Range { lower: :unbounded, upper: :open(n * 1237 % size) }
    :no_end => Range { lower: :open(n * 1237 % size), upper: :unbounded }
    :a_few_unbounded => Range {
      lower: if n % 700 == 0 { :unbounded } else { :closed(n) },
      upper: if n % 500 == 0 { :unbounded } else { :closed(n) },
    }
    :far_apart => nth_range(:rising, if n % 2 == 0 { -n } else { size + n })
  }
}

fn counted(edit calls: Int, a: Int, b: Int) -> Bool {
  calls += 1
  a < b
}

// One call checks the range. A level takes one to descend and two to repair, and one double
// rotation repairs three more nodes.
fn insert_cheaply(edit tree: IntervalTree<Int, Int>, range: Range<Int>) -> Handle<Int> {
  var calls = 0
  handle = tree.insert(range, 0, (a, b) => counted(edit calls, a, b))
  expect calls <= 1 + 3 * levels + 6
  handle
}

// A level takes two calls to descend, and at worst eight for a double rotation.
fn remove_cheaply(edit tree: IntervalTree<Int, Int>, handle: Handle<Int>) {
  var calls = 0
  expect tree.remove(handle, (a, b) => counted(edit calls, a, b)) == 0
  expect calls <= 10 * levels
}

// A level takes two calls to descend and two to repair, and one call checks the range.
fn change_cheaply(
  edit tree: IntervalTree<Int, Int>,
  handle: Handle<Int>,
  upper: End<Int>,
) -> End<Int> {
  var calls = 0
  previous = tree.change_upper(handle, upper, (a, b) => counted(edit calls, a, b))
  expect calls <= 1 + 4 * levels
  previous else panic("the entry is gone")
}

// A level takes three calls, and a subtree that's skipped beside it takes one.
fn expect_cheap_queries(tree: IntervalTree<Int, Int>) {
  for at in -1..size + 200 by 97 {
    var calls = 0
    covering = tree.covering(at, (a, b) => counted(edit calls, a, b))
    expect calls <= 4 * levels * (covering.size + 1)

    expect_cheap_overlap(tree, Range.open(at, at + 3))
  }

  // A wide query only has a tight limit if it finds little, so these end near the outer entries.
  for margin in -2..4 {
    expect_cheap_overlap(tree, Range { lower: :unbounded, upper: :closed(margin) })
    expect_cheap_overlap(tree, Range { lower: :closed(size - margin), upper: :unbounded })
    expect_cheap_overlap(tree, Range.open(-margin, size + margin))
  }
}

fn expect_cheap_overlap(tree: IntervalTree<Int, Int>, query: Range<Int>) {
  var calls = 0
  found = tree.overlapping(query, (a, b) => counted(edit calls, a, b))
  expect calls <= 1 + 4 * levels * (found.size + 1)

  calls = 0
  _ = tree.first_overlapping(query, (a, b) => counted(edit calls, a, b))
  expect calls <= 1 + 4 * levels

  // Each entry also goes into a heap and out again, at up to three calls a level.
  for capacity in [1, 100, Int.max_value()] {
    calls = 0
    _ = tree.free_stretches(query, capacity, (a, b) => counted(edit calls, a, b))
    expect calls <= 2 + 4 * levels + 7 * levels * found.size
  }
}

test "every call is logarithmic, whatever the ranges and their order" {
  shape = each(Shape.all)
  var tree = IntervalTree<Int, Int>.new(), handles = List<Handle<Int>>()
  for n in 0..size { handles.push(insert_cheaply(edit tree, nth_range(shape, n))) }
  expect_cheap_queries(tree)

  var rng = random.new(1)
  if each(false, true) { rng.shuffle(edit handles) }
  for done, handle in handles {
    remove_cheaply(edit tree, handle)
    if done == size / 2 { expect_cheap_queries(tree) }
  }
}

test "a stretch that suits costs nothing for the entries that start after it ends" {
  shape = each(Shape.all)
  var tree = IntervalTree<Int, Int>.new()
  for n in 0..size { _ = tree.insert(nth_range(shape, n), 0, (a, b) => a < b) }

  // In several shapes, one long run of bookings follows the first stretch.
  for start in [-size, -1, 0, 7, size / 2, size] {
    for capacity in [1, 2, 20] {
      var calls = 0
      window = Range<Int> { lower: :closed(start), upper: :unbounded }
      stretch = tree.first_free_stretch(
        window,
        capacity,
        _ => true,
        (a, b) => counted(edit calls, a, b),
      ) else continue
      passed = tree.overlapping(Range { ..window, upper: stretch.upper }, (a, b) => a < b)

      // It also pays for the one entry that ends the stretch.
      expect calls <= 2 + 7 * levels * (passed.size + 1)
    }
  }
}

// If a node remembered an upper end that had been removed, answers would be right but slow.
test "long ranges that have been removed don't slow queries down" {
  var tree = IntervalTree<Int, Int>.new(), long = List<Handle<Int>>()
  for n in 0..size / 2 {
    _ = insert_cheaply(edit tree, Range.closed(n, n))
    long.push(insert_cheaply(edit tree, Range.closed(n, 2 * size)))
  }

  for handle in long { remove_cheaply(edit tree, handle) }
  expect_cheap_queries(tree)
}

test "a change is logarithmic, and a long end that's been put back doesn't slow queries down" {
  shape = each(Shape.all)
  var tree = IntervalTree<Int, Int>.new(), handles = List<Handle<Int>>()
  for n in 0..size { handles.push(insert_cheaply(edit tree, nth_range(shape, n))) }

  uppers = handles.map(handle => change_cheaply(edit tree, handle, :closed(3 * size)))
  for n, handle in handles { _ = change_cheaply(edit tree, handle, uppers[n]) }
  expect_cheap_queries(tree)
}
