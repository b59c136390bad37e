import random
import ./number_line {
  ascending, ends_below, first_step, has_a_step, includes, nonempty_ranges_below, share_a_step,
}
import ./tests/helpers { Row, Ticket, everything, ignoring_case, values }

test "entries are sorted by lower end, and ties by age" {
  var tree = IntervalTree<Int, Text>.new()
  _ = tree.insert(Range.open(1, 2), "open", ascending)
  _ = tree.insert(Range.closed(5, 5), "late", ascending)
  _ = tree.insert(Range.closed(1, 9), "older", ascending)
  _ = tree.insert(Range.closed(1, 3), "newer", ascending)
  _ = tree.insert(Range { lower: :unbounded, upper: :open(7) }, "unbounded", ascending)
  expect values(tree.entries()) == ["unbounded", "older", "newer", "open", "late"]
  expect tree.size == 5
}

test "entries with the same range have different handles" {
  var tree = IntervalTree<Int, Text>.new()
  first = tree.insert(Range.closed(1, 2), "same", ascending)
  second = tree.insert(Range.closed(1, 2), "same", ascending)
  expect first != second
  expect tree.entries().map(found => found.handle()) == [first, second]
}

test "a refused range changes nothing" {
  var tree = IntervalTree<Int, Text>.new()
  _ = tree.insert(Range.closed(1, 2), "kept", ascending)
  earlier = copy tree
  expect tree.insert(Range.closed(2, 1), "lost", ascending) fails :backwards
  expect tree.insert(Range.half_open(1, 1), "lost", ascending) fails :empty
  expect tree == earlier
}

test "ranges that meet overlap only if both include the meeting point" {
  var tree = IntervalTree<Int, Text>.new()
  _ = tree.insert(Range.closed(1, 3), "closed", ascending)
  _ = tree.insert(Range.open(1, 3), "open", ascending)
  expect values(tree.overlapping(Range.closed(3, 4), ascending)) == ["closed"]
  expect tree.overlapping(Range.open(3, 4), ascending).is_empty()
  expect values(tree.covering(1, ascending)) == ["closed"]
  expect values(tree.covering(2, ascending)) == ["closed", "open"]
}

test "the open range between neighboring integers covers no point, but overlaps others" {
  var tree = IntervalTree<Int, Text>.new()
  _ = tree.insert(Range.open(1, 2), "gap", ascending)
  expect tree.covering(each(0..4), ascending).is_empty()
  expect values(tree.overlapping(Range.open(1, 2), ascending)) == ["gap"]
}

test "the first clash has its entry's range, value and handle" {
  var tree = IntervalTree<Int, Text>.new()
  _ = tree.insert(Range.open(5, 9), "A", ascending)
  _ = tree.insert(Range.half_open(5, 7), "B", ascending)
  _ = tree.insert(Range.closed(5, 6), "C", ascending)
  _ = tree.insert(Range.closed(1, 2), "D", ascending)

  clash = try tree.first_overlapping(Range.closed(6, 8), ascending)
  expect clash.value == "B" and clash.range == Range.half_open(5, 7)
  expect tree.remove(clash.handle(), ascending) == "B"
  expect tree.first_overlapping(Range.closed(6, 8), ascending)?.value == "C"

  after_six = Range<Int> { lower: :open(6), upper: :closed(8) }
  expect tree.first_overlapping(after_six, ascending)?.value == "A"
  expect tree.first_overlapping(Range.open(2, 5), ascending) is none
}

test "a backwards or empty query is refused, even by an empty tree" {
  tree = IntervalTree<Int, Text>.new()
  expect tree.overlapping(Range.closed(2, 1), ascending) fails :backwards
  expect tree.overlapping(Range.open(1, 1), ascending) fails :empty
}

test "a query is refused for the same reason as an insertion" {
  low = each(0, 1)
  high = each(0..=low)
  range = Range<Int> {
    lower: each(End.closed(low), End.open(low)),
    upper: each(End.closed(high), End.open(high)),
  }

  var tree = IntervalTree<Int, Text>.new()
  _ = tree.insert(Range.closed(0, 1), "kept", ascending)
  if high < low {
    expect tree.overlapping(range, ascending) fails :backwards
    expect tree.first_overlapping(range, ascending) fails :backwards
    expect tree.insert(range, "lost", ascending) fails :backwards
  } else if range != Range.closed(low, low) {
    expect tree.overlapping(range, ascending) fails :empty
    expect tree.first_overlapping(range, ascending) fails :empty
    expect tree.insert(range, "lost", ascending) fails :empty
  }
}

test "an unbounded end is beyond the least and the greatest endpoints" {
  least = Int.min_value()
  greatest = Int.max_value()
  var tree = IntervalTree<Int, Text>.new()
  _ = tree.insert(Range { lower: :open(greatest), upper: :unbounded }, "above", ascending)
  _ = tree.insert(Range.closed(least, greatest), "every Int", ascending)
  _ = tree.insert(Range { lower: :unbounded, upper: :open(least) }, "below", ascending)
  expect values(tree.covering(each(least, greatest), ascending)) == ["every Int"]
  expect values(tree.overlapping(everything, ascending)) == ["below", "every Int", "above"]
}

test "endpoints that the ordering can't tell apart are at the same place" {
  var tree = IntervalTree<Text, Int>.new()
  _ = tree.insert(Range.half_open("a", "M"), 1, ignoring_case)
  _ = tree.insert(Range.closed("m", "Z"), 2, ignoring_case)
  expect values(tree.covering(each("m", "M", "z"), ignoring_case)) == [2]
  expect values(tree.covering("Kite", ignoring_case)) == [1]
  expect tree.insert(Range.open("Q", "q"), 3, ignoring_case) fails :empty
}

test "a handle removes its own entry, once" {
  var tree = IntervalTree<Int, Text>.new()
  handles = ["a", "b", "c"].map(name => tree.insert(Range.closed(1, 2), name, ascending))
  expect tree.remove(handles[1], ascending) == "b"
  _ = tree.insert(Range.closed(1, 2), "d", ascending)
  expect tree.remove(handles[1], ascending) is none
  expect values(tree.entries()) == ["a", "c", "d"] and tree.size == 3
}

test "a handle stays dead after the tree has been emptied" {
  var tree = IntervalTree<Int, Text>.new()
  stale = tree.insert(Range.closed(1, 2), "first", ascending)
  expect tree.remove(stale, ascending) == "first"
  _ = tree.insert(Range.closed(1, 2), "second", ascending)
  expect tree.remove(stale, ascending) is none
}

test "a copy accepts the handles from before it was made, and then goes its own way" {
  var tree = IntervalTree<Int, Text>.new()
  handles = ["a", "b", "c"].map(name => tree.insert(Range.closed(1, 2), name, ascending))
  var other = copy tree
  expect other.remove(handles[0], ascending) == "a"
  _ = other.insert(Range.closed(1, 2), "d", ascending)
  expect tree.remove(handles[1], ascending) == "b"
  expect values(tree.covering(1, ascending)) == ["a", "c"]
  expect values(other.covering(1, ascending)) == ["b", "c", "d"]
}

test "a result's handle removes that result, among many that tie" (seed: u32) {
  var rng = random.new(Int(seed)), tree = IntervalTree<Int, Int>.new()
  var handles = List<Handle<Int>>(), gone = List<Int>()
  for _ in 0..100 {
    for _ in 0..2 {
      handles.push(tree.insert(Range.closed(rng.below(3), 3), handles.size, ascending))
    }

    found = tree.covering(3, ascending)
    expect found.all(result => result.handle() == handles[result.value])
    pick = rng.below(found.size)
    (handle, value) = (found[pick].handle(), found[pick].value)
    others = values(found).filter(other => other != value)
    expect tree.remove(handle, ascending) == value

    gone.push(value)
    for stale in gone { expect tree.remove(handles[stale], ascending) is none }
    expect values(tree.entries()) == others
  }
}

test "a value that can't be copied is stored, found and given back" {
  var tree = IntervalTree<F64, Ticket>.new()
  handle = tree.insert(Range.open(0.5, 1.5), Ticket { name: "A" }, (a, b) => a < b)
  expect tree.covering(1.0, (a, b) => a < b).map(found => found.value.name) == ["A"]
  expect tree.remove(handle, (a, b) => a < b)?.name == "A"
}

test "a stored none is told apart from an entry that's gone" {
  var tree = IntervalTree<Int, Int?>.new()
  handle = tree.insert(Range.closed(1, 2), none, ascending)
  expect tree.remove(handle, ascending) is some(none)
  expect tree.remove(handle, ascending) is none
}

fn rows_of(entries: [read Entry<Int, Int>]) -> List<Row> {
  entries.map(found => Row { range: found.range, value: found.value })
}

// Tries every point and every range, from below the endpoint 0 to beyond the endpoint 5.
fn expect_same_answers(tree: IntervalTree<Int, Int>, model: [Row]) {
  rows = model.sorted_by(row => first_step(row.range.lower))
  expect tree.size == rows.size and rows_of(tree.entries()) == rows
  for point in -1..7 {
    expect rows_of(tree.covering(point, ascending))
      == rows.filter(row => includes(row.range, point))
  }

  for query in nonempty_ranges_below(7) {
    expected = rows.filter(row => share_a_step(row.range, query))
    expect rows_of(tree.overlapping(query, ascending)) == expected
    expect tree.first_overlapping(query, ascending)?.value == expected.first()?.value
  }
}

test "a tree of every small range answers as a list does" {
  var tree = IntervalTree<Int, Int>.new(), model = List<Row>()
  for value, range in nonempty_ranges_below(6) {
    _ = tree.insert(range, value, ascending)
    model.push(Row { range, value })
  }

  expect_same_answers(tree, model)
}

// With so few endpoints, ranges often tie, meet, or are refused.
type Endpoint = Int where 0 <= it <= 5

// A step's number picks one of the handles returned so far, whether or not it's still in use.
type Step = insert(End<Endpoint>, End<Endpoint>) | remove(u8) | change_upper(u8, End<Endpoint>)

fn widened(end: End<Endpoint>) -> End<Int> {
  match end {
    :closed(at) => :closed(at)
    :open(at) => :open(at)
    :unbounded => :unbounded
  }
}

test "after any insertions, removals and changes, it answers as a list does" (steps: List<Step>) {
  var tree = IntervalTree<Int, Int>.new(), model = List<Row>(), handles = List<Handle<Int>>()
  for step in steps {
    match step {
      :insert(lower, upper) => {
        range = Range { lower: widened(lower), upper: widened(upper) }
        if has_a_step(range) {
          model.push(Row { range, value: handles.size })
          handles.push(tree.insert(range, handles.size, ascending))
        } else {
          expect tree.insert(range, -1, ascending) fails
        }
      }
      :remove(pick) => if not handles.is_empty() {
        value = Int(pick) % handles.size
        expected = model.first_where(row => row.value == value)?.value
        expect tree.remove(handles[value], ascending) == expected
        model.retain(row => row.value != value)
      }
      :change_upper(pick, upper) => if not handles.is_empty() {
        value = Int(pick) % handles.size
        if edit model.first_where(row => row.value == value) is some(row) {
          range = Range { ..row.range, upper: widened(upper) }
          if has_a_step(range) {
            expect tree.change_upper(handles[value], range.upper, ascending) == row.range.upper
            row.range = range
          } else {
            expect tree.change_upper(handles[value], range.upper, ascending) fails
          }
        } else {
          expect tree.change_upper(handles[value], widened(upper), ascending) is none
        }
      }
    }
  }

  expect_same_answers(tree, model)
}

test "removing an entry just inserted restores all earlier answers" {
  ranges = nonempty_ranges_below(3)
  var tree = IntervalTree<Int, Int>.new(), model = List<Row>()
  for value, range in ranges {
    _ = tree.insert(range, value, ascending)
    model.push(Row { range, value })
  }

  handle = tree.insert(each(ranges), -1, ascending)
  expect tree.remove(handle, ascending) == -1
  expect_same_answers(tree, model)
}

test "every query sees a changed end, and putting the old one back restores the tree" {
  ranges = nonempty_ranges_below(3)
  var tree = IntervalTree<Int, Int>.new(), model = List<Row>(), handles = List<Handle<Int>>()
  for value, range in ranges {
    handles.push(tree.insert(range, value, ascending))
    model.push(Row { range, value })
  }

  earlier = copy tree
  pick = each(0..ranges.size)
  for upper in ends_below(4) {
    model[pick].range.upper = upper
    if has_a_step(model[pick].range) {
      previous = try tree.change_upper(handles[pick], upper, ascending)
      expect_same_answers(tree, model)
      expect tree.change_upper(handles[pick], previous, ascending) == upper
    } else {
      expect tree.change_upper(handles[pick], upper, ascending) fails
    }

    expect tree == earlier
  }
}
