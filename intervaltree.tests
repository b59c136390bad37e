// Generated series of edits, against a list. The tests of each subject are in tests/.
import ./number_line { ascending, has_a_step }
import ./tests/list_model { Row, expect_same_answers }

test "a refused range changes nothing" {
  var tree = IntervalTree<Int, Text>.new()
  _ = tree.insert(Range.closed(1, 2), "kept", ascending)
  earlier = copy tree
  expect tree.insert(Range.closed(2, 1), "lost", ascending) fails :backwards
  expect tree.insert(Range.half_open(1, 1), "lost", ascending) fails :empty
  expect tree == earlier
}

test "a backwards or empty query is refused, even by an empty tree" {
  tree = IntervalTree<Int, Text>.new()
  expect tree.overlapping(Range.closed(2, 1), ascending) fails :backwards
  expect tree.overlapping(Range.open(1, 1), ascending) fails :empty
}

test "a query is refused for the same reason as an insertion" {
  low = each(0, 1)
  high = each(0..=low)
  range = Range<Int> {
    lower: each(End.closed(low), End.open(low)),
    upper: each(End.closed(high), End.open(high)),
  }

  var tree = IntervalTree<Int, Text>.new()
  _ = tree.insert(Range.closed(0, 1), "kept", ascending)
  if high < low {
    expect tree.overlapping(range, ascending) fails :backwards
    expect tree.first_overlapping(range, ascending) fails :backwards
    expect tree.insert(range, "lost", ascending) fails :backwards
  } else if range != Range.closed(low, low) {
    expect tree.overlapping(range, ascending) fails :empty
    expect tree.first_overlapping(range, ascending) fails :empty
    expect tree.insert(range, "lost", ascending) fails :empty
  }
}

// With so few endpoints, ranges often tie, meet, or are refused.
type Endpoint = Int where 0 <= it <= 5

// A step's number picks one of the handles returned so far, whether or not it's still in use.
type Step = insert(End<Endpoint>, End<Endpoint>) | remove(u8) | change_upper(u8, End<Endpoint>)

fn widened(end: End<Endpoint>) -> End<Int> {
  match end {
    :closed(at) => :closed(at)
    :open(at) => :open(at)
    :unbounded => :unbounded
  }
}

test "after any insertions, removals and changes, it answers as a list does" (steps: List<Step>) {
  var tree = IntervalTree<Int, Int>.new(), model = List<Row>(), handles = List<Handle<Int>>()
  for step in steps {
    match step {
      :insert(lower, upper) => {
        range = Range { lower: widened(lower), upper: widened(upper) }
        if has_a_step(range) {
          model.push(Row { range, value: handles.size })
          handles.push(tree.insert(range, handles.size, ascending))
        } else {
          expect tree.insert(range, -1, ascending) fails
        }
      }
      :remove(pick) => if not handles.is_empty() {
        value = Int(pick) % handles.size
        expected = model.first_where(row => row.value == value)?.value
        expect tree.remove(handles[value], ascending) == expected
        model.retain(row => row.value != value)
      }
      :change_upper(pick, upper) => if not handles.is_empty() {
        value = Int(pick) % handles.size
        if edit model.first_where(row => row.value == value) is some(row) {
          range = Range { ..row.range, upper: widened(upper) }
          if has_a_step(range) {
            expect tree.change_upper(handles[value], range.upper, ascending) == row.range.upper
            row.range = range
          } else {
            expect tree.change_upper(handles[value], range.upper, ascending) fails
          }
        } else {
          expect tree.change_upper(handles[value], widened(upper), ascending) is none
        }
      }
    }
  }

  expect_same_answers(tree, model)
}
