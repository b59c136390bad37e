// Generated series of edits, against a list. The tests of each subject are in tests/.
import ./number_line { ascending, has_a_step }
import ./tests/list_model { Row, expect_same_answers }

// With so few endpoints, ranges often tie, meet, or are refused.
type Endpoint = Int where 0 <= it <= 5

// A step's number picks one of the handles returned so far, whether or not it's still in use.
type Step = insert(End<Endpoint>, End<Endpoint>) | remove(u8) | change_upper(u8, End<Endpoint>)

fn widened(end: End<Endpoint>) -> End<Int> {
  match end {
    :closed(at) => :closed(at)
    :open(at) => :open(at)
    :unbounded => :unbounded
  }
}

test "after any insertions, removals and changes, it answers as a list does" (steps: List<Step>) {
  var tree = IntervalTree<Int, Int>.new(), model = List<Row>(), handles = List<Handle<Int>>()
  for step in steps {
    match step {
      :insert(lower, upper) => {
        range = Range { lower: widened(lower), upper: widened(upper) }
        if has_a_step(range) {
          model.push(Row { range, value: handles.size })
          handles.push(tree.insert(range, handles.size, ascending))
        } else {
          expect tree.insert(range, -1, ascending) fails
        }
      }
      :remove(pick) => if not handles.is_empty() {
        value = Int(pick) % handles.size
        expected = model.first_where(row => row.value == value)?.value
        expect tree.remove(handles[value], ascending) == expected
        model.retain(row => row.value != value)
      }
      :change_upper(pick, upper) => if not handles.is_empty() {
        value = Int(pick) % handles.size
        if edit model.first_where(row => row.value == value) is some(row) {
          range = Range { ..row.range, upper: widened(upper) }
          if has_a_step(range) {
            expect tree.change_upper(handles[value], range.upper, ascending) == row.range.upper
            row.range = range
          } else {
            expect tree.change_upper(handles[value], range.upper, ascending) fails
          }
        } else {
          expect tree.change_upper(handles[value], widened(upper), ascending) is none
        }
      }
    }
  }

  expect_same_answers(tree, model)
}
