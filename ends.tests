import ./number_line { ascending, ends_below, first_step, has_a_step, last_step }

test "the usual ranges have the ends that they're named for" {
  expect Range.closed(1, 2) == Range<Int> { lower: :closed(1), upper: :closed(2) }
  expect Range.open(1, 2) == Range<Int> { lower: :open(1), upper: :open(2) }
  expect Range.half_open(1, 2) == Range<Int> { lower: :closed(1), upper: :open(2) }
}

test "a range is judged by its ends alone" {
  check(Range.open(1, 2), ascending)
  check(Range.closed(1, 1), ascending)
  check(Range<Int> { lower: :unbounded, upper: :open(Int.min_value()) }, ascending)
  expect check(Range.half_open(1, 1), ascending) fails :empty
  expect check(Range.open(1, 1), ascending) fails :empty
  expect check(Range.closed(2, 1), ascending) fails :backwards
  expect check(Range.open(2, 1), ascending) fails :backwards
}

test "the ordering decides which way is backwards" {
  check(Range.closed(2, 1), (a, b) => a > b)
  expect check(Range.closed(1, 2), (a, b) => a > b) fails :backwards
}

test "ends compare as they do on the number line" {
  a = each(ends_below(3))
  b = each(ends_below(3))
  expect starts_before(a, b, ascending) == (first_step(a) < first_step(b))
  expect ends_before(a, b, ascending) == (last_step(a) < last_step(b))
  expect reaches(a, b, ascending) == (last_step(a) >= first_step(b))

  range = Range { lower: a, upper: b }
  expect (check(range, ascending) succeeds) == has_a_step(range)
}

expect "{InvalidRange.backwards}" == "the range ends before it starts"
expect "{InvalidRange.empty}" == "the range is empty"
