// Checks that the definitions in ends.stet and entry.stet mean what their names say. The methods'
// claims are written in those terms, so they'd still be proved if one had a slip.
part of proved

fn ascending(a: Int, b: Int) -> Bool { a < b }

// The claims that ask for an ordering aren't about nothing.
pub proof fn less_than_is_an_ordering() {
  claim is_ordering<Int>((a, b) => a < b)
  claim is_ordering<Text>((a, b) => a < b)

  // For floats it isn't one, until NaN is ruled out or given a place.
  claim is_ordering<Number>((a, b) => a < b)
  claim is_ordering<F64>((a, b) => a < b or (b.is_nan() and not a.is_nan()))
}

pub proof fn usual_ranges_are_as_named(a: Int, b: Int, point: Int) {
  claim Range.closed(a, b).includes(point, ascending) == (a <= point <= b)
  claim Range.open(a, b).includes(point, ascending) == (a < point < b)
  claim Range.half_open(a, b).includes(point, ascending) == (a <= point < b)
}

// No range is refused if it includes a point.
pub proof fn a_range_with_a_point_is_nonempty(
  range: Range<Int>,
  point: Int,
  before: fn(Int, Int) -> Bool,
) {
  require is_ordering(before), range.includes(point, before)
  claim is_nonempty(range.lower, range.upper, before)
}

// This doesn't name `refusal`, `is_nonempty` or `is_backwards`, so it would catch a slip in those.
pub fn query_half_open(tree: IntervalTree<Int, Int>, start: Int, end: Int) {
  claim if tree.is_valid(ascending) {
    succeeds == (start < end)
      and (fails :empty) == (start == end)
      and (fails :backwards) == (start > end)
  }

  _ = tree.overlapping(Range.half_open(start, end), ascending)
}

// No clash is missed: two ranges that include the same point always overlap.
pub proof fn a_shared_point_is_an_overlap(
  a: Range<Int>,
  b: Range<Int>,
  point: Int,
  before: fn(Int, Int) -> Bool,
) {
  require is_ordering(before), a.includes(point, before), b.includes(point, before)
  claim a.overlaps(b, before)
}

// No clash is made up: half-open bookings overlap only if both start before either ends.
pub proof fn half_open_ranges_overlap_at_a_point(a: Int, b: Int, c: Int, d: Int) {
  require a < b, c < d

  spec first = Range.half_open(a, b)
  spec second = Range.half_open(c, d)
  claim first.overlaps(second, (x, y) => x < y) == (max(a, c) < min(b, d))
}

// The places in the claims on free stretches take in every point, and the gaps between integers.
pub proof fn places_are_points_and_gaps(range: Range<Int>, a: Int, b: Int, point: Int) {
  claim range.covers(:closed(point), ascending) == range.includes(point, ascending)
  claim Range.open(a, b).covers(:open(point), ascending) == (a <= point < b)
  claim Range.closed(a, b).covers(:open(point), ascending) == (a <= point < b)
}

// Two stretches that are said to be apart have a place between them that's in neither.
pub proof fn a_gap_has_a_place(first: Range<Int>, second: Range<Int>) {
  require leaves_a_gap(first.upper, second.lower, ascending)
  claim beside(first.upper) is some(place)
    and not is_nonempty(place, first.upper, ascending)
    and starts_earlier(place, second.lower, ascending)
}

// A booking whose end has moved is found at just its new hours. This doesn't name
// `is_right_change`, `is_right_refusal`, `with_upper` or `ending_at`, so it would catch a slip in
// those.
pub fn is_found_after_a_change(
  edit tree: IntervalTree<Int, Int>,
  start: Int,
  end: Int,
  new_end: Int,
  point: Int,
) -> Bool {
  claim if (old tree).is_valid(ascending) { succeeds == (start < end and start < new_end) }
  claim if (old tree).is_valid(ascending) and succeeds { result == (start <= point < new_end) }

  handle = tree.insert(Range.half_open(start, end), 0, ascending)
  _ = tree.change_upper(handle, :open(new_end), ascending)
  tree.covering(point, ascending).any(found => found.handle() == handle)
}
