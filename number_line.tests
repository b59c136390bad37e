// A model of ranges for the tests, which calls nothing of the package's. Endpoints are integers,
// and a range is the run of half steps that it includes. Counting in halves leaves room between
// neighboring integers, as SPEC.md asks.
import ./ends { End, Range }

// Beyond every endpoint that a test uses.
const far = 1 << 40

pub fn ascending(a: Int, b: Int) -> Bool { a < b }

// The first half step that a lower end lets in.
pub fn first_step(lower: End<Int>) -> Int {
  match lower {
    :closed(at) => 2 * at
    :open(at) => 2 * at + 1
    :unbounded => -far
  }
}

// The last half step that an upper end lets in.
pub fn last_step(upper: End<Int>) -> Int {
  match upper {
    :closed(at) => 2 * at
    :open(at) => 2 * at - 1
    :unbounded => far
  }
}

pub fn has_a_step(range: Range<Int>) -> Bool { first_step(range.lower) <= last_step(range.upper) }

pub fn includes(range: Range<Int>, point: Int) -> Bool {
  first_step(range.lower) <= 2 * point <= last_step(range.upper)
}

pub fn share_a_step(a: Range<Int>, b: Range<Int>) -> Bool {
  max(first_step(a.lower), first_step(b.lower)) <= min(last_step(a.upper), last_step(b.upper))
}

// Every end whose endpoint is from 0 up to, but not including, `count`.
pub fn ends_below(count: Int) -> List<End<Int>> {
  var all: List<End<Int>> = [:unbounded]
  for at in 0..count { all.append([:closed(at), :open(at)]) }
  all
}

// Every range between those ends that a tree accepts.
pub fn nonempty_ranges_below(count: Int) -> List<Range<Int>> {
  ends = ends_below(count)
  ends.flat_map(lower => ends.map(upper => Range { lower, upper })).filter(has_a_step)
}

// The runs of half steps in the window that fewer than `capacity` ranges include. All the endpoints
// have to be from 0 up to, but not including, `places`.
pub fn free_runs(
  ranges: [Range<Int>],
  window: Range<Int>,
  capacity: Int,
  places: Int,
) -> List<Range<Int>> {
  var runs = List<Range<Int>>(), was_free = false
  for step in -1..2 * places {
    here = range_of_step(step, places)
    is_free =
      share_a_step(window, here) and ranges.count(range => share_a_step(range, here)) < capacity
    if is_free and was_free { runs[runs.size - 1].upper = here.upper }
    if is_free and not was_free { runs.push(here) }
    was_free = is_free
  }

  runs
}

// A point, or the gap between two. The outermost gaps go on forever.
fn range_of_step(step: Int, places: Int) -> Range<Int> {
  if step % 2 == 0 { return Range.closed(step / 2, step / 2) }
  Range {
    lower: if step == -1 { :unbounded } else { :open((step - 1) / 2) },
    upper: if step == 2 * places - 1 { :unbounded } else { :open((step + 1) / 2) },
  }
}
