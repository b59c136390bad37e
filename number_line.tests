// A model of ranges for the tests, which calls nothing of the package's. Endpoints are integers,
// and a range is the run of half steps that it includes. Counting in halves leaves room between
// neighboring integers, as SPEC.md asks.
import ./ends { End, Range }

// Beyond every endpoint that a test uses.
const far = 1 << 40

pub fn ascending(a: Int, b: Int) -> Bool { a < b }

// The first half step that a lower end lets in.
pub fn first_step(lower: End<Int>) -> Int {
  match lower {
    :closed(at) => 2 * at
    :open(at) => 2 * at + 1
    :unbounded => -far
  }
}

// The last half step that an upper end lets in.
pub fn last_step(upper: End<Int>) -> Int {
  match upper {
    :closed(at) => 2 * at
    :open(at) => 2 * at - 1
    :unbounded => far
  }
}

pub fn has_a_step(range: Range<Int>) -> Bool { first_step(range.lower) <= last_step(range.upper) }

pub fn includes(range: Range<Int>, point: Int) -> Bool {
  first_step(range.lower) <= 2 * point <= last_step(range.upper)
}

pub fn share_a_step(a: Range<Int>, b: Range<Int>) -> Bool {
  max(first_step(a.lower), first_step(b.lower)) <= min(last_step(a.upper), last_step(b.upper))
}

// Every end whose endpoint is from 0 up to, but not including, `count`.
pub fn ends_below(count: Int) -> List<End<Int>> {
  var all: List<End<Int>> = [:unbounded]
  for at in 0..count { all.append([:closed(at), :open(at)]) }
  all
}
