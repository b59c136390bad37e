// What several test files share. The model of ranges is in ../number_line.tests.
import intervaltree { End, Entry, Range }

// It can't be copied, and it owns memory that a faulty move would lose or free twice.
pub unique data Ticket { name: Text }

pub const nan = 0.0 / 0.0

pub const everything = Range<Int> { lower: :unbounded, upper: :unbounded }

pub fn between(lower: End<Int>, upper: End<Int>) -> Range<Int> { Range { lower, upper } }

pub fn hours(start: Int, end: Int) -> Range<Int> { Range.half_open(start, end) }

pub fn ignoring_case(a: Text, b: Text) -> Bool { a.lower_ascii() < b.lower_ascii() }

// The ordering that README.md offers for giving NaN a place.
pub fn nan_last(a: F64, b: F64) -> Bool { a < b or (b.is_nan() and not a.is_nan()) }

pub fn values<K: Owned, V: Owned + Copy>(entries: [read Entry<K, V>]) -> List<V> {
  entries.map(found => found.value)
}
