// What several test files share. The models are in ../number_line.tests and list_model.tests.
import intervaltree { End, Entry, IntervalTree, Range }
import ../number_line { ascending }

// It can't be copied, and it owns memory that a faulty move would lose or free twice.
pub unique data Ticket { name: Text }

pub const nan = 0.0 / 0.0

pub const everything = Range<Int> { lower: :unbounded, upper: :unbounded }

pub fn between(lower: End<Int>, upper: End<Int>) -> Range<Int> { Range { lower, upper } }

pub fn hours(start: Int, end: Int) -> Range<Int> { Range.half_open(start, end) }

pub fn ignoring_case(a: Text, b: Text) -> Bool { a.lower_ascii() < b.lower_ascii() }

// The ordering that README.md offers for giving NaN a place.
pub fn nan_last(a: F64, b: F64) -> Bool { a < b or (b.is_nan() and not a.is_nan()) }

pub fn values<K: Owned, V: Owned + Copy>(entries: [read Entry<K, V>]) -> List<V> {
  entries.map(found => found.value)
}

pub fn ranges_in(tree: IntervalTree<Int, Text>) -> List<Range<Int>> {
  tree.entries().map(found => found.range)
}

// Each entry's value is its range's position.
pub fn tree_of(ranges: [Range<Int>]) -> IntervalTree<Int, Int> {
  var tree = IntervalTree<Int, Int>.new()
  for value, range in ranges { _ = tree.insert(range, value, ascending) }
  tree
}

// Keeps a record of an offer to `suits`, and passes on the answer to it.
pub fn noted(edit offered: List<Range<Int>>, stretch: Range<Int>, answer: Bool) -> Bool {
  offered.push(stretch)
  answer
}
