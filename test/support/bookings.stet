// The tree of Int endpoints that the programs in test/ time.
import intervaltree { IntervalTree, Range }

pub type Tree = IntervalTree<Int, Int>

pub fn ascending(a: Int, b: Int) -> Bool { a < b }

// Bookings at [0, 9), [10, 19) and so on, whose values count up from 0.
pub fn bookings_with_gaps(count: Int) -> Tree {
  var tree = Tree.new()
  for n in 0..count {
    _ = tree.insert(Range.half_open(10 * n, 10 * n + 9), n, ascending)
  }

  tree
}
