import ./ends { Range }
import ./number_line { ascending }

// Checks every node against what's really below it, and returns the tree's height.
fn checked_height(tree: Tree<Int, Int>) -> Int {
  node = tree else return 0
  left = checked_height(node.left)
  right = checked_height(node.right)
  expect (left - right).abs() <= 1
  expect node.height == 1 + max(left, right)
  node.height
}

test "the tree stays balanced and sorted as it grows" (starts: List<u8>) {
  var tree: Tree<Int, Int> = none
  for serial, start in starts {
    insert(edit tree, Entry.new(Range<Int>.closed(start, 300), Int(start), serial), ascending)
    _ = checked_height(tree)
  }

  var found = List<read Entry<Int, Int>>()
  collect_all(tree, edit found)
  expect found.map(entry => entry.value) == starts.sorted().map(Int)
}

test "sorted, reversed and equal ranges fill every level" {
  step = each(1, -1, 0)
  var tree: Tree<Int, Int> = none
  for n in 0..1023 {
    insert(edit tree, Entry.new(Range.closed(n * step, 2000), n, n), ascending)
  }

  expect checked_height(tree) == 10
}
