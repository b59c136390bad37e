import random
import ./ends { Range }
import ./number_line { ascending, last_step }

// Checks every node against what's really below it, and returns the tree's height.
fn checked_height(tree: Tree<Int, Int>) -> Int {
  node = tree else return 0
  left = checked_height(node.left)
  right = checked_height(node.right)
  expect (left - right).abs() <= 1
  expect node.height == 1 + max(left, right)
  last = entries_of(tree).map(entry => last_step(entry.range.upper)).max()
  expect last_step(node.last_upper) == last
  node.height
}

fn entries_of(tree: Tree<Int, Int>) -> List<read Entry<Int, Int>> {
  var found = List<read Entry<Int, Int>>()
  collect_all(tree, edit found)
  found
}

test "the tree stays balanced and sorted as it grows" (spans: List<(u8, u8)>) {
  var tree: Tree<Int, Int> = none
  for serial, (start, length) in spans {
    range = Range<Int>.closed(start, Int(start) + length)
    insert(edit tree, Entry.new(range, Int(start), serial), ascending)
    _ = checked_height(tree)
  }

  expect entries_of(tree).map(entry => entry.value) == spans.map(span => Int(span.0)).sorted()
}

test "the tree stays balanced as it shrinks" (seed: u32) {
  var rng = random.new(Int(seed)), tree: Tree<Int, Int> = none
  for n in 0..60 {
    start = rng.below(20)
    insert(edit tree, Entry.new(Range<Int>.closed(start, start + rng.below(50)), n, n), ascending)
  }

  var doomed = entries_of(tree).map(entry => (entry.handle(), entry.value))
  rng.shuffle(edit doomed)
  for (handle, value) in doomed {
    expect remove(edit tree, handle, ascending)?.value == value
    _ = checked_height(tree)
  }

  expect tree is none
}

test "every node keeps up as ends move later and earlier" (seed: u32) {
  var rng = random.new(Int(seed)), tree: Tree<Int, Int> = none
  for n in 0..60 {
    insert(edit tree, Entry.new(Range.closed(n, n), n, n), ascending)
  }

  handles = entries_of(tree).map(entry => entry.handle())
  for _ in 0..100 {
    n = rng.below(handles.size)
    expect change_upper(edit tree, handles[n], :closed(n + rng.below(100)), ascending) is not none
    _ = checked_height(tree)
  }
}

test "sorted, reversed and equal ranges fill every level" {
  step = each(1, -1, 0)
  var tree: Tree<Int, Int> = none
  for n in 0..1023 {
    insert(edit tree, Entry.new(Range.closed(n * step, 2000), n, n), ascending)
  }

  expect checked_height(tree) == 10
}
