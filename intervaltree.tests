import ./number_line { ascending }

fn values<K: Owned, V: Owned + Copy>(entries: [read Entry<K, V>]) -> List<V> {
  entries.map(found => found.value)
}

test "entries are sorted by lower end, and ties by age" {
  var tree = IntervalTree<Int, Text>.new()
  _ = tree.insert(Range.open(1, 2), "open", ascending)
  _ = tree.insert(Range.closed(5, 5), "late", ascending)
  _ = tree.insert(Range.closed(1, 9), "older", ascending)
  _ = tree.insert(Range.closed(1, 3), "newer", ascending)
  _ = tree.insert(Range { lower: :unbounded, upper: :open(7) }, "unbounded", ascending)
  expect values(tree.entries()) == ["unbounded", "older", "newer", "open", "late"]
  expect tree.size == 5
}

test "entries with the same range have different handles" {
  var tree = IntervalTree<Int, Text>.new()
  first = tree.insert(Range.closed(1, 2), "same", ascending)
  second = tree.insert(Range.closed(1, 2), "same", ascending)
  expect first != second
  expect tree.entries().map(found => found.handle()) == [first, second]
}

test "a refused range changes nothing" {
  var tree = IntervalTree<Int, Text>.new()
  _ = tree.insert(Range.closed(1, 2), "kept", ascending)
  earlier = copy tree
  expect tree.insert(Range.closed(2, 1), "lost", ascending) fails :backwards
  expect tree.insert(Range.half_open(1, 1), "lost", ascending) fails :empty
  expect tree == earlier
}
