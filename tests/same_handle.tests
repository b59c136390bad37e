// Recognizing an entry by its handle, whatever its endpoints hold.
import intervaltree { Handle, IntervalTree, Range }
import ../number_line { ascending }
import ./helpers { Ticket, nan, nan_last, values }

fn by_integer(a: (Int, F64), b: (Int, F64)) -> Bool { a.0 < b.0 }

test "each result under NaN is recognized as its own insertion's, and not the other's" {
  var tree = IntervalTree<F64, Text>.new()
  a = tree.insert(Range.closed(nan, nan), "A", nan_last)
  b = tree.insert(Range.closed(nan, nan), "B", nan_last)

  found = tree.covering(nan, nan_last)
  expect values(found) == ["A", "B"]
  expect found.map(result => result.handle().is_same_as(a)) == [true, false]
  expect found.map(result => result.handle().is_same_as(b)) == [false, true]
  expect a.is_same_as(copy a)
}

test "a booking under NaN doesn't clash with itself" {
  var tree = IntervalTree<F64, Text>.new()
  a = tree.insert(Range.closed(nan, nan), "A", nan_last)
  _ = tree.insert(Range.closed(nan, nan), "B", nan_last)
  _ = tree.insert(Range.closed(1.0, nan), "C", nan_last)
  _ = tree.insert(Range.closed(1.0, 2.0), "D", nan_last)

  found = tree.overlapping(Range.closed(nan, nan), nan_last)
  expect values(found.filter(result => not result.handle().is_same_as(a))) == ["C", "B"]
}

test "a handle is still recognized after its entry is changed, and after it's removed" {
  var tree = IntervalTree<F64, Text>.new()
  a = tree.insert(Range.closed(nan, nan), "A", nan_last)
  b = tree.insert(Range.closed(nan, nan), "B", nan_last)
  _ = tree.change_upper(a, :unbounded, nan_last)

  first = tree.entries()[0]
  expect first.value == "A" and first.range.upper is :unbounded
  listed = first.handle()
  expect listed.is_same_as(a)
  expect tree.remove(listed, nan_last) == "A"

  c = tree.insert(Range.closed(nan, nan), "C", nan_last)
  expect [a, b, c].map(other => a.is_same_as(other)) == [true, false, false]
  expect tree.remove(a, nan_last) is none
  expect values(tree.entries()) == ["B", "C"]
}

test "a NaN that the ordering never looks at doesn't disguise a handle" {
  var tree = IntervalTree<(Int, F64), Text>.new()
  a = tree.insert(Range.half_open((9, nan), (11, 0.5)), "A", by_integer)

  found = tree.covering((10, 0.0), by_integer)
  expect values(found) == ["A"]
  expect found[0].handle().is_same_as(a)
}

test "handles with integer endpoints are keys of a map or a set, and can be compared by ==" {
  var tree = IntervalTree<Int, Text>.new()
  a = tree.insert(Range.half_open(9, 11), "A", ascending)
  b = tree.insert(Range.half_open(9, 11), "B", ascending)
  var owners = Map<Handle<Int>, Text>()
  owners[a] = "A"
  owners[b] = "B"
  expect owners.size == 2 and Set.of([a, b, a]).size == 2

  found = tree.covering(10, ascending)
  expect found.map(result => owners.get(result.handle()) else "nobody") == ["A", "B"]
  expect found.map(result => result.handle() == a) == [true, false]
  expect found.map(result => result.handle() == b) == [false, true]
}

test "under Text endpoints, a result's handle gives back a value that can't be copied" {
  var tree = IntervalTree<Text, Ticket>.new()
  a = tree.insert(Range.closed("a", "c"), Ticket { name: "A" }, (x, y) => x < y)

  found = tree.covering("b", (x, y) => x < y)
  expect found.map(result => result.value.name) == ["A"]
  handle = found[0].handle()
  expect handle.is_same_as(a)
  expect tree.remove(handle, (x, y) => x < y)?.name == "A"
}

test "handles are recognized even if their endpoints have no ==" {
  folder: Path = "notes"
  var tree = IntervalTree<Path, Text>.new()
  a = tree.insert(Range.closed(folder, folder), "A", (_, _) => false)
  _ = tree.insert(Range.closed(folder, folder), "B", (_, _) => false)
  expect tree.entries().map(result => result.handle().is_same_as(a)) == [true, false]
}
