// What a handle removes, and how it's recognized, whatever its endpoints hold.
import intervaltree { Handle, IntervalTree, Range }
import random
import ../number_line { ascending, nonempty_ranges_below }
import ./helpers { nan, nan_last, values }
import ./list_model { Row, expect_same_answers }

test "entries with the same range have different handles" {
  var tree = IntervalTree<Int, Text>.new()
  first = tree.insert(Range.closed(1, 2), "same", ascending)
  second = tree.insert(Range.closed(1, 2), "same", ascending)
  expect first != second
  expect tree.entries().map(found => found.handle()) == [first, second]
}

test "a handle removes its own entry, once" {
  var tree = IntervalTree<Int, Text>.new()
  handles = ["a", "b", "c"].map(name => tree.insert(Range.closed(1, 2), name, ascending))
  expect tree.remove(handles[1], ascending) == "b"
  _ = tree.insert(Range.closed(1, 2), "d", ascending)
  expect tree.remove(handles[1], ascending) is none
  expect values(tree.entries()) == ["a", "c", "d"] and tree.size == 3
}

test "a handle stays dead after the tree has been emptied" {
  var tree = IntervalTree<Int, Text>.new()
  stale = tree.insert(Range.closed(1, 2), "first", ascending)
  expect tree.remove(stale, ascending) == "first"
  _ = tree.insert(Range.closed(1, 2), "second", ascending)
  expect tree.remove(stale, ascending) is none
}

test "a copy accepts the handles from before it was made, and then goes its own way" {
  var tree = IntervalTree<Int, Text>.new()
  handles = ["a", "b", "c"].map(name => tree.insert(Range.closed(1, 2), name, ascending))
  var other = copy tree
  expect other.remove(handles[0], ascending) == "a"
  _ = other.insert(Range.closed(1, 2), "d", ascending)
  expect tree.remove(handles[1], ascending) == "b"
  expect values(tree.covering(1, ascending)) == ["a", "c"]
  expect values(other.covering(1, ascending)) == ["b", "c", "d"]
}

test "a result's handle removes that result, among many that tie" (seed: u32) {
  var rng = random.new(Int(seed)), tree = IntervalTree<Int, Int>.new()
  var handles = List<Handle<Int>>(), gone = List<Int>()
  for _ in 0..100 {
    for _ in 0..2 {
      handles.push(tree.insert(Range.closed(rng.below(3), 3), handles.size, ascending))
    }

    found = tree.covering(3, ascending)
    expect found.all(result => result.handle() == handles[result.value])
    pick = rng.below(found.size)
    (handle, value) = (found[pick].handle(), found[pick].value)
    others = values(found).filter(other => other != value)
    expect tree.remove(handle, ascending) == value

    gone.push(value)
    for stale in gone { expect tree.remove(handles[stale], ascending) is none }
    expect values(tree.entries()) == others
  }
}

test "removing an entry just inserted restores all earlier answers" {
  ranges = nonempty_ranges_below(3)
  var tree = IntervalTree<Int, Int>.new(), model = List<Row>()
  for value, range in ranges {
    _ = tree.insert(range, value, ascending)
    model.push(Row { range, value })
  }

  handle = tree.insert(each(ranges), -1, ascending)
  expect tree.remove(handle, ascending) == -1
  expect_same_answers(tree, model)
}

test "each result under NaN is recognized as its own insertion's, and not the other's" {
  var tree = IntervalTree<F64, Text>.new()
  a = tree.insert(Range.closed(nan, nan), "A", nan_last)
  b = tree.insert(Range.closed(nan, nan), "B", nan_last)

  found = tree.covering(nan, nan_last)
  expect values(found) == ["A", "B"]
  expect found.map(result => result.handle().is_same_as(a)) == [true, false]
  expect found.map(result => result.handle().is_same_as(b)) == [false, true]
  expect a.is_same_as(copy a)
}

test "a booking under NaN doesn't clash with itself" {
  var tree = IntervalTree<F64, Text>.new()
  a = tree.insert(Range.closed(nan, nan), "A", nan_last)
  _ = tree.insert(Range.closed(nan, nan), "B", nan_last)
  _ = tree.insert(Range.closed(1.0, nan), "C", nan_last)
  _ = tree.insert(Range.closed(1.0, 2.0), "D", nan_last)

  found = tree.overlapping(Range.closed(nan, nan), nan_last)
  expect values(found.filter(result => not result.handle().is_same_as(a))) == ["C", "B"]
}

test "a handle is still recognized after its entry is changed, and after it's removed" {
  var tree = IntervalTree<F64, Text>.new()
  a = tree.insert(Range.closed(nan, nan), "A", nan_last)
  b = tree.insert(Range.closed(nan, nan), "B", nan_last)
  _ = tree.change_upper(a, :unbounded, nan_last)

  first = tree.entries()[0]
  expect first.value == "A" and first.range.upper is :unbounded
  listed = first.handle()
  expect listed.is_same_as(a)
  expect tree.remove(listed, nan_last) == "A"

  c = tree.insert(Range.closed(nan, nan), "C", nan_last)
  expect [a, b, c].map(other => a.is_same_as(other)) == [true, false, false]
  expect tree.remove(a, nan_last) is none
  expect values(tree.entries()) == ["B", "C"]
}

fn by_integer(a: (Int, F64), b: (Int, F64)) -> Bool { a.0 < b.0 }

test "a NaN that the ordering never looks at doesn't disguise a handle" {
  var tree = IntervalTree<(Int, F64), Text>.new()
  a = tree.insert(Range.half_open((9, nan), (11, 0.5)), "A", by_integer)

  found = tree.covering((10, 0.0), by_integer)
  expect values(found) == ["A"]
  expect found[0].handle().is_same_as(a)
}

test "handles with integer endpoints are keys of a map or a set, and can be compared by ==" {
  var tree = IntervalTree<Int, Text>.new()
  a = tree.insert(Range.half_open(9, 11), "A", ascending)
  b = tree.insert(Range.half_open(9, 11), "B", ascending)
  var owners = Map<Handle<Int>, Text>()
  owners[a] = "A"
  owners[b] = "B"
  expect owners.size == 2 and Set.of([a, b, a]).size == 2

  found = tree.covering(10, ascending)
  expect found.map(result => owners.get(result.handle()) else "nobody") == ["A", "B"]
  expect found.map(result => result.handle() == a) == [true, false]
  expect found.map(result => result.handle() == b) == [false, true]
}

test "handles are recognized even if their endpoints have no ==" {
  folder: Path = "notes"
  var tree = IntervalTree<Path, Text>.new()
  a = tree.insert(Range.closed(folder, folder), "A", (_, _) => false)
  _ = tree.insert(Range.closed(folder, folder), "B", (_, _) => false)
  expect tree.entries().map(result => result.handle().is_same_as(a)) == [true, false]
}

test "a handle is the same key after a change, and a later entry's is a new one" {
  var tree = IntervalTree<Int, Text>.new()
  a = tree.insert(Range.half_open(9, 11), "A", ascending)
  b = tree.insert(Range.half_open(9, 11), "B", ascending)
  var owners = Map<Handle<Int>, Text>()
  owners[a] = "A"
  owners[b] = "B"

  _ = tree.change_upper(a, :unbounded, ascending)
  expect tree.covering(20, ascending).map(found => owners.get(found.handle()) else "nobody")
    == ["A"]

  expect tree.remove(a, ascending) == "A"
  _ = tree.insert(Range.half_open(9, 11), "C", ascending)
  expect tree.covering(10, ascending).map(found => owners.get(found.handle()) else "nobody")
    == ["B", "nobody"]
}

test "== falls short only for a NaN at the lower end, and is_same_as doesn't" {
  var tree = IntervalTree<F64, Text>.new()
  a = tree.insert(Range.closed(nan, nan), "A", nan_last)
  b = tree.insert(Range.closed(1.0, nan), "B", nan_last)

  expect b == copy b and a != copy a
  expect a.is_same_as(copy a) and b.is_same_as(copy b)
  expect tree.remove(a, nan_last) == "A"
}
