// A wrong ordering gives wrong answers, but it mustn't cause a panic, lose an entry, or let a
// handle remove or change another's entry.
import intervaltree { End, Handle, IntervalTree, Range }
import random
import ./helpers { nan }

// Changes the end of the entry with this value, if it can, and no other's.
fn expect_harmless_change(
  edit tree: IntervalTree<F64, Int>,
  handle: Handle<F64>,
  value: Int,
  upper: F64,
  before: fn(F64, F64) -> Bool,
) {
  // The ends are compared as text, since a NaN isn't equal to itself.
  var expected = tree.entries().map(found => (found.value, "{found.range.upper}"))
  if (tree.change_upper(handle, :open(upper), before) catch _ { none }) is some(previous) {
    at = expected.find((value, "{previous}")) else panic("the old end is another entry's")
    expected[at].1 = "{End.open(upper)}"
  }

  expect tree.entries().map(found => (found.value, "{found.range.upper}")) == expected
}

// Inserts, changes and removes at random. Each entry's value is its handle's position in `handles`.
fn expect_no_harm(seed: u32, endpoints: [F64], before: fn(F64, F64) -> Bool) {
  var rng = random.new(Int(seed)), tree = IntervalTree<F64, Int>.new()
  var handles = List<Handle<F64>>(), stored = List<Int>()
  for _ in 0..200 {
    lower = endpoints[rng.below(endpoints.size)]
    range = Range.closed(lower, endpoints[rng.below(endpoints.size)])
    _ = tree.covering(lower, before)
    _ = tree.overlapping(range, before) catch _ { continue }
    _ = tree.first_overlapping(range, before) catch _ {}
    capacity = rng.below(stored.size + 2)
    _ = tree.free_stretches(range, capacity, before) catch _ {}
    _ = tree.first_free_stretch(range, capacity, _ => rng.below(4) == 0, before) catch _ {}
    handles.push(tree.insert(range, handles.size, before) catch _ { continue })
    stored.push(handles.size - 1)

    changed = rng.below(handles.size)
    upper = endpoints[rng.below(endpoints.size)]
    expect_harmless_change(edit tree, handles[changed], changed, upper, before)

    pick = rng.below(handles.size)
    if tree.remove(handles[pick], before) is some(value) {
      expect value == pick and stored.has(pick)
      stored.retain(other => other != pick)
    }

    expect tree.size == stored.size
    expect tree.entries().map(found => found.value).sorted() == stored
  }
}

test "an ordering that answers at random does no harm" (seed: u32) {
  var coin = random.new(Int(seed) + 1)
  expect_no_harm(seed, [0.0], (_, _) => coin.below(2) == 0)
}

test "an ordering that isn't strict does no harm" (seed: u32) {
  expect_no_harm(seed, [0.0, 1.0, 2.0, 3.0], (a, b) => a <= b)
}

test "NaN endpoints do no harm" (seed: u32) {
  expect_no_harm(seed, [0.0, 1.0, 2.0, 3.0, nan], (a, b) => a < b)
}
