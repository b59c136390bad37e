// Values that can't be copied, and values that may be none.
import intervaltree { End, IntervalTree, Range }
import ../number_line { ascending }
import ./helpers { Ticket, ignoring_case }

test "a value that can't be copied is stored, found and given back" {
  var tree = IntervalTree<F64, Ticket>.new()
  handle = tree.insert(Range.open(0.5, 1.5), Ticket { name: "A" }, (a, b) => a < b)
  expect tree.covering(1.0, (a, b) => a < b).map(found => found.value.name) == ["A"]
  expect tree.remove(handle, (a, b) => a < b)?.name == "A"
}

test "under Text endpoints, a result's handle gives back a value that can't be copied" {
  var tree = IntervalTree<Text, Ticket>.new()
  a = tree.insert(Range.closed("a", "c"), Ticket { name: "A" }, (x, y) => x < y)

  found = tree.covering("b", (x, y) => x < y)
  expect found.map(result => result.value.name) == ["A"]
  handle = found[0].handle()
  expect handle.is_same_as(a)
  expect tree.remove(handle, (x, y) => x < y)?.name == "A"
}

test "a result's handle changes an entry whose value can't be copied" {
  var tree = IntervalTree<Text, Ticket>.new()
  a = tree.insert(Range.half_open("b", "F"), Ticket { name: "A" }, ignoring_case)
  handle = tree.covering("c", ignoring_case)[0].handle()
  expect tree.change_upper(handle, :closed("k"), ignoring_case) == End<Text>.open("F")

  found = tree.covering("K", ignoring_case)
  expect found.size == 1 and found[0].value.name == "A" and found[0].handle() == a
}

test "a stored none is told apart from an entry that's gone" {
  var tree = IntervalTree<Int, Int?>.new()
  handle = tree.insert(Range.closed(1, 2), none, ascending)
  expect tree.remove(handle, ascending) is some(none)
  expect tree.remove(handle, ascending) is none
}
