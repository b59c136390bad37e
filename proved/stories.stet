// Rules about several calls. Each function makes the real calls, and claims how they turn out.
part of proved

// An entry stays until it's removed, and its handle still finds it, however many others come and
// go, and however its end or theirs is changed. Every other handle from this tree has another
// serial, by `insert`'s claim on `has_issued`.
pub fn insert_and_remove_later(
  edit tree: IntervalTree<Int, Int>,
  range: Range<Int>,
  value: Int,
  calls: [Call<Int, Int>],
  suits: fn(Range<Int>) -> Bool,
  before: fn(Int, Int) -> Bool,
) -> Int? {
  claim if (old tree).is_valid(before) and succeeds { result == value }

  handle = tree.insert(range, value, before)
  for call in calls {
    invariant if (old tree).is_valid(before) {
      tree.is_valid(before)
        and any stored in tree.contents() { handle.names(stored, before) and stored.value == value }
    }

    if call is :remove(other) and other.serial == handle.serial { continue }
    _ = make_call(edit tree, call, suits, before)
  }

  tree.remove(handle, before)
}

// A booking that was canceled once can't cancel another. Whatever happens in between, the second
// removal finds nothing.
pub fn remove_twice(
  edit tree: IntervalTree<Int, Int>,
  handle: Handle<Int>,
  calls: [Call<Int, Int>],
  suits: fn(Range<Int>) -> Bool,
  before: fn(Int, Int) -> Bool,
) -> Int? {
  claim if (old tree).is_valid(before) { result is none }

  _ = try tree.remove(handle, before)
  for call in calls {
    invariant if (old tree).is_valid(before) {
      tree.is_valid(before)
        and tree.has_issued(handle)
        and every stored in tree.contents() { not handle.names(stored, before) }
    }

    _ = make_call(edit tree, call, suits, before)
  }

  tree.remove(handle, before)
}

// The `handle()` of a query's result removes that result, and leaves every other entry in place.
pub fn remove_a_result(
  edit tree: IntervalTree<Int, Int>,
  query: Range<Int>,
  pick: Size,
  before: fn(Int, Int) -> Bool,
) -> Int? {
  spec earlier = (old tree).contents()
  spec results = earlier.filter(stored => stored.range.overlaps(query, before))
  claim if (old tree).is_valid(before) and succeeds and pick < results.size {
    result == results[pick].value
      and identical(tree.contents(), earlier.filter(stored => not identical(stored, results[pick])))
      and tree.size == (old tree).size - 1
  }

  handle = try tree.overlapping(query, before).get(pick)?.handle()
  proof if tree.is_valid(before) { names_only_its_entry(earlier, results[pick], before) }
  tree.remove(handle, before)
}

proof fn names_only_its_entry(
  entries: [Entry<Int, Int>],
  found: Entry<Int, Int>,
  before: fn(Int, Int) -> Bool,
) {
  require is_ordering(before), is_in_order(entries, before), entries.has(found)
  claim identical(
    found.handle().others_in(entries, before),
    entries.filter(stored => not identical(stored, found)),
  )

  prove every stored in entries {
    found.handle().names(stored, before) == identical(stored, found)
  }
}

pub data Insertion { handle: Handle<F64>, value: Int }

// Two handles are recognized as the same exactly when they came from the same insertion, whatever
// has been changed or removed since. The endpoints are floats, since a NaN isn't equal to itself.
// The result lists the insertions that weren't refused, in order.
pub fn recognize_handles(
  calls: [Call<F64, Int>],
  suits: fn(Range<F64>) -> Bool,
  before: fn(F64, F64) -> Bool,
) -> (IntervalTree<F64, Int>, List<Insertion>) {
  claim every i in 0..result.1.size {
    every j in 0..result.1.size {
      result.1[i].handle.is_same_as(result.1[j].handle) == (i == j)
    }
  }

  // The `handle()` of anything that a query can return is the same as some insertion's, and only as
  // that of one which stored its value.
  claim if is_ordering(before) {
    every stored in result.0.contents() {
      (any i in 0..result.1.size { stored.handle().is_same_as(result.1[i].handle) })
        and every i in 0..result.1.size {
          if stored.handle().is_same_as(result.1[i].handle) { stored.value == result.1[i].value }
        }
    }
  }

  var tree = IntervalTree<F64, Int>.new(), inserted = List<Insertion>()
  for call in calls {
    invariant tree.insertions() == inserted.size
    invariant every i in 0..inserted.size { inserted[i].handle.serial == i }
    invariant if is_ordering(before) {
      tree.is_valid(before) and every stored in tree.contents() {
        0 <= stored.serial < inserted.size and stored.value == inserted[stored.serial].value
      }
    }

    handle = make_call(edit tree, call, suits, before) else continue
    if call is :insert(_, value) { inserted.push(Insertion { handle, value }) }
  }

  (tree, inserted)
}

// Removing an entry just inserted gives its value back and restores the contents. The queries'
// claims say that their answers depend on nothing else.
pub fn insert_then_remove(
  edit tree: IntervalTree<Int, Int>,
  range: Range<Int>,
  value: Int,
  before: fn(Int, Int) -> Bool,
) -> Int? {
  claim if (old tree).is_valid(before) {
    tree.is_valid(before) and identical(tree.contents(), (old tree).contents())
  }

  claim if (old tree).is_valid(before) and succeeds { result == value }

  handle = tree.insert(range, value, before)
  tree.remove(handle, before)
}

// A change can always be undone: the end that it reports is never refused, and putting it back
// restores the contents. The result says whether the undoing, if any was needed, went through.
pub fn change_then_undo(
  edit tree: IntervalTree<Int, Int>,
  handle: Handle<Int>,
  upper: End<Int>,
  before: fn(Int, Int) -> Bool,
) -> Bool {
  claim if (old tree).is_valid(before) {
    result and tree.is_valid(before) and identical(tree.contents(), (old tree).contents())
  }

  previous = (tree.change_upper(handle, upper, before) catch _ { none }) else return true
  (tree.change_upper(handle, previous, before) catch _ { none }) == upper
}

// Asking for the first clash protects a value: an insertion is refused only if that was, and then
// for the same reason.
pub fn ask_then_insert(
  edit tree: IntervalTree<Int, Int>,
  range: Range<Int>,
  before: fn(Int, Int) -> Bool,
) -> (InvalidRange?, InvalidRange?) {
  claim if (old tree).is_valid(before) { result.0 == result.1 }

  var asking: InvalidRange? = none, inserting: InvalidRange? = none
  _ = tree.first_overlapping(range, before) catch reason { asking = reason }
  _ = tree.insert(range, 0, before) catch reason { inserting = reason }
  (asking, inserting)
}

// Nothing is overbooked: any free stretch can be inserted as it is, and no place in it is then
// covered by more entries than the capacity.
pub fn book_a_stretch(
  edit tree: IntervalTree<Int, Int>,
  window: Range<Int>,
  capacity: Int,
  pick: Size,
  before: fn(Int, Int) -> Bool,
) -> Range<Int>? {
  claim if (old tree).is_valid(before) { succeeds }
  claim if (old tree).is_valid(before) and succeeds and result is some(booked) {
    every place: End<Int> {
      if booked.covers(place, before) { count_at(tree.contents(), place, before) <= capacity }
    }
  }

  stretches = tree.free_stretches(window, capacity, before) catch _ { return none }
  stretch = try stretches.get(pick)
  spec added = Entry.of(stretch, 0, tree.insertions())
  proof if tree.is_valid(before) { an_entry_counts_once(tree.contents(), added, before) }
  _ = tree.insert(stretch, 0, before)
  stretch
}

proof fn an_entry_counts_once(
  entries: [Entry<Int, Int>],
  added: Entry<Int, Int>,
  before: fn(Int, Int) -> Bool,
) {
  claim every place: End<Int> {
    count_at(with_entry(entries, added, before), place, before)
      <= count_at(entries, place, before) + 1
  }
}
