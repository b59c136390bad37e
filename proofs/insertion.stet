// Lemmas on inserting an entry.
part of avl

// For `insert` in avl.stet.

// A new entry belongs on one side of the root, and the other side stays as it is.
proof fn goes_on_one_side<K: Owned + Copy, V: Owned>(
  node: Node<K, V>,
  added: Entry<K, V>,
  before: fn(K, K) -> Bool,
) {
  spec left = listed(node.left)
  spec right = listed(node.right)
  spec all = left + [node.entry] + right
  spec start = added.range.lower
  spec middle = node.entry.range.lower

  require is_ordering(before), is_in_order(all, before)

  claim if starts_earlier(start, middle, before) {
    identical(
      with_entry(all, added, before),
      with_entry(left, added, before) + [node.entry] + right,
    )
  } else {
    identical(
      with_entry(all, added, before),
      left + [node.entry] + with_entry(right, added, before),
    )
  }

  if starts_earlier(start, middle, before) {
    goes_before(left, [node.entry] + right, added, before)
  } else {
    goes_after(left + [node.entry], right, added, before)
  }
}

proof fn goes_before<K: Owned, V: Owned>(
  front: [Entry<K, V>],
  back: [Entry<K, V>],
  added: Entry<K, V>,
  before: fn(K, K) -> Bool,
) {
  require every entry in back { starts_earlier(added.range.lower, entry.range.lower, before) }
  claim identical(with_entry(front + back, added, before), with_entry(front, added, before) + back)
}

proof fn goes_after<K: Owned, V: Owned>(
  front: [Entry<K, V>],
  back: [Entry<K, V>],
  added: Entry<K, V>,
  before: fn(K, K) -> Bool,
) {
  require every entry in front {
    not starts_earlier(added.range.lower, entry.range.lower, before)
  }

  claim identical(with_entry(front + back, added, before), front + with_entry(back, added, before))

  // Without this, the search is a long one.
  spec start = added.range.lower
  prove identical(
    front.filter(entry => not starts_earlier(start, entry.range.lower, before)),
    front,
  )
}

// For `IntervalTree.insert`.

internal proof fn insertion_keeps_order<K: Owned + Copy, V: Owned>(
  entries: [Entry<K, V>],
  added: Entry<K, V>,
  before: fn(K, K) -> Bool,
) {
  spec start = added.range.lower
  spec earlier = entries.filter(entry => not starts_earlier(start, entry.range.lower, before))

  require is_ordering(before), is_in_order(entries, before)
  require every entry in entries { entry.serial < added.serial }

  claim is_in_order(with_entry(entries, added, before), before)
  claim with_entry(entries, added, before).size == entries.size + 1

  prove is_in_order(earlier, before)
}

internal proof fn insertion_keeps_nonempty<K: Owned + Copy, V: Owned>(
  entries: [Entry<K, V>],
  added: Entry<K, V>,
  before: fn(K, K) -> Bool,
) {
  require are_nonempty(entries, before), is_nonempty(added.range.lower, added.range.upper, before)
  claim are_nonempty(with_entry(entries, added, before), before)
}

// Why the new handle names none of the earlier entries, and leaves just those if it's removed.
internal proof fn removal_undoes_insertion<K: Owned + Copy, V: Owned>(
  entries: [Entry<K, V>],
  added: Entry<K, V>,
  handle: Handle<K>,
  before: fn(K, K) -> Bool,
) {
  spec start = added.range.lower
  spec earlier = entries.filter(entry => not starts_earlier(start, entry.range.lower, before))
  spec later = entries.filter(entry => starts_earlier(start, entry.range.lower, before))

  require is_ordering(before), is_in_order(entries, before), handle.names(added, before)
  require every entry in entries { not handle.names(entry, before) }

  claim identical(handle.others_in(with_entry(entries, added, before), before), entries)

  splits_at_a_start(entries, start, before)
  is_absent(earlier, handle, before)
  is_absent(later, handle, before)
}

proof fn splits_at_a_start<K: Owned, V: Owned>(
  entries: [Entry<K, V>],
  start: End<K>,
  before: fn(K, K) -> Bool,
) {
  spec earlier = entries.filter(entry => not starts_earlier(start, entry.range.lower, before))
  spec later = entries.filter(entry => starts_earlier(start, entry.range.lower, before))

  require is_ordering(before), is_in_order(entries, before)

  claim identical(earlier + later, entries)

  if entries.last() is some(last) {
    splits_at_a_start(entries[..entries.size - 1], start, before)
    if not starts_earlier(start, last.range.lower, before) {
      prove every entry in entries { not starts_earlier(start, entry.range.lower, before) } by {
        starts_are_ordered(start, entry.range.lower, last.range.lower, before)
      }
    }
  }
}

// Lower ends are ordered as endpoints are. With floats, the prover needs this spelled out.
proof fn starts_are_ordered<K>(a: End<K>, b: End<K>, c: End<K>, before: fn(K, K) -> Bool) {
  require is_ordering(before)
  claim not (starts_earlier(b, c, before) and starts_earlier(c, b, before))
  claim if starts_earlier(a, c, before) {
    starts_earlier(a, b, before) or starts_earlier(b, c, before)
  }

  claim if starts_earlier(a, b, before) {
    starts_earlier(a, c, before) or starts_earlier(c, b, before)
  }
}
