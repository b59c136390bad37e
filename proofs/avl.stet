// Lemmas for the proofs in avl.stet.
part of avl

// What a tree's order says about its root.
proof fn splits_in_order<K: Owned + Copy, V: Owned>(node: Node<K, V>, before: fn(K, K) -> Bool) {
  spec left = listed(node.left)
  spec right = listed(node.right)
  spec all = left + [node.entry] + right

  require is_in_order(all, before)

  claim is_in_order(left, before), is_in_order(right, before)
  claim every entry in left { entry.precedes(node.entry, before) }
  claim every entry in right { node.entry.precedes(entry, before) }
}

proof fn goes_before<K: Owned, V: Owned>(
  front: [Entry<K, V>],
  back: [Entry<K, V>],
  added: Entry<K, V>,
  before: fn(K, K) -> Bool,
) {
  require every entry in back { starts_earlier(added.range.lower, entry.range.lower, before) }
  claim identical(with_entry(front + back, added, before), with_entry(front, added, before) + back)
}

proof fn goes_after<K: Owned, V: Owned>(
  front: [Entry<K, V>],
  back: [Entry<K, V>],
  added: Entry<K, V>,
  before: fn(K, K) -> Bool,
) {
  require every entry in front {
    not starts_earlier(added.range.lower, entry.range.lower, before)
  }

  claim identical(with_entry(front + back, added, before), front + with_entry(back, added, before))

  // Without this, the search is a long one.
  spec start = added.range.lower
  prove identical(
    front.filter(entry => not starts_earlier(start, entry.range.lower, before)),
    front,
  )
}

// A new entry belongs on one side of the root, and the other side stays as it is.
proof fn goes_on_one_side<K: Owned + Copy, V: Owned>(
  node: Node<K, V>,
  added: Entry<K, V>,
  before: fn(K, K) -> Bool,
) {
  spec left = listed(node.left)
  spec right = listed(node.right)
  spec all = left + [node.entry] + right
  spec start = added.range.lower
  spec middle = node.entry.range.lower

  require is_ordering(before), is_in_order(all, before)

  claim if starts_earlier(start, middle, before) {
    identical(
      with_entry(all, added, before),
      with_entry(left, added, before) + [node.entry] + right,
    )
  } else {
    identical(
      with_entry(all, added, before),
      left + [node.entry] + with_entry(right, added, before),
    )
  }

  if starts_earlier(start, middle, before) {
    goes_before(left, [node.entry] + right, added, before)
  } else {
    goes_after(left + [node.entry], right, added, before)
  }
}

internal proof fn insertion_keeps_order<K: Owned + Copy, V: Owned>(
  entries: [Entry<K, V>],
  added: Entry<K, V>,
  before: fn(K, K) -> Bool,
) {
  spec start = added.range.lower
  spec earlier = entries.filter(entry => not starts_earlier(start, entry.range.lower, before))

  require is_ordering(before), is_in_order(entries, before)
  require every entry in entries { entry.serial < added.serial }

  claim is_in_order(with_entry(entries, added, before), before)
  claim with_entry(entries, added, before).size == entries.size + 1

  prove is_in_order(earlier, before)
}

internal proof fn insertion_keeps_nonempty<K: Owned + Copy, V: Owned>(
  entries: [Entry<K, V>],
  added: Entry<K, V>,
  before: fn(K, K) -> Bool,
) {
  require are_nonempty(entries, before), is_nonempty(added.range.lower, added.range.upper, before)
  claim are_nonempty(with_entry(entries, added, before), before)
}

internal proof fn removal_keeps_the_rest_valid<K: Owned + Copy, V: Owned>(
  entries: [Entry<K, V>],
  handle: Handle<K>,
  before: fn(K, K) -> Bool,
) {
  require is_in_order(entries, before), are_nonempty(entries, before)
  claim is_in_order(handle.others_in(entries, before), before)
  claim are_nonempty(handle.others_in(entries, before), before)
}

// Lower ends are ordered as endpoints are. With floats, the prover needs this spelled out.
proof fn starts_are_ordered<K>(a: End<K>, b: End<K>, c: End<K>, before: fn(K, K) -> Bool) {
  require is_ordering(before)
  claim not (starts_earlier(b, c, before) and starts_earlier(c, b, before))
  claim if starts_earlier(a, c, before) {
    starts_earlier(a, b, before) or starts_earlier(b, c, before)
  }

  claim if starts_earlier(a, b, before) {
    starts_earlier(a, c, before) or starts_earlier(c, b, before)
  }
}

// Why a query may skip a subtree whose last upper end doesn't reach it.
proof fn nothing_outlasts_last_upper<K: Owned + Copy, V: Owned>(
  tree: Tree<K, V>,
  lower: End<K>,
  before: fn(K, K) -> Bool,
) {
  require is_ordering(before), is_up_to_date(tree, before)
  claim if tree is some(root) and not is_nonempty(lower, root.last_upper, before) {
    every entry in listed(tree) { not is_nonempty(lower, entry.range.upper, before) }
  }

  if tree is some(node) {
    nothing_outlasts_last_upper(node.left, lower, before)
    nothing_outlasts_last_upper(node.right, lower, before)

    // The left subtree is compared with the node's own entry.
    if node.left is some(left) {
      later_ends_reach_further(lower, node.entry.range.upper, left.last_upper, before)
    }

    // The right subtree is compared with the later of those two, as in `Node.refresh`.
    if node.right is some(right) {
      so_far = last_with(node.entry.range.upper, node.left, before)
      later_ends_reach_further(lower, so_far, right.last_upper, before)
    }
  }
}

proof fn later_ends_reach_further<K>(
  lower: End<K>,
  a: End<K>,
  b: End<K>,
  before: fn(K, K) -> Bool,
) {
  require is_ordering(before)
  claim if ends_earlier(a, b, before) and is_nonempty(lower, a, before) {
    is_nonempty(lower, b, before)
  }

  claim if not ends_earlier(a, b, before) and is_nonempty(lower, b, before) {
    is_nonempty(lower, a, before)
  }
}

// Why a query may stop at the first entry that starts beyond it.
proof fn nothing_on_the_right_starts_sooner<K: Owned + Copy, V: Owned>(
  node: Node<K, V>,
  upper: End<K>,
  before: fn(K, K) -> Bool,
) {
  spec middle = node.entry.range.lower

  require is_ordering(before)
  require every entry in listed(node.right) { node.entry.precedes(entry, before) }

  claim every entry in listed(node.right) {
    if is_nonempty(entry.range.lower, upper, before) { is_nonempty(middle, upper, before) }
  }
}

// What's left for a search that has skipped some entries that end too early, and come to another.
proof fn skips_to<K: Owned, V: Owned>(
  skipped: [Entry<K, V>],
  next: Entry<K, V>,
  rest: [Entry<K, V>],
  query: Range<K>,
  before: fn(K, K) -> Bool,
) {
  spec all = skipped + [next] + rest
  spec results = all.filter(entry => entry.range.overlaps(query, before))
  spec later = rest.filter(entry => entry.range.overlaps(query, before))

  require is_ordering(before), is_in_order(all, before)
  require every entry in skipped { not is_nonempty(query.lower, entry.range.upper, before) }

  claim is_in_order(rest, before)
  claim identical(results, if next.range.overlaps(query, before) { [next] + later } else { later })
  claim if not is_nonempty(next.range.lower, query.upper, before) { later.is_empty() }

  prove every entry in rest { next.precedes(entry, before) }
  prove skipped.filter(entry => entry.range.overlaps(query, before)).is_empty()
  if not is_nonempty(next.range.lower, query.upper, before) {
    prove every entry in rest { not is_nonempty(entry.range.lower, query.upper, before) } by {
      earlier_starts_are_reached(next.range.lower, entry.range.lower, query.upper, before)
    }
  }
}

proof fn earlier_starts_are_reached<K>(
  first: End<K>,
  second: End<K>,
  upper: End<K>,
  before: fn(K, K) -> Bool,
) {
  require is_ordering(before), not starts_earlier(second, first, before)
  claim if is_nonempty(second, upper, before) { is_nonempty(first, upper, before) }
}

// Why `covering` may search for a range.
internal proof fn a_point_is_a_closed_range<K: Owned + Copy, V: Owned>(
  entries: [Entry<K, V>],
  point: K,
  before: fn(K, K) -> Bool,
) {
  spec query = Range.closed(point, point)

  require is_ordering(before)

  claim identical(
    entries.filter(entry => entry.range.overlaps(query, before)),
    entries.filter(entry => entry.range.includes(point, before)),
  )
}

// Why a removal only has to look on one side of each node.
proof fn is_on_one_side<K: Owned + Copy, V: Owned>(
  node: Node<K, V>,
  handle: Handle<K>,
  before: fn(K, K) -> Bool,
) {
  spec left = listed(node.left)
  spec right = listed(node.right)

  spec all = left + [node.entry] + right
  spec named = handle.named_in(all, before)
  spec others = handle.others_in(all, before)
  spec is_left = handle.precedes(node.entry, before)
  spec is_here = handle.names(node.entry, before)
  spec is_right = not is_left and not is_here

  require is_ordering(before), is_in_order(all, before)

  claim if is_left { identical(named, handle.named_in(left, before)) }
  claim if is_left {
    identical(others, handle.others_in(left, before) + [node.entry] + right)
  }

  claim if is_here {
    identical(named, [node.entry]) and identical(others, left + right)
  }

  claim if is_right { identical(named, handle.named_in(right, before)) }
  claim if is_right {
    identical(others, left + [node.entry] + handle.others_in(right, before))
  }

  if not is_left { is_absent(left, handle, before) }
  if not is_right { is_absent(right, handle, before) }
}

proof fn is_absent<K: Owned, V: Owned>(
  entries: [Entry<K, V>],
  handle: Handle<K>,
  before: fn(K, K) -> Bool,
) {
  require every entry in entries { not handle.names(entry, before) }
  claim handle.named_in(entries, before).is_empty()
  claim identical(handle.others_in(entries, before), entries)
}

// Why a change only has to look on one side of each node.
proof fn changes_on_one_side<K: Owned + Copy, V: Owned>(
  node: Node<K, V>,
  handle: Handle<K>,
  upper: End<K>,
  before: fn(K, K) -> Bool,
) {
  spec left = listed(node.left)
  spec right = listed(node.right)
  spec all = left + [node.entry] + right
  spec changed = with_upper(all, handle, upper, before)
  spec is_left = handle.precedes(node.entry, before)
  spec is_here = handle.names(node.entry, before)
  spec is_right = not is_left and not is_here

  require is_ordering(before), is_in_order(all, before)

  claim if is_left {
    identical(changed, with_upper(left, handle, upper, before) + [node.entry] + right)
  }

  claim if is_here {
    identical(changed, left + [node.entry.ending_at(upper)] + right)
  }

  claim if is_right {
    identical(changed, left + [node.entry] + with_upper(right, handle, upper, before))
  }
}

// Every two levels at least double the number of entries.
internal proof fn is_shallow<K: Owned + Copy, V: Owned>(tree: Tree<K, V>) {
  require is_balanced(tree)
  claim depth(tree) == height(tree)
  claim 1 << ((depth(tree) + 1) / 2) <= listed(tree).size + 1

  if tree is some(node) {
    is_shallow(node.left)
    is_shallow(node.right)
  }
}

internal proof fn removal_undoes_insertion<K: Owned + Copy, V: Owned>(
  entries: [Entry<K, V>],
  added: Entry<K, V>,
  handle: Handle<K>,
  before: fn(K, K) -> Bool,
) {
  spec start = added.range.lower
  spec earlier = entries.filter(entry => not starts_earlier(start, entry.range.lower, before))
  spec later = entries.filter(entry => starts_earlier(start, entry.range.lower, before))

  require is_ordering(before), is_in_order(entries, before), handle.names(added, before)
  require every entry in entries { not handle.names(entry, before) }

  claim identical(handle.others_in(with_entry(entries, added, before), before), entries)

  splits_at_a_start(entries, start, before)
  is_absent(earlier, handle, before)
  is_absent(later, handle, before)
}

proof fn splits_at_a_start<K: Owned, V: Owned>(
  entries: [Entry<K, V>],
  start: End<K>,
  before: fn(K, K) -> Bool,
) {
  spec earlier = entries.filter(entry => not starts_earlier(start, entry.range.lower, before))
  spec later = entries.filter(entry => starts_earlier(start, entry.range.lower, before))

  require is_ordering(before), is_in_order(entries, before)

  claim identical(earlier + later, entries)

  if entries.last() is some(last) {
    splits_at_a_start(entries[..entries.size - 1], start, before)
    if not starts_earlier(start, last.range.lower, before) {
      prove every entry in entries { not starts_earlier(start, entry.range.lower, before) } by {
        starts_are_ordered(start, entry.range.lower, last.range.lower, before)
      }
    }
  }
}
