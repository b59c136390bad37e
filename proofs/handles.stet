// Lemmas on finding a handle's entry, to remove it or to change its upper end.
part of avl

// For `remove` and `change_upper` in avl.stet.

// Why a removal or a change only has to look for its entry on one side of each node. It also says
// what a removal leaves.
proof fn is_on_one_side<K: Owned + Copy, V: Owned>(
  node: Node<K, V>,
  handle: Handle<K>,
  before: fn(K, K) -> Bool,
) {
  spec left = listed(node.left)
  spec right = listed(node.right)

  spec all = left + [node.entry] + right
  spec named = handle.named_in(all, before)
  spec others = handle.others_in(all, before)
  spec is_left = handle.precedes(node.entry, before)
  spec is_here = handle.names(node.entry, before)
  spec is_right = not is_left and not is_here

  require is_ordering(before), is_in_order(all, before)

  claim if is_left { identical(named, handle.named_in(left, before)) }
  claim if is_left {
    identical(others, handle.others_in(left, before) + [node.entry] + right)
  }

  claim if is_here {
    identical(named, [node.entry]) and identical(others, left + right)
  }

  claim if is_right { identical(named, handle.named_in(right, before)) }
  claim if is_right {
    identical(others, left + [node.entry] + handle.others_in(right, before))
  }

  if not is_left { is_absent(left, handle, before) }
  if not is_right { is_absent(right, handle, before) }
}

proof fn is_absent<K: Owned, V: Owned>(
  entries: [Entry<K, V>],
  handle: Handle<K>,
  before: fn(K, K) -> Bool,
) {
  require every entry in entries { not handle.names(entry, before) }
  claim handle.named_in(entries, before).is_empty()
  claim identical(handle.others_in(entries, before), entries)
}

// Why a change leaves the other side of each node as it is.
proof fn changes_on_one_side<K: Owned + Copy, V: Owned>(
  node: Node<K, V>,
  handle: Handle<K>,
  upper: End<K>,
  before: fn(K, K) -> Bool,
) {
  spec left = listed(node.left)
  spec right = listed(node.right)
  spec all = left + [node.entry] + right
  spec changed = with_upper(all, handle, upper, before)
  spec is_left = handle.precedes(node.entry, before)
  spec is_here = handle.names(node.entry, before)
  spec is_right = not is_left and not is_here

  require is_ordering(before), is_in_order(all, before)

  claim if is_left {
    identical(changed, with_upper(left, handle, upper, before) + [node.entry] + right)
  }

  claim if is_here {
    identical(changed, left + [node.entry.ending_at(upper)] + right)
  }

  claim if is_right {
    identical(changed, left + [node.entry] + with_upper(right, handle, upper, before))
  }
}

// For `IntervalTree.remove`.

internal proof fn removal_keeps_the_rest_valid<K: Owned + Copy, V: Owned>(
  entries: [Entry<K, V>],
  handle: Handle<K>,
  before: fn(K, K) -> Bool,
) {
  require is_in_order(entries, before), are_nonempty(entries, before)
  claim is_in_order(handle.others_in(entries, before), before)
  claim are_nonempty(handle.others_in(entries, before), before)
}
