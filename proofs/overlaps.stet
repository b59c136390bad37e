// Lemmas on why a search misses nothing. What it costs is in cost.stet.
part of avl

// For both `collect_overlapping` in avl.stet and `Search.next` in search.stet.

// Why a query may skip a subtree whose last upper end doesn't reach it.
proof fn nothing_outlasts_last_upper<K: Owned + Copy, V: Owned>(
  tree: Tree<K, V>,
  lower: End<K>,
  before: fn(K, K) -> Bool,
) {
  require is_ordering(before), is_up_to_date(tree, before)
  claim if tree is some(root) and not is_nonempty(lower, root.last_upper, before) {
    every entry in listed(tree) { not is_nonempty(lower, entry.range.upper, before) }
  }

  if tree is some(node) {
    nothing_outlasts_last_upper(node.left, lower, before)
    nothing_outlasts_last_upper(node.right, lower, before)

    // The left subtree is compared with the node's own entry.
    if node.left is some(left) {
      later_ends_reach_further(lower, node.entry.range.upper, left.last_upper, before)
    }

    // The right subtree is compared with the later of those two, as in `Node.refresh`.
    if node.right is some(right) {
      so_far = last_with(node.entry.range.upper, node.left, before)
      later_ends_reach_further(lower, so_far, right.last_upper, before)
    }
  }
}

proof fn later_ends_reach_further<K>(
  lower: End<K>,
  a: End<K>,
  b: End<K>,
  before: fn(K, K) -> Bool,
) {
  require is_ordering(before)
  claim if ends_earlier(a, b, before) and is_nonempty(lower, a, before) {
    is_nonempty(lower, b, before)
  }

  claim if not ends_earlier(a, b, before) and is_nonempty(lower, b, before) {
    is_nonempty(lower, a, before)
  }
}

// For `collect_overlapping`.

// Why a query may stop at the first entry that starts beyond it.
proof fn nothing_on_the_right_starts_sooner<K: Owned + Copy, V: Owned>(
  node: Node<K, V>,
  upper: End<K>,
  before: fn(K, K) -> Bool,
) {
  spec middle = node.entry.range.lower

  require is_ordering(before)
  require every entry in listed(node.right) { node.entry.precedes(entry, before) }

  claim every entry in listed(node.right) {
    if is_nonempty(entry.range.lower, upper, before) { is_nonempty(middle, upper, before) }
  }
}

// For `Search.next`.

// What's left for a search that has skipped some entries that end too early, and come to another.
proof fn skips_to<K: Owned, V: Owned>(
  skipped: [Entry<K, V>],
  next: Entry<K, V>,
  rest: [Entry<K, V>],
  query: Range<K>,
  before: fn(K, K) -> Bool,
) {
  spec all = skipped + [next] + rest
  spec results = all.filter(entry => entry.range.overlaps(query, before))
  spec later = rest.filter(entry => entry.range.overlaps(query, before))

  require is_ordering(before), is_in_order(all, before)
  require every entry in skipped { not is_nonempty(query.lower, entry.range.upper, before) }

  claim is_in_order(rest, before)
  claim identical(results, if next.range.overlaps(query, before) { [next] + later } else { later })
  claim if not is_nonempty(next.range.lower, query.upper, before) { later.is_empty() }

  prove every entry in rest { next.precedes(entry, before) }
  prove skipped.filter(entry => entry.range.overlaps(query, before)).is_empty()
  if not is_nonempty(next.range.lower, query.upper, before) {
    prove every entry in rest { not is_nonempty(entry.range.lower, query.upper, before) } by {
      earlier_starts_are_reached(next.range.lower, entry.range.lower, query.upper, before)
    }
  }
}

proof fn earlier_starts_are_reached<K>(
  first: End<K>,
  second: End<K>,
  upper: End<K>,
  before: fn(K, K) -> Bool,
) {
  require is_ordering(before), not starts_earlier(second, first, before)
  claim if is_nonempty(second, upper, before) { is_nonempty(first, upper, before) }
}

// For `IntervalTree.covering`.

// Why `covering` may search for a range.
internal proof fn a_point_is_a_closed_range<K: Owned + Copy, V: Owned>(
  entries: [Entry<K, V>],
  point: K,
  before: fn(K, K) -> Bool,
) {
  spec query = Range.closed(point, point)

  require is_ordering(before)

  claim identical(
    entries.filter(entry => entry.range.overlaps(query, before)),
    entries.filter(entry => entry.range.includes(point, before)),
  )
}
