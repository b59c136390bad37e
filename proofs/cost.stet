// Lemmas on what calls cost: why the tree is shallow, and why a query costs one descent for each
// result, and one more.
part of avl

// For every edit in intervaltree.stet, and `IntervalTree.is_shallow`.

// Every two levels at least double the number of entries.
internal proof fn is_shallow<K: Owned + Copy, V: Owned>(tree: Tree<K, V>) {
  require is_balanced(tree)
  claim depth(tree) == height(tree)
  claim 1 << ((depth(tree) + 1) / 2) <= listed(tree).size + 1

  if tree is some(node) {
    is_shallow(node.left)
    is_shallow(node.right)
  }
}

// For `IntervalTree.overlapping` and `IntervalTree.covering`.

// The descents that a query may make. There's one for each result, and one more to find where the
// entries begin to start too late, if any do.
spec fn descents<K: Owned, V: Owned>(
  entries: [Entry<K, V>],
  query: Range<K>,
  before: fn(K, K) -> Bool,
) -> Int {
  results = entries.filter(entry => entry.range.overlaps(query, before)).size
  if start_in_time(entries, query, before) { results } else { results + 1 }
}

spec fn start_in_time<K: Owned, V: Owned>(
  entries: [Entry<K, V>],
  query: Range<K>,
  before: fn(K, K) -> Bool,
) -> Bool {
  every entry in entries { is_nonempty(entry.range.lower, query.upper, before) }
}

internal proof fn search_is_cheap<K: Owned + Copy, V: Owned>(
  tree: Tree<K, V>,
  query: Range<K>,
  before: fn(K, K) -> Bool,
) {
  spec results = listed(tree).filter(entry => entry.range.overlaps(query, before))

  require is_ordering(before), is_up_to_date(tree, before), is_in_order(listed(tree), before)

  claim search_cost(tree, query, before) <= 1 + 4 * depth(tree) * (results.size + 1)

  costs_its_descents(tree, depth(tree), query, before)
}

// A descent costs four comparisons a level: three at the node, and one to skip the other subtree.
proof fn costs_its_descents<K: Owned + Copy, V: Owned>(
  tree: Tree<K, V>,
  levels: Int,
  query: Range<K>,
  before: fn(K, K) -> Bool,
) {
  spec all = descents(listed(tree), query, before)

  require is_ordering(before), is_up_to_date(tree, before), is_in_order(listed(tree), before)
  require depth(tree) <= levels

  claim search_cost(tree, query, before) <= 1 + 4 * levels * all

  if tree is some(node) and is_nonempty(query.lower, node.last_upper, before) {
    spec left = descents(listed(node.left), query, before)
    spec right = descents(listed(node.right), query, before)
    splits_in_order(node.value, before)
    something_ends_at_last_upper(tree, query.lower, before)

    // That entry is a result or starts too late, so some descent pays for this node.
    prove all >= 1
    costs_its_descents(node.left, levels - 1, query, before)
    if is_nonempty(node.entry.range.lower, query.upper, before) {
      // Nothing on the left starts too late, so only the right can need the extra descent.
      prove start_in_time(listed(node.left), query, before)
      prove left + right <= all
      costs_its_descents(node.right, levels - 1, query, before)
    }
  }
}

// Why a subtree that isn't skipped is worth entering.
proof fn something_ends_at_last_upper<K: Owned + Copy, V: Owned>(
  tree: Tree<K, V>,
  lower: End<K>,
  before: fn(K, K) -> Bool,
) {
  require is_up_to_date(tree, before)
  claim if tree is some(root) and is_nonempty(lower, root.last_upper, before) {
    any entry in listed(tree) { is_nonempty(lower, entry.range.upper, before) }
  }

  if tree is some(node) {
    something_ends_at_last_upper(node.left, lower, before)
    something_ends_at_last_upper(node.right, lower, before)
  }
}

// What a tree's order says about its root.
proof fn splits_in_order<K: Owned + Copy, V: Owned>(node: Node<K, V>, before: fn(K, K) -> Bool) {
  spec left = listed(node.left)
  spec right = listed(node.right)
  spec all = left + [node.entry] + right

  require is_in_order(all, before)

  claim is_in_order(left, before), is_in_order(right, before)
  claim every entry in left { entry.precedes(node.entry, before) }
  claim every entry in right { node.entry.precedes(entry, before) }
}

// For `Search.next` in search.stet.

// The comparisons that a search needs to get down to its next entry that ends late enough, or to
// find that there's none. This is none if it has to climb back up first.
spec fn Search.descent_left(self, lower: End<K>, before: fn(K, K) -> Bool) -> Int? {
  if lasts_until(@subtree, lower, before) { return 1 + 4 * depth(@subtree) }
  node = @ancestors.last() else return 1
  if is_nonempty(lower, node.entry.range.upper, before) or lasts_until(node.right, lower, before) {
    return 4 + 4 * depth(node.right)
  }

  none
}

spec fn lasts_until<K: Owned + Copy, V: Owned>(
  tree: Tree<K, V>,
  lower: End<K>,
  before: fn(K, K) -> Bool,
) -> Bool {
  tree is some(node) and is_nonempty(lower, node.last_upper, before)
}
