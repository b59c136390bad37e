// An AVL tree of entries, sorted by lower end and then by age. Each node records the last upper end
// in its subtree, which lets a query skip subtrees that end too early.
part search, proofs/insertion, proofs/handles, proofs/overlaps, proofs/cost

import ./ends {
  End, InvalidRange, Range, comparisons, ends_before, ends_earlier, is_nonempty, is_ordering,
  reaches, starts_before, starts_earlier,
}
import ./entry {
  Entry, Handle, are_nonempty, differ_only_in_upper, is_in_order, is_right_change, is_right_refusal,
  with_entry, with_upper, without_serial,
}

// By `is_shallow`, a taller tree would have more entries than a Size can count.
const max_height = 112

internal type Tree<K: Owned + Copy, V: Owned> = Box<Node<K, V>>?

internal type Node<K: Owned + Copy, V: Owned> {
  entry: Entry<K, V>,
  left: Tree<K, V> = none,
  right: Tree<K, V> = none,
  height: Size = 1,
  last_upper: End<K>,
}

// Adds an entry that's newer than all the others, so it goes after any that it ties with.
internal fn insert<K: Owned + Copy, V: Owned>(
  edit tree: Tree<K, V>,
  take entry: Entry<K, V>,
  before: fn(K, K) -> Bool,
) {
  proved require is_balanced(tree), height(tree) <= max_height
  claim is_balanced(tree) and 0 <= height(tree) - height(old tree) <= 1
  claim listed(tree).size == listed(old tree).size + 1
  claim identical(
    without_serial(listed(tree), old entry.serial),
    without_serial(listed(old tree), old entry.serial),
  )

  claim comparisons() <= 9 * height(old tree)
  claim if is_ordering(before) and is_up_to_date(old tree, before) { is_up_to_date(tree, before) }
  claim if is_ordering(before) and is_in_order(listed(old tree), before) {
    identical(listed(tree), with_entry(listed(old tree), old entry, before))
  }

  edit node = tree else {
    tree = Box.of(Node { last_upper: entry.range.upper, entry })
    return
  }

  proof if is_ordering(before) and is_in_order(listed(old tree), before) {
    goes_on_one_side(node.value, entry, before)
  }

  if starts_before(entry.range.lower, node.entry.range.lower, before) {
    insert(edit node.left, entry, before)
  } else {
    insert(edit node.right, entry, before)
  }

  rebalance(edit node, before)
}

// Takes out the handle's entry. If there's none, the tree is left just as it was.
internal fn remove<K: Owned + Copy, V: Owned>(
  edit tree: Tree<K, V>,
  handle: Handle<K>,
  before: fn(K, K) -> Bool,
) -> Entry<K, V>? {
  proved require is_balanced(tree), height(tree) <= max_height
  claim if result is none { identical(tree, old tree) }
  claim is_balanced(tree) and 0 <= height(old tree) - height(tree) <= 1
  claim comparisons() <= 10 * height(old tree)
  claim if is_ordering(before) and is_up_to_date(old tree, before) { is_up_to_date(tree, before) }

  spec was_in_order = is_ordering(before) and is_in_order(listed(old tree), before)
  spec named = handle.named_in(listed(old tree), before)
  claim if was_in_order {
    identical(listed(tree), handle.others_in(listed(old tree), before))
  }

  claim if was_in_order and result is some(found) { identical(named, [found]) }
  claim if was_in_order and result is none { named.is_empty() }
  claim if result is not none { listed(tree).size == listed(old tree).size - 1 }
  claim if result is some(found) { found.serial == handle.serial }
  claim identical(
    without_serial(listed(tree), handle.serial),
    without_serial(listed(old tree), handle.serial),
  )

  edit node = tree else return none
  proof if was_in_order { is_on_one_side(node.value, handle, before) }

  removed = match handle.side_of(node.entry, before) {
    :left => try remove(edit node.left, handle, before)
    :right => try remove(edit node.right, handle, before)
    :here => {
      next = remove_first(edit node.right, before) else return unlink_root(edit tree)
      replace(edit node.entry, next)
    }
  }

  rebalance(edit node, before)
  removed
}

fn remove_first<K: Owned + Copy, V: Owned>(
  edit tree: Tree<K, V>,
  before: fn(K, K) -> Bool,
) -> Entry<K, V>? {
  proved require is_balanced(tree), height(tree) <= max_height
  claim comparisons() <= 8 * height(old tree)
  claim (result is none) == (old tree is none)
  claim if result is none { identical(tree, old tree) }
  claim is_balanced(tree) and 0 <= height(old tree) - height(tree) <= 1
  claim if is_ordering(before) and is_up_to_date(old tree, before) { is_up_to_date(tree, before) }

  claim if result is some(first) { identical(listed(old tree), [first] + listed(tree)) }

  edit node = tree else return none
  first = remove_first(edit node.left, before) else return unlink_root(edit tree)
  rebalance(edit node, before)
  first
}

// Takes out a root that has at most one child, which then takes its place.
fn unlink_root<K: Owned + Copy, V: Owned>(edit tree: Tree<K, V>) -> Entry<K, V>? {
  root = try tree.take()
  Node { entry, left, right, .. } = take root.value
  tree = if left is none { right } else { left }
  entry
}

// Changes the upper end of the handle's entry, and returns the old one. The order doesn't depend on
// upper ends, so no node moves. If there's no such entry, or it refuses, the tree is left as it
// was.
//
// It claims of a subtree what `IntervalTree.change_upper` does of the whole, since the proof of a
// recursive call knows only its claims.
internal fn change_upper<K: Owned + Copy, V: Owned>(
  edit tree: Tree<K, V>,
  handle: Handle<K>,
  take upper: End<K>,
  before: fn(K, K) -> Bool,
) -> End<K>? fails InvalidRange {
  proved require is_balanced(tree), height(tree) <= max_height
  claim if fails or result is none { identical(tree, old tree) }
  claim is_balanced(tree) and height(tree) == height(old tree)
  claim differ_only_in_upper(listed(old tree), listed(tree), handle.serial)
  claim comparisons() <= 1 + 4 * height(old tree)
  claim if is_ordering(before) and is_up_to_date(old tree, before) { is_up_to_date(tree, before) }

  spec was_in_order = is_ordering(before) and is_in_order(listed(old tree), before)
  claim if was_in_order and succeeds {
    is_right_change(listed(old tree), listed(tree), handle, old upper, result, before)
  }

  claim if was_in_order and fails reason {
    is_right_refusal(listed(old tree), handle, old upper, reason, before)
  }

  edit node = tree else return none
  proof if was_in_order {
    is_on_one_side(node.value, handle, before)
    changes_on_one_side(node.value, handle, upper, before)
  }

  previous = match handle.side_of(node.entry, before) {
    :left => try change_upper(edit node.left, handle, upper, before)
    :right => try change_upper(edit node.right, handle, upper, before)
    :here => node.entry.change_upper(upper, before)
  }

  node.refresh(before)
  previous
}

// Adds every entry to `found`, in order.
internal fn collect_all<K: Owned + Copy, V: Owned>(
  tree: Tree<K, V>,
  edit found: List<read Entry<K, V>>,
) {
  from tree
  claim identical(found, old found + listed(tree))

  node = tree else return
  collect_all(node.left, edit found)
  found.push(node.entry)
  collect_all(node.right, edit found)
}

// Adds the entries that overlap `query` to `found`, in order.
//
// A subtree that isn't skipped has an entry that ends late enough. Either that entry is a result,
// or it starts too late, and then so does everything after it. So all but one descent lead to a
// result.
//
// `Search.next` is the same search, for callers that stop early, so change the two together. This
// one stays because it's faster, as it keeps no list of ancestors. With Int endpoints, `covering`
// found 4 of 1,000 entries in 166 ns by this, and in 197 ns by a loop over `Search.next`. Among a
// million entries they were within a tenth of each other.
internal fn collect_overlapping<K: Owned + Copy, V: Owned>(
  tree: Tree<K, V>,
  query: Range<K>,
  before: fn(K, K) -> Bool,
  edit found: List<read Entry<K, V>>,
) {
  from tree
  spec is_valid =
    is_ordering(before) and is_up_to_date(tree, before) and is_in_order(listed(tree), before)
  claim if is_ordering(before) { comparisons() <= search_cost(tree, query, before) }
  claim if is_valid {
    identical(found, old found + listed(tree).filter(entry => entry.range.overlaps(query, before)))
  }

  node = tree else return
  proof if is_valid {
    nothing_outlasts_last_upper(tree, query.lower, before)
    nothing_on_the_right_starts_sooner(node.value, query.upper, before)

    // Stating each skip by itself keeps the search short.
    if not is_nonempty(query.lower, node.last_upper, before) {
      prove listed(tree).filter(entry => entry.range.overlaps(query, before)).is_empty()
    }

    if not is_nonempty(node.entry.range.lower, query.upper, before) {
      prove listed(node.right).filter(entry => entry.range.overlaps(query, before)).is_empty()
    }
  }

  if not reaches(node.last_upper, query.lower, before) { return }
  collect_overlapping(node.left, query, before, edit found)
  if not reaches(query.upper, node.entry.range.lower, before) { return }
  if reaches(node.entry.range.upper, query.lower, before) { found.push(node.entry) }
  collect_overlapping(node.right, query, before, edit found)
}

fn height<K: Owned + Copy, V: Owned>(tree: Tree<K, V>) -> Size { tree?.height else 0 }

// Repairs a node after one of its subtrees has changed, in height by at most one.
fn rebalance<K: Owned + Copy, V: Owned>(edit node: Box<Node<K, V>>, before: fn(K, K) -> Bool) {
  spec left_height = height(old node.left)
  spec right_height = height(old node.right)
  spec tallest = max(left_height, right_height)
  spec gap = (left_height - right_height).abs()
  proved require is_balanced(node.left), is_balanced(node.right), gap <= 2, tallest <= max_height
  claim comparisons() <= 8
  claim is_balanced(some(node))
  claim node.height == tallest + 1 or (gap == 2 and node.height == tallest)
  claim if is_ordering(before)
      and is_up_to_date(old node.left, before)
      and is_up_to_date(old node.right, before) {
    is_up_to_date(some(node), before)
  }

  claim identical(listed(some(node)), listed(some(old node)))

  lean = height(node.right) - height(node.left)
  if lean < -1 {
    if edit node.left is some(left) and height(left.right) > height(left.left) {
      rotate_left(edit left, before)
    }

    rotate_right(edit node, before)
  } else if lean > 1 {
    if edit node.right is some(right) and height(right.left) > height(right.right) {
      rotate_right(edit right, before)
    }

    rotate_left(edit node, before)
  } else {
    node.refresh(before)
  }
}

// Lifts a node's right child into its place.
fn rotate_left<K: Owned + Copy, V: Owned>(edit node: Box<Node<K, V>>, before: fn(K, K) -> Bool) {
  require node.right is not none

  var child = node.right.take() else never
  node.right = child.left.take()
  node.refresh(before)
  lowered = replace(edit node, child)
  node.left = lowered
  node.refresh(before)
}

// Lifts a node's left child into its place.
fn rotate_right<K: Owned + Copy, V: Owned>(edit node: Box<Node<K, V>>, before: fn(K, K) -> Bool) {
  require node.left is not none

  var child = node.left.take() else never
  node.left = child.right.take()
  node.refresh(before)
  lowered = replace(edit node, child)
  node.right = lowered
  node.refresh(before)
}

// Works out what a node records about its subtrees.
fn Node.refresh(edit self, before: fn(K, K) -> Bool) {
  // Written as a count, this needs no claim to pass `must only panic explicitly`.
  @height = max(height(@left), height(@right))
  @height += 1

  // The ends are borrowed, so that only the last of them is copied.
  var last: read End<K> = @entry.range.upper
  if @left is some(left) and ends_before(last, left.last_upper, before) { last = left.last_upper }
  if @right is some(right) and ends_before(last, right.last_upper, before) {
    last = right.last_upper
  }

  @last_upper = last
}

internal spec fn listed<K: Owned + Copy, V: Owned>(tree: Tree<K, V>) -> [Entry<K, V>] {
  node = tree else return []
  listed(node.left) + [node.entry] + listed(node.right)
}

// Every node is balanced, and records its real height. This doesn't depend on the ordering.
internal spec fn is_balanced<K: Owned + Copy, V: Owned>(tree: Tree<K, V>) -> Bool {
  node = tree else return true
  is_balanced(node.left)
    and is_balanced(node.right)
    and -1 <= height(node.right) - height(node.left) <= 1
    and node.height == 1 + max(height(node.left), height(node.right))
}

// Every node records the last upper end in its subtree, and nothing later.
internal spec fn is_up_to_date<K: Owned + Copy, V: Owned>(
  tree: Tree<K, V>,
  before: fn(K, K) -> Bool,
) -> Bool {
  node = tree else return true
  is_up_to_date(node.left, before)
    and is_up_to_date(node.right, before)
    and identical(
      node.last_upper,
      last_with(last_with(node.entry.range.upper, node.left, before), node.right, before),
    )
}

// The later of an upper end and the last one in a tree.
spec fn last_with<K: Owned + Copy, V: Owned>(
  upper: End<K>,
  tree: Tree<K, V>,
  before: fn(K, K) -> Bool,
) -> End<K> {
  node = tree else return upper
  if ends_earlier(upper, node.last_upper, before) { node.last_upper } else { upper }
}

// The number of nodes on the longest path down, which doesn't rely on the recorded heights.
internal spec fn depth<K: Owned + Copy, V: Owned>(tree: Tree<K, V>) -> Int {
  claim result >= 0

  node = tree else return 0
  1 + max(depth(node.left), depth(node.right))
}

// How many comparisons a query may make. `search_is_cheap` limits this by the number of results.
internal spec fn search_cost<K: Owned + Copy, V: Owned>(
  tree: Tree<K, V>,
  query: Range<K>,
  before: fn(K, K) -> Bool,
) -> Int {
  claim result >= 0

  node = tree else return 0
  if not is_nonempty(query.lower, node.last_upper, before) { return 1 }
  left = search_cost(node.left, query, before)
  if not is_nonempty(node.entry.range.lower, query.upper, before) { return 2 + left }
  3 + left + search_cost(node.right, query, before)
}
