// An AVL tree of entries, sorted by lower end and then by age.
import ./ends { starts_before }
import ./entry { Entry }

internal type Tree<K: Owned + Copy, V: Owned> = Box<Node<K, V>>?

internal type Node<K: Owned + Copy, V: Owned> {
  entry: Entry<K, V>,
  left: Tree<K, V> = none,
  right: Tree<K, V> = none,
  height: Int = 1,
}

// Adds an entry that's newer than all the others, so it goes after any that it ties with.
internal fn insert<K: Owned + Copy, V: Owned>(
  edit tree: Tree<K, V>,
  take entry: Entry<K, V>,
  before: fn(K, K) -> Bool,
) {
  edit node = tree else {
    tree = Box.of(Node { entry })
    return
  }

  if starts_before(entry.range.lower, node.entry.range.lower, before) {
    insert(edit node.left, entry, before)
  } else {
    insert(edit node.right, entry, before)
  }

  rebalance(edit node)
}

// Adds every entry to `found`, in order.
internal fn collect_all<K: Owned + Copy, V: Owned>(
  tree: Tree<K, V>,
  edit found: List<read Entry<K, V>>,
) {
  from tree

  node = tree else return
  collect_all(node.left, edit found)
  found.push(node.entry)
  collect_all(node.right, edit found)
}

fn height<K: Owned + Copy, V: Owned>(tree: Tree<K, V>) -> Int { tree?.height else 0 }

// Repairs a node after one of its subtrees has changed, in height by at most one.
fn rebalance<K: Owned + Copy, V: Owned>(edit node: Box<Node<K, V>>) {
  lean = height(node.right) - height(node.left)
  if lean < -1 {
    if edit node.left is some(left) and height(left.right) > height(left.left) {
      rotate_left(edit left)
    }

    rotate_right(edit node)
  } else if lean > 1 {
    if edit node.right is some(right) and height(right.left) > height(right.right) {
      rotate_right(edit right)
    }

    rotate_left(edit node)
  } else {
    node.refresh()
  }
}

// Lifts a node's right child into its place.
fn rotate_left<K: Owned + Copy, V: Owned>(edit node: Box<Node<K, V>>) {
  var child = node.right.take() else panic("the taller side has a node")
  node.right = child.left.take()
  node.refresh()
  lowered = replace(edit node, child)
  node.left = lowered
  node.refresh()
}

// Lifts a node's left child into its place.
fn rotate_right<K: Owned + Copy, V: Owned>(edit node: Box<Node<K, V>>) {
  var child = node.left.take() else panic("the taller side has a node")
  node.left = child.right.take()
  node.refresh()
  lowered = replace(edit node, child)
  node.right = lowered
  node.refresh()
}

// Works out what a node records about its subtrees.
fn Node.refresh(edit self) { @height = 1 + max(height(@left), height(@right)) }
