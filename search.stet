// A search for overlapping entries that finds them one at a time, so that its caller can stop
// early. It skips the same subtrees as `collect_overlapping`.
part of avl

// What's left to search is `subtree`, and then the entry and the right subtree of each of the
// `ancestors`, from the last to the first.
internal type Search<K: Owned + Copy, V: Owned> {
  subtree: read Tree<K, V>,
  ancestors: List<read Node<K, V>>,
}

internal fn Search.new(tree: Tree<K, V>) -> Search<K, V> { Search { subtree: tree, ancestors: [] } }

// The next entry that overlaps `query`. Pass the same query to every call.
internal fn Search.next(edit self, query: Range<K>, before: fn(K, K) -> Bool) -> read Entry<K, V>? {
  from self

  loop {
    if @subtree is some(node) and reaches(node.last_upper, query.lower, before) {
      @ancestors.push(node.value)
      @subtree = node.left
    } else {
      node = try @ancestors.pop()
      @subtree = node.right
      if not reaches(query.upper, node.entry.range.lower, before) { return none }
      if reaches(node.entry.range.upper, query.lower, before) { return node.entry }
    }
  }
}
