// A search for overlapping entries that finds them one at a time, so that its caller can stop
// early, which the recursion in `collect_overlapping` can't pause for. The two skip the same
// subtrees, so change them together. That one stays because listing every result with this one was
// measured to be slower, by a fifth in a tree of 1,000 entries.
part of avl

// What's left to search is `subtree`, and then the entry and the right subtree of each of the
// `ancestors`, from the last to the first.
internal type Search<K: Owned + Copy, V: Owned> {
  subtree: read Tree<K, V>,
  ancestors: List<read Node<K, V>>,
}

internal fn Search.new(tree: Tree<K, V>) -> Search<K, V> { Search { subtree: tree, ancestors: [] } }

// The next entry that overlaps `query`. Pass the same query to every call.
internal fn Search.next(edit self, query: Range<K>, before: fn(K, K) -> Bool) -> read Entry<K, V>? {
  from self
  spec was_valid = (old self).is_valid(before)
  spec expected = (old self).remaining(query, before)
  claim @unvisited().size + Int(result is not none) <= (old self).unvisited().size
  claim if was_valid and result is none { expected.is_empty() }
  claim if was_valid and result is some(found) {
    @is_valid(before) and identical(expected, [found] + @remaining(query, before))
  }

  // The first call makes just one descent.
  spec is_first = was_valid and (old @ancestors).is_empty()
  spec budget = 1 + 4 * depth(old @subtree)
  claim if succeeds and is_first { comparisons() <= budget }

  loop {
    decreases (@unvisited().size, depth(@subtree))
    invariant @unvisited().size <= (old self).unvisited().size
    invariant if was_valid { @is_valid(before) }
    invariant if was_valid { identical(@remaining(query, before), expected) }
    invariant if is_first {
      @descent_left(query.lower, before) is some(left) and comparisons() + left <= budget
    }

    spec earlier = self
    if @subtree is some(node) and reaches(node.last_upper, query.lower, before) {
      @ancestors.push(node.value)
      @subtree = node.left
      prove identical(@unvisited(), earlier.unvisited())
    } else {
      proof if was_valid { nothing_outlasts_last_upper(@subtree, query.lower, before) }
      node = try @ancestors.pop()
      @subtree = node.right
      prove identical(earlier.unvisited(), listed(earlier.subtree) + [node.entry] + @unvisited())
      proof if was_valid {
        skips_to(listed(earlier.subtree), node.entry, @unvisited(), query, before)
      }

      if not reaches(query.upper, node.entry.range.lower, before) { return none }
      if reaches(node.entry.range.upper, query.lower, before) { return node.entry }
    }
  }
}

internal spec fn Search.unvisited(self) -> [Entry<K, V>] { listed(@subtree) + waiting(@ancestors) }

spec fn waiting<K: Owned + Copy, V: Owned>(ancestors: [read Node<K, V>]) -> [Entry<K, V>] {
  node = ancestors.last() else return []
  [node.entry] + listed(node.right) + waiting(ancestors[..ancestors.size - 1])
}

// The entries that `next` has yet to return.
internal spec fn Search.remaining(
  self,
  query: Range<K>,
  before: fn(K, K) -> Bool,
) -> [Entry<K, V>] {
  @unvisited().filter(entry => entry.range.overlaps(query, before))
}

internal spec fn Search.is_valid(self, before: fn(K, K) -> Bool) -> Bool {
  is_ordering(before)
    and is_in_order(@unvisited(), before)
    and is_up_to_date(@subtree, before)
    and every node in @ancestors { is_up_to_date(node.right, before) }
}
