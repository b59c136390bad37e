// What a tree stores, and the order that it keeps it in.
import ./ends { End, Range, starts_before }

// A value and the range that it's stored under.
pub type Entry<K: Owned, V: Owned> {
  pub readonly range: Range<K>,
  pub readonly value: V,
  internal serial: Int,  // How many insertions came before this one.
}

// Identifies one entry, even among several with the same range. It's the key that the tree is
// sorted by, so it leads to its entry in one descent. Use it only with the tree that it came from.
pub type Handle<K: Owned> { internal lower: End<K>, internal serial: Int }

Handle is Equal

internal fn Entry.new(take range: Range<K>, take value: V, serial: Int) -> Entry<K, V> {
  Entry { range, value, serial }
}

// The handle that was returned when this entry was inserted.
pub fn Entry.handle<K: Owned + Copy, V: Owned>(self) -> Handle<K> {
  Handle { lower: @range.lower, serial: @serial }
}

internal fn Entry.into_value(take self) -> V { take @value }

internal type Side = left | here | right

// Where a handle's entry would be in the tree, as seen from another entry.
internal fn Handle.side_of<K: Owned, V: Owned>(
  self,
  entry: Entry<K, V>,
  before: fn(K, K) -> Bool,
) -> Side {
  if starts_before(@lower, entry.range.lower, before) { return :left }
  if starts_before(entry.range.lower, @lower, before) { return :right }
  if @serial < entry.serial { :left } else if @serial > entry.serial { :right } else { :here }
}
