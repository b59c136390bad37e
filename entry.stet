// What a tree stores, and the order that it keeps it in.
import ./ends { End, Range, starts_before }

// A value and the range that it's stored under.
pub type Entry<K: Owned, V: Owned> {
  pub readonly range: Range<K>,
  pub readonly value: V,
  internal serial: Int,  // How many insertions came before this one.
}

// Identifies one entry, even among several with the same range. It's the key that the tree is
// sorted by, so it leads to its entry in one descent. Use it only with the tree that it came from.
pub type Handle<K: Owned> { internal lower: End<K>, internal serial: Int }

Handle is Equal

internal fn Entry.new(take range: Range<K>, take value: V, serial: Int) -> Entry<K, V> {
  Entry { range, value, serial }
}

// The handle that was returned when this entry was inserted.
pub fn Entry.handle<K: Owned + Copy, V: Owned>(self) -> Handle<K> {
  Handle { lower: @range.lower, serial: @serial }
}
