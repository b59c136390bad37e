// What a tree stores, and the order that it keeps it in.
import ./ends { End, InvalidRange, Range, is_nonempty, is_ordering, starts_before, starts_earlier }

// A value and the range that it's stored under.
pub type Entry<K: Owned, V: Owned> {
  pub readonly range: Range<K>,
  pub readonly value: V,
  internal serial: Int,  // How many insertions came before this one.
}

// Identifies one entry, even among several with the same range. It's the key that the tree is
// sorted by, so it leads to its entry in one descent. Use it only with the tree that it came from.
pub type Handle<K: Owned> { internal lower: End<K>, internal serial: Int }

// This compares the lower ends too, so a handle with a NaN there isn't equal even to itself. An
// `equals` that ignored them would stop handles from being keys.
Handle is Equal

// Whether two handles from one tree came from the same insertion, even if that entry has since been
// changed or removed. Unlike `==`, it works whatever the endpoints hold.
pub fn Handle.is_same_as(self, other: Handle<K>) -> Bool { @serial == other.serial }

internal fn Entry.new(take range: Range<K>, take value: V, serial: Int) -> Entry<K, V> {
  Entry { range, value, serial }
}

// The handle that was returned when this entry was inserted.
pub fn Entry.handle<K: Owned + Copy, V: Owned>(self) -> Handle<K> {
  Handle { lower: @range.lower, serial: @serial }
}

internal fn Entry.into_value(take self) -> V { take @value }

// Returns the old upper end. The lower end and the serial stay, and so the handle does too.
internal fn Entry.change_upper<K: Owned + Copy, V: Owned>(
  edit self,
  take upper: End<K>,
  before: fn(K, K) -> Bool,
) -> End<K> fails InvalidRange {
  range = Range { lower: @range.lower, upper }
  ends.check(range, before)
  replace(edit @range.upper, range.upper)
}

internal type Side = left | here | right

// Where a handle's entry would be in the tree, as seen from another entry.
internal fn Handle.side_of<K: Owned, V: Owned>(
  self,
  entry: Entry<K, V>,
  before: fn(K, K) -> Bool,
) -> Side {
  claim if is_ordering(before) { (result == :here) == @names(entry, before) }
  claim if is_ordering(before) { (result == :left) == @precedes(entry, before) }

  if starts_before(@lower, entry.range.lower, before) { return :left }
  if starts_before(entry.range.lower, @lower, before) { return :right }
  if @serial < entry.serial { :left } else if @serial > entry.serial { :right } else { :here }
}

// The package's claims are written in terms of these definitions.

pub spec fn Entry.of(range: Range<K>, value: V, serial: Int) -> Entry<K, V> {
  Entry { range, value, serial }
}

pub spec fn Entry.ending_at(self, upper: End<K>) -> Entry<K, V> {
  Entry { range: Range { lower: @range.lower, upper }, value: @value, serial: @serial }
}

pub spec fn Handle.names<K: Owned, V: Owned>(
  self,
  entry: Entry<K, V>,
  before: fn(K, K) -> Bool,
) -> Bool {
  @serial == entry.serial
    and not starts_earlier(@lower, entry.range.lower, before)
    and not starts_earlier(entry.range.lower, @lower, before)
}

internal spec fn Handle.precedes<K: Owned, V: Owned>(
  self,
  entry: Entry<K, V>,
  before: fn(K, K) -> Bool,
) -> Bool {
  starts_earlier(@lower, entry.range.lower, before)
    or (not starts_earlier(entry.range.lower, @lower, before) and @serial < entry.serial)
}

// Whether one entry starts earlier than another, or starts with it and is older.
pub spec fn Entry.precedes(self, other: Entry<K, V>, before: fn(K, K) -> Bool) -> Bool {
  starts_earlier(@range.lower, other.range.lower, before)
    or (not starts_earlier(other.range.lower, @range.lower, before) and @serial < other.serial)
}

pub spec fn is_in_order<K: Owned, V: Owned>(
  entries: [Entry<K, V>],
  before: fn(K, K) -> Bool,
) -> Bool {
  every j in 0..entries.size {
    every i in 0..j { entries[i].precedes(entries[j], before) }
  }
}

// No entry's range is backwards or empty.
pub spec fn are_nonempty<K: Owned, V: Owned>(
  entries: [Entry<K, V>],
  before: fn(K, K) -> Bool,
) -> Bool {
  opaque

  every entry in entries { is_nonempty(entry.range.lower, entry.range.upper, before) }
}

// The entries, with one more after all those that don't start later than it.
pub spec fn with_entry<K: Owned, V: Owned>(
  entries: [Entry<K, V>],
  added: Entry<K, V>,
  before: fn(K, K) -> Bool,
) -> [Entry<K, V>] {
  entries.filter(entry => not starts_earlier(added.range.lower, entry.range.lower, before))
    + [added]
    + entries.filter(entry => starts_earlier(added.range.lower, entry.range.lower, before))
}

pub spec fn Handle.named_in<K: Owned, V: Owned>(
  self,
  entries: [Entry<K, V>],
  before: fn(K, K) -> Bool,
) -> [Entry<K, V>] {
  entries.filter(entry => @names(entry, before))
}

pub spec fn Handle.others_in<K: Owned, V: Owned>(
  self,
  entries: [Entry<K, V>],
  before: fn(K, K) -> Bool,
) -> [Entry<K, V>] {
  entries.filter(entry => not @names(entry, before))
}

// The same entries in the same order, but with this upper end on the one that the handle names.
pub spec fn with_upper<K: Owned, V: Owned>(
  entries: [Entry<K, V>],
  handle: Handle<K>,
  upper: End<K>,
  before: fn(K, K) -> Bool,
) -> [Entry<K, V>] {
  entries.map(entry => if handle.names(entry, before) { entry.ending_at(upper) } else { entry })
}

// What has to be true if a change of an upper end returns. Either the entry is gone and the change
// reports none, or its new range isn't one to refuse and the change reports its old end.
pub spec fn is_right_change<K: Owned, V: Owned>(
  earlier: [Entry<K, V>],
  later: [Entry<K, V>],
  handle: Handle<K>,
  upper: End<K>,
  reported: End<K>?,
  before: fn(K, K) -> Bool,
) -> Bool {
  named = handle.named_in(earlier, before)
  identical(later, with_upper(earlier, handle, upper, before))
    and if named.is_empty() {
      reported is none
    } else {
      named.size == 1
        and named[0].ending_at(upper).range.refusal(before) is none
        and identical(reported, some(named[0].range.upper))
    }
}

// What has to be true if a change of an upper end fails. The entry is there, and this is the reason
// to refuse its new range.
pub spec fn is_right_refusal<K: Owned, V: Owned>(
  entries: [Entry<K, V>],
  handle: Handle<K>,
  upper: End<K>,
  reason: InvalidRange,
  before: fn(K, K) -> Bool,
) -> Bool {
  named = handle.named_in(entries, before)
  named.size == 1 and named[0].ending_at(upper).range.refusal(before) == reason
}

// The same entries in the same order, but for the upper end of any with this serial. Unlike
// `with_upper`, this doesn't rely on the ordering.
pub spec fn differ_only_in_upper<K: Owned, V: Owned>(
  earlier: [Entry<K, V>],
  later: [Entry<K, V>],
  serial: Int,
) -> Bool {
  later.size == earlier.size and every at in 0..earlier.size {
    identical(later[at], earlier[at])
      or (earlier[at].serial == serial
        and identical(later[at], earlier[at].ending_at(later[at].range.upper)))
  }
}

// How many of the entries cover a place.
pub spec fn count_at<K: Owned, V: Owned>(
  entries: [Entry<K, V>],
  place: End<K>,
  before: fn(K, K) -> Bool,
) -> Int {
  entries.count(entry => entry.range.covers(place, before))
}

// The entries, less any with this serial. Unlike `others_in`, this doesn't rely on the ordering.
pub spec fn without_serial<K: Owned, V: Owned>(
  entries: [Entry<K, V>],
  serial: Int,
) -> [Entry<K, V>] {
  entries.filter(entry => entry.serial != serial)
}
