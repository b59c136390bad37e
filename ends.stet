// Ranges, and how their ends compare. Nothing here knows more of an endpoint than `before` tells,
// so two endpoints are at the same place if neither comes before the other.

// One end of a range. A closed end includes its endpoint, and an open one doesn't.
pub type End<K> = closed(K) | open(K) | unbounded

// A range is plain data. Its ends are checked when it's given to a tree, along with the ordering.
pub data Range<K> { lower: End<K>, upper: End<K> }

// From lower to upper, including both.
pub fn Range.closed(take lower: K, take upper: K) -> Range<K> {
  Range { lower: :closed(lower), upper: :closed(upper) }
}

// From lower to upper, including neither.
pub fn Range.open(take lower: K, take upper: K) -> Range<K> {
  Range { lower: :open(lower), upper: :open(upper) }
}

// From lower to upper, including only lower. Two of these can meet without overlapping.
pub fn Range.half_open(take lower: K, take upper: K) -> Range<K> {
  Range { lower: :closed(lower), upper: :open(upper) }
}

// Why a range was refused. It's backwards if its upper endpoint comes before its lower one, and
// empty if they're at the same place and either end is open.
pub type InvalidRange = backwards | empty

InvalidRange is Shown {
  fn text(self) -> Text {
    match self {
      :backwards => "the range ends before it starts"
      :empty => "the range is empty"
    }
  }
}

internal fn check<K>(range: Range<K>, before: fn(K, K) -> Bool) fails InvalidRange {
  if reaches(range.upper, range.lower, before) { return }
  :closed(lower) | :open(lower) = range.lower else never
  :closed(upper) | :open(upper) = range.upper else never
  fail if before(upper, lower) { InvalidRange.backwards } else { InvalidRange.empty }
}

// Whether an upper end gets as far as a lower end, so that the range between them isn't empty. Two
// ranges overlap if the upper end of each reaches the lower end of the other.
internal fn reaches<K>(upper: End<K>, lower: End<K>, before: fn(K, K) -> Bool) -> Bool {
  match (upper, lower) {
    (:unbounded, _) | (_, :unbounded) => true
    (:closed(high), :closed(low)) => not before(high, low)
    (:closed(high) | :open(high), :closed(low) | :open(low)) => before(low, high)
  }
}

// Compares two lower ends. At the same endpoint, a closed one starts before an open one.
internal fn starts_before<K>(first: End<K>, second: End<K>, before: fn(K, K) -> Bool) -> Bool {
  match (first, second) {
    (_, :unbounded) => false
    (:unbounded, _) => true
    (:closed(a), :open(b)) => not before(b, a)
    (:closed(a) | :open(a), :closed(b) | :open(b)) => before(a, b)
  }
}

// Compares two upper ends. At the same endpoint, an open one ends before a closed one.
internal fn ends_before<K>(first: End<K>, second: End<K>, before: fn(K, K) -> Bool) -> Bool {
  match (first, second) {
    (:unbounded, _) => false
    (_, :unbounded) => true
    (:open(a), :closed(b)) => not before(b, a)
    (:closed(a) | :open(a), :closed(b) | :open(b)) => before(a, b)
  }
}
