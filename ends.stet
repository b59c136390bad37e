// Ranges, and how their ends compare. Nothing here knows more of an endpoint than `before` tells,
// so two endpoints are at the same place if neither comes before the other.

// One end of a range. A closed end includes its endpoint, and an open one doesn't.
pub type End<K> = closed(K) | open(K) | unbounded

// A range is plain data. Its ends are checked when it's given to a tree, along with the ordering.
pub data Range<K> { lower: End<K>, upper: End<K> }

// From lower to upper, including both.
pub fn Range.closed(take lower: K, take upper: K) -> Range<K> {
  Range { lower: :closed(lower), upper: :closed(upper) }
}

// From lower to upper, including neither.
pub fn Range.open(take lower: K, take upper: K) -> Range<K> {
  Range { lower: :open(lower), upper: :open(upper) }
}

// From lower to upper, including only lower. Two of these can meet without overlapping.
pub fn Range.half_open(take lower: K, take upper: K) -> Range<K> {
  Range { lower: :closed(lower), upper: :open(upper) }
}

// Why a range was refused. It's backwards if its upper endpoint comes before its lower one, and
// empty if they're at the same place and either end is open.
pub type InvalidRange = backwards | empty

InvalidRange is Shown {
  fn text(self) -> Text {
    match self {
      :backwards => "the range ends before it starts"
      :empty => "the range is empty"
    }
  }
}

internal fn check<K>(range: Range<K>, before: fn(K, K) -> Bool) fails InvalidRange {
  claim if is_ordering(before) {
    if range.refusal(before) is some(reason) { fails reason } else { succeeds }
  }

  :closed(lower) | :open(lower) = range.lower else return
  :closed(upper) | :open(upper) = range.upper else return
  if reaches(range.upper, range.lower, before) { return }
  fail if before(upper, lower) { InvalidRange.backwards } else { InvalidRange.empty }
}

// Whether an upper end gets as far as a lower end, so that the range between them isn't empty. Two
// ranges overlap if the upper end of each reaches the lower end of the other.
internal fn reaches<K>(upper: End<K>, lower: End<K>, before: fn(K, K) -> Bool) -> Bool {
  claim if is_ordering(before) { result == is_nonempty(lower, upper, before) }

  match (upper, lower) {
    (:unbounded, _) | (_, :unbounded) => true
    (:closed(high), :closed(low)) => not before(high, low)
    (:closed(high) | :open(high), :closed(low) | :open(low)) => before(low, high)
  }
}

// Compares two lower ends. At the same endpoint, a closed one starts before an open one.
internal fn starts_before<K>(first: End<K>, second: End<K>, before: fn(K, K) -> Bool) -> Bool {
  claim if is_ordering(before) { result == starts_earlier(first, second, before) }

  match (first, second) {
    (_, :unbounded) => false
    (:unbounded, _) => true
    (:closed(a), :open(b)) => not before(b, a)
    (:closed(a) | :open(a), :closed(b) | :open(b)) => before(a, b)
  }
}

// Compares two upper ends. At the same endpoint, an open one ends before a closed one.
internal fn ends_before<K>(first: End<K>, second: End<K>, before: fn(K, K) -> Bool) -> Bool {
  claim if is_ordering(before) { result == ends_earlier(first, second, before) }

  match (first, second) {
    (:unbounded, _) => false
    (_, :unbounded) => true
    (:open(a), :closed(b)) => not before(b, a)
    (:closed(a) | :open(a), :closed(b) | :open(b)) => before(a, b)
  }
}

// The end of whatever lies just beyond this one, with no gap and no overlap. Nothing lies beyond an
// unbounded end.
internal fn beside<K: Owned + Copy>(end: End<K>) -> End<K>? {
  match end {
    :closed(at) => End.open(at)
    :open(at) => End.closed(at)
    :unbounded => none
  }
}

// The package's claims are written in terms of these definitions, which call none of its code.

// Whether `before` is a strict weak order. No two endpoints each come before the other, and if one
// comes before another, then any third comes after the first or before the second.
pub spec fn is_ordering<K>(before: fn(K, K) -> Bool) -> Bool {
  opaque

  (every a: K {
    every b: K { not (before(a, b) and before(b, a)) }
  })
    and every a: K {
      every b: K {
        every c: K { not before(a, c) or before(a, b) or before(b, c) }
      }
    }
}

pub spec fn is_nonempty<K>(lower: End<K>, upper: End<K>, before: fn(K, K) -> Bool) -> Bool {
  :closed(low) | :open(low) = lower else return true
  :closed(high) | :open(high) = upper else return true
  before(low, high) or (not before(high, low) and lower is :closed(_) and upper is :closed(_))
}

pub spec fn Range.is_backwards(self, before: fn(K, K) -> Bool) -> Bool {
  :closed(low) | :open(low) = @lower else return false
  :closed(high) | :open(high) = @upper else return false
  before(high, low)
}

// Why a range is refused, or none if it isn't. Every call that takes a range, a window or an upper
// end claims to follow this one rule.
pub spec fn Range.refusal(self, before: fn(K, K) -> Bool) -> InvalidRange? {
  if @is_backwards(before) { return InvalidRange.backwards }
  if is_nonempty(@lower, @upper, before) { none } else { InvalidRange.empty }
}

pub spec fn Range.includes(self, point: K, before: fn(K, K) -> Bool) -> Bool {
  has_started = match @lower {
    :closed(low) => not before(point, low)
    :open(low) => before(low, point)
    :unbounded => true
  }

  has_ended = match @upper {
    :closed(high) => before(high, point)
    :open(high) => not before(point, high)
    :unbounded => false
  }

  has_started and not has_ended
}

pub spec fn Range.overlaps(self, other: Range<K>, before: fn(K, K) -> Bool) -> Bool {
  is_nonempty(@lower, other.upper, before) and is_nonempty(other.lower, @upper, before)
}

// Like `includes`, but for the places between points too. A place is written as the lower end that
// starts there, so `:closed(x)` is x, `:open(x)` is just after x, and `:unbounded` is before all.
pub spec fn Range.covers(self, place: End<K>, before: fn(K, K) -> Bool) -> Bool {
  not starts_earlier(place, @lower, before) and is_nonempty(place, @upper, before)
}

// Whether something lies between an upper end and a later lower end, so that they can't be joined.
pub spec fn leaves_a_gap<K>(upper: End<K>, lower: End<K>, before: fn(K, K) -> Bool) -> Bool {
  :closed(a) | :open(a) = upper else return false
  :closed(b) | :open(b) = lower else return false
  before(a, b) or (not before(b, a) and upper is :open(_) and lower is :open(_))
}

// The ranges are in order, none is empty, and no two overlap or could be joined.
pub spec fn are_apart<K>(ranges: [Range<K>], before: fn(K, K) -> Bool) -> Bool {
  (every range in ranges { is_nonempty(range.lower, range.upper, before) })
    and every j in 0..ranges.size {
      every i in 0..j { leaves_a_gap(ranges[i].upper, ranges[j].lower, before) }
    }
}

pub spec fn starts_earlier<K>(first: End<K>, second: End<K>, before: fn(K, K) -> Bool) -> Bool {
  :closed(b) | :open(b) = second else return false
  :closed(a) | :open(a) = first else return true
  before(a, b) or (not before(b, a) and first is :closed(_) and second is :open(_))
}

internal spec fn ends_earlier<K>(first: End<K>, second: End<K>, before: fn(K, K) -> Bool) -> Bool {
  :closed(a) | :open(a) = first else return false
  :closed(b) | :open(b) = second else return true
  before(a, b) or (not before(b, a) and first is :open(_) and second is :closed(_))
}

// The measure of time in the claims: how many times a call has compared two ends. That includes the
// unbounded ones, which never get as far as `before`.
pub spec fn comparisons() -> Int {
  reaches.calls.size + starts_before.calls.size + ends_before.calls.size
}
