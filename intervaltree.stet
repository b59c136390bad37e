// Stores values under ranges that may overlap, and finds those that cover a point or overlap
// another range.

pub module

import ./ends

pub type End<K> = ends.End<K>
pub type Range<K> = ends.Range<K>
pub type InvalidRange = ends.InvalidRange
