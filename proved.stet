// This module is only here for its proofs. The package's users can't import it.
//
// The rules about one call are claims on that call, in intervaltree.stet. Three parts do the rest:
// - types.stet has those claims proved for each pair of types, after any series of calls.
// - stories.stet has the rules about several calls.
// - definitions.stet checks the terms that the claims are written in.
part proved/types, proved/stories, proved/definitions

import ./ends { End, Range, beside, is_nonempty, is_ordering, leaves_a_gap, starts_earlier }
import ./entry { count_at, is_in_order, with_entry }
import ./intervaltree { Entry, Handle, IntervalTree, InvalidRange }

pub type Change<K: Owned> =
  | insert(Range<K>, Int)
  | remove(Handle<K>)
  | change_upper(Handle<K>, End<K>)

pub type Call<K: Owned, V: Owned> =
  | insert(Range<K>, V)
  | remove(Handle<K>)
  | change_upper(Handle<K>, End<K>)
  | entries
  | covering(K)
  | overlapping(Range<K>)
  | first_overlapping(Range<K>)
  | free_stretches(Range<K>, Int)
  | first_free_stretch(Range<K>, Int)
