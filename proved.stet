// This module is only here for its proofs. The package's users can't import it.
//
// The rules about one call are claims on that call, in intervaltree.stet. Three parts do the rest:
// - types.stet has those claims proved for each pair of types, after any series of calls.
// - stories.stet has the rules about several calls.
// - definitions.stet checks the terms that the claims are written in.
part proved/types, proved/stories, proved/definitions

import ./ends { End, Range, beside, is_nonempty, is_ordering, leaves_a_gap, starts_earlier }
import ./entry { count_at, is_in_order, with_entry }
import ./intervaltree { Entry, Handle, IntervalTree, InvalidRange }

// One call of a tree's, with its arguments. A list of these stands for anything that a user can do.
pub type Call<K: Owned, V: Owned> =
  | insert(Range<K>, V)
  | remove(Handle<K>)
  | change_upper(Handle<K>, End<K>)
  | entries
  | covering(K)
  | overlapping(Range<K>)
  | first_overlapping(Range<K>)
  | free_stretches(Range<K>, Int)
  | first_free_stretch(Range<K>, Int)

// Makes the call, and returns the new handle if it was an insertion that wasn't refused.
fn make_call<K: Owned + Copy, V: Owned>(
  edit tree: IntervalTree<K, V>,
  take call: Call<K, V>,
  suits: fn(Range<K>) -> Bool,
  before: fn(K, K) -> Bool,
) -> Handle<K>? {
  match take call {
    :insert(range, value) => return tree.insert(range, value, before) catch _ { return none }
    :remove(handle) => _ = tree.remove(handle, before)
    :change_upper(handle, upper) => _ = tree.change_upper(handle, upper, before) catch _ {}
    :entries => _ = tree.entries().map(found => found.handle())
    :covering(point) => _ = tree.covering(point, before)
    :overlapping(range) => _ = tree.overlapping(range, before) catch _ {}
    :first_overlapping(window) => _ = tree.first_overlapping(window, before) catch _ {}
    :free_stretches(window, capacity) => {
      _ = tree.free_stretches(window, capacity, before) catch _ {}
    }
    :first_free_stretch(window, capacity) => {
      _ = tree.first_free_stretch(window, capacity, suits, before) catch _ {}
    }
  }

  none
}
