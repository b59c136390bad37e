// Which types the methods' claims are proved for, and that no series of calls panics or runs
// forever.
part of proved

// No series of calls panics or runs forever. Nothing is asked of `before` or of the handles. The
// prover can't rule out running out of stack, but `IntervalTree.is_shallow` limits the depth.
fn make_calls<K: Owned + Copy, V: Owned>(
  take calls: List<Call<K, V>>,
  suits: fn(Range<K>) -> Bool,
  before: fn(K, K) -> Bool,
) -> IntervalTree<K, V> {
  claim never panics except ["deep recursion"]
  claim terminates

  // Each method's claims are about a valid tree. This says that there's no other kind.
  claim if is_ordering(before) { result.is_valid(before) }

  var tree = IntervalTree<K, V>.new()
  for done, call in take calls {
    invariant tree.size <= tree.insertions() <= done

    _ = make_call(edit tree, call, suits, before)
  }

  tree
}

// Generic code is proved just for the types that it's used with. These four have the claims of
// `make_calls`, and of every method, proved for theirs.

pub fn with_ints(
  take calls: List<Call<Int, Int>>,
  suits: fn(Range<Int>) -> Bool,
  before: fn(Int, Int) -> Bool,
) {
  _ = make_calls(calls, suits, before)
}

pub unique type Ticket { name: Text }

pub fn with_texts(
  take calls: List<Call<Text, Ticket>>,
  suits: fn(Range<Text>) -> Bool,
  before: fn(Text, Text) -> Bool,
) {
  _ = make_calls(calls, suits, before)
}

pub fn with_floats(
  take calls: List<Call<F64, Text>>,
  suits: fn(Range<F64>) -> Bool,
  before: fn(F64, F64) -> Bool,
) {
  _ = make_calls(calls, suits, before)
}

pub type Number = F64 where not it.is_nan()

pub fn with_numbers(
  take calls: List<Call<Number, Text>>,
  suits: fn(Range<Number>) -> Bool,
  before: fn(Number, Number) -> Bool,
) {
  _ = make_calls(calls, suits, before)
}
