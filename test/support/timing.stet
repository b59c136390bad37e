// How the programs in test/ time a call, and how they fail. They go by the clock, so they also see
// work that compares no endpoints, as at an unbounded end.

pub data WrongAnswer { call: Text }
pub data TooSlow { call: Text, taken: Duration, limit: Duration }

// The time for this many calls. `work` makes the call, and says whether its answer was right.
pub fn time<E>(call: Str, times: Int, work: fn() -> Bool fails E) -> Duration {
  began = Clock.monotonic()
  for _ in 0..times {
    if not work() { fail WrongAnswer { call } }
  }

  Clock.monotonic() - began
}

// The best of a few tries, since the machine may be doing something else during one.
pub fn best_of<E>(measure: fn() -> Duration fails E) -> Duration {
  var best = measure()
  for _ in 0..4 { best = min(best, measure()) }
  best
}

// Prints a time, and fails unless it's under the limit.
pub fn expect_under(limit: Duration, call: Str, taken: Duration) {
  Console.print("{call}: {taken}, and the limit is {limit}")
  if taken >= limit { fail TooSlow { call, taken, limit } }
}

// Has just one try at making the calls within the limit.
pub fn expect_within<E>(limit: Duration, times: Int, call: Str, work: fn() -> Bool fails E) {
  expect_under(limit, "{times} of {call}", time(call, times, work))
}
