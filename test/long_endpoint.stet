// Fails if one very long endpoint slows the calls on other entries, when endpoints are Frozen as
// the README advises. With plain Text, each call would copy it.
import intervaltree { IntervalTree, Range }

type Key = Frozen<Text>

const count = 2_000
const long_size = 10_000_000

// Copying the long endpoint would make the calls about a thousand times slower.
const most_slowdown = 20

data TooSlow { short: Duration, long: Duration }
data WrongAnswer { at: Int }

fn ascending(a: Key, b: Key) -> Bool { a.value < b.value }

// Times calls on short ranges, in a tree whose last upper end has this size.
fn time_beside(upper_size: Size) -> Duration {
  var tree = IntervalTree<Key, Int>.new()
  _ = tree.insert(Range.closed(Key.of(""), Key.of("z".repeat(upper_size))), -1, ascending)

  began = Clock.monotonic()
  handles = List.filled_by(count, at => Int(at)).map(at => {
    key = Key.of(at.zero_pad(8))
    tree.insert(Range.closed(key, key), at, ascending)
  })

  for at, handle in handles {
    if tree.covering(Key.of(at.zero_pad(8)), ascending).size != 2 { fail WrongAnswer { at } }
    if tree.remove(handle, ascending) != at { fail WrongAnswer { at } }
  }

  Clock.monotonic() - began
}

// The best of a few tries, since the machine may be doing something else during one.
fn best_time_beside(upper_size: Size) -> Duration {
  var best = time_beside(upper_size)
  for _ in 0..4 { best = min(best, time_beside(upper_size)) }
  best
}

fn main() {
  short = best_time_beside(1)
  long = best_time_beside(long_size)
  Console.print("{short} beside a short endpoint, and {long} beside a long one")
  if long > short * most_slowdown { fail TooSlow { short, long } }
}
