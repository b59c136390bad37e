// Fails if one very long endpoint slows the calls on other entries, when endpoints are Frozen as
// the README advises. With plain Text, each call would copy it.
import intervaltree { IntervalTree, Range }
import ./support/timing { best_of, expect_under, time }

type Key = Frozen<Text>

const count = 2_000
const long_size = 10_000_000

// Copying the long endpoint would make the calls about a thousand times slower.
const most_slowdown = 20

fn ascending(a: Key, b: Key) -> Bool { a.value < b.value }

// Times calls on short ranges, in a tree whose last upper end has this size.
fn time_beside(upper_size: Size) -> Duration {
  var tree = IntervalTree<Key, Int>.new()
  _ = tree.insert(Range.closed(Key.of(""), Key.of("z".repeat(upper_size))), -1, ascending)

  time("calls beside {upper_size} bytes", 1, () => {
    handles = List.filled_by(count, at => Int(at)).map(at => {
      key = Key.of(at.zero_pad(8))
      tree.insert(Range.closed(key, key), at, ascending)
    })

    for at, handle in handles {
      if tree.covering(Key.of(at.zero_pad(8)), ascending).size != 2 { return false }
      if tree.remove(handle, ascending) != at { return false }
    }

    true
  })
}

fn main() {
  short = best_of(() => time_beside(1))
  long = best_of(() => time_beside(long_size))
  expect_under(short * most_slowdown, "calls beside a long endpoint", long)
}
