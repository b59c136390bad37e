// Fails if a call that finds little takes anything like as long as listing every entry. It goes by
// the clock, so it also sees work that compares no endpoints, as at an unbounded end.
import intervaltree { End, IntervalTree, Range }

type Tree = IntervalTree<Int, Int>

const count = 200_000
const repeats = 500

// A call is about a thousand times faster than a scan, which leaves room for a busy machine.
const least_speedup = 20

// Listing the entries does less work than a query that finds them all.
const most_listing_slowdown = 5

type Shape = no_start | no_end | unbounded | far_apart

data TooSlow { shape: Shape, call: Text }
data WrongAnswer { shape: Shape, call: Text }

fn ascending(a: Int, b: Int) -> Bool { a < b }

fn between(lower: End<Int>, upper: End<Int>) -> Range<Int> { Range { lower, upper } }

fn nth_range(shape: Shape, n: Int) -> Range<Int> {
  match shape {
    :no_start => between(:unbounded, :closed(n))
    :no_end => between(:closed(n), :unbounded)
    :unbounded => between(:unbounded, :unbounded)
    :far_apart => if n % 2 == 0 { Range.closed(-n, -n) } else { Range.closed(count + n, count + n) }
  }
}

// Wide queries that each find just one entry.
fn sparse_queries(shape: Shape) -> List<Range<Int>> {
  match shape {
    :no_start => [between(:closed(count - 1), :unbounded), Range.closed(count - 1, 9 * count)]
    :no_end => [between(:unbounded, :closed(0)), Range.closed(-9 * count, 0)]
    :unbounded => []
    :far_apart => [
      Range.closed(0, count),
      between(:unbounded, :closed(2 - count)),
      between(:closed(2 * count - 1), :unbounded),
    ]
  }
}

// The best of a few tries, since the machine may be doing something else during one.
fn best_time(times: Int, work: fn() -> Bool) -> Duration? {
  var tries = List<Duration>()
  for _ in 0..5 {
    began = Clock.monotonic()
    for _ in 0..times {
      if not work() { return none }
    }

    tries.push(Clock.monotonic() - began)
  }

  tries.min()
}

// `work` makes the call, and says whether its answer was right.
fn expect_fast(shape: Shape, call: Str, scan: Duration, work: fn() -> Bool) {
  taken = best_time(repeats, work) else fail WrongAnswer { shape, call }
  Console.print("{shape}, {call}: {taken} for {repeats} calls, and {scan} for one scan")
  if taken * least_speedup > scan * repeats { fail TooSlow { shape, call } }
}

fn measure(shape: Shape) {
  var tree = Tree.new()
  handles =
    List.filled_by(count, n => Int(n)).map(n => tree.insert(nth_range(shape, n), n, ascending))
  scan = best_time(1, () => tree.entries().size == count)
    else fail WrongAnswer { shape, call: "entries" }

  // The scan is the yardstick for the other calls, so it mustn't be slow itself.
  search = best_time(1, () => {
    everything = between(:unbounded, :unbounded)
    (tree.overlapping(everything, ascending) catch _ { return false }).size == count
  }) else fail WrongAnswer { shape, call: "overlapping everything" }

  Console.print("{shape}, entries: {scan}, and {search} for a query that finds them all")
  if scan > search * most_listing_slowdown { fail TooSlow { shape, call: "entries" } }

  for query in sparse_queries(shape) {
    expect_fast(shape, "overlapping {query}", scan, () => {
      (tree.overlapping(query, ascending) catch _ { return false }).size == 1
    })
  }

  if shape != :unbounded {
    point = if shape == :no_start { count - 1 } else { 0 }
    expect_fast(shape, "covering", scan, () => tree.covering(point, ascending).size == 1)
  }

  var next = 0
  expect_fast(shape, "insert", scan, () => {
    next = (next + 7919) % count
    _ = tree.insert(nth_range(shape, next), -1, ascending) catch _ { return false }
    true
  })

  expect_fast(shape, "change_upper", scan, () => {
    next = (next + 7919) % count
    (tree.change_upper(handles[next], :unbounded, ascending) catch _ { none }) is not none
  })

  expect_fast(shape, "remove", scan, () => {
    next = (next + 7919) % count
    tree.remove(handles[next], ascending) == next
  })
}

fn main() {
  for shape in Shape.all { measure(shape) }
}
