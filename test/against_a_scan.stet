// Fails if a call that finds little takes anything like as long as listing every entry.
import intervaltree { End, Range }
import ./support/bookings { Tree, ascending }
import ./support/timing { best_of, expect_under, time }

const count = 200_000
const repeats = 500

// A call is about a thousand times faster than a scan, which leaves room for a busy machine.
const least_speedup = 20

// Listing the entries does less work than a query that finds them all.
const most_listing_slowdown = 5

type Shape = no_start | no_end | unbounded | far_apart

fn between(lower: End<Int>, upper: End<Int>) -> Range<Int> { Range { lower, upper } }

fn nth_range(shape: Shape, n: Int) -> Range<Int> {
  match shape {
    :no_start => between(:unbounded, :closed(n))
    :no_end => between(:closed(n), :unbounded)
    :unbounded => between(:unbounded, :unbounded)
    :far_apart => if n % 2 == 0 { Range.closed(-n, -n) } else { Range.closed(count + n, count + n) }
  }
}

// Wide queries that each find just one entry.
fn sparse_queries(shape: Shape) -> List<Range<Int>> {
  match shape {
    :no_start => [between(:closed(count - 1), :unbounded), Range.closed(count - 1, 9 * count)]
    :no_end => [between(:unbounded, :closed(0)), Range.closed(-9 * count, 0)]
    :unbounded => []
    :far_apart => [
      Range.closed(0, count),
      between(:unbounded, :closed(2 - count)),
      between(:closed(2 * count - 1), :unbounded),
    ]
  }
}

// `work` makes the call, and says whether its answer was right.
fn expect_fast<E>(call: Str, scan: Duration, work: fn() -> Bool fails E) {
  taken = best_of(() => time(call, repeats, work))
  expect_under(scan * repeats / least_speedup, "{repeats} of {call}", taken)
}

fn measure(shape: Shape) {
  var tree = Tree.new()
  handles =
    List.filled_by(count, n => Int(n)).map(n => tree.insert(nth_range(shape, n), n, ascending))
  scan = best_of(() => time("{shape}, entries", 1, () => tree.entries().size == count))

  // The scan is the yardstick for the other calls, so it mustn't be slow itself.
  search = best_of(() => time("{shape}, overlapping everything", 1, () => {
    tree.overlapping(between(:unbounded, :unbounded), ascending).size == count
  }))

  expect_under(search * most_listing_slowdown, "{shape}, entries", scan)

  for query in sparse_queries(shape) {
    expect_fast("{shape}, overlapping {query}", scan, () => {
      tree.overlapping(query, ascending).size == 1
    })
  }

  if shape != :unbounded {
    point = if shape == :no_start { count - 1 } else { 0 }
    expect_fast("{shape}, covering", scan, () => tree.covering(point, ascending).size == 1)
  }

  var next = 0
  expect_fast("{shape}, insert", scan, () => {
    next = (next + 7919) % count
    _ = tree.insert(nth_range(shape, next), -1, ascending)
    true
  })

  expect_fast("{shape}, change_upper", scan, () => {
    next = (next + 7919) % count
    tree.change_upper(handles[next], :unbounded, ascending) is not none
  })

  expect_fast("{shape}, remove", scan, () => {
    next = (next + 7919) % count
    tree.remove(handles[next], ascending) == next
  })
}

fn main() {
  for shape in Shape.all { measure(shape) }
}
