// Asks what's free among a million bookings. It fails if an answer is wrong, or if a query that
// should stop early is slow.
import intervaltree { Range }
import ./support/bookings { Tree, ascending, bookings_with_gaps }
import ./support/timing { expect_within }

const count = 1_000_000
const repeats = 10_000

fn onward(start: Int) -> Range<Int> { Range { lower: :closed(start), upper: :unbounded } }

fn time_queries_with_gaps() {
  tree = bookings_with_gaps(count)
  window = onward(5_000_003)
  expect_within(1s, repeats, "both first queries, with gaps", () => {
    clash = tree.first_overlapping(window, ascending)
    stretch = tree.first_free_stretch(window, 1, _ => true, ascending)
    clash?.range == Range.half_open(5_000_000, 5_000_009)
      and stretch == Range.half_open(5_000_009, 5_000_010)
  })

  expect_within(10s, 1, "a million stretches", () => {
    stretches = tree.free_stretches(onward(0), 1, ascending)
    stretches.size == count and stretches.last() == onward(9_999_999)
  })
}

// Every booking overlaps all the others, and none has an upper endpoint to compare.
fn time_queries_piled_up() {
  var tree = Tree.new()
  for n in 0..count { _ = tree.insert(onward(n), n, ascending) }

  window = onward(-1)
  expect_within(1s, repeats, "both first queries, piled up", () => {
    tree.first_overlapping(window, ascending)?.value == 0
      and tree.first_free_stretch(window, 2, _ => true, ascending) == Range.half_open(-1, 1)
  })

  for capacity in [1, count / 2, count, Int.max_value()] {
    expected = if capacity > count { window } else { Range.half_open(-1, capacity - 1) }
    expect_within(10s, 1, "the stretches at capacity {capacity}", () => {
      tree.free_stretches(window, capacity, ascending) == [expected]
    })
  }
}

fn main() {
  time_queries_with_gaps()
  time_queries_piled_up()
}
