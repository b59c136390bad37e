// Changes when one of a million bookings ends. It fails if an answer is wrong, or if a change is
// slow.
import intervaltree { End }
import ./support/bookings { ascending, bookings_with_gaps }
import ./support/timing { expect_within }

const count = 1_000_000
const repeats = 10_000

fn main() {
  var tree = bookings_with_gaps(count)
  first = tree.entries()[0].handle()
  expect_within(1s, repeats, "an end changed and put back, with a query after each", () => {
    tree.change_upper(first, :unbounded, ascending) == End.open(9)
      and tree.covering(9_999_999, ascending).map(found => found.value) == [0]
      and tree.change_upper(first, :open(9), ascending) is some(:unbounded)
      and tree.covering(9_999_999, ascending).is_empty()
  })
}
