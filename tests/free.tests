// The free stretches, in worked examples and against a model that counts the entries at each place.
import intervaltree { IntervalTree, Range }
import random
import ../number_line { ascending, free_runs, nonempty_ranges_below }
import ./helpers { between, everything, hours, ignoring_case, noted, tree_of }

test "a stretch that reaches the window's edge has the window's end" {
  expect IntervalTree<Int, Int>.new().free_stretches(everything, 1, ascending) == [everything]

  tree = tree_of([hours(9, 11), hours(11, 13), hours(15, 16), between(:closed(18), :unbounded)])
  expect tree.free_stretches(hours(8, 20), 1, ascending)
    == [hours(8, 9), hours(13, 15), hours(16, 18)]
  expect tree.free_stretches(everything, 1, ascending)
    == [between(:unbounded, :open(9)), hours(13, 15), hours(16, 18)]

  inside = between(:open(13), :closed(14))
  expect tree.free_stretches(inside, 1, ascending) == [inside]
  expect tree.free_stretches(hours(10, 13), 1, ascending).is_empty()
  expect tree.free_stretches(Range.closed(10, 13), 1, ascending) == [Range.closed(13, 13)]
}

test "points and gaps between integers are free, and can be kept while they're booked" {
  var tree =
    tree_of([hours(1, 3), between(:open(3), :closed(5)), Range.closed(6, 7), Range.open(7, 9)])
  window = Range.closed(1, 9)
  stretches = tree.free_stretches(window, 1, ascending)
  expect stretches == [Range.closed(3, 3), Range.open(5, 6), Range.closed(9, 9)]

  handles = stretches.map(stretch => tree.insert(stretch, -1, ascending))
  expect tree.free_stretches(window, 1, ascending).is_empty()
  for handle in handles { expect tree.remove(handle, ascending) == -1 }
  expect tree.free_stretches(window, 1, ascending) == stretches
}

test "a place is free until as many entries as the capacity cover it" {
  var tree = tree_of([hours(9, 10), hours(10, 11)])
  expect tree.free_stretches(hours(9, 11), 2, ascending) == [hours(9, 11)]

  for range in [Range.closed(10, 12), hours(12, 14), hours(12, 14)] {
    _ = tree.insert(range, -1, ascending)
  }

  window = hours(8, 15)
  expect tree.free_stretches(window, 1, ascending) == [hours(8, 9), hours(14, 15)]
  expect tree.free_stretches(window, 2, ascending) == [hours(8, 10), hours(11, 12), hours(14, 15)]
  expect tree.free_stretches(window, 3, ascending) == [hours(8, 12), Range.open(12, 15)]
  expect tree.free_stretches(window, each(4, 1_000_000_000, Int.max_value()), ascending) == [window]
  expect tree.free_stretches(window, each(0, -1, Int.min_value()), ascending).is_empty()
}

fn lasts(range: Range<Int>, length: Int) -> Bool {
  :closed(start) | :open(start) = range.lower else return true
  :closed(end) | :open(end) = range.upper else return true
  end - start >= length
}

test "stretches are offered in order until one suits" {
  tree = tree_of([hours(9, 11), hours(12, 13), hours(16, 17)])
  window = hours(8, 20)
  var offered = List<Range<Int>>()
  expect tree.first_free_stretch(
    window,
    1,
    free => noted(edit offered, free, lasts(free, 2)),
    ascending,
  ) == hours(13, 16)
  expect offered == [hours(8, 9), hours(11, 12), hours(13, 16)]

  offered.clear()
  expect tree.first_free_stretch(
    window,
    1,
    free => noted(edit offered, free, lasts(free, 4)),
    ascending,
  ) is none
  expect offered == [hours(8, 9), hours(11, 12), hours(13, 16), hours(17, 20)]

  expect tree.first_free_stretch(window, 2, free => lasts(free, 4), ascending) == window
}

test "nothing is free between two spellings of the same place" {
  var tree = IntervalTree<Text, Int>.new()
  _ = tree.insert(Range.half_open("a", "F"), 1, ignoring_case)
  _ = tree.insert(Range.closed("f", "k"), 2, ignoring_case)
  _ = tree.insert(Range.open("p", "T"), 3, ignoring_case)
  expect tree.free_stretches(Range.closed("A", "z"), 1, ignoring_case)
    == [Range<Text> { lower: :open("k"), upper: :closed("p") }, Range<Text>.closed("T", "z")]
}

test "there's room beyond the least and the greatest endpoints" {
  (least, greatest) = (Int.min_value(), Int.max_value())
  expect tree_of([Range.closed(least, greatest)]).free_stretches(everything, 1, ascending)
    == [between(:unbounded, :open(least)), between(:open(greatest), :unbounded)]
}

fn expect_same_as_counting(booked: [Range<Int>], window: Range<Int>, capacity: Int, places: Int) {
  tree = tree_of(booked)
  expected = free_runs(booked, window, capacity, places)
  expect tree.free_stretches(window, capacity, ascending) == expected

  for refusals in 0..=expected.size {
    var offered = List<Range<Int>>()
    accepted = tree.first_free_stretch(window, capacity, free => {
      offered.push(free)
      offered.size > refusals
    }, ascending)

    expect accepted == expected.get(refusals)
    expect offered == expected.first_items(refusals + 1)
  }
}

test "any three small ranges leave free what counting does" {
  ranges = nonempty_ranges_below(2)
  first = each(ranges)
  for second in ranges {
    for third in ranges {
      for window in ranges {
        for capacity in 1..=3 {
          expect_same_as_counting([first, second, third], window, capacity, 2)
        }
      }
    }
  }
}

test "many ranges leave free what counting does" (seed: u32) {
  var rng = random.new(Int(seed))
  places = 2 + rng.below(20)
  ranges = nonempty_ranges_below(places)

  // Most are short, or there would seldom be more than two stretches.
  booked = List.filled_by(rng.below(40), _ => {
    start = rng.below(places - 1)
    short = [Range.closed(start, start), Range.open(start, start + 1), hours(start, start + 1)]
    if rng.below(4) == 0 { ranges[rng.below(ranges.size)] } else { short[rng.below(short.size)] }
  })

  for capacity in 0..12 {
    for window in [everything, ranges[rng.below(ranges.size)]] {
      expect_same_as_counting(booked, window, capacity, places)
    }
  }
}
