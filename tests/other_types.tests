// Runs trees of other types against a list, at a size where they rotate and remove inner nodes. The
// model's endpoints are small integers, which each test turns into its own type in the same order.
import intervaltree { End, Handle, IntervalTree, Range }
import random
import ../number_line { ends_below, first_step, free_runs, has_a_step, includes, share_a_step }
import ./helpers { Ticket, ignoring_case, nan, nan_last }
import ./list_model { Row }

const places = 8

fn name_of(row: Row) -> Text { "the ticket that was sold as number {row.value}" }

// Each place has several spellings, which the ordering can't tell apart.
fn spelled<K: Owned + Copy>(place: Int, spellings: [List<K>], edit rng: random.Rng) -> K {
  spellings[place][rng.below(spellings[place].size)]
}

fn spelled_end<K: Owned + Copy>(
  end: End<Int>,
  spellings: [List<K>],
  edit rng: random.Rng,
) -> End<K> {
  match end {
    :closed(place) => :closed(spelled(place, spellings, edit rng))
    :open(place) => :open(spelled(place, spellings, edit rng))
    :unbounded => :unbounded
  }
}

fn spelled_range<K: Owned + Copy>(
  range: Range<Int>,
  spellings: [List<K>],
  edit rng: random.Rng,
) -> Range<K> {
  lower = spelled_end(range.lower, spellings, edit rng)
  Range { lower, upper: spelled_end(range.upper, spellings, edit rng) }
}

// Undoes `spelled_range`.
fn places_of<K: Owned + Copy>(
  range: Range<K>,
  spellings: [List<K>],
  before: fn(K, K) -> Bool,
) -> Range<Int> {
  ends = [range.lower, range.upper].map(end => match end {
    :closed(at) => End<Int>.closed(spellings.count(place => before(place[0], at)))
    :open(at) => End<Int>.open(spellings.count(place => before(place[0], at)))
    :unbounded => End<Int>.unbounded
  })

  Range { lower: ends[0], upper: ends[1] }
}

fn expect_same_as_a_list<K: Owned + Copy>(
  seed: u32,
  spellings: [List<K>],
  before: fn(K, K) -> Bool,
) {
  ends = ends_below(places)
  var rng = random.new(Int(seed)), tree = IntervalTree<K, Ticket>.new()
  var model = List<Row>(), handles = List<Handle<K>>()

  // It grows to about 80 entries, and then shrinks to none.
  for step in 0..300 {
    range = Range { lower: ends[rng.below(ends.size)], upper: ends[rng.below(ends.size)] }
    query = spelled_range(range, spellings, edit rng)
    if step < 180 {
      row = Row { range, value: handles.size }
      if has_a_step(range) {
        handles.push(tree.insert(query, Ticket { name: name_of(row) }, before))
        model.push(row)
      } else {
        expect tree.insert(query, Ticket { name: "refused" }, before) fails
      }
    }

    if (step >= 180 or step % 8 == 7) and not model.is_empty() {
      row = model.remove(rng.below(model.size))
      expect tree.remove(handles[row.value], before)?.name == name_of(row)
      expect tree.remove(handles[row.value], before) is none
      expect tree.change_upper(handles[row.value], query.upper, before) is none
    }

    if not model.is_empty() {
      pick = rng.below(model.size)
      edit row = model[pick]
      if has_a_step(Range { ..row.range, upper: range.upper }) {
        previous = tree.change_upper(handles[row.value], query.upper, before)
        expect previous.map(upper => places_of(Range { ..query, upper }, spellings, before).upper)
          == row.range.upper
        row.range.upper = range.upper
      } else {
        expect tree.change_upper(handles[row.value], query.upper, before) fails
      }
    }

    rows = model.sorted_by(row => first_step(row.range.lower))
    expect tree.size == rows.size
    expect tree.entries().map(found => found.value.name) == rows.map(name_of)

    // Any handle so far, even a removed entry's, is the same as just its own insertion's.
    if not handles.is_empty() {
      id = rng.below(handles.size)
      for other, handle in handles { expect handle.is_same_as(handles[id]) == (other == id) }
      expect tree.entries().map(found => found.handle().is_same_as(handles[id]))
        == rows.map(row => row.value == id)
    }

    place = rng.below(places)
    covering = tree.covering(spelled(place, spellings, edit rng), before)
    expect covering.map(found => found.value.name)
      == rows.filter(row => includes(row.range, place)).map(name_of)
    if has_a_step(range) {
      clashes = rows.filter(row => share_a_step(row.range, range)).map(name_of)
      expect tree.overlapping(query, before).map(found => found.value.name) == clashes
      expect tree.first_overlapping(query, before)?.value.name == clashes.first()

      capacity = rng.below(clashes.size + 2)
      free = free_runs(rows.map(row => row.range), range, capacity, places)
      stretches = tree.free_stretches(query, capacity, before)
      expect stretches.map(stretch => places_of(stretch, spellings, before)) == free
      expect tree
          .first_free_stretch(query, capacity, _ => true, before)
          .map(stretch => places_of(stretch, spellings, before))
        == free.first()
    }
  }
}

test "Text endpoints, in either case, answer as a list does" (seed: u32) {
  long = "e".repeat(100)
  words: List<Text> = ["", "a", "ab", "b", "{long}a", "{long}b", "z", "é"]
  spellings = words.map(word => [word, word.upper_ascii()].map(spelling => spelling))
  expect_same_as_a_list(seed, spellings, ignoring_case)
}

test "float endpoints, with both zeros and both infinities, answer as a list does" (seed: u32) {
  spellings: List<List<F64>> = [
    [-F64.infinity()],
    [-F64.max_value()],
    [-0.0, 0.0],
    [F64.from_bits(1)],
    [1.0],
    [1.0 + F64.epsilon()],
    [F64.max_value()],
    [F64.infinity()],
  ]

  expect_same_as_a_list(seed, spellings, (a, b) => a < b)
}

test "float endpoints, with NaN after every number, answer as a list does" (seed: u32) {
  var spellings = List.filled_by(places - 1, place => List.filled(1, F64(place)))
  spellings.push([nan, -nan])
  expect_same_as_a_list(seed, spellings, nan_last)
}

test "pairs, with a float that the ordering ignores, answer as a list does" (seed: u32) {
  ignored: List<F64> = [nan, 0.5]
  spellings = List.filled_by(places, place => ignored.map(float => (Int(place), float)))
  expect_same_as_a_list(seed, spellings, (a, b) => a.0 < b.0)
}

test "a descending ordering answers as a list does" (seed: u32) {
  spellings = List.filled_by(places, place => List.filled(1, -Int(place)))
  expect_same_as_a_list(seed, spellings, (a, b) => a > b)
}
