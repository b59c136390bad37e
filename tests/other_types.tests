// Runs trees of other types against a list, at a size where they rotate and remove inner nodes. The
// model's endpoints are small integers, which each test turns into its own type in the same order.
import intervaltree { End, Handle, IntervalTree, Range }
import random
import ../number_line { ends_below, first_step, free_runs, has_a_step, includes, share_a_step }
import ./helpers { Ticket, ignoring_case, nan, nan_last }
import ./list_model { Row }

const places = 8

fn name_of(row: Row) -> Text { "the ticket that was sold as number {row.value}" }

// Each place has several spellings, which the ordering can't tell apart.
fn spelled<K: Owned + Copy>(place: Int, spellings: [List<K>], edit rng: random.Rng) -> K {
  spellings[place][rng.below(spellings[place].size)]
}

fn spelled_end<K: Owned + Copy>(
  end: End<Int>,
  spellings: [List<K>],
  edit rng: random.Rng,
) -> End<K> {
  match end {
    :closed(place) => :closed(spelled(place, spellings, edit rng))
    :open(place) => :open(spelled(place, spellings, edit rng))
    :unbounded => :unbounded
  }
}

fn spelled_range<K: Owned + Copy>(
  range: Range<Int>,
  spellings: [List<K>],
  edit rng: random.Rng,
) -> Range<K> {
  lower = spelled_end(range.lower, spellings, edit rng)
  Range { lower, upper: spelled_end(range.upper, spellings, edit rng) }
}

// Undoes `spelled_end`.
fn place_of<K: Owned + Copy>(
  end: End<K>,
  spellings: [List<K>],
  before: fn(K, K) -> Bool,
) -> End<Int> {
  match end {
    :closed(at) => :closed(spellings.count(place => before(place[0], at)))
    :open(at) => :open(spellings.count(place => before(place[0], at)))
    :unbounded => :unbounded
  }
}

// Undoes `spelled_range`.
fn places_of<K: Owned + Copy>(
  range: Range<K>,
  spellings: [List<K>],
  before: fn(K, K) -> Bool,
) -> Range<Int> {
  Range {
    lower: place_of(range.lower, spellings, before),
    upper: place_of(range.upper, spellings, before),
  }
}

// One range, as the model has it and as the tree does.
data Drawn<K> { places: Range<Int>, spelled: Range<K> }

// A tree beside its model. A row's value is its handle's position in `handles`.
type Trial<K: Owned + Copy> {
  spellings: List<List<K>>,
  rng: random.Rng,
  tree: IntervalTree<K, Ticket>,
  model: List<Row> = [],
  handles: List<Handle<K>> = [],
}

// Any range, even one that's refused.
fn Trial.draw_range(edit self) -> Drawn<K> {
  ends = ends_below(places)
  range = Range { lower: ends[@rng.below(ends.size)], upper: ends[@rng.below(ends.size)] }
  Drawn { places: range, spelled: spelled_range(range, @spellings, edit @rng) }
}

fn Trial.insert(edit self, range: Drawn<K>, before: fn(K, K) -> Bool) {
  row = Row { range: range.places, value: @handles.size }
  if has_a_step(row.range) {
    @handles.push(@tree.insert(range.spelled, Ticket { name: name_of(row) }, before))
    @model.push(row)
  } else {
    expect @tree.insert(range.spelled, Ticket { name: "refused" }, before) fails
  }
}

// Removes an entry, and then tries its handle again.
fn Trial.remove_one(edit self, range: Drawn<K>, before: fn(K, K) -> Bool) {
  if @model.is_empty() { return }
  row = @model.remove(@rng.below(@model.size))
  handle = @handles[row.value]
  expect @tree.remove(handle, before)?.name == name_of(row)
  expect @tree.remove(handle, before) is none
  expect @tree.change_upper(handle, range.spelled.upper, before) is none
}

// Gives an entry this range's upper end.
fn Trial.change_one(edit self, range: Drawn<K>, before: fn(K, K) -> Bool) {
  if @model.is_empty() { return }
  pick = @rng.below(@model.size)
  edit row = @model[pick]
  handle = @handles[row.value]
  if has_a_step(Range { ..row.range, upper: range.places.upper }) {
    previous = @tree.change_upper(handle, range.spelled.upper, before)
    expect previous.map(upper => place_of(upper, @spellings, before)) == row.range.upper
    row.range.upper = range.places.upper
  } else {
    expect @tree.change_upper(handle, range.spelled.upper, before) fails
  }
}

// The model's rows, in the order of answers.
fn Trial.rows(self) -> List<Row> { @model.sorted_by(row => first_step(row.range.lower)) }

fn Trial.expect_same_entries(self) {
  expect @tree.size == @model.size
  expect @tree.entries().map(found => found.value.name) == @rows().map(name_of)
}

// Any handle so far, even a removed entry's, is the same as just its own insertion's.
fn Trial.expect_a_handle_recognized(edit self) {
  if @handles.is_empty() { return }
  pick = @rng.below(@handles.size)
  for other, handle in @handles { expect handle.is_same_as(@handles[pick]) == (other == pick) }
  expect @tree.entries().map(found => found.handle().is_same_as(@handles[pick]))
    == @rows().map(row => row.value == pick)
}

fn Trial.expect_same_at_a_point(edit self, before: fn(K, K) -> Bool) {
  place = @rng.below(places)
  point = spelled(place, @spellings, edit @rng)
  expect @tree.covering(point, before).map(found => found.value.name)
    == @rows().filter(row => includes(row.range, place)).map(name_of)
}

fn Trial.expect_same_clashes(self, window: Drawn<K>, before: fn(K, K) -> Bool) {
  clashes = @rows().filter(row => share_a_step(row.range, window.places)).map(name_of)
  expect @tree.overlapping(window.spelled, before).map(found => found.value.name) == clashes
  expect @tree.first_overlapping(window.spelled, before)?.value.name == clashes.first()
}

fn Trial.expect_same_stretches(edit self, window: Drawn<K>, before: fn(K, K) -> Bool) {
  booked = @model.map(row => row.range)
  capacity = @rng.below(booked.count(range => share_a_step(range, window.places)) + 2)
  free = free_runs(booked, window.places, capacity, places)

  stretches = @tree.free_stretches(window.spelled, capacity, before)
  expect stretches.map(stretch => places_of(stretch, @spellings, before)) == free

  first = @tree.first_free_stretch(window.spelled, capacity, _ => true, before)
  expect first.map(stretch => places_of(stretch, @spellings, before)) == free.first()
}

fn expect_same_as_a_list<K: Owned + Copy>(
  seed: u32,
  take spellings: List<List<K>>,
  before: fn(K, K) -> Bool,
) {
  var trial = Trial<K> { spellings, rng: random.new(Int(seed)), tree: IntervalTree.new() }

  // It grows to about 80 entries, and then shrinks to none.
  for step in 0..300 {
    range = trial.draw_range()
    if step < 180 { trial.insert(range, before) }
    if step >= 180 or step % 8 == 7 { trial.remove_one(range, before) }
    trial.change_one(range, before)

    trial.expect_same_entries()
    trial.expect_a_handle_recognized()
    trial.expect_same_at_a_point(before)
    if has_a_step(range.places) {
      trial.expect_same_clashes(range, before)
      trial.expect_same_stretches(range, before)
    }
  }
}

test "Text endpoints, in either case, answer as a list does" (seed: u32) {
  long = "e".repeat(100)
  words: List<Text> = ["", "a", "ab", "b", "{long}a", "{long}b", "z", "é"]
  spellings = words.map(word => [word, word.upper_ascii()].map(spelling => spelling))
  expect_same_as_a_list(seed, spellings, ignoring_case)
}

test "float endpoints, with both zeros and both infinities, answer as a list does" (seed: u32) {
  spellings: List<List<F64>> = [
    [-F64.infinity()],
    [-F64.max_value()],
    [-0.0, 0.0],
    [F64.from_bits(1)],
    [1.0],
    [1.0 + F64.epsilon()],
    [F64.max_value()],
    [F64.infinity()],
  ]

  expect_same_as_a_list(seed, spellings, (a, b) => a < b)
}

test "float endpoints, with NaN after every number, answer as a list does" (seed: u32) {
  var spellings = List.filled_by(places - 1, place => List.filled(1, F64(place)))
  spellings.push([nan, -nan])
  expect_same_as_a_list(seed, spellings, nan_last)
}

test "pairs, with a float that the ordering ignores, answer as a list does" (seed: u32) {
  ignored: List<F64> = [nan, 0.5]
  spellings = List.filled_by(places, place => ignored.map(float => (Int(place), float)))
  expect_same_as_a_list(seed, spellings, (a, b) => a.0 < b.0)
}

test "a descending ordering answers as a list does" (seed: u32) {
  spellings = List.filled_by(places, place => List.filled(1, -Int(place)))
  expect_same_as_a_list(seed, spellings, (a, b) => a > b)
}
