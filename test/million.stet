// Times a million insertions, queries and removals, in sorted and in shuffled order. It fails if
// an answer is wrong.
import intervaltree { Range }
import random
import ./support/bookings { Tree, ascending }
import ./support/timing { WrongAnswer }

const count = 1_000_000

// Each range covers this many integers.
const length = 4

fn report(label: Str, began: MonotonicTime) {
  Console.print("{label}: {(Clock.monotonic() - began).micros() * 1000 / count} ns each")
}

fn measure(order: Str, starts: [Int]) {
  var tree = Tree.new(), began = Clock.monotonic()
  handles = starts.map(at => tree.insert(Range.half_open(at, at + length), at, ascending))
  report("{order} insert", began)

  began = Clock.monotonic()
  for at in starts {
    found = tree.covering(at, ascending)
    first = max(0, at - length + 1)
    if found.size != at - first + 1 or found[0].value != first {
      fail WrongAnswer { call: "covering {at}" }
    }
  }

  report("{order} query", began)

  began = Clock.monotonic()
  for index, at in starts {
    if tree.remove(handles[index], ascending) != at { fail WrongAnswer { call: "remove {at}" } }
  }

  report("{order} remove", began)
}

fn main() {
  var starts = List.filled_by(count, at => Int(at)), rng = random.new(1)
  measure("sorted", starts)
  rng.shuffle(edit starts)
  measure("shuffled", starts)
}
