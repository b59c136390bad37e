#!/bin/sh
# Adds the package to a new program and releases that, as a user would. The package's `must` line is
# checked again there, for the user's own types and closures, so it can pass here and fail there.
set -eu
. test/support/scratch_program.sh
cat added.txt
if grep 'of `panic`' added.txt; then exit 1; fi

cat > src/main.stet << 'END'
import local/intervaltree { IntervalTree, Range }

unique type Ticket { seat: Int }

fn counted(edit calls: Int, a: Text, b: Text) -> Bool {
  calls += 1
  a < b
}

fn main() {
  var tree = IntervalTree<Text, Ticket>.new(), calls = 0
  handle = tree.insert(Range.closed("a", "c"), Ticket { seat: 7 }, (a, b) => counted(edit calls, a, b))
  covering = tree.covering("b", (a, b) => counted(edit calls, a, b)).size
  overlapping = tree.overlapping(Range.open("c", "d"), (a, b) => counted(edit calls, a, b)).size
  clash = tree.first_overlapping(Range.open("b", "d"), (a, b) => counted(edit calls, a, b))?.value.seat else 0
  free = tree.free_stretches(Range.closed("", "d"), 1, (a, b) => counted(edit calls, a, b))
  var offers = 0
  second = tree.first_free_stretch(Range.closed("", "d"), 1, _ => {
    offers += 1
    offers == 2
  }, (a, b) => counted(edit calls, a, b))

  previous = tree.change_upper(handle, :open("e"), (a, b) => counted(edit calls, a, b)) else :unbounded
  extended = tree.covering("d", (a, b) => counted(edit calls, a, b)).size
  seat = tree.remove(handle, (a, b) => counted(edit calls, a, b))?.seat else 0
  Console.print("{covering} {overlapping} {seat} {tree.entries().size}")
  Console.print("{clash} {free.size} {second == free.last()}")
  Console.print("{previous is :closed("c")} {extended}")
}
END

stet release
test "$(out/main)" = "1 0 7 0
7 2 true
true 1"
