#!/bin/sh
# README.md mustn't promise a kind of endpoint or value that doesn't compile. This tries each kind in
# a program that adds the package.
set -eu
package=$PWD
scratch=$(mktemp -d)
trap 'rm -rf "$scratch"' EXIT

stet new "$scratch/app" tool empty > /dev/null
cd "$scratch/app"
stet add "$package" local/intervaltree > /dev/null

# Takes some declarations, an endpoint type and a value type. Prints yes if every call compiles with
# them, no if the package turns one away, and otherwise the compiler's complaint.
compiles() {
  cat > src/main.stet << PROGRAM
import local/intervaltree { IntervalTree, Range }

$1

fn before(_a: $2, _b: $2) -> Bool { false }

pub fn make_every_call(point: $2, take value: $3) -> $3? {
  var tree = IntervalTree<$2, $3>.new()
  range = Range.closed(point, point)
  handle = tree.insert(range, value, before)
  _ = tree.entries().any(found => found.handle().is_same_as(handle))
  _ = tree.covering(point, before)
  _ = tree.overlapping(range, before)
  _ = tree.first_overlapping(range, before)
  _ = tree.free_stretches(range, 1, before)
  _ = tree.first_free_stretch(range, 1, _ => true, before)
  _ = tree.change_upper(handle, :unbounded, before)
  tree.remove(handle, before)
}

fn main() {}
PROGRAM
  if stet check > said.txt 2>&1; then
    echo yes
  elif grep -q 'error: unmet-trait' said.txt; then
    echo no
  else
    cat said.txt
  fi
}

status=0

# Takes the words that README.md has to use, and then the arguments of `compiles`.
expect_warning() {
  words=$1
  shift
  test "$(compiles "$@")" = no
  if ! grep -qF "$words" "$package/README.md"; then
    echo "README.md doesn't say that $words is turned away"
    status=1
  fi
}

expect_warning '`Str`' '' Str Int
expect_warning '`must finish`' 'unique type Ticket { seat: Int } must finish' Int Ticket
exit $status
