#!/bin/sh
# README.md has to say exactly which kinds of endpoint and value compile. This tries each kind of
# type that the language has, in a program that adds the package.
set -eu
. test/support/scratch_program.sh

# Takes some declarations, an endpoint type and a value type. Prints yes if every call compiles with
# them, no if the package turns one away, and otherwise the compiler's complaint.
compiles() {
  cat > src/main.stet << PROGRAM
import local/intervaltree { IntervalTree, Range }

$1

fn before(_a: $2, _b: $2) -> Bool { false }

pub fn make_every_call(point: $2, take value: $3) -> $3? {
  var tree = IntervalTree<$2, $3>.new()
  range = Range.closed(copy point, copy point)
  handle = tree.insert(copy range, value, before)
  _ = tree.entries().any(found => found.handle().is_same_as(handle))
  _ = tree.covering(point, before)
  _ = tree.overlapping(range, before)
  _ = tree.first_overlapping(range, before)
  _ = tree.free_stretches(range, 1, before)
  _ = tree.first_free_stretch(range, 1, _ => true, before)
  _ = tree.change_upper(handle, :unbounded, before)
  tree.remove(handle, before)
}

fn main() {}
PROGRAM
  if stet check > said.txt 2>&1; then
    echo yes
  elif grep -q 'error: unmet-trait' said.txt; then
    echo no
  else
    cat said.txt
  fi
}

status=0

# Takes the words that name a kind, some declarations and a type of that kind. README.md allows it
# as an endpoint and as a value, unless a row of its table of types has those words.
try_kind() {
  promised=$(awk -F ' *[|] *' -v words="$1" '
    index($2, words) && $3 ~ /^(yes|no)$/ { row = $3 " " $4 }
    END { print row ? row : "yes yes" }' "$package/README.md")
  found="$(compiles "$2" "$3" Int) $(compiles "$2" Int "$3")"
  if [ "$found" != "$promised" ]; then
    echo "$3, as an endpoint and as a value: README.md says $promised, and the compiler $found"
    status=1
  fi
}

try_kind '`Str`' '' Str
try_kind '`Str`' 'type Label { name: Str }' Label
try_kind '`[T]`' '' '[u8]'
try_kind '`read T`' 'type Link { to: read Text }' Link
try_kind '`check`' 'check Licensed { driver: Int }' Licensed
try_kind '`later fn`' 'type Button { on_click: later fn() }' Button
try_kind '`unique`' 'unique type Voucher { seat: Int }' Voucher
try_kind '`unique`' 'unique type Hold { seat: Int } cleanup Console.print("{seat}")' Hold
try_kind '`must finish`' 'unique type Ticket { seat: Int } must finish' Ticket
try_kind '`must finish`' 'unique type Ticket { seat: Int } must finish' '(Int, Ticket)'
try_kind 'owner of memory' '' '(Text, List<u8>, Map<Int, Int>, Box<Int>, Frozen<Text>, Path)'
try_kind 'stored function' 'type Column { cell: fn(Int) -> Text }' Column
try_kind '`sealed`' 'sealed Hidden' 'Hidden<Text>'
try_kind 'plain seal' 'sealed Hidden' 'Hidden<Int>'
try_kind '`secret`' 'type Session { key: secret List<u8> }' Session
try_kind '`foreign`' 'foreign type Window' Window
try_kind '`shared`' 'shared type Counter { names: List<Text> }' Counter
try_kind '`locked`' 'locked type Total { names: List<Text> }' Total
exit $status
