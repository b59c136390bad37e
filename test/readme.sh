#!/bin/sh
# Runs the README's examples just as they're written there, in a program that adds the package.
set -eu
. test/support/scratch_program.sh

# Takes an example's number, counting from 1, and what it should print.
expect_output() {
  awk -v wanted="$1" '/^```/ { inside = /stet/ && ++seen == wanted; next } inside' \
    "$package/README.md" > src/main.stet
  printed=$(stet run src/main.stet)
  echo "$printed"
  test "$printed" = "$2"
}

expect_output 1 "Choir
Chess
0"
expect_output 2 "closed(13) to open(15)"
expect_output 3 "Chess"
