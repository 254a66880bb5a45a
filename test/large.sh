#!/bin/sh
# Plans large maps with an optimized build. The answers are those of the search before it had any
# pruning, which took up to 12 seconds for one.
set -e

work=$(mktemp -d)
trap 'rm -r "$work"' EXIT
stet build bench/main.stet -o "$work/bench"

check() {
  answer=$("$work/bench" "$1" "$2")
  if [ "$answer" != "$3" ]; then
    echo "$1 $2 gave '$answer', and not '$3'" >&2
    exit 1
  fi
}

check grid 8 "expected 25949.077000, worst 31448, 6 branches"
check passes 20 "expected 75.059901, worst 10392, 32 branches"
check stages 16 "expected 647.050000, worst 1161, 65536 branches"
