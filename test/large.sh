#!/bin/sh
# Plans large maps with an optimized build of bench/main.stet, which describes the maps.
set -e

work=$(mktemp -d)
trap 'rm -r "$work"' EXIT
stet build bench/main.stet -o "$work/bench"

# Usage: check REQUEST ANSWER [SECONDS]
#
# REQUEST is the benchmark's arguments. ANSWER is the number of plans, and then the first plan's
# line, which may leave off the number of branches. There's no time limit unless SECONDS gives one.
check() {
  if ! timeout "${3:-0}" "$work/bench" $1 > "$work/plans"; then
    echo "$1 failed, or ran out of time" >&2
    exit 1
  fi

  answer="$(($(wc -l < "$work/plans"))) from $(head -n 1 "$work/plans")"
  if [ "$answer" != "$2" ] && [ "${answer%,*}" != "$2" ]; then
    echo "$1 gave '$answer', and not '$2'" >&2
    exit 1
  fi
}

# These answers were worked out apart from the program. Those for town were worked out with fewer
# side roads, which can't change a price.
check "doubling 8 15000" "1 from expected 8630.253906, worst 15000"
check "doubling 8 trade-offs" "175 from expected 12750.000000, worst 12750"
check "region 200000 trade-offs" "175 from expected 12750.000000, worst 12750"
check "town 20000 300000" "1 from expected 200000.000000, worst 200000"
check "town 20000 trade-offs" "2 from expected 200000.000000, worst 200000"

# These came from an earlier search with no pruning, so they show that pruning loses nothing.
check "grid 8" "1 from expected 25949.077000, worst 31448, 6 branches"
check "passes 20" "1 from expected 75.059901, worst 10392, 32 branches"
check "stages 16" "1 from expected 647.050000, worst 1161, 65536 branches"

# The rest are the program's own. They show that it ends and passes its checks on large maps, and
# that its answers haven't changed.
check "banks 10 1068356" "1 from expected 202284.040867, worst 1068356"
check "doubling 10 trade-offs" "726 from expected 51150.000000, worst 51150"
check "banks 8 trade-offs" "60 from expected 1000000.000000, worst 1000000"
check "grid 12 trade-offs" "10 from expected 30355.000000, worst 30355"

# An update of 65,536 branches has to take under ten seconds, and here that includes the search. The
# news is that the last stage's shortcut is open.
check "stages 16 31 0" "1 from expected 626.650000, worst 1110, 32768 branches" 10
