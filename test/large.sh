#!/bin/sh
# Plans large maps with an optimized build. The answers are those of the search before it had any
# pruning, which took up to 12 seconds for one.
set -e

work=$(mktemp -d)
trap 'rm -r "$work"' EXIT
stet build bench/main.stet -o "$work/bench"

check() {
  answer=$("$work/bench" "$1" "$2")
  if [ "$answer" != "$3" ]; then
    echo "$1 $2 gave '$answer', and not '$3'" >&2
    exit 1
  fi
}

check grid 8 "expected 25949.077000, worst 31448, 6 branches"
check passes 20 "expected 75.059901, worst 10392, 32 branches"
check stages 16 "expected 647.050000, worst 1161, 65536 branches"

# The other two requests. The owner gave the answers for doubling 8. The others are the search's own,
# so they show that it ends and passes its checks on large maps.
check_request() {
  "$work/bench" "$1" "$2" "$3" > "$work/plans"
  answer="$(($(wc -l < "$work/plans"))) from $(head -n 1 "$work/plans" | cut -d , -f 1,2)"
  if [ "$answer" != "$4" ]; then
    echo "$1 $2 $3 gave '$answer', and not '$4'" >&2
    exit 1
  fi
}

check_request doubling 8 15000 "1 from expected 8630.253906, worst 15000"
check_request banks 10 1068356 "1 from expected 202284.040867, worst 1068356"
check_request doubling 8 trade-offs "175 from expected 12750.000000, worst 12750"
check_request doubling 10 trade-offs "726 from expected 51150.000000, worst 51150"
check_request banks 8 trade-offs "60 from expected 1000000.000000, worst 1000000"
check_request grid 12 trade-offs "10 from expected 30355.000000, worst 30355"

# Roads that can't help. The owner gave these answers, for fewer side roads.
check_request town 20000 300000 "1 from expected 200000.000000, worst 200000"
check_request town 20000 trade-offs "2 from expected 200000.000000, worst 200000"
check_request region 200000 trade-offs "175 from expected 12750.000000, worst 12750"

# A new forecast for the last stage's shortcut. The owner allows ten seconds for an update this
# large, and here that includes the search.
answer=$(timeout 10 "$work/bench" stages 16 31 0)
if [ "$answer" != "expected 626.650000, worst 1110, 32768 branches" ]; then
  echo "updating stages 16 gave '$answer'" >&2
  exit 1
fi
