#!/bin/sh
# Times search against compare, on two studies in which no schedule passes. It takes a few minutes,
# so the gate doesn't run it. Run it in an empty folder, with the built program's path in PROGRAM.
set -eu

ranges=$(dirname "$0")/../examples/ranges.json

with_schedules() { sed '/"schedules"/,$d'; echo "\"schedules\": [$1]}"; }

# Searches the first study, within the time of comparing the second and a quarter more.
expect_search_keeps_up() {
  start=$(date +%s)
  "$PROGRAM" compare "$2" > compared || [ $? = 1 ]
  seconds=$(($(date +%s) - start))
  timeout $((seconds * 5 / 4 + 2)) "$PROGRAM" search "$1" > out || [ $? = 1 ]
}

sed -e 's/"parts": {/&"valve": {"failure_chance": 1e-4},/' \
  -e 's/"losses": \[/&["main pump", "valve"],/' -e 's/2.5e-7/9e-6/' "$ranges" |
  with_schedules '{
    "sensor test": [{"from": 5, "to": 100, "step": 5}],
    "pump run": [{"from": 10, "to": 200, "step": 10}]
  }' > valve.json
expect_search_keeps_up valve.json valve.json

sed -e 's/"flights": 1000/"flights": 10000/' -e 's/2.5e-7/1e-9/' "$ranges" > long.json
with_schedules '
  {"sensor test": [1], "pump run": [1, 2, 3, 4]},
  {"sensor test": [2], "pump run": [1]}' < long.json > five.json
expect_search_keeps_up long.json five.json
[ "$(awk '/fails$/ { printf "%s ", $1 }' out)" = '1 2 3 201 4 ' ]
