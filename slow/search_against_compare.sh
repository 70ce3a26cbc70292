#!/bin/sh
# Times search against compare, on two studies in which no schedule passes. It takes a few minutes,
# so the gate doesn't run it. Run it in an empty folder, with the built program's path in PROGRAM.
. "$(dirname "$0")/../test/support/helpers.sh"

# Searches the first study, within the time of comparing the second and a quarter more.
expect_search_keeps_up() {
  start=$(date +%s)
  expect_exit 1 "$PROGRAM" compare "$2"
  seconds=$(($(date +%s) - start))
  expect_exit 1 timeout $((seconds * 5 / 4 + 2)) "$PROGRAM" search "$1"
}

with_valve 1e-4 < "$ranges" | with_limit 9e-6 | with_schedules '{
  "sensor test": [{"from": 5, "to": 100, "step": 5}],
  "pump run": [{"from": 10, "to": 200, "step": 10}]
}' > valve.json
expect_search_keeps_up valve.json valve.json

with_flights 10000 < "$ranges" | with_limit 1e-9 > long.json
with_schedules '
  {"sensor test": [1], "pump run": [1, 2, 3, 4]},
  {"sensor test": [2], "pump run": [1]}' < long.json > five.json
expect_search_keeps_up long.json five.json
expect_schedules '1 2 3 201 4'
