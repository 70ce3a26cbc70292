#!/bin/sh
# Adds noticed oil lines to the example. They add no hidden state, so each command takes seconds.
. "$(dirname "$0")/support/helpers.sh"

with_oil_lines() {
  with_limit 3e-7 < "$gearbox" > lines.json
  for n in $(seq "$1" -1 1); do
    with_part "oil line $n" '"failure_chance": 1e-6, "noticed": true' 'backup pump' \
      < lines.json > more.json
    mv more.json lines.json
  done

  cat lines.json
}

with_oil_lines 10 > ten.json
for command in compare search; do
  expect_exit 0 timeout 10 "$PROGRAM" $command ten.json
  expect_line out '^Least laborious within the limit: schedule 6 '
  expect_line out '^It takes 765 minutes, and its peak risk is 2.530e-7.$'
done

expect_exit 0 timeout 10 "$PROGRAM" flights ten.json 6
expect_line out '^The peak risk is 2.530e-7, on flight 1000,'

with_oil_lines 17 > seventeen.json
expect_exit 0 timeout 10 "$PROGRAM" states seventeen.json 6 25
expect_count 3 '^failed: '
expect_total_of_one
