#!/bin/sh
# Runs the most parts that a study may have, with every state possible, and then a long run.
. "$(dirname "$0")/support/helpers.sh"

parts='"p1": {"failure_chance": 0.5}'
names='"p1"'
for n in $(seq 2 20); do
  parts="$parts, \"p$n\": {\"failure_chance\": 0.5}"
  names="$names, \"p$n\""
done

cat > wide.json <<END
{"flights": 1, "limit": 1e-6, "parts": {$parts}, "losses": [[$names]],
 "inspections": {}, "schedules": [{}]}
END

# All twenty fail with a chance of 2^-20, which is 9.5367e-7.
expect_exit 0 "$PROGRAM" compare wide.json
expect_line out 'its peak risk is 9.537e-7'
expect_exit 0 "$PROGRAM" search wide.json
expect_line out 'its peak risk is 9.537e-7'
expect_exit 0 "$PROGRAM" flights wide.json 1
expect_line out 'The peak risk is 9.537e-7'
expect_exit 0 "$PROGRAM" states wide.json 1 1
expect_count 1048576 ' 9.537e-7$'
expect_total_of_one

with_flights 10000 < "$gearbox" > long.json
expect_exit 0 "$PROGRAM" flights long.json 6
expect_line out 'The peak risk is 2.419e-7, on flight 10000'
