#!/bin/sh
# Runs the most parts that a study may have, with every state possible, and then a long run.
set -eu

parts='"p1": {"failure_chance": 0.5}'
names='"p1"'
for n in $(seq 2 20); do
  parts="$parts, \"p$n\": {\"failure_chance\": 0.5}"
  names="$names, \"p$n\""
done

cat > wide.json <<END
{"flights": 1, "limit": 1e-6, "parts": {$parts}, "losses": [[$names]],
 "inspections": {}, "schedules": [{}]}
END

# All twenty fail with a chance of 2^-20, which is 9.5367e-7.
"$PROGRAM" compare wide.json > out
grep -q 'its peak risk is 9.537e-7' out
"$PROGRAM" search wide.json > out
grep -q 'its peak risk is 9.537e-7' out
"$PROGRAM" flights wide.json 1 > out
grep -q 'The peak risk is 9.537e-7' out
"$PROGRAM" states wide.json 1 1 > out
[ "$(grep -c ' 9.537e-7$' out)" = 1048576 ]
tail -n 1 out | grep -q '^total  *1$'

sed 's/"flights": 1000/"flights": 10000/' "$(dirname "$0")/../examples/gearbox.json" > long.json
"$PROGRAM" flights long.json 6 > out
grep -q 'The peak risk is 2.419e-7, on flight 10000' out
