#!/bin/sh
# Adds noticed oil lines to the example. They add no hidden state, so each command takes seconds.
set -eu

with_oil_lines() {
  parts=
  losses=
  for n in $(seq "$1"); do
    parts="$parts \"oil line $n\": {\"failure_chance\": 1e-6, \"noticed\": true},"
    losses="$losses [\"oil line $n\", \"backup pump\"],"
  done

  sed -e 's/2.5e-7/3e-7/' -e "s/\"parts\": {/&$parts/" -e "s/\"losses\": \[/&$losses/" \
    "$(dirname "$0")/../examples/gearbox.json"
}

with_oil_lines 10 > ten.json
for command in compare search; do
  timeout 10 "$PROGRAM" $command ten.json > out
  grep -q '^Least laborious within the limit: schedule 6 ' out
  grep -q '^It takes 765 minutes, and its peak risk is 2.530e-7.$' out
done

timeout 10 "$PROGRAM" flights ten.json 6 > out
grep -q '^The peak risk is 2.530e-7, on flight 1000,' out

with_oil_lines 17 > seventeen.json
timeout 10 "$PROGRAM" states seventeen.json 6 25 > out
[ "$(grep -c '^failed: ' out)" = 3 ]
tail -n 1 out | grep -q '^total  *1$'
