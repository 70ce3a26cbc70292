#!/bin/sh
# Runs the most schedules that a study may stand for.
. "$(dirname "$0")/support/helpers.sh"

checks='"c1": {"minutes": 1, "detects": {"backup": 0.5}}'
intervals='"c1": [1, 2, 3, 4, 5, 6, 7, 8, 9, 10]'
for n in 2 3 4 5; do
  checks="$checks, \"c$n\": {\"minutes\": 1, \"detects\": {\"backup\": 0.5}}"
  intervals="$intervals, \"c$n\": [1, 2, 3, 4, 5, 6, 7, 8, 9, 10]"
done

cat > many.json <<END
{"flights": 11, "limit": 1, "losses": [["main", "backup"]],
 "parts": {"main": {"failure_chance": 0.1, "noticed": true}, "backup": {"failure_chance": 0.01}},
 "inspections": {$checks}, "schedules": [{$intervals}]}
END

expect_exit 0 "$PROGRAM" compare many.json
expect_count 100000 ' passes$'
expect_line out '^It takes 5 minutes'
tail -n 2 out > recommended
expect_exit 0 "$PROGRAM" search many.json --top 100000
expect_count 100000 ' passes$'
tail -n 2 out | diff recommended -
expect_exit 0 "$PROGRAM" search many.json
tail -n 2 out | diff recommended -
expect_exit 0 "$PROGRAM" flights many.json 100000
expect_line out '^This is schedule 100000 (c1 every 10 flights, .*, c5 every 10 flights)'
expect_exit 0 "$PROGRAM" states many.json 100000 11
expect_total_of_one

# As many again, each in an entry of its own. Reading them takes well under a second, and would take
# most of a minute if each entry cost as much as all those before it.
{
  sed 's/"schedules": .*/"schedules": [/' many.json
  seq 99999 | sed 's/.*/{"c1": [3]},/'
  echo '{}]}'
} > entries.json

expect_exit 0 timeout 15 "$PROGRAM" states entries.json 100000 1
expect_line out '^After flight 1 of schedule 100000 (no inspections)'
