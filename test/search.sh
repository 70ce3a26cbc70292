#!/bin/sh
# Searches the example's design at full size, within the 20 seconds that a search may take. The
# schedules expected here were picked from a full comparison, which takes ten minutes.
set -eu

ranges=$(dirname "$0")/../examples/ranges.json

expect_numbers() {
  numbers=$(awk '/(passes|fails)$/ { printf "%s ", $1 }' out)
  [ "$numbers" = "$1 " ] || { echo "expected schedules $1, but got: $(cat out)"; exit 1; }
}

timeout 20 "$PROGRAM" search "$ranges" > out
grep -q '^Searched 20,000 schedules. The least laborious that pass are shown.$' out
grep -q '^It takes 675 minutes' out
expect_numbers '4265 3667 3272 3668 3273'

sed 's/2.5e-7/1e-9/' "$ranges" > strict.json
code=0
timeout 20 "$PROGRAM" search strict.json > out || code=$?
[ "$code" = 1 ]
expect_numbers '1 2 3 201 4'

{
  sed '/"schedules"/,$d' "$ranges"
  cat <<END
  "nested": true,
  "schedules": [{
    "sensor test": [{"from": 5, "to": 100, "step": 5}],
    "pump run": [{"from": 5, "to": 200, "step": 5}],
    "teardown": ["never", {"from": 50, "to": 950, "step": 50}]
  }]
}
END
} > nested.json

timeout 20 "$PROGRAM" search nested.json > out
diff - out <<END
1,000 flights, with a limit of 2.500e-7 on each. Chances are rounded up.
Searched 982 schedules. The least laborious that pass are shown.

schedule  sensor test  pump run  teardown  minutes  peak risk  on flight  average risk  verdict
     366           15        75         -      720   2.445e-7        975      1.334e-7  passes
     426           20        60         -      725   2.378e-7        960      1.300e-7  passes
     497           25        50         -      765   2.419e-7       1000      1.326e-7  passes
     362           15        60         -      810   2.116e-7        960      1.161e-7  passes
     290           10        80         -      855   2.293e-7        960      1.253e-7  passes

Least laborious within the limit: schedule 366 (sensor test every 15 flights, pump run every 75 flights).
It takes 720 minutes, and its peak risk is 2.445e-7.
END

sed -e '/"minutes": 240/!s/"minutes"/"part_of": "teardown", &/' \
  -e 's/"to": 200}]/&, "teardown": [120]/' "$ranges" > part_of.json
timeout 20 "$PROGRAM" search part_of.json > out
grep -q '^It takes 2365 minutes' out
expect_numbers '3860 4460 4260 4060 3660'

# Where a fault is never inspected, most schedules are ruled out only late in the run. Each of these
# may take a minute.
with_valve() {
  sed -e "s/\"parts\": {/&\"valve\": {\"failure_chance\": $1},/" \
    -e 's/"losses": \[/&["main pump", "valve"],/' -e "s/2.5e-7/$2/" "$ranges"
}

with_valve 1e-5 1e-6 > valve.json
timeout 60 "$PROGRAM" search valve.json > out
expect_numbers '1019 621 619 816 618'

sed 's/, "noticed": true//' "$ranges" > unnoticed.json
code=0
timeout 60 "$PROGRAM" search unnoticed.json > out || code=$?
[ "$code" = 1 ]
expect_numbers '1 3 2 401 402'
