#!/bin/sh
# Searches the example's design at full size. A search may take 20 seconds, except for the last two,
# which may take a minute. The schedules expected here were picked from a full comparison, which
# takes ten minutes.
. "$(dirname "$0")/support/helpers.sh"

expect_exit 0 timeout 20 "$PROGRAM" search "$ranges"
expect_line out '^Searched 20,000 schedules. The least laborious that pass are shown.$'
expect_line out '^It takes 675 minutes'
expect_schedules '4265 3667 3272 3668 3273'

with_limit 1e-9 < "$ranges" > strict.json
expect_exit 1 timeout 20 "$PROGRAM" search strict.json
expect_schedules '1 2 3 201 4'

with_schedules '{
  "sensor test": [{"from": 5, "to": 100, "step": 5}],
  "pump run": [{"from": 5, "to": 200, "step": 5}],
  "teardown": ["never", {"from": 50, "to": 950, "step": 50}]
}' < "$ranges" | replace '"schedules"' '"nested": true, "schedules"' > nested.json
expect_exit 0 timeout 20 "$PROGRAM" search nested.json
diff - out <<END
1,000 flights, with a limit of 2.500e-7 on each. Chances are rounded up.
Searched 982 schedules. The least laborious that pass are shown.

schedule  sensor test  pump run  teardown  minutes  peak risk  on flight  average risk  verdict
     366           15        75         -      720   2.445e-7        975      1.334e-7  passes
     426           20        60         -      725   2.378e-7        960      1.300e-7  passes
     497           25        50         -      765   2.419e-7       1000      1.326e-7  passes
     362           15        60         -      810   2.116e-7        960      1.161e-7  passes
     290           10        80         -      855   2.293e-7        960      1.253e-7  passes

Least laborious within the limit: schedule 366 (sensor test every 15 flights, pump run every 75 flights).
It takes 720 minutes, and its peak risk is 2.445e-7.
END

replace '"minutes": 5,' '"minutes": 5, "part_of": "teardown",' < "$ranges" |
  replace '"minutes": 30,' '"minutes": 30, "part_of": "teardown",' |
  replace '"to": 200}]' '"to": 200}], "teardown": [120]' > part_of.json
expect_exit 0 timeout 20 "$PROGRAM" search part_of.json
expect_line out '^It takes 2365 minutes'
expect_schedules '3860 4460 4260 4060 3660'

# Where a fault is never inspected, most schedules are ruled out only late in the run.
with_valve 1e-5 < "$ranges" | with_limit 1e-6 > valve.json
expect_exit 0 timeout 60 "$PROGRAM" search valve.json
expect_schedules '1019 621 619 816 618'

replace ', "noticed": true' '' < "$ranges" > unnoticed.json
expect_exit 1 timeout 60 "$PROGRAM" search unnoticed.json
expect_schedules '1 3 2 401 402'
