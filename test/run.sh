#!/bin/sh
# Tests the output and exit codes of the built program.
. "$(dirname "$0")/support/helpers.sh"

expect_exit 0 "$PROGRAM" compare "$gearbox"
expect_line out 'within the limit: schedule 6 (sensor test every 25 flights, pump run every 50'

with_limit 1e-9 < "$gearbox" > strict.json
expect_exit 1 "$PROGRAM" compare strict.json
expect_line out 'No schedule is within the limit'

expect_exit 2 "$PROGRAM" compare missing
expect_line err 'no such file or folder'

if [ -w /dev/full ]; then
  expect_exit 3 sh -c '"$PROGRAM" compare "$1" > /dev/full' sh "$gearbox"
  expect_line err 'the output is incomplete'
fi

expect_exit 0 "$PROGRAM" --help
expect_line out usage
