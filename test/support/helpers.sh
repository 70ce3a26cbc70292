# What the shell scripts in test/ and slow/ share. Each runs in an empty folder, with the built
# program's path in PROGRAM.
set -eu

gearbox=$(dirname "$0")/../examples/gearbox.json
ranges=$(dirname "$0")/../examples/ranges.json

fail() {
  echo "$1" >&2
  exit 1
}

# Runs a command, saves what it prints in the files out and err, and checks its exit code.
expect_exit() {
  expected_code=$1
  shift
  code=0
  "$@" > out 2> err || code=$?
  [ "$code" = "$expected_code" ] ||
    fail "$*: expected exit code $expected_code, but got $code: $(cat err)"
}

# Some line of the file matches the pattern.
expect_line() {
  grep -q -- "$2" "$1" || fail "expected '$2' in $1, which ends with: $(tail "$1")"
}

# Exactly this many lines of out match the pattern.
expect_count() {
  [ "$(grep -c -- "$2" out)" = "$1" ] || fail "expected $1 lines with '$2'"
}

# The table in out has just these schedules, in this order.
expect_schedules() {
  numbers=$(awk '/(passes|fails)$/ { printf "%s ", $1 }' out)
  [ "$numbers" = "$1 " ] || fail "expected schedules $1, but got: $(cat out)"
}

expect_total_of_one() {
  tail -n 1 out | grep -q '^total  *1$' || fail "expected a total of 1, but got: $(tail -n 1 out)"
}

# Each of the rest reads one of the examples from standard input, and writes it with one change.

# Replaces the first place that has this text, and fails if there's none.
replace() {
  study=$(cat)
  case $study in
    *"$1"*) printf '%s\n' "${study%%"$1"*}$2${study#*"$1"}" ;;
    *) fail "the study doesn't have $1" ;;
  esac
}

with_flights() { replace '"flights": 1000,' "\"flights\": $1,"; }
with_limit() { replace '"limit": 2.5e-7,' "\"limit\": $1,"; }

# Takes a part's name, its fields, and the other part of its loss combination.
with_part() {
  replace '"parts": {' "\"parts\": {\"$1\": {$2}," |
    replace '"losses": [' "\"losses\": [[\"$1\", \"$3\"],"
}

# Adds a valve with this chance to fail, which no inspection covers.
with_valve() { with_part valve "\"failure_chance\": $1" 'main pump'; }

with_schedules() {
  sed '/"schedules"/,$d'
  echo "\"schedules\": [$1]}"
}
