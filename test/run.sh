#!/bin/sh
# Tests the output and exit codes of the built program, $PROGRAM. It runs in an empty folder.
set -eu
examples=$(dirname "$0")/../examples

# Runs a command, saves what it prints in the files out and err, and checks its exit code.
expect_exit() {
  expected_code=$1
  shift
  code=0
  "$@" > out 2> err || code=$?
  if [ "$code" != "$expected_code" ]; then
    echo "$*: expected exit code $expected_code, but got $code: $(cat err)"
    exit 1
  fi
}

expect_text() {
  grep -qF -- "$2" "$1" || { echo "expected '$2' in $1, but got: $(cat "$1")"; exit 1; }
}

expect_exit 0 "$PROGRAM" "$examples/plan.json" --speed 100000
expect_text out 'Success: 3 directions (N, E, SW)'

# README.md shows just what that prints.
sed -n '/^```text$/,/^```$/p' "$examples/../README.md" | grep -v '^```' | diff - out

# A seed gives the same survey at any speed.
for speed in 5000 100000000; do
  expect_exit 0 "$PROGRAM" "$examples/plan.json" "$examples/storm.json" --speed $speed
  diff "$examples/storm.out" out
done

echo '{"summit": {"loss_percent": 100}}' > deaf.json
expect_exit 1 "$PROGRAM" "$examples/plan.json" deaf.json --speed 100000
expect_text out "07:15:00  TO THE CLIMBERS: it's turnaround time."
expect_text out 'WARNING: the climbers never confirmed'

# News is printed as it happens, and a signal still gets the results.
"$PROGRAM" "$examples/plan.json" --speed 1 > live &
survey=$!
for _ in $(seq 300); do
  if grep -q 'High Pass' live; then break; fi
  sleep 0.1
done
kill -TERM $survey
expect_exit 143 wait $survey
expect_text live 'Interrupted.'
expect_text live 'Not enough: 0 directions'

# Calls that can't be printed go to standard error.
into_head() {
  { "$@" && echo 0 > status || echo $? > status; } | head -3
  return "$(cat status)"
}

into_full_disk() { "$@" > /dev/full; }

for lose_output in into_head into_full_disk; do
  expect_exit 3 $lose_output "$PROGRAM" "$examples/plan.json" deaf.json --speed 2000
  expect_text err "07:15:00  TO THE CLIMBERS: it's turnaround time."
  expect_text err 'summit: the output is incomplete'
done

expect_exit 2 "$PROGRAM" missing
expect_text err 'no such file or folder'

expect_exit 0 "$PROGRAM" --help
expect_text out usage
