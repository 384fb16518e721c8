#!/bin/sh
# Tests the output and exit codes of the built program, $PROGRAM. It runs in an empty folder.
set -eu

# Runs the program, saves what it prints in the files out and err, and checks its exit code.
expect_exit() {
  expected_code=$1
  shift
  code=0
  "$PROGRAM" "$@" > out 2> err || code=$?
  if [ "$code" != "$expected_code" ]; then
    echo "$*: expected exit code $expected_code, but got $code: $(cat err)"
    exit 1
  fi
}

expect_text() {
  grep -q -- "$2" "$1" || { echo "expected '$2' in $1, but got: $(cat "$1")"; exit 1; }
}

expect_exit 0 --length 10.3 --radius 0.001 14.2
expect_text out '^converged: Z = 73.3143 + j8.16561 ohm$'

expect_exit 0 --help
expect_text out usage
expect_text out 'To sweep a band'
expect_text out 'FROM:TO:STEP'

expect_exit 2 --length 10.3 --radius 0 14.2
expect_text err 'has to be positive'

# A real wire with a tolerance that it can't meet, which refines all the way to the limit.
expect_exit 1 --length 40 --radius 0.0005 --tolerance 1e-6ohm 3.6
expect_text out '^ *32768 '
expect_text out '^unconverged: Z = '
expect_text out 'needs 65536 segments, which would be shorter than the limit of 2 radii'

if [ -w /dev/full ]; then
  code=0
  "$PROGRAM" --length 10.3 --radius 0.001 14.2 > /dev/full 2> err || code=$?
  [ "$code" = 3 ] || { echo "a full disk gave exit code $code"; exit 1; }
  expect_text err 'output was lost'
fi
