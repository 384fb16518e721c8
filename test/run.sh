#!/bin/sh
# Tests the output and exit codes of the built program, $PROGRAM. It runs in an empty folder.
set -eu

# Runs the program, saves what it prints in the files out and err, and checks its exit code.
expect_exit() {
  expected_code=$1
  shift
  code=0
  "$PROGRAM" "$@" > out 2> err || code=$?
  if [ "$code" != "$expected_code" ]; then
    echo "$*: expected exit code $expected_code, but got $code: $(cat err)"
    exit 1
  fi
}

expect_text() {
  grep -q -- "$2" "$1" || { echo "expected '$2' in $1, but got: $(cat "$1")"; exit 1; }
}

expect_exit 0 --length 10.3 --radius 0.001 14.2
expect_text out '^converged: Z = 73.3143 + j8.16561 ohm$'

expect_exit 0 --help
expect_text out usage
expect_text out 'To sweep a band'
expect_text out 'FROM:TO:STEP'
expect_text out '-o, --touchstone FILE'

expect_exit 2 --length 10.3 --radius 0 14.2
expect_text err 'has to be positive'

# A real wire with a tolerance that it can't meet, which refines all the way to the limit.
expect_exit 1 --length 40 --radius 0.0005 --tolerance 1e-6ohm 3.6
expect_text out '^ *32768 '
expect_text out '^unconverged: Z = '
expect_text out 'needs 65536 segments, which would be shorter than the limit of 2 radii'

# The longest range that's allowed, and one that's a step longer.
expect_exit 0 --length 10.3 --radius 0.001 --line 50 --touchstone 20m.s1p 13.5001:14.5:0.0001
[ "$(grep -c ' converged$' out)" = 10000 ] || { echo "the summary doesn't have 10,000 rows"; exit 1; }
expect_text out '^14.5 MHz: '
expect_text out '^resonance: between 14.122 and 14.1221 MHz, near 14.1220$'
[ "$(grep -c '^[0-9]' 20m.s1p)" = 10000 ] || { echo "the file doesn't have 10,000 points"; exit 1; }
expect_text 20m.s1p '^14.1 0.17876[0-9]* -0.01557[0-9]*$'
cp 20m.s1p earlier.s1p

# Fine sweeps in which X steps back across zero. Each wire has just one resonance there.
expect_one_resonance() {
  expect_exit 0 --line 50 "$@"
  [ "$(grep -c 'resonance: between' out)" = 1 ] || { echo "$*: $(grep resonance out)"; exit 1; }
  expect_text out '^resonance: between'
}

expect_one_resonance -l 1.071 -r 0.00125 130:137:0.01
expect_text out '^resonance: between 133.67 and 133.68 MHz, near 133.675$'
expect_one_resonance -l 10.71 -r 0.0125 13.357:13.387:0.001
expect_one_resonance -l 6.77 -r 0.001 -t 1% 21.43:21.46:0.001

expect_exit 2 --length 10.3 --radius 0.001 --line 50 13.5:14.5:0.0001
expect_text err '"13.5:14.5:0.0001" gives more than 10,000'

expect_exit 3 --length 10.3 --radius 0.001 --line 50 -o nowhere/20m.s1p 14.1
expect_text out '^SWR at most 2: at 14.1 MHz$'
expect_text err 'nowhere/20m.s1p'

if [ -w /dev/full ]; then
  code=0
  "$PROGRAM" --length 10.3 --radius 0.001 14.2 > /dev/full 2> err || code=$?
  [ "$code" = 3 ] || { echo "a full disk gave exit code $code"; exit 1; }
  expect_text err 'output was lost'

  code=0
  "$PROGRAM" --length 10.3 --radius 0.001 --line 50 -o 20m.s1p 14.2 > /dev/full 2> err || code=$?
  [ "$code" = 3 ] || { echo "a full disk gave exit code $code"; exit 1; }
  cmp 20m.s1p earlier.s1p
fi
