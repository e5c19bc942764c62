#!/bin/sh
# Tests the output and exit codes of the built program, $PROGRAM. It runs in an empty folder.
set -eu

# Runs a command, saves what it prints in the files out and err, and checks its exit code.
expect_exit() {
  expected_code=$1
  shift
  code=0
  "$@" > out 2> err || code=$?
  if [ "$code" != "$expected_code" ]; then
    echo "$*: expected exit code $expected_code, but got $code: $(cat err)"
    exit 1
  fi
}

expect_text() {
  grep -qF -- "$2" "$1" || { echo "expected '$2' in $1, but got: $(cat "$1")"; exit 1; }
}

example=$(dirname "$0")/../example

expect_exit 0 "$PROGRAM" "$example" --week 2027-01-20 --curb 'Elm St north'
expect_text out 'Elm St north, 15 to 90'

expect_exit 1 "$PROGRAM" "$example" --week 2027-01-20 --conflicts
expect_text out 'CONFLICT at Market St east, 50 to 80: M2 and M3'

expect_exit 1 "$PROGRAM" "$example" --from 2027-01-01 --to 2027-12-31 --curb 'Elm St north'
expect_text out 'They disagree on 16 dates:'

expect_exit 1 "$PROGRAM" "$example" --week 2028-01-01
expect_text err 'curbs: warning: holidays.csv lists no holiday in 2028'

if [ -w /dev/full ]; then
  # A warning that can't be written changes neither the report nor the exit code.
  expect_exit 1 sh -c '"$0" "$1" --week 2028-01-01 2> /dev/full' "$PROGRAM" "$example"
  expect_text out 'CONFLICT at Market St east'

  expect_exit 3 sh -c '"$0" "$1" --week 2027-01-20 > /dev/full' "$PROGRAM" "$example"
  expect_text err 'the output is incomplete'
  expect_exit 3 sh -c '"$0" "$1" --from 2027-01-01 --to 2027-12-31 > /dev/full' "$PROGRAM" "$example"
  expect_text err 'the output is incomplete'
fi

expect_exit 2 "$PROGRAM" missing --week 2027-01-20
expect_text err 'no such file or folder'

expect_exit 0 "$PROGRAM" --help
expect_text out usage
expect_text out '--grace MINUTES'
