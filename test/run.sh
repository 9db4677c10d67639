#!/bin/sh
# Tests the output and exit codes of the built program, $PROGRAM. It runs in an empty folder.
set -e
set -u

# Runs a command, saves what it prints in the files out and err, and checks its exit code.
expect_exit() {
  expected_code=$1
  shift
  code=0
  "$@" > out 2> err || code=$?
  if [ "$code" != "$expected_code" ]; then
    echo "$*: expected exit code $expected_code, but got $code: $(cat err)"
    exit 1
  fi
}

expect_text() {
  grep -qF -- "$2" "$1" || { echo "expected '$2' in $1, but got: $(cat "$1")"; exit 1; }
}

example=$(dirname "$0")/../examples/portrait.txt

expect_exit 0 "$PROGRAM" "$example" --margin 3
expect_text out 'Candidates for trial patches'

expect_exit 0 "$PROGRAM" --margin 40 < "$example"
expect_text out 'No mixture qualifies with a safety margin of 40.'

expect_exit 2 "$PROGRAM" missing --margin 3
expect_text err 'no such file or folder'

expect_exit 0 "$PROGRAM" --help
expect_text out usage

# A report that can't be written mustn't look like a success.
if [ -w /dev/full ]; then
  expect_exit 3 sh -c '"$PROGRAM" "$1" --margin 3 > /dev/full' sh "$example"
  expect_text err 'the output is incomplete'
fi
