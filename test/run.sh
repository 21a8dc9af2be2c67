#!/bin/sh
# Tests the output and exit codes of the built program, $PROGRAM. It runs in an empty folder.
set -eu

# Runs a command, saves what it prints in the files out and err, and checks its exit code.
expect_exit() {
  expected_code=$1
  shift
  code=0
  "$@" > out 2> err || code=$?
  if [ "$code" != "$expected_code" ]; then
    echo "$*: expected exit code $expected_code, but got $code: $(cat err)"
    exit 1
  fi
}

expect_text() {
  grep -qF -- "$2" "$1" || { echo "expected '$2' in $1, but got: $(cat "$1")"; exit 1; }
}

here=$(dirname "$0")
expect_exit 1 "$PROGRAM" "$here/../example"
diff "$here/example.out" out
expect_text err 'LEHAVRE-8 is refused: no exchange rate for EUR covers 2027-02-03'

expect_exit 2 "$PROGRAM" missing
expect_text err 'no such file or folder'

expect_exit 0 "$PROGRAM" --help
expect_text out usage
expect_text out '--shipment NAME'

expect_exit 2 "$PROGRAM"
expect_text err FOLDER

# A report that was cut off mustn't pass for a whole one.
if [ -w /dev/full ]; then
  expect_exit 3 sh -c '"$0" "$1" > /dev/full' "$PROGRAM" "$here/../example"
  expect_text err 'the report is incomplete'
  expect_exit 3 sh -c '"$0" "$1" --shipment KOBE-12 > /dev/full' "$PROGRAM" "$here/../example"
  expect_text err 'the report is incomplete'
fi
