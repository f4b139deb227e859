#!/bin/sh
# Tests the output and exit codes of the built program, $PROGRAM. It runs in an empty folder.
set -eu

# Runs a command, saves what it prints in the files out and err, and checks its exit code.
expect_exit() {
  expected_code=$1
  shift
  code=0
  "$@" > out 2> err || code=$?
  if [ "$code" != "$expected_code" ]; then
    echo "$*: expected exit code $expected_code, but got $code: $(cat err)"
    exit 1
  fi
}

expect_text() {
  grep -qF -- "$2" "$1" || { echo "expected '$2' in $1, but got: $(cat "$1")"; exit 1; }
}

printf '2020-01-06 load T1 intake 600\n' > log
expect_exit 0 "$PROGRAM" report log --max-kg 1000 --max-days 10
expect_text out 'Gate can accept: 400 kg'
expect_text out 'OVERDUE: 600 kg'

expect_exit 0 "$PROGRAM" gate log 400 --max-kg 1000 --max-days 10
expect_exit 1 "$PROGRAM" gate log 401 --max-kg 1000 --max-days 10

expect_exit 2 "$PROGRAM" report missing --max-kg 1000 --max-days 10
expect_text err 'no such file or folder'

: > empty
expect_exit 2 "$PROGRAM" gate empty 400 --max-kg 1000 --max-days 10
expect_text err 'the log is empty'

# A yes that couldn't be printed mustn't look like a yes.
if [ -w /dev/full ]; then
  expect_exit 3 sh -c '"$PROGRAM" gate log 400 --max-kg 1000 --max-days 10 > /dev/full'
  expect_text err 'the output is incomplete'
fi

expect_exit 0 "$PROGRAM" --help
expect_text out usage
