#!/bin/sh
# Tests the output and exit codes of the built program, $PROGRAM. It runs in an empty folder.
set -eu

# Runs a command, saves what it prints in the files out and err, and checks its exit code.
expect_exit() {
  expected_code=$1
  shift
  code=0
  "$@" > out 2> err || code=$?
  if [ "$code" != "$expected_code" ]; then
    echo "$*: expected exit code $expected_code, but got $code: $(cat err)"
    exit 1
  fi
}

expect_text() {
  grep -qF -- "$2" "$1" || { echo "expected '$2' in $1, but got: $(cat "$1")"; exit 1; }
}

printf 'FCL1\001\0\0\0\002\0\0\0\0\074\0\100\0\0\377' > cut.fcl
expect_exit 1 "$PROGRAM" - < cut.fcl
expect_text out '1 record: 1 kept, 0 rejected'
expect_text out 'truncated tail: 1 byte at offset 18'

expect_exit 2 "$PROGRAM" missing
expect_text err 'no such file or folder'

expect_exit 0 "$PROGRAM" --help
expect_text out usage

# A full disk loses the report, which matters more than the log's tail.
if [ -w /dev/full ]; then
  expect_exit 3 sh -c '"$PROGRAM" cut.fcl > /dev/full'
  expect_text err 'the report is incomplete'
fi
