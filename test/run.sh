#!/bin/sh
# Tests the output and exit codes of the built program, $PROGRAM. It runs in an empty folder.
set -eu

# Runs the program, saves what it prints in the files out and err, and checks its exit code.
expect_exit() {
  expected_code=$1
  shift
  code=0
  "$PROGRAM" "$@" > out 2> err || code=$?
  if [ "$code" != "$expected_code" ]; then
    echo "$*: expected exit code $expected_code, but got $code: $(head -n 20 err)"
    exit 1
  fi
}

expect_text() {
  grep -qF -- "$2" "$1" || { echo "expected '$2' in $1, but got: $(head -n 20 "$1")"; exit 1; }
}

echo 'block same(x: int) returns (y: int) { y = x; }' > good.tick
expect_exit 0 good.tick

echo 'block same(x: int) returns (y: int) { y = x }' > bad.tick
expect_exit 1 bad.tick
expect_text err 'bad.tick:1:45: syntax error'

expect_exit 2 missing
expect_text err 'no such file or folder'
