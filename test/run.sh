#!/bin/sh
# Tests the output and exit codes of the built program, $PROGRAM. It runs in an empty folder.
set -eu

# Runs a command, saves what it prints in the files out and err, and checks its exit code.
expect_exit() {
  expected_code=$1
  shift
  code=0
  "$@" > out 2> err || code=$?
  if [ "$code" != "$expected_code" ]; then
    echo "$*: expected exit code $expected_code, but got $code: $(cat err)"
    exit 1
  fi
}

expect_text() {
  grep -qF -- "$2" "$1" || { echo "expected '$2' in $1, but got: $(cat "$1")"; exit 1; }
}

turbine="$(dirname "$0")/../examples/turbine.json"

expect_exit 0 "$PROGRAM" plan "$turbine"
expect_text out 'Plan accepted.'

expect_exit 1 "$PROGRAM" plan "$turbine" --heap 1000000
expect_text out 'Plan refused'

expect_exit 0 "$PROGRAM" run "$turbine"
expect_text out 'Run passed'

expect_exit 1 "$PROGRAM" run "$turbine" --slot 100us --every 2ms --heap 1400000 --force
expect_text out 'Run failed: the heap had no room'

# The bound is needed: this run fills its heap, and fails with one chunk fewer.
tight="$(dirname "$0")/../examples/tight.json"
expect_exit 0 "$PROGRAM" run "$tight"
expect_text out 'Heap    227,392 bytes'
expect_text out 'Headroom  0 bytes'

expect_exit 1 "$PROGRAM" run "$tight" --slot 95us --every 500us --heap 227328 --force
expect_text out 'Run failed: the heap had no room'

expect_exit 3 sh -c '"$PROGRAM" plan "$1" > /dev/full' sh "$turbine"
expect_text err 'output was lost'

expect_exit 2 "$PROGRAM" plan missing
expect_text err 'no such file or folder'

expect_exit 0 "$PROGRAM" --help
expect_text out usage
