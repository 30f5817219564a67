#!/bin/sh
# Tests the output and exit codes of the built program, $PROGRAM. It runs in an empty folder.
set -eu
examples=$(dirname "$0")/../examples

# Runs the program, saves what it prints in the files out and err, and checks its exit code.
expect_exit() {
  expected_code=$1
  shift
  code=0
  "$PROGRAM" "$@" > out 2> err || code=$?
  if [ "$code" != "$expected_code" ]; then
    echo "$*: expected exit code $expected_code, but got $code: $(cat err)"
    exit 1
  fi
}

# Checks that a file has this whole line, however its columns are padded.
expect_line() {
  tr -s ' ' < "$1" | sed 's/^ //' | grep -qxF -- "$2" ||
    { echo "expected '$2' in $1, but got: $(head -c 2000 "$1")"; exit 1; }
}

expect_exit 0 "$examples/office.json" "$examples/lamp.json"
expect_line out 'Total 1,116.00'

sed 's/\[5\]/[6]/' "$examples/lamp.json" > circular.json
expect_exit 1 "$examples/office.json" circular.json
expect_line err 'claim-fees: claim 6 refers to itself'

expect_exit 2 "$examples/office.json" missing.json
expect_line err 'claim-fees: "missing.json": no such file or folder'

# A bill that can't be written mustn't look like one that was. Here standard output is closed.
code=0
"$PROGRAM" "$examples/office.json" "$examples/lamp.json" >&- 2> err || code=$?
[ "$code" = 3 ] || { echo "lost output: expected exit code 3, but got $code: $(cat err)"; exit 1; }
grep -q '^claim-fees: the output is incomplete: ' err ||
  { echo "lost output: expected a message, but got: $(cat err)"; exit 1; }
