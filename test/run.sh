#!/bin/sh
# Tests the output and exit codes of the built program, $PROGRAM. It runs in an empty folder.
set -eu
. "$(dirname "$0")/helpers.sh"
examples=$(dirname "$0")/../examples

expect_exit 0 "$examples/office.json" "$examples/lamp.json"
expect_line out 'Total 1,116.00'

# The example's claim 6 refers to claim 5, and in this copy to itself.
sed 's/\[5\]/[6]/' "$examples/lamp.json" > circular.json
expect_failure 1 'claim 6 refers to itself' "$examples/office.json" circular.json

expect_failure 2 '"missing.json": no such file or folder' "$examples/office.json" missing.json

# A bill that can't be written mustn't look like one that was. Here standard output is closed.
code=0
"$PROGRAM" "$examples/office.json" "$examples/lamp.json" >&- 2> err || code=$?
[ "$code" = 3 ] || { echo "lost output: expected exit code 3, but got $code: $(cat err)"; exit 1; }
grep -q '^claim-fees: the output is incomplete: ' err ||
  { echo "lost output: expected a message, but got: $(cat err)"; exit 1; }
