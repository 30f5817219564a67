# Checks that the scripts here share. This has no #! line, so that it isn't run as a test.

# expect_exit CODE ARGUMENT...
# Runs the built program, saves what it prints in the files out and err, and checks its exit code.
expect_exit() {
  expected_code=$1
  shift
  code=0
  "$PROGRAM" "$@" > out 2> err || code=$?
  if [ "$code" != "$expected_code" ]; then
    echo "$*: expected exit code $expected_code, but got $code: $(cat err)"
    exit 1
  fi
}

# expect_line FILE LINE
# Checks that a file has this whole line, however its columns are padded.
expect_line() {
  tr -s ' ' < "$1" | sed 's/^ //' | grep -qxF -- "$2" ||
    { echo "expected '$2' in $1, but got: $(head -c 2000 "$1")"; exit 1; }
}

# expect_failure CODE MESSAGE ARGUMENT...
# Runs the program, and checks that it ends with this code and message, and prints no bill.
expect_failure() {
  failure_code=$1 message=$2
  shift 2
  expect_exit "$failure_code" "$@"
  expect_line err "claim-fees: $message"
  [ ! -s out ] || { echo "$*: expected no output, but got: $(head -c 2000 out)"; exit 1; }
}
