#!/bin/sh
# Tests the output and exit codes of the built program, $PROGRAM. It runs in an empty folder.
set -eu

# Runs a command, saves what it prints in the files out and err, and checks its exit code.
expect_exit() {
  expected_code=$1
  shift
  code=0
  "$@" > out 2> err || code=$?
  if [ "$code" != "$expected_code" ]; then
    echo "$*: expected exit code $expected_code, but got $code: $(cat err)"
    exit 1
  fi
}

expect_text() {
  grep -qF -- "$2" "$1" || { echo "expected '$2' in $1, but got: $(cat "$1")"; exit 1; }
}

examples=$(dirname "$0")/../examples
expect_exit 0 "$PROGRAM" "$examples/courtyard.txt"
diff "$examples/courtyard.out" out

sed 's/safe-load=350/safe-load=10/' "$examples/courtyard.txt" > weak
expect_exit 1 "$PROGRAM" < weak
expect_text err 'No safe layout was found'

expect_exit 2 "$PROGRAM" missing
expect_text err 'no such file or folder'

expect_exit 3 sh -c '"$0" "$1" > /dev/full' "$PROGRAM" "$examples/courtyard.txt"
expect_text err 'the output is incomplete'

cat "$examples/courtyard.txt" "$examples/rigged.txt" > tight
expect_exit 1 "$PROGRAM" --check < tight
diff "$examples/rigged.out" out

{ cat "$examples/courtyard.txt"; echo 'rigged neem tension=40 bags=9'; } > rigged
expect_exit 1 "$PROGRAM" --check rigged
expect_text out 'The pole can fall.'
expect_exit 3 sh -c '"$0" --check rigged > /dev/full' "$PROGRAM"

expect_exit 0 "$PROGRAM" --help
expect_text out usage
