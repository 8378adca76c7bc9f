#!/bin/sh
# Tests the output and exit codes of the built program, $PROGRAM. It runs in an empty folder.
set -e

# Runs a command, saves what it prints in the files out and err, and checks its exit code.
expect_exit() {
  expected_code=$1
  shift
  code=0
  "$@" > out 2> err || code=$?
  if [ "$code" != "$expected_code" ]; then
    echo "$*: expected exit code $expected_code, but got $code: $(cat err)"
    exit 1
  fi
}

expect_text() {
  grep -qF -- "$2" "$1" || { echo "expected '$2' in $1, but got: $(cat "$1")"; exit 1; }
}

printf '{"type":"Polygon","coordinates":[[[0,0],[0,1.50],[1,1]]]}' > open
printf '{"type":"Polygon","coordinates":[[[0,0],[1,1],[0,1.50],[0,0]]]}' > expected
expect_exit 0 "$PROGRAM" open
cmp expected out

printf '{"type":"Polygon","coordinates":[[[0,0],[2,2],[2,0],[0,2]]]}' > crossed
expect_exit 1 "$PROGRAM" crossed
cmp crossed out
expect_text err 'ring 1 crosses itself at [1, 1]'

expect_exit 1 "$PROGRAM" -o fixed --report=report crossed
cmp crossed fixed
expect_text report 'ring 1 crosses itself at [1, 1]'

expect_exit 2 "$PROGRAM" missing
expect_text err 'no such file or folder'

expect_exit 0 "$PROGRAM" --help
expect_text out usage
expect_text out 'map to this file or folder'
expect_text out 'report to this file or folder'

# Without --report, standard error has the only copy of the report. With it, that's just a summary.
with_no_stderr() { "$@" 2>&-; }
expect_exit 3 with_no_stderr "$PROGRAM" crossed --out fixed
expect_exit 1 with_no_stderr "$PROGRAM" crossed --out fixed --report report
