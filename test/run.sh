#!/bin/sh
# Tests the output and exit codes of the built program, $PROGRAM. It runs in an empty folder.
set -eu

# Runs the program, saves what it prints in the files out and err, and checks its exit code.
run() {
  expected=$1
  shift
  code=0
  "$PROGRAM" "$@" > out 2> err || code=$?
  [ "$code" = "$expected" ] || { echo "$*: exited with $code, not $expected: $(cat err)"; exit 1; }
}

has_line() {
  grep -qxF -- "$2" "$1" || { echo "expected '$2' in $1, but got: $(tail "$1")"; exit 1; }
}

echo 'ten euros (EUR 10.01)' > wording
run 1 check wording
has_line out '  words:  ten euros = EUR 10.00'
has_line out '  figure: EUR 10.01 = EUR 10.01'

run 2 check missing
has_line err 'agree: missing: no such file or folder'
