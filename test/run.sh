#!/bin/sh
# Tests the output and exit codes of the built program, $PROGRAM. It runs in an empty folder.
set -eu

# Runs a command, saves what it prints in the files out and err, and checks its exit code.
expect_exit() {
  expected_code=$1
  shift
  code=0
  "$@" > out 2> err || code=$?
  if [ "$code" != "$expected_code" ]; then
    echo "$*: expected exit code $expected_code, but got $code: $(cat err)"
    exit 1
  fi
}

expect_text() {
  grep -qF -- "$2" "$1" || { echo "expected '$2' in $1, but got: $(cat "$1")"; exit 1; }
}

echo '-x, 1/2+y, -z' > in
expect_exit 0 "$PROGRAM" in
expect_text out 't index 2  total 2  class 1 '

# A warning comes first where both streams go to one place, and one that's lost changes nothing.
echo '-y,x,z+1/3' > slip
"$PROGRAM" slip > both 2>&1
head -n 1 both | grep -q '^subgroups: warning: '
"$PROGRAM" slip > out 2> /dev/full
tail -n +2 both | cmp - out

expect_exit 2 "$PROGRAM" missing
expect_text err 'no such file or folder'

expect_exit 0 "$PROGRAM" --help
expect_text out usage
