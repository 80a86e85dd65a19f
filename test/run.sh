#!/bin/sh
# Tests the output and exit codes of the built program, $PROGRAM. It runs in an empty folder.
set -eu

# Runs a command, saves what it prints in the files out and err, and checks its exit code.
expect_exit() {
  expected_code=$1
  shift
  code=0
  "$@" > out 2> err || code=$?
  if [ "$code" != "$expected_code" ]; then
    echo "$*: expected exit code $expected_code, but got $code: $(cat err)"
    exit 1
  fi
}

expect_text() {
  grep -qF -- "$2" "$1" || { echo "expected '$2' in $1, but got: $(cat "$1")"; exit 1; }
}

echo '-x, 1/2+y, -z' > in
expect_exit 0 "$PROGRAM" in
expect_text out 't index 2  total 2  class 1 '

# A warning comes first where both streams go to one place, and one that's lost changes nothing.
echo '-y,x,z+1/3' > slip
"$PROGRAM" slip > both 2>&1
head -n 1 both | grep -q '^subgroups: warning: '
"$PROGRAM" slip > out 2> /dev/full
tail -n +2 both | cmp - out

expect_exit 2 "$PROGRAM" missing
expect_text err 'no such file or folder'

expect_exit 0 "$PROGRAM" --help
expect_text out usage

# With a target, the lines so far reach a file or a pipe while the search goes on. These searches
# find nothing for hours, and each is stopped once its first two lines have arrived.
expect_first_lines() {
  mkfifo pipe
  : > from_file
  : > from_pipe
  cat pipe > from_pipe &
  timeout 60 "$PROGRAM" "$@" > pipe &
  to_pipe=$!
  timeout 60 "$PROGRAM" "$@" > from_file &
  to_file=$!
  for _ in $(seq 100); do
    if [ "$(cat from_file from_pipe | wc -l)" -eq 4 ]; then break; fi
    sleep 0.1
  done

  kill "$to_pipe" "$to_file"
  wait
  rm pipe
  expect_text from_file 'on chains to'
  expect_text from_file 'generators'
  cmp from_file from_pipe
}

echo 'x-y,x,z+1/6' > p61
echo '-x,y,-z' > p2
expect_first_lines p61 --to P6_5 --depth 16
expect_first_lines p2 --to C2 --to-cell 64a,64b,64c

# Lost output has the same exit codes with a target as without.
for target in '' '--to P1'; do
  code=0
  "$PROGRAM" p2 --depth 9 $target > /dev/full 2> err || code=$?
  test "$code" -eq 2
  { "$PROGRAM" p2 --depth 9 $target || echo "$?" > code; } | head -n 1 > out
  test "$(cat code)" -eq 141
  rm code
done
