#!/bin/sh
# Runs large searches with --distinct through the built program, $PROGRAM. The gate's build takes
# over a minute for them, so run it by hand:
#
#     stet build && PROGRAM=tmp/main slow/distinct.sh
set -eu

PROGRAM=$(realpath "$PROGRAM")
folder=$(mktemp -d)
trap 'rm -r "$folder"' EXIT
cd "$folder"

echo '-y,x,z; z,x,y; -x,-y,-z' > pm-3m

# Takes the two counts and a search. With --distinct and nothing kept in memory, its tree has to be
# the same but for the marks, which awk works out by remembering every match.
expect_distinct() {
  counts=$(printf 'Chains found: %s\nSubgroups found: %s' "$1" "$2")
  shift 2
  "$PROGRAM" "$@" > plain
  "$PROGRAM" "$@" --distinct --memory 0 > marked
  test "$(tail -n 2 marked)" = "$counts"
  awk -F '  cell ' '/  # match$/ && shown[$2]++ { $0 = $0 " again" } 1' plain > expected
  sed '$d' marked | cmp - expected
}

echo '-y,x,z; z,x,y; -x,-y,-z; x,y+1/2,z+1/2' > fm-3m
expect_distinct 1932 18 fm-3m --to P2_1/c --to-cell a,b,c
expect_distinct 5316 48 pm-3m --to Pnma --to-cell 2a,2b,2c
expect_distinct 13122 1986 pm-3m --to C2/m --depth 4

# Z^3 has a known number of sublattices of each index, and 76,059 from 2 to 48.
echo 'x,y,z' > p1
expect_distinct 438817 76059 p1 --to P1 --index 48
