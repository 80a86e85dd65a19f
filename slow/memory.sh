#!/bin/sh
# Measures how much memory the cache really takes in the built program, $PROGRAM. It takes minutes,
# and needs GNU time, so run it by hand:
#
#     stet build && PROGRAM=tmp/main slow/memory.sh
set -eu

folder=$(mktemp -d)
trap 'rm -r "$folder"' EXIT

# Prints the most memory that a run takes, in units of 1,024 bytes.
peak() {
  report=$(mktemp -p "$folder")
  echo "$1" | env time -f %M -o "$report" "$PROGRAM" $2 --memory "$3K" > /dev/null
  cat "$report"
}

# Takes generators, options and limits in K. The cache takes what a run needs beyond one with none.
expect_within() {
  generators=$1
  options=$2
  shift 2
  without=$(peak "$generators" "$options" 0)
  for limit; do
    with=$(peak "$generators" "$options" "$limit")
    taken=$((with - without))
    verdict=ok
    if [ "$taken" -gt "$limit" ]; then verdict=OVER; touch "$folder/over"; fi
    echo "$verdict: ${taken}K of ${limit}K, for $generators $options"
  done
}

pm_3m='-y,x,z; z,x,y; -x,-y,-z'

expect_within "$pm_3m" '--index 128' 6144

test ! -e "$folder/over"
