#!/bin/sh
# Measures how much memory the cache really takes in the built program, $PROGRAM. It takes minutes,
# and needs GNU time, so run it by hand:
#
#     stet build && PROGRAM=tmp/main slow/memory.sh
set -eu

folder=$(mktemp -d)
trap 'rm -r "$folder"' EXIT

# Prints the most memory that a run takes, in units of 1,024 bytes.
peak() {
  report=$(mktemp -p "$folder")
  echo "$1" | env time -f %M -o "$report" "$PROGRAM" $2 --memory "$3K" > /dev/null
  cat "$report"
}

# Takes generators, options and limits in K. The cache takes what a run needs beyond one with none.
expect_within() {
  generators=$1
  options=$2
  shift 2
  over=0
  without=$(peak "$generators" "$options" 0)
  for limit; do
    with=$(peak "$generators" "$options" "$limit")
    taken=$((with - without))
    verdict=ok
    if [ "$taken" -gt "$limit" ]; then verdict=OVER; over=1; fi
    echo "$verdict: ${taken}K of ${limit}K, for $generators $options"
  done

  return "$over"
}

# The gaps are largest where a long run keeps replacing closures with ones of other sizes.
pm_3m='-y,x,z; z,x,y; -x,-y,-z'
start() {
  expect_within "$@" &
  started="${started:-} $!"
}

start "$pm_3m" '--index 128' 1024 6144
start "$pm_3m" '--depth 3 --index 1000' 1024 2048 6144 12288 24576 65536
start "$pm_3m; x,y+1/2,z+1/2" '--depth 2 --index 5000' 1024 4096 16384 65536
start 'x-y,x,z; y,x,-z; -x,-y,-z' '--depth 4' 1024 2048 4096 8192 32768 65536
start "$pm_3m" '--to P2_1/c --to-cell 2a,2b,2c' 1024 4096
start 'x,y,z' '--depth 1 --index 250' 1024 4096 65536
start 'x,y,z' '--to P1 --index 64 --distinct' 1024 4096 65536

failed=0
for job in $started; do wait "$job" || failed=1; done
exit "$failed"
