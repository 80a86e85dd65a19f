#!/bin/sh
# Runs large descents through the built program, $PROGRAM. It runs in an empty folder.
set -eu

echo '-y,x,z; z,x,y; -x,-y,-z' > pm-3m

# This tree has about 150,000 lines, and its closures take more than 1M.
"$PROGRAM" pm-3m --depth 4 --memory 1G > roomy
"$PROGRAM" pm-3m --depth 4 --memory 1M --stats > tight 2> stats
cmp roomy tight

# Of Pm-3m's 40,165 subgroups up to index 24, 120 are Pnma.
"$PROGRAM" pm-3m --index 24 > to-24
test "$(grep -c '  type Pnma (62)  ' to-24)" -eq 120

# They fill a third of the limit, to within the size of one.
kept=$(sed 's/.* \([0-9]*\) bytes kept/\1/' stats)
test "$kept" -le 349525
test "$kept" -ge $((349525 - 8192))

# Pm-3m has 22 maximal subgroups of index 4 or less, and p^3 of index p^3 for each odd prime p.
"$PROGRAM" pm-3m --depth 1 --index 10000 > wide
test "$(grep -c ' total [0-9]' wide)" -eq $((22 + 27 + 125 + 343 + 1331 + 2197 + 4913 + 6859))

# The tree is printed as it's found, so a search that would never end still shows its start.
test "$("$PROGRAM" pm-3m --index 9223372036854775807 | head -n 5 | wc -l)" -eq 5

# A chain whose cell outgrows 64 bits ends the run with an error, and not with a wrong answer.
code=0
echo 'x,y,z' | "$PROGRAM" --depth 100 > deep 2> err || code=$?
test "$code" -eq 1
grep -q 'too large' err

# Each line of that chain reads back, up to the last one that fitted.
sed -n 's/.* cell \([^ ]*\)  generators /\1 /p' deep > groups
test "$(wc -l < groups)" -gt 60
while read -r cell generators; do
  echo "$generators" | "$PROGRAM" --cell "$cell" --index 1 > again 2> err
  test "$(tail -n 1 again)" = "class 1      type P1 (1)  cell $cell  generators $generators"
  test ! -s err
done < groups

# So does a cell whose volume is far beyond 64 bits.
cell=1099511627776a,1099511627776b,1099511627776c
"$PROGRAM" pm-3m --cell "$cell" > huge 2> err
test "$(grep -c ' total [0-9]' huge)" -eq 22
grep -q "^class m-3m   type Pm-3m (221)  cell $cell " huge
test ! -s err

# A target leaves the whole tree's 120 lines of Pnma, and 40 of them have perovskite's cell.
"$PROGRAM" pm-3m --index 24 --to Pnma --memory 0 > to-pnma
test "$(tail -n 1 to-pnma)" = "Chains found: 120"
"$PROGRAM" pm-3m --to Pnma --to-cell a+c,2b,-a+c > perovskite
sed -n 's/.*─ \(.*\)  # match$/\1/p' perovskite > found
sed -n 's/.*─ \(.* type Pnma .* cell 2a,2b,a+c .*\)/\1/p' to-24 | cmp - found
test "$(wc -l < found)" -eq 40

# P1 has 10^18 subgroups of this index, and just one has the cell.
echo 'x,y,z' | "$PROGRAM" --to-cell a,b,1000000007c > long
test "$(tail -n 1 long)" = "Chains found: 1"

# Chains are printed as they're found, even where there are too many to finish.
test "$("$PROGRAM" pm-3m --to-cell 64a,64b,64c | head -n 1000 | wc -l)" -eq 1000

# So are the marks of --distinct, which don't wait for the end of the search.
"$PROGRAM" pm-3m --to-cell 64a,64b,64c --distinct | head -n 1000 | grep -q '  # match again$'

# Zirconia's chains end at 18 subgroups, and the lines that end in "# match" list each of them once.
echo '-y,x,z; z,x,y; -x,-y,-z; x,y+1/2,z+1/2' > fm-3m
"$PROGRAM" fm-3m --to P2_1/c --to-cell a,b,c --distinct --memory 0 > zirconia
test "$(tail -n 2 zirconia)" = "$(printf 'Chains found: 1932\nSubgroups found: 18')"
sed -n 's/.*  cell \(.*\)  # match.*/\1/p' zirconia | awk '!shown[$0]++' > firsts
sed -n 's/.*  cell \(.*\)  # match$/\1/p' zirconia | cmp - firsts

# Takes a time limit in seconds, a count of chains, generators and options.
expect_chains() {
  seconds=$1
  count=$2
  echo "$3" > group
  shift 3
  timeout "$seconds" "$PROGRAM" group "$@" > chains
  test "$(tail -n 1 chains)" = "Chains found: $count"
}

# A target that symmetry rules out is answered at once.
expect_chains 2 0 'x-y,x,z+1/3; -y,-x,-z+2/3' --to P2_1/c --depth 6
expect_chains 2 0 'x-y,x,z+1/2; -y,-x,-z+1/2; -x,-y,-z' --to P4_1 --index 256
expect_chains 2 0 '-x+1/2,-y,z+1/2; -x,y+1/2,-z; -x,-y,-z' --to Pmm2 --depth 6
expect_chains 2 0 "$(cat pm-3m)" --to P4 --to-cell 2a,4b,8c
expect_chains 2 0 'x,y,z' --to P-1 --to-cell a,b,9223372036854775783c --depth 2

# So is a short search with a generous index.
expect_chains 5 120 "$(cat pm-3m)" --to Pnma --depth 4 --index 1000
expect_chains 5 120 "$(cat pm-3m)" --to Pnma --depth 4 --index 9223372036854775807
expect_chains 5 0 "$(cat pm-3m)" --to Pnma --depth 4 --to-cell 101a+101c,202b,-101a+101c
expect_chains 5 1 '-x,-y,-z' --to P1 --depth 1 --index 500
expect_chains 5 3 '-x,y+1/2,-z+1/2; -x,-y,-z' --to P1 --depth 2 --index 1000
