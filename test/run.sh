#!/bin/sh
# Runs the built program, $PROGRAM, on the example forest.
set -eu

example=$(dirname "$0")/../example

# The goal is met in all ten decades.
"$PROGRAM" "$example" --csv decades > decades.csv
test "$(grep -c ',met,' decades.csv)" = 10

# A plan that ignores roads spends about 400,000 on them.
test "$(awk -F, 'NR > 1 { cost += $7 } END { print cost }' decades.csv)" -lt 280000

"$PROGRAM" "$example" > plan
grep -q '^A8 .* new road Lookout would cross protected stand A7$' plan

# The same seed gives the same plan, and another gives another.
"$PROGRAM" "$example" > again
cmp plan again
"$PROGRAM" "$example" --seed 2 > other
if cmp -s plan other; then
  echo "the seed made no difference"
  exit 1
fi

# A lower goal needs no new road. slow/example_roads.py tries more goals and seeds.
cp -R "$example" lower
sed 's/30000/25000/' "$example/council.json" > lower/council.json
"$PROGRAM" lower > lower_plan
test "$(grep -c ' met ' lower_plan)" = 10
test "$(grep -c ' build ' lower_plan)" = 0

# Later cuts meet a goal for 30 decades, and leave the timber. slow/example_rotations.py tries more.
cp -R "$example" rotations
settings='"timber_tolerance_percent": 5, "max_cuts_per_stand": 4, "min_timber_left": 330000'
sed "s/\"decades\": 10/\"decades\": 30/; s/30000/26000, $settings/" "$example/council.json" \
  > rotations/council.json
"$PROGRAM" rotations --csv decades > rotations.csv
test "$(grep -c ',met,' rotations.csv)" = 30
test "$(awk -F, 'END { print $8 }' rotations.csv)" -ge 330000

# A plan that couldn't be written in full isn't taken for a finished one.
if test -c /dev/full; then
  status=0
  "$PROGRAM" "$example" --rounds 1 > /dev/full 2> errors || status=$?
  test "$status" = 3
  grep -q '^harvest: the output is incomplete' errors
fi
