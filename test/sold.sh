#!/bin/sh
# Runs the built program, $PROGRAM, on the example forest with D3 sold.
set -eu

example=$(dirname "$0")/../example
cp -R "$example" sold
sed '1s/$/,sold/; 1!s/$/,/; /^D3,/s/$/yes/' "$example/stands.csv" > sold/stands.csv

# It's cut once, in the first decade, on every seed and however short the search.
for seed in 1 2 3 4 5; do
  for rounds in 1 200; do
    "$PROGRAM" sold --seed "$seed" --rounds "$rounds" --csv harvests > harvests.csv
    test "$(grep ',D3,' harvests.csv)" = 1,River,D3,15.30,130,11934
  done
done

# The rest of the plan still meets the goal in all ten decades.
"$PROGRAM" sold --csv decades > decades.csv
test "$(grep -c ',met,' decades.csv)" = 10
