#!/bin/sh
set -e

# Plays the whole set through the optimized vector code. The counts are the plain board's.
stet build demo/set.stet -o tmp/set
report=$(tmp/set)
echo "$report"
test "$report" = "34,995,236 jobs finished in 103,209,697 runs
5,499,574 postponements and 520,422 misses"
