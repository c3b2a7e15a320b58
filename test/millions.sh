#!/bin/sh
set -e

# Plays over ten million jobs. The benchmark fails if an effect that kept to its budget was late.
stet build demo/bench.stet -o tmp/millions
report=$(tmp/millions)
echo "$report"
jobs=$(echo "$report" | sed -n 's/ jobs in .*//p' | tr -d ,)
test "$jobs" -gt 10000000
