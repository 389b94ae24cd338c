#!/bin/sh
# Runs the built program on a member with 200,000 periods, latest first, each of which overlaps the
# next in part. Comparing every pair would take minutes here.
set -eu
. "$(dirname "$0")/helpers.sh"

size=100000
chain_and_circle_export $size
expect_exit 1 "$PROGRAM" old new > summary

announce_nothing
awk 'BEGIN {
  second = "2020-01-01T00:00:00"
  for (i = 200000; i > 0; i--) printf "often,%s.%06dZ,%s.%06dZ\n", second, i, second, i + 2
}' >> old/members.csv

timeout 30 "$PROGRAM" old renewed > summary
cmp new/votes.csv renewed/votes.csv

# One more lies inside the first.
echo often,2020-01-01T00:00:00.200001Z,2020-01-01T00:00:00.200002Z >> old/members.csv
expect_exit 2 timeout 30 "$PROGRAM" old stale 2> error
grep -qF "line $((2 * size + 200002)) inside the one on line $((2 * size + 2))" error
test ! -e stale
