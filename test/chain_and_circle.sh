#!/bin/sh
# Runs the built program on a chain and a circle of 100,000 members each. A search that followed
# every chain from its start would take hours here.
set -eu
. "$(dirname "$0")/helpers.sh"

size=100000
chain_and_circle_export $size

cat > expected <<END
proposal,choice,personal,delegated,total,announced,difference
free,yes,1,$((size - 1)),$size,$((size + 1)),1
limited,no,1,10,11,$size,$((size - 11))
END

expect_exit 1 "$PROGRAM" old new > summary
diff expected new/totals.csv
test "$(wc -l < new/votes.csv)" -eq $((1 + size + 11))
test "$(grep -c ',circle,' new/uncounted.csv)" -eq $((2 * size))
grep -qx "free,chain1,yes,delegated,chain$size,$((size - 1)),chain2,everything" new/votes.csv
grep -q "gives the announced totals if the chain limit wasn't applied" new/report.txt
grep -q 'UNEXPLAINED: 1' summary

# Every recount is tried again on top of an incident for each member of the circle.
new_incidents
awk -v size=$size 'BEGIN {
  for (i = 1; i <= size; i++) print ",lost_delegations,ring" i
}' >> known.csv

expect_exit 1 "$PROGRAM" old known --incidents known.csv > known_summary
diff summary known_summary
test "$(grep -c '^  Incident: ' known/report.txt)" -eq $((2 * size))
expect_same_csv_files new known
