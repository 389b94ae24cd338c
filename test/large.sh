#!/bin/sh
# Runs the built program on a chain and a circle of 100,000 members each. A search that followed
# every chain from its start would take hours here.
set -eu
. "$(dirname "$0")/helpers.sh"

size=100000
new_export
awk -v size=$size 'BEGIN {
  at = "2024-01-01T00:00:00Z"
  for (i = 1; i <= size; i++) {
    print "chain" i "," at ",\nring" i "," at "," >> "old/members.csv"
    if (i < size) print at ",chain" i ",everything,,chain" (i + 1) >> "old/delegations.csv"
    print at ",ring" i ",everything,,ring" (i % size + 1) >> "old/delegations.csv"
  }
}'

cat >> old/proposals.csv <<END
free,,2024-03-01T00:00:00Z,,
limited,,2024-03-01T00:00:00Z,10,
END

cat >> old/votes.csv <<END
2024-02-01T00:00:00Z,chain$size,free,yes
2024-02-01T00:00:00Z,chain$size,limited,no
END

# No recount gives the first total, so every one is tried. The second ignored the limit.
cat >> old/announced.csv <<END
free,yes,$((size + 1))
limited,no,$size
END

cat > expected <<END
proposal,choice,personal,delegated,total,announced,difference
free,yes,1,$((size - 1)),$size,$((size + 1)),1
limited,no,1,10,11,$size,$((size - 11))
END

expect_exit 1 "$PROGRAM" old new > summary
diff expected new/totals.csv
test "$(wc -l < new/votes.csv)" -eq $((1 + size + 11))
test "$(grep -c ',circle,' new/uncounted.csv)" -eq $((2 * size))
grep -qx "free,chain1,yes,delegated,chain$size,$((size - 1)),chain2,everything" new/votes.csv
grep -q "gives the announced totals if the chain limit wasn't applied" new/report.txt
grep -q 'UNEXPLAINED: 1' summary

# Every recount is tried again on top of an incident for each member of the circle.
new_incidents
awk -v size=$size 'BEGIN {
  for (i = 1; i <= size; i++) print ",lost_delegations,ring" i
}' >> known.csv

expect_exit 1 "$PROGRAM" old known --incidents known.csv > known_summary
diff summary known_summary
test "$(grep -c '^  Incident: ' known/report.txt)" -eq $((2 * size))
expect_same_csv_files new known

# A second run leaves the archive alone.
expect_exit 3 "$PROGRAM" old new 2> error
grep -q 'already exists' error
diff expected new/totals.csv

# A rename could take the place of an empty folder, so that's tried on a real disk too.
mkdir empty
expect_exit 3 "$PROGRAM" old empty 2> error
test -z "$(ls -A empty)"

# A summary that can't be printed doesn't cost the archive, or hide an unexplained difference.
expect_exit 1 "$PROGRAM" old unprinted >&- 2> error
diff -r new unprinted

# Nor is it taken for success.
echo proposal,choice,votes > old/announced.csv
expect_exit 101 "$PROGRAM" old unannounced >&- 2> error
cmp new/votes.csv unannounced/votes.csv

# One member has 200,000 periods, latest first, each of which overlaps the next in part. Comparing
# every pair would take minutes here.
awk 'BEGIN {
  second = "2020-01-01T00:00:00"
  for (i = 200000; i > 0; i--) printf "often,%s.%06dZ,%s.%06dZ\n", second, i, second, i + 2
}' >> old/members.csv

timeout 30 "$PROGRAM" old renewed > summary
cmp new/votes.csv renewed/votes.csv

echo often,2020-01-01T00:00:00.200001Z,2020-01-01T00:00:00.200002Z >> old/members.csv
expect_exit 2 timeout 30 "$PROGRAM" old stale 2> error
grep -qF "line $((2 * size + 200002)) inside the one on line $((2 * size + 2))" error
test ! -e stale
