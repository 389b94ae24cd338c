#!/bin/sh
# Runs the built program on 100,001 proposals, of which half agree and half differ. Trying each
# difference's mistakes on all the other proposals would take hours here.
set -eu
. "$(dirname "$0")/helpers.sh"

half=50000
new_export
cat >> old/members.csv <<END
ann,2024-01-01T00:00:00Z,
bo,2024-01-01T00:00:00Z,
END

cat >> old/delegations.csv <<END
2024-01-02T00:00:00Z,bo,topic,green,ann
END

# Ann votes on each, and 1 is announced. So those that are green differ, by bo's delegated vote.
awk -v half=$half 'BEGIN {
  for (i = 1; i <= 2 * half; i++) {
    print "p" i "," (i % 2 ? "green" : "") ",2024-03-01T00:00:00Z,," >> "old/proposals.csv"
    print "2024-02-01T00:00:00Z,ann,p" i ",yes" >> "old/votes.csv"
    print "p" i ",yes,1" >> "old/announced.csv"
  }
}'

"$PROGRAM" old first > summary
grep -qx "  agrees with the announced totals: $half" summary
grep -qx "  differs from the announced totals, explained: $half" summary

# A later export has one more, on which bo's vote was counted.
echo last,green,2024-04-01T00:00:00Z,, >> old/proposals.csv
echo 2024-03-02T00:00:00Z,ann,last,yes >> old/votes.csv
echo last,yes,2 >> old/announced.csv

expect_exit 1 "$PROGRAM" old second > summary
grep -qx "  differs from the announced totals, UNEXPLAINED: $half" summary
line='  But that would have changed the totals of last, which agree.'
test "$(grep -cxF "$line" second/report.txt)" -eq $half
grep -v '^last,' second/votes.csv | cmp - first/votes.csv

# Each proposal that differs gets its own incident. Searching the whole file for each would be slow.
new_incidents
awk -v half=$half 'BEGIN {
  print ",closed_late,300"
  for (i = 1; i <= 2 * half; i += 2) print "p" i ",lost_delegations,bo"
}' >> known.csv

"$PROGRAM" --incidents known.csv old third > summary
grep -qx "  differs from the announced totals, explained by incidents: $half" summary
test "$(grep -cx '  Incident: lost_delegations bo' third/report.txt)" -eq $half
expect_same_csv_files second third

# Those that aren't named still contradict a mistake. The names are given in reverse order.
expect_exit 1 "$PROGRAM" old fourth $(seq -f '--only=p%.0f' 20000 -1 1) > summary
grep -qx "Not asked for: $((2 * half + 1 - 20000))" summary
test "$(grep -cxF "$line" fourth/report.txt)" -eq 10000
for file in votes uncounted totals; do
  awk -F, 'NR == 1 || ($1 != "last" && substr($1, 2) + 0 <= 20000)' second/$file.csv |
    cmp - fourth/$file.csv
done
