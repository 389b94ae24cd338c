#!/bin/sh
# Asks the built program for one of 20,000 proposals that all differ, in a group of 10,000. Trying
# the recounts on those that aren't named would take many minutes here.
set -eu
. "$(dirname "$0")/helpers.sh"

members=10000
proposals=20000
new_export
awk -v members=$members -v proposals=$proposals 'BEGIN {
  at = "2024-01-01T00:00:00Z"
  for (i = 1; i <= members; i++) {
    print "m" i "," at "," >> "old/members.csv"
    if (i > 1) print at ",m" i ",everything,,m1" >> "old/delegations.csv"
  }

  for (i = 1; i <= proposals; i++) {
    print "p" i ",,2024-03-01T00:00:00Z,," >> "old/proposals.csv"
    print "2024-02-01T00:00:00Z,m1,p" i ",yes" >> "old/votes.csv"
    print "p" i ",yes," (members + 1) >> "old/announced.csv"
  }
}'

cat > expected <<END
Proposals archived: 1
  differs from the announced totals, UNEXPLAINED: 1
Not asked for: $((proposals - 1))
END

expect_exit 1 timeout 30 "$PROGRAM" old new --only p777 > summary
diff expected summary
test "$(wc -l < new/votes.csv)" -eq $((1 + members))
test "$(grep -c '^p777,' new/votes.csv)" -eq $members
