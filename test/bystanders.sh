#!/bin/sh
# Runs the built program on 30,000 proposals and 300,000 members, of whom only a few bear on any one
# proposal. Any step that visited every member for each proposal would take minutes here, whether
# it's a count, a recount, the search for a contradiction or the number who were eligible.
set -eu
. "$(dirname "$0")/helpers.sh"

proposals=30000
new_export
new_incidents
awk -v proposals=$proposals 'BEGIN {
  at = "2024-01-01T00:00:00Z"
  print ",closed_late,300" >> "known.csv"
  split("voter topical specific late outsider elsewhere idle former future returned", kinds, " ")
  for (p = 0; p < proposals; p++) {
    for (k = 1; k <= 10; k++) {
      joined = kinds[k] == "future" ? "2025-01-01T00:00:00Z" : at
      has_left = kinds[k] == "outsider" || kinds[k] == "former" || kinds[k] == "returned"
      print kinds[k] p "," joined "," (has_left ? "2024-01-05T00:00:00Z" : "") >> "old/members.csv"
    }

    print "returned" p ",2024-01-09T00:00:00Z," >> "old/members.csv"

    # No two close at the same time.
    closing = sprintf("2024-03-01T%02d:%02d:%02dZ", int(p / 3600), int(p / 60) % 60, p % 60)
    print "p" p ",t" p "," closing ",," >> "old/proposals.csv"
    print at ",voter" p ",p" p ",yes" >> "old/votes.csv"
    print at ",topical" p ",topic,t" p ",voter" p >> "old/delegations.csv"
    print at ",specific" p ",proposal,p" p ",topical" p >> "old/delegations.csv"
    print at ",elsewhere" p ",topic,other,voter" p >> "old/delegations.csv"

    # In turn, one agrees, has a lost delegation, took in a late vote, or let an outsider vote.
    turn = p % 4
    print "p" p ",yes," (turn == 0 ? 3 : turn == 1 ? 2 : 4) >> "old/announced.csv"
    if (turn == 1) print "p" p ",lost_delegations,specific" p >> "known.csv"
    if (turn == 2) print "2024-04-01T00:00:00Z,late" p ",p" p ",yes" >> "old/votes.csv"
    if (turn == 3) print at ",outsider" p ",p" p ",yes" >> "old/votes.csv"
  }
}'

cat > expected <<END
Proposals archived: $proposals
  agrees with the announced totals: $((proposals / 4))
  differs from the announced totals, explained by incidents: $((proposals / 4))
  differs from the announced totals, explained: $((proposals / 2))
Delegated, but the topic of no closed proposal: other
END

timeout 30 "$PROGRAM" old new --incidents known.csv > summary
diff expected summary
test "$(wc -l < new/votes.csv)" -eq $((1 + 3 * proposals))
test "$(wc -l < new/uncounted.csv)" -eq $((1 + proposals / 2))
test "$(grep -c 'with 3 votes from 210,000 eligible' new/report.txt)" -eq $proposals
