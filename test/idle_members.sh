#!/bin/sh
# Runs the built program on 1,000 proposals with 1,500 members, and again with 98,500 more who never
# take part. Visiting each of those in every recount would take minutes here.
set -eu

# Takes the folder, the number of members and the total that each proposal was announced with.
make_export() {
  mkdir -p "$1"
  (cd "$1" && awk -v members="$2" -v total="$3" 'BEGIN {
    at = "2024-01-01T00:00:00Z"
    print "member,joined_at,left_at" > "members.csv"
    print "at,member,scope,target,delegate" > "delegations.csv"
    print "proposal,topic,closed_at,chain_limit,announced_at" > "proposals.csv"
    print "at,member,proposal,choice" > "votes.csv"
    print "proposal,choice,votes" > "announced.csv"
    for (m = 0; m < members; m++) print "m" m "," at "," > "members.csv"
    for (m = 0; m < 500; m++) print at ",m" (1000 + m) ",everything,,m" m > "delegations.csv"
    for (p = 0; p < 1000; p++) {
      print "p" p ",,2024-03-01T00:00:00Z,3," > "proposals.csv"
      print "p" p ",yes," total > "announced.csv"
      for (v = 0; v < 100; v++) print at ",m" ((p + v) % 500) ",p" p ",yes" > "votes.csv"
    }
  }')
}

# Each has 200 votes, so with 201 they're all unexplained.
for total in 200 201; do
  for members in 1500 100000; do
    make_export old $members $total
    code=0
    timeout 60 "$PROGRAM" old $total-$members > summary || code=$?
    test $code = $((total - 200))
  done

  for file in votes uncounted totals; do cmp $total-1500/$file.csv $total-100000/$file.csv; done
  test "$(grep -c 'with 200 votes from 100,000 eligible' $total-100000/report.txt)" -eq 1000
  sed 's/from 1,500 eligible/from 100,000 eligible/' $total-1500/report.txt |
    cmp - $total-100000/report.txt
done
