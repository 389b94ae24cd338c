#!/bin/sh
# Runs the built program on 1,000 proposals with 1,500 members, and again with 98,500 more who never
# take part. Visiting each of those in every recount would take minutes here.
set -eu
. "$(dirname "$0")/helpers.sh"

# Takes the number of members and the total that each proposal was announced with.
make_export() {
  new_export
  awk -v members="$1" -v total="$2" 'BEGIN {
    at = "2024-01-01T00:00:00Z"
    for (m = 0; m < members; m++) print "m" m "," at "," >> "old/members.csv"
    for (m = 0; m < 500; m++) print at ",m" (1000 + m) ",everything,,m" m >> "old/delegations.csv"
    for (p = 0; p < 1000; p++) {
      print "p" p ",,2024-03-01T00:00:00Z,3," >> "old/proposals.csv"
      print "p" p ",yes," total >> "old/announced.csv"
      for (v = 0; v < 100; v++) print at ",m" ((p + v) % 500) ",p" p ",yes" >> "old/votes.csv"
    }
  }'
}

# Each has 200 votes, so with 201 they're all unexplained.
for total in 200 201; do
  for members in 1500 100000; do
    make_export $members $total
    expect_exit $((total - 200)) timeout 60 "$PROGRAM" old $total-$members > summary
  done

  expect_same_csv_files $total-1500 $total-100000
  test "$(grep -c 'with 200 votes from 100,000 eligible' $total-100000/report.txt)" -eq 1000
  sed 's/from 1,500 eligible/from 100,000 eligible/' $total-1500/report.txt |
    cmp - $total-100000/report.txt
done
