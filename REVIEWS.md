# Reviews
Nothing below is still open. The bug of speed and questions 1, 3, 9 and 11 are mended. The owner settled
the other questions as the program stands, and README.md has their limits.

## 2027-01-09, at 3a1d08d
**No bug found.** The cases that could hurt a user are below, for the owner to decide.

### What I tried
All of it ran through the built program.
- 6,000 small random exports, full of ties, against a separate model that I wrote for this review.
  votes.csv, the verdicts, the recounts shown, the contradicting proposals and the exit code all matched,
  with incidents and without. With `--only`, every row and section was the full run's.
- Odd text: byte-order marks, line endings, quotes, repeated rows and columns, extreme times and numbers,
  and names for `--only` with commas, line breaks, dashes and unusual Unicode.
- Files: links, piped incidents, an archive inside the export, two runs into one folder, a kill while
  saving, and a limit on file size. The archive was always whole or absent.
- 10,000 members, 200 proposals and 600,000 votes. When all differed, all took 27 s, and one took 0.5 s.
  When 199 agreed, and only the last of those contradicted a recount, all took 7 s, and one took 5 s.

### For the owner to decide
The names are from example/. The first three are new.

1. **Should a second `--incidents` be refused?** Only the last file is read, with no warning, though
   `--only` adds up when it's repeated. Put `park,lost_vote,ann` in a.csv, and `buses,closed_late,300` in
   b.csv. `--incidents b.csv --incidents a.csv` exits with 1 and points out park. In the other order it
   exits with 0 and doesn't, and it does the same if a.csv is missing. Many commands keep the last value,
   so I don't count this as a bug.
2. **Could a proposal's topic, closing time or chain limit have been edited after it closed?** The export
   has only the latest, so such an edit changes an earlier decision. Change park's topic to `parks`, and
   dee's vote goes from "no" to "yes". Here park is then UNEXPLAINED, but that needs announced totals.
3. **Should a file whose last line has no line break be refused?** It may have been cut short. Cut 8 bytes
   from votes.csv, and ann's "abstain" on fees reads as a withdrawal. Cut 4, and it's archived as "abst".
   Only announced totals show it: without fees' totals, the first cut exits with 0.

These are already settled in NOTES.md, or given in README.md, and the program does as they say.

4. **`--only` hides the sign that an incident for every proposal is wrong.** Add a "no" by eli on park, a
   minute late, and report `,closed_late,300`. The full run points out park, and exits with 1.
   `--only buses` says "explained by incidents", and exits with 0.
5. **The wrong mistake can be blamed, with exit code 0.** Add a "no" by eli on park in 2026, and buses is
   explained only by counting voters twice, and no longer by gus's late vote. Or remove gus's vote on park,
   and announce just 4 "yes", as if dee's broader delegation had been tried next. The broadest delegation
   winning is blamed.
6. **An export made before a proposal closed is archived as final.** Give library one vote and a closing
   time that has since passed. That vote is its result, with exit code 0.
7. **A mistake can hide a true incident.** With one lost "yes" and one late "yes" on park, the incident is
   set aside, and a late vote on buses is UNEXPLAINED.
8. **A choice such as `=1+1` is written as it is,** so a spreadsheet that opens the file may run it.

## 2027-01-09, at 1527533
A second review of the same code, which looked where the first didn't. **One bug, of speed. I found no
wrong answer.**

### Bug: members who never take part turn seconds into minutes
**Input.** A platform with 100,000 accounts, of which 1,000 ever vote or delegate. It has 1,000 proposals
with 200 votes each, and each was announced with one too many. The export is 6 MB. With `members=100000`:

    mkdir old; cd old
    awk -v members=$members 'BEGIN {
      at = "2024-01-01T00:00:00Z"
      print "member,joined_at,left_at" > "members.csv"
      print "at,member,scope,target,delegate" > "delegations.csv"
      print "proposal,topic,closed_at,chain_limit,announced_at" > "proposals.csv"
      print "at,member,proposal,choice" > "votes.csv"
      print "proposal,choice,votes" > "announced.csv"
      for (m = 0; m < members; m++) print "m" m "," at "," > "members.csv"
      for (m = 0; m < 500; m++) print at ",m" (1000 + m) ",everything,,m" m > "delegations.csv"
      for (p = 0; p < 1000; p++) {
        print "p" p ",,2024-03-01T00:00:00Z,3," > "proposals.csv"
        print "p" p ",yes,201" > "announced.csv"
        for (v = 0; v < 100; v++) print at ",m" ((p + v) % 500) ",p" p ",yes" > "votes.csv"
      }
    }'

**The right answer** is the archive in seconds, as with `members=1500`. The added members have no vote or
delegation, and nobody delegates to them. So they can't change a count or a recount, and the two archives
are the same but for the report's number of eligible members.

**What it did.** It took over three and a half minutes, and printed nothing meanwhile.

| Run | 1,500 members | 100,000 members |
|-|-|-|
| As above | 3.4 s | 218 s |
| With 200 announced, so that all agree | 0.2 s | 9.5 s |
| `--only p7` | 0.03 s | 0.25 s |

Random exports show it too. With 14,000 members, 3,500 proposals and 140 voters on each, a run took 33 s
when all agreed, 116 s when a tenth differed, and 266 s when all did, with three runs sharing four cores.
At README.md's size, of 10,000 members and 200 proposals, it took at most 23 s.

### What else I tried
All of it ran through the built program, and showed no bug.
- 2,500 random exports of up to 30 members, with incidents, mixed offsets and shuffled columns, against a
  model of my own, for the output that the first review doesn't list. uncounted.csv, totals.csv, and the
  report's circles and counts all matched. The listed votes and what remains added up to each difference.
- The 24 given cases' exit codes and summaries.
- Extra columns named almost like real ones, choices such as `NULL` and `\N`, numbers such as `3,000` and
  `3.000`, leap seconds, other ways to write a time, UTF-16, a file repeated within itself, and the line
  numbers in messages after blank lines and cells of several lines.
- Odd names for the archive, options in odd places, and an archive given as the export.
- The archive's name taken during a run, the export removed during one, SIGINT, SIGTERM and SIGHUP, and a
  link in place of the archive or of its hidden folder. Nothing was overwritten or removed.

### For the owner to decide
The names are from example/. These are new, and the eight above still stand.

9. **Should a member's overlapping periods be refused?** They add up, with no warning. So an old row with
   no `left_at`, kept beside its correction, undoes the leaving. Add `gus,2024-01-01T00:00:00Z,` to
   members.csv, and fees gains three "no" votes from gus, who had left. The exit code is 0.
10. **Should a proposal's topic be pointed out when nobody ever delegated it?** A misspelled one shows only
    if no other closed proposal has the right spelling. Make park's topic `Green` and buses' `green`, and
    dee's vote on park goes from "no" to "yes", with no `Delegated, but` line. Only announced totals show it.
11. **Should a no-break space be dropped like a space?** NOTES.md says that spaces around a cell are, but
    that's only plain spaces and tabs. Make bo's choice on fees a lone U+00A0, as pasted text can have. It
    looks like a withdrawal, but bo, cy and dee are archived as voting for it. Only announced totals show it.
