# Reviews

## 2027-01-09, at 3a1d08d
**No bug found.** The cases that could hurt a user are below, for the owner to decide.

### What I tried
All of it ran through the built program.
- 6,000 small random exports, full of ties, against a separate model that I wrote for this review.
  votes.csv, the verdicts, the recounts shown, the contradicting proposals and the exit code all matched,
  with incidents and without. With `--only`, every row and section was the full run's.
- Odd text: byte-order marks, line endings, quotes, repeated rows and columns, extreme times and numbers,
  and names for `--only` with commas, line breaks, dashes and unusual Unicode.
- Files: links, piped incidents, an archive inside the export, two runs into one folder, a kill while
  saving, and a limit on file size. The archive was always whole or absent.
- 10,000 members, 200 proposals and 600,000 votes. When all differed, all took 27 s, and one took 0.5 s.
  When 199 agreed, and only the last of those contradicted a recount, all took 7 s, and one took 5 s.

### For the owner to decide
The names are from example/. The first three are new.

1. **Should a second `--incidents` be refused?** Only the last file is read, with no warning, though
   `--only` adds up when it's repeated. Put `park,lost_vote,ann` in a.csv, and `buses,closed_late,300` in
   b.csv. `--incidents b.csv --incidents a.csv` exits with 1 and points out park. In the other order it
   exits with 0 and doesn't, and it does the same if a.csv is missing. Many commands keep the last value,
   so I don't count this as a bug.
2. **Could a proposal's topic, closing time or chain limit have been edited after it closed?** The export
   has only the latest, so such an edit changes an earlier decision. Change park's topic to `parks`, and
   dee's vote goes from "no" to "yes". Here park is then UNEXPLAINED, but that needs announced totals.
3. **Should a file whose last line has no line break be refused?** It may have been cut short. Cut 8 bytes
   from votes.csv, and ann's "abstain" on fees reads as a withdrawal. Cut 4, and it's archived as "abst".
   Only announced totals show it: without fees' totals, the first cut exits with 0.

These are already settled in NOTES.md, or given in README.md, and the program does as they say.

4. **`--only` hides the sign that an incident for every proposal is wrong.** Add a "no" by eli on park, a
   minute late, and report `,closed_late,300`. The full run points out park, and exits with 1.
   `--only buses` says "explained by incidents", and exits with 0.
5. **The wrong mistake can be blamed, with exit code 0.** Add a "no" by eli on park in 2026, and buses is
   explained only by counting voters twice, and no longer by gus's late vote. Or remove gus's vote on park,
   and announce just 4 "yes", as if dee's broader delegation had been tried next. The broadest delegation
   winning is blamed.
6. **An export made before a proposal closed is archived as final.** Give library one vote and a closing
   time that has since passed. That vote is its result, with exit code 0.
7. **A mistake can hide a true incident.** With one lost "yes" and one late "yes" on park, the incident is
   set aside, and a late vote on buses is UNEXPLAINED.
8. **A choice such as `=1+1` is written as it is,** so a spreadsheet that opens the file may run it.
