# Notes

## Open questions
There are none.

## Rules that must always hold
1. I have at most one vote on a proposal, and none if I wasn't a member when it closed.
2. If I voted myself, that's my vote, whoever I had delegated to. If I didn't, my most specific
   delegation in force at closing decides who speaks for me.
3. I get the vote of the first person along my chain who voted, if the delegations between us are
   within the chain limit, and otherwise none. So a circle in which nobody voted yields no votes.
4. A proposal is archived only once it has closed, and nothing that anyone did after that changes its
   votes.
5. Every difference from an archived proposal's announced totals is shown, and nothing is changed to
   remove it. No announced total changes any proposal's votes, and no incident changes which proposals
   are archived, or a byte of the three CSV files.
6. A difference is called explained only if the votes listed for its incidents add up to it, together
   with those of each recount in turn, where recounts are shown.
7. A difference is never called explained by mistakes that would have changed the totals of a proposal
   that agrees, or that its incidents explain. Each is tried with its own incidents, unless they're set
   aside because it agrees and wouldn't with them. That includes proposals that `--only` doesn't name.
8. If the platform did just what my incidents say, they explain every difference. If it also made the
   same one or two listed mistakes on every proposal, and no others, every difference is still explained.
   Incidents that are set aside count as not having happened.
9. With `--only`, each proposal that I name has exactly the rows, in the three CSV files, that it has
   without the option, and no other has a row or a section.
10. An archive is written whole or not at all, and never over anything else.
11. An export in which one of a member's periods lies inside another is never archived.
12. Adding members who never take part changes nothing in the archive but the numbers of eligible members.
13. Spaces around a cell, of the kinds that README.md lists, never change the archive.

## Other rules

### Reading
- Names, topics and choices are compared exactly, so `Yes` and `yes` are two choices.
- Spaces are dropped just inside a cell's quotes. One outside them makes the file malformed.
- Times are compared to the microsecond, and further digits are dropped.
- A period of no length lies inside another that it touches.
- This machine's clock says whether a closing time has come. Totals for a proposal that hasn't closed
  make the export wrong.
- If a proposal has any announced total, a choice that has none was announced as 0.
- A second `closed_late` with the same proposal cell is refused even if it has the same seconds.
- The argument after `--only` is the name, even if it's blank or starts with a dash.
- Only the first problem is reported. The export is checked first, then the incidents, and then the
  names after `--only`. In members.csv, a malformed row is reported before a period inside another.

### Counting
- Only what happened strictly before closing counts, whether that's a vote, a delegation, joining or
  leaving. That goes for a closing that an incident moves, too.
- Of two changes with the same time, the one in the later row of its file stands.
- Eligibility is judged only at closing. A vote or a delegation that was made before joining, or
  during an earlier period of membership, counts if it was never withdrawn.
- A chain stops at anyone who wasn't a member at closing, so they pass no vote on.
- If the most specific delegation leads to no vote, a broader one isn't tried in its place.
- Delegating to yourself is a circle of one.
- An abstention is a choice like any other, and is passed down a chain.

### Recounts
- A recount applies a mistake to the whole proposal. If the platform took in only one of three late
  votes, that's unexplained, and uncounted.csv has the three.
- The nearest recount is the one that accounts for the most votes, and then has the fewest mistakes.
- Where a delegation beats a personal vote, a voter whose chain leads to no vote has none.
- Where voters are counted twice, the second vote is their delegate's, if one more step is within the
  limit. That holds even if the chain leads back to themselves.
- If `announced_at` is blank, a recount takes in no delegation from after a moved closing, even if
  that's earlier than the real one.
- A mistake never brings back what an incident lost, or a scope that it ignored.

### Writing
- Rows are written in the order of proposals.csv, and then of members.csv.
- A delegation that was made or revoked at or after closing gets no row in uncounted.csv.
- An incident that applies twice is listed where it first does. Seconds are listed as a plain number,
  so `+0300` is `300`.
