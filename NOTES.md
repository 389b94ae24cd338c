# Notes

## Open questions
There are none.

The owner has settled these, which SPEC.md left open. The first five, 9 and 11 can change a total.

1. **Does a change stamped exactly at the closing time count?** No. Only what happened strictly
   before it does, whether that's a vote, a delegation, joining or leaving.
2. **Who is eligible?** Whoever was a member at closing. A chain stops at anyone who wasn't, so a
   former member neither votes nor passes a vote on.
3. **What if the most specific delegation leads to no vote?** The member has no vote. A broader
   delegation isn't tried in its place. No recount tries that either, so if the old platform did, the
   report may blame another mistake, such as the broadest delegation winning.
4. **What does the chain limit count?** The delegations between a member and the person who voted.
   Members beyond the limit lose their vote, and those nearer the voter keep theirs.
5. **Which of two changes with the same time stands?** The one in the later row of its file.
6. **How can a difference be explained, when only totals were announced?** By a recount that gives
   those totals. It has the incidents that I reported and, if they aren't enough, mistakes that a
   platform could have made and that no proposal contradicts. README.md has the rule.
7. **What do the two platforms' files look like?** Both sides are plain CSV, as README.md describes.
8. **How late can a vote be, and still explain a difference?** Up to `announced_at`, or a moved
   closing if that's later. There's no limit if `announced_at` is blank, so a vote cast years later can.
9. **When was the export made?** It doesn't say, and nobody is asked. One that was made before a
   proposal closed, and is read after, gives that proposal's votes so far as final.
10. **Will the CSV files be opened in a spreadsheet?** They hold names and choices exactly as given, so
    that the files match. No cell is marked, and README.md says to import them as text.
11. **Are times finer than a microsecond?** Further digits are dropped, so two times within one
    microsecond are a tie, under questions 1 and 5.
12. **Are incidents set aside when a mistake only hides them?** Yes. This is the exception in rule 9,
    and README.md gives it as a limit.
13. **Could a proposal's topic, closing time or chain limit have been edited after it closed?** The
    export is taken as it stands. README.md gives that as a limit.
14. **Is a proposal's topic pointed out when nobody delegated it?** No. README.md gives that as a limit.
15. **Does `--only` point out set-aside incidents of proposals that it doesn't name?** No. README.md
    gives that as a limit.

## Rules that must always hold
1. I have at most one vote on a proposal, and none if I wasn't a member when it closed.
2. If I voted myself, that's my vote, whoever I had delegated to.
3. If I didn't, my most specific delegation in force at closing decides who speaks for me.
4. I get the vote of the first person along my chain who voted, if they're within the chain limit,
   and otherwise none. So a circle in which nobody voted yields no votes.
5. A proposal is archived only once it has closed, and nothing that anyone did after that changes its
   votes.
6. Every difference from an archived proposal's announced totals is shown, and no vote is changed to
   make them agree.
7. An archive is written whole or not at all, and never over anything else.
8. A difference is never called explained by mistakes that would have changed the totals of a proposal
   that agrees, or that its incidents explain. Each is tried with its own incidents, unless they're set
   aside because it agrees and wouldn't with them. That includes proposals that `--only` doesn't name.
9. If the platform made the same one or two listed mistakes on every proposal, on top of my incidents,
   and no others, every difference is explained. Incidents that are set aside count as not having
   happened.
10. One proposal's announced totals never change any proposal's votes.
11. No incident changes which proposals are archived, or a byte of the three CSV files.
12. A difference is called explained only if the votes listed for its incidents add up to it, together
    with those of each recount in turn, where recounts are shown.
13. If the platform did just what my incidents say, every difference is explained by incidents.
14. Each proposal that I name with `--only` has exactly the rows, in the three CSV files, that it has
    without the option.
15. No other proposal has a row or a section in that archive.
16. An export in which one of a member's periods lies inside another is never archived.
17. Adding members who never take part changes nothing in the archive but the numbers of eligible members.
18. Spaces around a cell, of the kinds that README.md lists, never change the archive.

## Other rules
- Eligibility is judged only at closing. A vote or a delegation that was made before joining, or
  during an earlier period of membership, counts if it was never withdrawn.
- A period of no length lies inside another that it touches, so it's refused. Periods are compared to
  the microsecond, once every row of members.csv has been read, so a malformed row is reported first.
- Delegating to yourself is a circle of one. It overrides a broader delegation, and yields no vote.
- Names, topics and choices are compared exactly, after spaces around them are dropped. So `Yes` and
  `yes` are two choices. An abstention is a choice like any other, and is passed down a chain.
- Spaces are dropped just inside a cell's quotes. A space of any kind outside them is refused as malformed.
- This machine's clock says whether a closing time has come. Totals for a proposal that hasn't closed
  make the export wrong.
- If a proposal has any announced total, a choice that has none was announced as 0.
- Rows are written in the order of proposals.csv, and then of members.csv.
- A recount is a partial explanation only if it moves no total away from the announced one, or past
  it. The one that accounts for the most votes is shown, and among those, the one with fewer mistakes.
- A recount applies a mistake to the whole proposal. If the platform took in only one of three late
  votes, that's unexplained, and uncounted.csv has the three.
- In a recount where a delegation beats a personal vote, a voter whose chain leads to no vote has none.
- In a recount that counts voters twice, the second vote is their delegate's, if one more step is within
  the limit. That holds even if the chain leads back to themselves.
- A delegation that was made or revoked at or after closing gets no row in uncounted.csv.
- A file that ends inside quotes, or between a CR and its LF, is refused as malformed. It doesn't just get
  a `May be cut short` line.
- Only the first problem is reported. The export is checked first, then the incidents, and then the
  names after `--only`.
- Spaces around a name after `--only` aren't dropped, and a blank name is refused like any unknown one.
  The argument after `--only` is the name even if it starts with a dash.
- A change stamped exactly at a moved closing is too late, as it is at the real one.
- If `announced_at` is blank, a recount takes in no delegation from after the moved closing, even if
  that's earlier than the real one.
- A mistake never brings back what an incident lost, or a scope that it ignored.
- An incident that applies twice is listed where it first does. Seconds are listed as a plain number,
  so `+0300` is `300`.
- A second `closed_late` with the same proposal cell is refused even if it has the same seconds.
- A section's totals and circles are always the real count's, whatever its incidents.
