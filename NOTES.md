# Notes

## Open questions
SPEC.md is a short brief, so these were decided here. The first five can change a total.

1. **Does a change stamped exactly at the closing time count?** No. Only what happened strictly
   before it does, whether that's a vote, a delegation, joining or leaving.
2. **Who is eligible?** Whoever was a member at closing. A chain stops at anyone who wasn't, so a
   former member neither votes nor passes a vote on.
3. **What if the most specific delegation leads to no vote?** The member has no vote. A broader
   delegation isn't tried in its place.
4. **What does the chain limit count?** The delegations between a member and the person who voted.
   Members beyond the limit lose their vote, and those nearer the voter keep theirs.
5. **Which of two changes with the same time stands?** The one in the later row of its file.
6. **How can a difference be explained, when only totals were announced?** By recounting with the
   mistakes that a platform could have made, and showing which recount gives those totals. What no
   recount accounts for is called unexplained. A cause is never made up.
7. **What do the two platforms' files look like?** SPEC.md doesn't say, so both sides are plain CSV,
   as README.md describes.

## Rules that must always hold
1. I have at most one vote on a proposal, and none if I wasn't a member when it closed.
2. If I voted myself, that's my vote, whoever I had delegated to.
3. If I didn't, my most specific delegation in force at closing decides who speaks for me.
4. I get the vote of the first person along my chain who voted, if they're within the chain limit,
   and otherwise none. So a circle in which nobody voted yields no votes.
5. A proposal is archived only once it has closed, and nothing that anyone did after that changes its
   votes.
6. Every difference from the announced totals is shown, and no vote is changed to make them agree.
7. An archive is written whole or not at all, and never over anything else.

## Other rules
- Eligibility is judged only at closing. A vote or a delegation that was made before joining, or
  during an earlier period of membership, counts if it was never withdrawn.
- Delegating to yourself is a circle of one. It overrides a broader delegation, and yields no vote.
- Names, topics and choices are compared exactly, after spaces around them are dropped. So `Yes` and
  `yes` are two choices. An abstention is a choice like any other, and is passed down a chain.
- Times are compared to the microsecond.
- This machine's clock says whether a closing time has come. Totals for a proposal that hasn't closed
  make the export wrong.
- If a proposal has any announced total, a choice that has none was announced as 0.
- Rows are written in the order of proposals.csv, and then of members.csv.
- A recount is a partial explanation only if it moves no total away from the announced one, or past
  it. The one that accounts for the most votes is shown, and among those, the one with fewer mistakes.
- A recount applies a mistake to the whole proposal. If the platform took in only one of three late
  votes, that's unexplained, and uncounted.csv has the three.
- In a recount where a delegation beats a personal vote, a voter whose chain leads to no vote has none.
- In a recount that counts voters twice, the second vote is their delegate's, if one more step is within
  the limit. That holds even if the chain leads back to themselves.
- The CSV files hold names exactly as they were given, so a spreadsheet may take one that starts with
  `=` for a formula.
- Only the first problem in an export is reported.
