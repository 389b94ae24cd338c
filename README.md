# direct-votes

Moves a civic platform's decisions into an archive that has no delegation. For each proposal, it
works out who spoke for whom at closing, writes one plain vote for each member who had one, and
explains the differences from the totals that were announced.

    stet build
    tmp/main example tmp/archive
    cat tmp/archive/report.txt

The first argument is the export's folder. The second is a new folder, which appears whole or not at
all. If you know what went wrong on the old platform, add `--incidents FILE`, and to archive a few
proposals at a time, `--only NAME`. Both are described below. NOTES.md has the counting rules.

| Exit code | Meaning |
|-|-|
| 0 | The archive was written, and every difference in it is explained. |
| 1 | The archive was written, but a difference in it is unexplained, or a proposal in it agrees that wouldn't with its incidents. |
| 2 | The command line, the export or the incidents file is wrong. Nothing was written. |
| 3 | The archive couldn't be saved, as when the folder already exists. |

If the summary can't be printed, 101 takes the place of 0, and a closed pipe gives 141. The archive is
whole by then, and report.txt ends with the summary. A run that's interrupted can leave a hidden folder,
.partial-tree-of-NAME, beside the archive, which the next run to that name removes.

## The export
It's five UTF-8 CSV files, as in example/. Every column below has to be in the header, in any order,
and others are ignored, but no two may have one name. A cell marked ? may be blank. Make the export
after the proposals have closed. Nothing in it says when it was made, so an earlier one's votes are taken
as final. Times need an offset, as in `2024-03-01T18:00:00Z` or `2024-03-01T19:00:00+01:00`.

Spaces around a cell or a column's name are dropped, and those within its text stay. That's plain spaces,
tabs, U+00A0, U+1680, U+2000 to U+200A, U+202F, U+205F and U+3000.

| File | Columns | A row is |
|-|-|-|
| members.csv | member, joined_at, left_at? | a period of membership. A member may have several. |
| proposals.csv | proposal, topic?, closed_at?, chain_limit?, announced_at? | a proposal. One whose closing time is blank, or still to come, is left out. `chain_limit` is the most delegations that a vote could pass through. |
| votes.csv | at, member, proposal, choice? | a vote that was cast or changed. A blank choice withdraws it. |
| delegations.csv | at, member, scope, target?, delegate? | a delegation that was made or changed. A blank delegate revokes it. `scope` is `everything`, `topic` or `proposal`, and `target` names the topic or the proposal. |
| announced.csv | proposal, choice, votes | a total that was announced at the time. |

**A member's period can't lie inside another of theirs,** as when an old row is kept beside its
correction. That's one that starts no earlier, ends no later and isn't the same period, where a blank
`left_at` ends after any time. The export is refused, with the member and both lines. Periods that are
the same, touch or overlap in part add up, so a stale row of that kind isn't noticed.

**A file with no final line break may have been cut short.** It's still read, since some programs write
whole files that way, and the exit code and the CSV files are the same. But after all its other lines, the
summary has one for each such file, in the order above:

    May be cut short, since it has no final line break: votes.csv

The incidents file gets no such line. A file that ends inside quotes, or between a CR and its LF, is
refused as malformed. **A cut between rows can't be seen.**

**A misspelled topic in proposals.csv may pass unnoticed.** The summary points out a topic that was
delegated and that no closed proposal has, but not a proposal whose topic nobody delegated. So if another
closed proposal has the right spelling, only the announced totals can show the slip.

## The archive
| File | What's in it |
|-|-|
| votes.csv | The direct votes. `kind` is `personal` or `delegated`. `cast_by` is who voted, `steps` how many delegations away they were, and `delegate` and `scope` give the first of those. |
| uncounted.csv | Each vote or delegation that came to nothing, and why: `circle`, `chain_limit`, `dead_end`, `not_a_member` or, for a vote, `too_late`. |
| totals.csv | Each choice's total beside the announced one. `difference` is announced minus total. |
| report.txt | Each proposal's totals, circles, incidents and explanations, and then the summary that's also printed. |

Import the CSV files into a spreadsheet as text, and don't just open them. They hold names and choices
exactly as given, so a spreadsheet may run one that starts with `=` as a formula, or turn one such as
`+1` or `007` into a number.

## How differences are explained
The proposal is counted again as a faulty platform would have, with each of these mistakes, and then
with each pair of them:

- taking in late votes or late delegations, up to `announced_at`. If that's blank, all late votes are
  tried, and no late delegations
- letting non-members take part
- keeping a member's first vote, or a revoked delegation
- preferring the broadest delegation, or a delegation to a personal vote
- counting a voter a second time through their delegate
- ignoring delegations, following only one step, or having no chain limit or one that's off by one

A proposal **contradicts** a recount if it agrees with its own announced totals, or its incidents explain
them, and the same mistakes, taken together, would give it other totals. It may have closed earlier or
later. One that otherwise differs, has no announced totals or hasn't closed contradicts nothing. Nor does
one whose votes the mistakes would change, but not its totals.

| Recounts that give the announced totals | The difference is | The report shows |
|-|-|-|
| Some, and at least one isn't contradicted | explained | Of those that aren't contradicted, all that have the fewest mistakes. So a pair that stands is shown in place of one mistake that's contradicted. |
| Some, but all are contradicted | UNEXPLAINED | Those with the fewest mistakes, each with the first proposal in proposals.csv that contradicts it. They're still a lead, since a platform can change over the years. |
| None | UNEXPLAINED | The nearest of those that move no total away from the announced one or past it, if there is one, and what remains. Such a lead isn't tried on other proposals. |

Each recount is shown with its mistakes, and each member whose vote they change. A recount never changes
the archive's votes.

Totals can't prove a cause, so the rule has limits:
- A match can still be chance, above all when few proposals agree, since then little can contradict it.
- If the platform's mistake isn't one of those listed, such as trying a broader delegation when the most
  specific leads to no vote, a listed one that gives the same totals is blamed.
- A later export can turn an explained difference into an unexplained one, by adding a proposal that
  contradicts it.
- If a proposal that agrees has no `announced_at`, a vote cast on it years late can contradict the taking
  in of late votes.

With 10,000 members and 200 proposals, a run took 42 s and 110 MB when every proposal needed every
recount. A proposal's time depends only on the members who have a vote on it or a delegation that covers
it. With 1,000 proposals of 200 votes that all differ, 1,500 members took 1.9 s, and 100,000 took 2.1 s.

## Saying what you know went wrong
Say that the platform closed every proposal five minutes late. Put that in known.csv:

    proposal,incident,detail
    ,closed_late,300

After `tmp/main example tmp/checked --incidents known.csv`, the report has:

    buses: differs from the announced totals, explained by incidents
      Closed at 2024-04-01T18:00:00Z, with 5 votes from 7 eligible.
      "yes": 2 (1 personal, 1 delegated), but announced as 3
      "no": 3 (1 personal, 2 delegated)
      Incident: closed_late 300
        gus: +1 "yes"

**Incidents are taken on trust.** Nothing checks that they happened, and with enough of them you can
explain a difference that had another cause. They change only the report, the summary and the exit code,
and never which proposals are archived, or the three CSV files.

The file is read as the export's are. A blank proposal means every closed one. Put all your incidents in
one file, since a second `--incidents` is refused.

| Incident | Detail | The old platform |
|-|-|-|
| `closed_late` | whole seconds, negative for early, at most 31536000 either way | judged votes, delegations and membership that long after closing |
| `lost_vote` | a member | saw none of their votes on the proposal, so their delegation applied |
| `lost_delegations` | a member | saw none of the delegations they made |
| `ignored_scope` | `everything`, `topic` or `proposal` | saw no delegation of that scope, so the next most specific won |

A proposal's own `closed_late` replaces a blank proposal's. Other incidents add together, and one that
applies twice counts once. An unknown name, a proposal that hasn't closed, bad seconds or a second
`closed_late` with the same proposal cell is refused, with its line and value.

- A proposal that differs is recounted with all its incidents together. After the real count's totals
  and circles, the report lists them, and each member whose vote they change. If that gives the
  announced totals, it's **explained by incidents**.
- Otherwise mistakes are tried on top of them. Recounts, leads and what remains are then measured from
  the count with incidents. Taking in late changes never stops before the moved closing.
- To see whether a proposal contradicts a mistake, it's tried with its own incidents.
- If a proposal agrees, but its incidents alone would give other totals, it still agrees, and they're
  **set aside** for it. The summary has a line such as `Agrees, but wouldn't with its incidents:
  park`, and the exit code is 1.

That last rule has a limit: incidents are set aside even when a mistake only hides them. Say that the
platform lost one "yes" on a proposal, as you reported, and took in a late one. The proposal agrees, so
its incident is set aside. It then contradicts the taking in of late votes, though that's what happened,
and other proposals can be left UNEXPLAINED.

## Archiving only some proposals
Give `--only NAME` for each one that you want. `tmp/main example tmp/some --only fees --only park` prints:

    Proposals archived: 2
      agrees with the announced totals: 1
      differs from the announced totals, explained: 1
    Not asked for: 1
    Left out, since it hasn't closed: library

- The archive has just their rows and sections, as they are without the option, in the order of
  proposals.csv. The summary's counts, its `Agrees, but wouldn't` lines and exit code 1 are about them
  alone. `Not asked for` counts the other closed proposals.
- A name is compared exactly, and a comma is part of it. One that's given twice counts once. One that
  isn't in proposals.csv, or hasn't closed, is refused with exit code 2.
- The whole export and incidents file still have to be valid, and the `Left out`, `Delegated, but`
  and `May be cut short` lines are still about the whole export.
- **A proposal that you didn't name can still contradict a recount,** so a section may mention it. If its
  incidents were set aside, the summary says so only when you name it too. So `--only` can hide the sign
  that an incident for every proposal is wrong.

With 10,000 members and 200 proposals that all differ, asking for one took under a second, where all of
them took 9 to 30 s.

## What's proved, and what's tested
The proofs are about runs that finish. They don't rule out a panic, or running out of memory. They cover
the parts below one at a time, and the code that joins those parts up is only tested.

**Reading.** It's proved that no two members or closed proposals end up with one name, and that no proposal
is taken as closed before its time. The members' periods, once read, are refused exactly when one lies
inside another, and such an export is never saved. The rest is only tested: reading the export, the
incidents file and the command line, dropping spaces, noticing a missing final line break, and picking out
the rows that bear on a proposal.

**The count** is proved for any export, once it has been read:
- Each member has at most one vote on a proposal, and none if they weren't a member at closing.
- An eligible member's own vote is always the one that counts.
- A vote or a delegation is in force if it's the latest before closing. Of two with the same time, that's
  the later row. The most specific delegation in force wins.
- An eligible member who delegated, and didn't vote, gets a vote exactly when their chain reaches a voter
  within the limit. It's that voter's choice. A circle in which nobody voted yields no votes.
- Anyone who had a vote or a delegation in force, and gets no vote, is given the true reason. A dead
  end is the person at whom their chain stops. The chain limit is blamed exactly when they'd have had
  a vote without it, with the right voter and distance.
- Voting, delegating, joining or leaving at or after closing changes nobody's vote, or where their chain
  ends. Nor does listing the members in a new order.
- Adding members who never take part changes nobody's vote. Only those with a row that bears on the
  proposal are visited, but these rules hold for every member, and so do those about recounts below.
- The number who were eligible is that of the members at closing, each counted once.
- The totals that were announced change nobody's vote.
- The totals are the sums of the votes, and are said to agree exactly when each equals the announced one.

**votes.csv** is proved as far as the text that's handed over to be saved:
- No two rows have the same proposal and member, whatever commas, quotes or line breaks names hold.
- Its rows are exactly the count's votes, with their choice, kind, voter, distance and first delegate.
- A later export gives a closed proposal the same rows, perhaps in another order.

Both rules about later changes need the later export to keep the proposal's row as it was, and each
member's rows from before closing, in their order. The program can't check that. **If a proposal's topic,
closing time or chain limit was edited after it closed, its votes can change.**

**With `--only`,** it's proved that:
- The proposals chosen are exactly the closed ones that you name, each once and in order, or all if you
  name none. The names are refused exactly when one isn't a closed proposal's.
- Each has the same rows in votes.csv as without the option, and no other proposal has any.
- No other proposal gets a section in the report. That each chosen one does is only tested.
- Recounts are still tried against every closed proposal, with all the incidents. So the rules below take
  in the proposals that you didn't name.

**Incidents and explanations** are proved up to the point where they're put into words:
- The incidents that apply to a proposal are its own and the blank proposal's, less a `closed_late` that's
  replaced. One that differs is shown with all of them, and exactly the votes that they together change.
- Each incident does what its row in the table above says. No mistake brings back a vote or a delegation
  that was lost, or a scope that was ignored.
- If the count with incidents gives the announced totals, the proposal agrees or is explained by incidents.
  It's called explained by incidents only if the votes listed for them add up to the difference.
- Incidents are set aside exactly when the proposal agrees, and wouldn't with them.
- A recount keeps each counting rule that none of its incidents or mistakes is about. Just how a mistake
  bends its own rule is only tested.
- Each recount names exactly the votes that its mistakes change, on top of the incidents.
- A difference is never called explained by mistakes that a proposal contradicts.
- A difference isn't called unexplained if one or two of the listed mistakes give the announced totals,
  and no proposal contradicts them. So none is unexplained if the platform made just the same one or two
  everywhere, on top of the incidents that aren't set aside.
- The recounts that are shown are the ones that the table under "How differences are explained" calls for.
  The nearest are those that account for the most votes, and then have the fewest mistakes.
- A recount that gives the announced totals is said to be contradicted exactly when it is, and the
  proposal that's named is the first to do so.

One rule is checked on every run: a difference is called explained only if the votes listed for a recount
add up to what the incidents left of it. It's proved that the two lists then add up to the whole difference.

**Saving.** It's proved that the command writes files only by saving one folder, and never asks to replace
anything.

**Only tested,** besides what's named above:
- the text of uncounted.csv and totals.csv, with `--only` and without, and the `too_late` rows
- the text of report.txt, its circles and the order of its incidents, the summary, the error messages and
  the exit code
- that members who never take part change nothing else in the archive, and add next to no time
- that incidents change no CSV file, though the code that writes those is never given them
- that the folder has the right files, and is whole or absent, through crashes, disk faults and two runs
  at once

**The model** in src/model.tests replays small generated exports slowly, and can make each mistake and
have each incident. Tests compare it with all three CSV files, every recount, the incidents and
explanations in the report, and the exit code, with `--only` and without.
