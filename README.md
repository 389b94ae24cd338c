# direct-votes

This command is for a group that's moving from a voting platform where members could delegate their
vote to one that stores only a plain vote for each member. It reads the old platform's export, and
works out who spoke for whom on each proposal when it closed. It then writes an archive of direct votes,
and explains the differences from the totals that were announced at the time.

A member's own vote always counts. Without one, their most specific delegation is followed from person
to person until it reaches someone who voted. NOTES.md has the exact rules.

## Running it
Build the program, and give it the export's folder and a new folder for the archive. This runs it on the
small export in example/:

    stet build
    tmp/main example tmp/archive

The second command prints a summary:

    Proposals archived: 3
      agrees with the announced totals: 1
      differs from the announced totals, explained: 2
    Left out, since it hasn't closed: library

The votes for the new platform are now in tmp/archive/votes.csv, which begins:

    proposal,member,choice,kind,cast_by,steps,delegate,scope
    park,ann,yes,personal,ann,0,,
    park,bo,yes,delegated,ann,1,ann,everything
    park,cy,yes,delegated,ann,2,bo,everything

Read tmp/archive/report.txt to see why two proposals differ. The archive appears whole or not at all, and
never replaces anything, so give each run a new name. If you know what went wrong on the old platform,
add `--incidents FILE`, and to archive a few proposals at a time, add `--only NAME`. Both are described
below.

| Exit code | Meaning |
|-|-|
| 0 | The archive was written, and every difference in it is explained. |
| 1 | The archive was written, but a difference in it is unexplained, or a proposal in it agrees that wouldn't with its incidents. |
| 2 | The command line, the export or the incidents file is wrong. Nothing was written. |
| 3 | The archive couldn't be saved, as when the folder already exists. |

If the summary can't be printed, 101 takes the place of 0, and a closed pipe gives 141. The archive is
whole by then, and report.txt ends with the summary. A run that's interrupted can leave a hidden folder,
.partial-tree-of-NAME, beside the archive, which the next run to that name removes.

With 10,000 members and 200 proposals of 3,000 personal votes, each of which needed every recount, a run
took about 20 s and 150 MB. Asking for just one of them took under a second. The time that a proposal
takes depends only on the members who have a vote on it or a delegation that covers it.

## The export
The export is five UTF-8 CSV files, as in example/. Every column below has to be in the header, in any
order, and others are ignored, but no two may have one name. A cell marked ? may be blank. Times need
an offset, as in `2024-03-01T18:00:00Z` or `2024-03-01T19:00:00+01:00`.

Spaces around a cell or a column's name are dropped, and those within its text stay. That goes for plain
spaces, tabs, U+00A0, U+1680, U+2000 to U+200A, U+202F, U+205F and U+3000. A column's name also loses any
line breaks and form feeds around it.

| File | Columns | A row is |
|-|-|-|
| members.csv | member, joined_at, left_at? | a period of membership. A member may have several. |
| proposals.csv | proposal, topic?, closed_at?, chain_limit?, announced_at? | a proposal. One whose closing time is blank, or still to come, is left out. `chain_limit` is the most delegations that a vote could pass through. |
| votes.csv | at, member, proposal, choice? | a vote that was cast or changed. A blank choice withdraws it. |
| delegations.csv | at, member, scope, target?, delegate? | a delegation that was made or changed. A blank delegate revokes it. `scope` is `everything`, `topic` or `proposal`, and `target` names the topic or the proposal. |
| announced.csv | proposal, choice, votes | a total that was announced at the time. |

**Make the export after the proposals have closed.** Nothing in it says when it was made, so an earlier
one's votes are taken as final.

**If a proposal's topic, closing time or chain limit was edited after it closed, its votes can change.**
The same goes for a member's rows from before closing, and their order. The program can't check for that.

**A member's period can't lie inside another of theirs,** as when an old row is kept beside its
correction. That's one that starts no earlier, ends no later and isn't the same period, where a blank
`left_at` ends after any time. The export is refused, with the member and both lines. Periods that are
the same, touch or overlap in part add up, so a stale row of that kind isn't noticed.

**A file with no final line break may have been cut short.** It's still read, since some programs write
whole files that way, and the exit code and the CSV files are the same. But after all its other lines, the
summary has one for each such file, in the order above:

    May be cut short, since it has no final line break: votes.csv

The incidents file gets no such line. A file that ends inside quotes, or between a CR and its LF, is
refused as malformed. **A cut between rows can't be seen.**

**A misspelled topic in proposals.csv may pass unnoticed.** The summary points out a topic that was
delegated and that no closed proposal has, but not a proposal whose topic nobody delegated. So if another
closed proposal has the right spelling, only the announced totals can show the slip.

## The archive
| File | What's in it |
|-|-|
| votes.csv | The direct votes. `kind` is `personal` or `delegated`. `cast_by` is who voted, `steps` how many delegations away they were, and `delegate` and `scope` give the first of those. |
| uncounted.csv | Each vote or delegation that came to nothing, and why: `circle`, `chain_limit`, `dead_end`, `not_a_member` or, for a vote, `too_late`. |
| totals.csv | Each choice's total beside the announced one. `difference` is announced minus total. |
| report.txt | Each proposal's totals, circles, incidents and explanations, and then the summary that's also printed. |

Import the CSV files into a spreadsheet as text, and don't just open them. They hold names and choices
exactly as given, so a spreadsheet may run one that starts with `=` as a formula, or turn one such as
`+1` or `007` into a number.

## How differences are explained
The proposal is counted again as a faulty platform would have, with each of these mistakes, and then
with each pair of them:

- taking in late votes or late delegations, up to `announced_at`. If that's blank, all late votes are
  tried, and no late delegations
- letting non-members take part
- keeping a member's first vote, or a revoked delegation
- preferring the broadest delegation, or a delegation to a personal vote
- counting a voter a second time through their delegate
- ignoring delegations, following only one step, or having no chain limit or one that's off by one

A proposal **contradicts** a recount if it agrees with its own announced totals, or its incidents explain
them, and the same mistakes, taken together, would give it other totals. It may have closed earlier or
later. One that otherwise differs, has no announced totals or hasn't closed contradicts nothing. Nor does
one whose votes the mistakes would change, but not its totals.

| Recounts that give the announced totals | The difference is | The report shows |
|-|-|-|
| Some, and at least one isn't contradicted | explained | Of those that aren't contradicted, all that have the fewest mistakes. So a pair that stands is shown in place of one mistake that's contradicted. |
| Some, but all are contradicted | UNEXPLAINED | Those with the fewest mistakes, each with the first proposal in proposals.csv that contradicts it. They're still a lead, since a platform can change over the years. |
| None | UNEXPLAINED | The nearest of those that move no total away from the announced one or past it, if there is one, and what remains. Such a lead isn't tried on other proposals. |

Each recount is shown with its mistakes, and each member whose vote they change. A recount never changes
the archive's votes.

Totals can't prove a cause, so the rule has limits:
- A match can still be chance, above all when few proposals agree, since then little can contradict it.
- If the platform's mistake isn't one of those listed, such as trying a broader delegation when the most
  specific leads to no vote, a listed one that gives the same totals is blamed.
- A later export can turn an explained difference into an unexplained one, by adding a proposal that
  contradicts it.
- If a proposal that agrees has no `announced_at`, a vote cast on it years late can contradict the taking
  in of late votes.

## Saying what you know went wrong
Say that the platform closed every proposal five minutes late. Put that in a file of incidents:

    printf 'proposal,incident,detail\n,closed_late,300\n' > tmp/known.csv
    tmp/main example tmp/checked --incidents tmp/known.csv

Then tmp/checked/report.txt has:

    buses: differs from the announced totals, explained by incidents
      Closed at 2024-04-01T18:00:00Z, with 5 votes from 7 eligible.
      "yes": 2 (1 personal, 1 delegated), but announced as 3
      "no": 3 (1 personal, 2 delegated)
      Incident: closed_late 300
        gus: +1 "yes"

**Incidents are taken on trust.** Nothing checks that they happened, and with enough of them you can
explain a difference that had another cause. They change only the report, the summary and the exit code,
and never which proposals are archived, or the three CSV files.

The file is read as the export's are. A blank proposal means every closed one. Put all your incidents in
one file, since a second `--incidents` is refused.

| Incident | Detail | The old platform |
|-|-|-|
| `closed_late` | whole seconds, negative for early, at most 31536000 either way | judged votes, delegations and membership that long after closing |
| `lost_vote` | a member | saw none of their votes on the proposal, so their delegation applied |
| `lost_delegations` | a member | saw none of the delegations they made |
| `ignored_scope` | `everything`, `topic` or `proposal` | saw no delegation of that scope, so the next most specific won |

A proposal's own `closed_late` replaces a blank proposal's. Other incidents add together, and one that
applies twice counts once. An unknown name, a proposal that hasn't closed, bad seconds or a second
`closed_late` with the same proposal cell is refused, with its line and value.

- A proposal that differs is recounted with all its incidents together. After the real count's totals
  and circles, the report lists them, and each member whose vote they change. If that gives the
  announced totals, it's **explained by incidents**.
- Otherwise mistakes are tried on top of them. Recounts, leads and what remains are then measured from
  the count with incidents. Taking in late changes never stops before the moved closing.
- To see whether a proposal contradicts a mistake, it's tried with its own incidents.
- If a proposal agrees, but its incidents alone would give other totals, it still agrees, and they're
  **set aside** for it. The summary has a line such as `Agrees, but wouldn't with its incidents:
  park`, and the exit code is 1.

That last rule has a limit: incidents are set aside even when a mistake only hides them. Say that the
platform lost one "yes" on a proposal, as you reported, and took in a late one. The proposal agrees, so
its incident is set aside. It then contradicts the taking in of late votes, though that's what happened,
and other proposals can be left UNEXPLAINED.

## Archiving only some proposals
Give `--only NAME` for each one that you want. `tmp/main example tmp/some --only fees --only park` prints:

    Proposals archived: 2
      agrees with the announced totals: 1
      differs from the announced totals, explained: 1
    Not asked for: 1
    Left out, since it hasn't closed: library

- The archive has just their rows and sections, as they are without the option, in the order of
  proposals.csv. The summary's counts, its `Agrees, but wouldn't` lines and exit code 1 are about them
  alone. `Not asked for` counts the other closed proposals.
- A name is compared exactly, and a comma is part of it. One that's given twice counts once. One that
  isn't in proposals.csv, or hasn't closed, is refused with exit code 2.
- The whole export and incidents file still have to be valid, and the `Left out`, `Delegated, but`
  and `May be cut short` lines are still about the whole export.
- **A proposal that you didn't name can still contradict a recount,** so a section may mention it. If its
  incidents were set aside, the summary says so only when you name it too. So `--only` can hide the sign
  that an incident for every proposal is wrong.

## What's proved, and what's only tested
`stet prove` checks these for any input, once it has been read. The proofs are about runs that finish, so
they don't rule out a panic or running out of memory.

- **The export.** No two members or closed proposals share a name, and no proposal is taken as closed
  before its time. Periods are refused exactly when one lies inside another.
- **The count.** Only those who were members at closing have a vote, and each has at most one. Their own
  vote counts, as it stood at closing. Otherwise their most specific delegation at that time gives them the
  choice of the voter whom its chain reaches within the limit, if there is one. Anyone whose vote or
  delegation stood, and came to nothing, is given the true reason. The totals are the sums of the votes,
  and each eligible member is counted once.
- **What changes no vote.** Nothing that a member does at or after closing changes a vote, so long as the
  proposal's row and the earlier rows are kept. Nor does adding members who never take part, listing the
  members in a new order, or announcing other totals.
- **votes.csv.** Its text has exactly the count's votes, with their kind, voter, distance and first
  delegate. No two rows have the same proposal and member, whatever characters the names hold.
- **`--only`.** Exactly the named proposals are chosen, and a name is refused exactly when it isn't a
  closed proposal's. They keep their rows in votes.csv, and no other has a row there, or a section.
- **Recounts.** Each incident applies where it should, and does what its table says. A recount keeps every
  rule that its incidents and mistakes aren't about, and lists exactly the votes that they change.
- **Verdicts.** A proposal with announced totals agrees exactly when each is right, and its incidents are
  set aside exactly when it wouldn't with them. One that differs is explained by its incidents if they give
  those totals. If they don't, the verdict, the recounts and the contradicting proposal are the ones that
  the table under "How differences are explained" calls for, with every closed proposal as evidence.
- **Saving.** The command writes files only by saving one folder, and never asks to replace anything.

One rule is checked on every run: a difference is called explained only if the votes listed for a recount
add up to what the incidents left of it. It's proved that the two lists then add up to the whole difference.

Everything else is only tested, by `stet test --scripts`. That includes:
- reading the command line and the files, picking out the rows that bear on a proposal, and the code that
  joins the proved parts together
- just how each mistake bends its own rule
- the text of uncounted.csv, totals.csv, report.txt, the summary and the messages, and the exit code. That
  takes in the `too_late` rows, the circles, and that each chosen proposal gets a section
- that incidents change no CSV file, and that idle members change only the numbers who were eligible, and
  add next to no time
- that the folder has the right files, and is whole or absent, through crashes, disk faults and two runs
  at once

Tests also compare the archive, every recount and the exit code with a slow model, on small generated
exports.
