# direct-votes

Moves a civic platform's decisions into an archive that has no delegation. For each proposal, it
works out who spoke for whom at closing, writes one plain vote for each member who had one, and
explains the differences from the totals that were announced.

    stet build
    tmp/main example tmp/archive
    cat tmp/archive/report.txt

The first argument is the export's folder. The second is a new folder, which appears whole or not at
all. NOTES.md has the counting rules, and the questions that SPEC.md left open.

| Exit code | Meaning |
|-|-|
| 0 | The archive was written, and every difference is explained. |
| 1 | The archive was written, but a difference is unexplained. |
| 2 | The command line or the export is wrong. Nothing was written. |
| 3 | The archive couldn't be saved, as when the folder already exists. |

## The export
It's five UTF-8 CSV files, as in example/. Every column below has to be in the header, in any order,
and others are ignored. A cell marked ? may be blank. Times need an offset, as in
`2024-03-01T18:00:00Z` or `2024-03-01T19:00:00+01:00`.

| File | Columns | A row is |
|-|-|-|
| members.csv | member, joined_at, left_at? | a period of membership. A member may have several. |
| proposals.csv | proposal, topic?, closed_at?, chain_limit?, announced_at? | a proposal. One with no closing time is left out. `chain_limit` is the most delegations that a vote could pass through. |
| votes.csv | at, member, proposal, choice? | a vote that was cast or changed. A blank choice withdraws it. |
| delegations.csv | at, member, scope, target?, delegate? | a delegation that was made or changed. A blank delegate revokes it. `scope` is `everything`, `topic` or `proposal`, and `target` names the topic or the proposal. |
| announced.csv | proposal, choice, votes | a total that was announced at the time. |

## The archive
| File | What's in it |
|-|-|
| votes.csv | The direct votes. `kind` is `personal` or `delegated`. `cast_by` is who voted, `steps` how many delegations away they were, and `delegate` and `scope` give the first of those. |
| uncounted.csv | Each vote or delegation that came to nothing, and why: `circle`, `chain_limit`, `dead_end`, `not_a_member` or, for a vote, `too_late`. |
| totals.csv | Each choice's total beside the announced one. `difference` is announced minus total. |
| report.txt | Each proposal's totals, circles and explanations, and then the summary that's also printed. |

## How differences are explained
The proposal is counted again as a faulty platform would have, with each of these mistakes, and then
with each pair of them:

- taking in late votes or late delegations, up to `announced_at`. If that's blank, all late votes are
  tried, and no late delegations
- letting non-members take part
- keeping a member's first vote, or a revoked delegation
- preferring the broadest delegation, or a delegation to a personal vote
- counting a voter a second time through their delegate
- ignoring delegations, following only one step, or having no chain limit or one that's off by one

The report names the mistakes that give the announced totals, and each member whose vote they change.
Totals can match by chance, so that's evidence and not proof, and recounts that fit equally well are
all shown. If none fits, the report gives the nearest as a lead, and what's left is called unexplained.
A recount never changes the archive's votes.

With 10,000 members and 200 proposals, a run took 42 s and 110 MB when every proposal needed every
recount.

## What's proved, and what's tested
These are proved of the count, for any history once it has been read:
- Each member has at most one vote on a proposal, and none if they weren't a member at closing.
- An eligible member's own vote is always the one that counts.
- A vote or a delegation is in force if it's the latest before closing, and the most specific
  delegation in force wins.
- A member who delegated gets a vote exactly when their chain reaches a voter within the limit, and
  it's that voter's choice. A circle in which nobody voted yields no votes.
- What the listed members did at or after closing doesn't change the count.
- The totals are the sums of the votes, and are said to agree exactly when each equals the announced one.

It's checked on every run that a difference is called explained only if the votes that are named add
up to it.

The rest is only tested: reading the export, picking out the rows that bear on a proposal, the reasons
for uncounted votes, the list of circles, the recounts and the choice among them, the text of the
files, and saving them through crashes and disk faults. The rows of votes.csv are also compared with
a slow model's, on generated exports.
