// Words each proposal's audit for the people who check the move.
import printf
import time { Timestamp }
import ./audit { Audit, Explanation, Verdict }
import ./counting { Count }
import ./headcount { Headcount }
import ./history { History, Member, Proposal }
import ./incidents { Incident, IncidentLog }
import ./recount { Shift }
import ./totals { Total, Totals, total_for }

// How report.txt ends, and whether the exit code should send someone to read it.
pub data Summary { text: Text = "", needs_attention: Bool = false }

// What's kept of the audits. `totals` has those of each chosen proposal.
pub data Findings { totals: List<Totals> = [], summary: Summary = Summary {} }

// Each proposal is audited just as its section is written. The audits aren't all made first, since
// each lists the votes that it changes, and together those can be far larger than the export.
pub fn write<E>(
  past: History,
  log: IncidentLog,
  chosen: [Proposal],
  add: fn([u8]) fails E,
) -> Findings {
  members = past.register.members
  headcount = Headcount(members)
  var evidence = audit.Evidence(past, log)  // Every closed proposal, chosen or not.
  var all_totals = List<Totals>(), verdicts = List<Verdict>()
  for proposal in chosen {
    count = counting.count(past.register, proposal)
    found = audit.audit(edit evidence, proposal, count)
    add(section(members, headcount, proposal, count, found))
    verdicts.push(found.verdict)
    all_totals.push(take found.totals)
  }

  text = summary(past, chosen, verdicts)
  add(text)
  needs_attention = verdicts.any(verdict => verdict is :unexplained | :agrees_despite_incidents)
  Findings { totals: all_totals, summary: Summary { text, needs_attention } }
}

// A name from the export can't start a line of its own, or act on a terminal.
fn join_lines(lines: [Text]) -> Text {
  lines.map(line => printf.replace_control_chars(line.replace("\n", " ")) + "\n").join("")
}

fn section(
  members: [Member],
  headcount: Headcount,
  proposal: Proposal,
  count: Count,
  found: Audit,
) -> Text {
  eligible = headcount.at(proposal.closed_at)
  votes = count.outcomes.count(outcome => outcome.choice() is not none)
  var lines: List<Text> = [
    "{proposal.name}: {headline(found.verdict)}",
    "  Closed at {Timestamp.of(proposal.closed_at)}, with {votes.with_noun("vote", "votes")} from {eligible.with_commas()} eligible.",
  ]

  for choice, total in found.totals {
    lines.push("  \"{choice}\": {describe_total(total, found.verdict)}")
  }

  for circle in count.circles() {
    names = circle.map(id => members[id].name)
    lines.push("  Nobody voted in the circle {names.join(" > ")} > {names[0]}.")
  }

  for incident in found.incidents {
    lines.push("  Incident: {describe_incident(members, incident)}")
  }

  lines.append(shift_lines(members, found.incident_shifts))
  for position, explanation in found.explanations {
    lines.append(explanation_lines(members, explanation, found.verdict, is_first: position == 0))
  }

  // A recount that's contradicted gives the announced totals, so nothing remains after it.
  is_contradicted = found.explanations.any(explanation => explanation.is_contradicted())
  if found.verdict is :unexplained and not is_contradicted { lines.append(remainder_lines(found)) }
  join_lines(lines) + "\n"
}

table headline(verdict: Verdict) -> Str {
  :not_announced                       => "no totals were announced"
  :agrees or :agrees_despite_incidents => "agrees with the announced totals"
  :explained_by_incidents              => "differs from the announced totals, explained by incidents"
  :explained                           => "differs from the announced totals, explained"
  :unexplained                         => "differs from the announced totals, UNEXPLAINED"
}

fn describe_total(total: Total, verdict: Verdict) -> Text {
  counted = "{total.counted()} ({total.personal} personal, {total.delegated} delegated)"
  if verdict is :not_announced or total.difference() == 0 { return counted }
  "{counted}, but announced as {total.announced}"
}

fn describe_incident(members: [Member], incident: Incident) -> Text {
  match incident {
    :closed_late(seconds) => "closed_late {seconds}"
    :lost_vote(id) => "lost_vote {members[id].name}"
    :lost_delegations(id) => "lost_delegations {members[id].name}"
    :ignored_scope(scope) => "ignored_scope {scope.name}"
  }
}

fn shift_lines(members: [Member], shifts: [Shift]) -> List<Text> {
  shifts.map(shift => {
    var changes = List<Text>()
    if shift.removed is some(choice) { changes.push("-1 \"{choice}\"") }
    if shift.added is some(choice) { changes.push("+1 \"{choice}\"") }
    "    {members[shift.member].name}: {changes.join(", ")}"
  })
}

fn explanation_lines(
  members: [Member],
  explanation: Explanation,
  verdict: Verdict,
  is_first: Bool,
) -> List<Text> {
  opening = if not is_first {
    "Or, just as well,"
  } else if verdict is :explained or explanation.is_contradicted() {
    "A recount gives the announced totals"
  } else {
    "A recount comes closer to the announced totals"
  }

  mistakes = explanation.mistakes.map(mistake => "{mistake.description}").join(", and ")
  var lines: List<Text> = ["  {opening} if {mistakes}:"]
  lines.append(shift_lines(members, explanation.shifts))
  if explanation.contradicted_by is some(other) {
    standing = if other.is_explained_by_incidents { "its incidents explain" } else { "agree" }
    lines.push("  But that would have changed the totals of {other.proposal}, which {standing}.")
  }

  lines
}

// What's left of each difference after the incidents, and the first explanation if there is one.
fn remainder_lines(found: Audit) -> List<Text> {
  gained = audit.gains(found.incident_shifts + (found.explanations.first()?.shifts else []))
  var lines: List<Text> = [
    if found.explanations.is_empty() {
      "  No recount accounts for these:"
    } else {
      "  After the first recount above, these remain:"
    },
  ]

  // An incident can give votes to a choice that was neither counted nor announced.
  for choice in Set.of(found.totals.keys() + gained.keys()) {
    left = total_for(found.totals, choice).difference() - (gained.get(choice) else 0)
    if left == 0 { continue }
    lines.push("    \"{choice}\": {left.abs()} {if left > 0 { "more" } else { "fewer" }} announced")
  }

  lines
}

// `verdicts` has one for each chosen proposal.
fn summary(past: History, chosen: [Proposal], verdicts: [Verdict]) -> Text {
  var lines: List<Text> = ["Proposals archived: {verdicts.size}"]
  var by_headline = Map<Text, Int>()
  for verdict in Verdict.all {
    by_headline.get_or_insert(headline(verdict), 0) += verdicts.count(each => each == verdict)
  }

  for words, proposals in by_headline {
    if proposals > 0 { lines.push("  {words}: {proposals}") }
  }

  not_asked_for = past.proposals.size - chosen.size
  if not_asked_for > 0 { lines.push("Not asked for: {not_asked_for}") }
  for name in past.still_open { lines.push("Left out, since it hasn't closed: {name}") }
  for topic in unused_topics(past) {
    lines.push("Delegated, but the topic of no closed proposal: {topic}")
  }

  for position, verdict in verdicts {
    if verdict is :agrees_despite_incidents {
      lines.push("Agrees, but wouldn't with its incidents: {chosen[position].name}")
    }
  }

  for file in past.unended_files {
    lines.push("May be cut short, since it has no final line break: {file}")
  }

  join_lines(lines)
}

// These may be misspelled, in which case delegations were missed.
fn unused_topics(past: History) -> List<Text> {
  used = Set.of(past.proposals.filter_map(proposal => proposal.topic))
  Set.of(past.register.members.flat_map(member => member.for_topics.keys())).difference(used).keys()
}
