// The archive's uncounted.csv and totals.csv. Each function returns the rows for one proposal.
import csv
import time { Timestamp }
import ./chains { MemberId }
import ./counting { Count }
import ./history { Member, Proposal }
import ./totals

// Names are written exactly as they are, so that they match votes.csv.
fn writer() -> csv.Writer { csv.Writer.for_programs(',', line_ending: :lf) }

pub const uncounted_header = "proposal,member,reason,detail\n"

// Answers a member who asks why their vote or their delegation isn't in the archive.
pub fn uncounted_rows(members: [Member], proposal: Proposal, count: Count) -> Text {
  var rows = writer()
  for id, member in members {
    if loss(members, proposal, count, id) is some((reason, detail)) {
      rows.write_row([proposal.name, member.name, reason.name, detail])
    }

    for change in member.vote_changes(proposal) {
      if change.at < proposal.closed_at { continue }
      action = if change.value is some(choice) { "voted {choice}" } else { "withdrew their vote" }
      detail = "{action} at {Timestamp.of(change.at)}"
      rows.write_row([proposal.name, member.name, Reason.too_late.name, detail])
    }
  }

  rows.take_text()
}

type Reason = circle | chain_limit | dead_end | not_a_member | too_late

// Why the member has no vote, though they had voted or delegated in time.
fn loss(members: [Member], proposal: Proposal, count: Count, id: MemberId) -> (Reason, Text)? {
  // Everyone who spoke in time and has no vote is told why. Only an outsider is called one.
  spec member = members[id]
  spec has_spoken = member.vote(proposal) is not none or member.delegation(proposal) is not none
  claim if counting.is_count_of(members, proposal, count) {
    (result is not none) == (has_spoken and count.outcomes[id].choice() is none)
  }

  claim if counting.is_count_of(members, proposal, count) and result is some((reason, _)) {
    match reason {
      :circle => count.outcomes[id] is :circle
      :chain_limit => count.outcomes[id] is :too_far(_, _)
      :dead_end => count.outcomes[id] is :dead_end(_)
      :not_a_member => not member.is_eligible(proposal.closed_at)
      :too_late => false
    }
  }

  match count.outcomes[id] {
    :personal(_) | :delegated(_) => none
    :circle => (:circle, "the chain runs into a circle in which nobody voted")
    :too_far(voter, steps) =>
      (:chain_limit, "{members[voter].name} voted, but is {steps.with_noun("step", "steps")} away")
    :dead_end(last) => {
      why = if count.stances[last] is :not_a_member {
        "wasn't a member"
      } else {
        "had no vote or delegate"
      }

      (:dead_end, "the chain stops at {members[last].name}, who {why} at closing")
    }
    :absent => {
      if members[id].vote(proposal) is some(choice) { return (:not_a_member, "had voted {choice}") }
      delegation = try members[id].delegation(proposal)
      (:not_a_member, "had delegated to {members[delegation.delegate].name}")
    }
  }
}

pub const totals_header = "proposal,choice,personal,delegated,total,announced,difference\n"

pub fn total_rows(_members: [Member], proposal: Proposal, count: Count) -> Text {
  var rows = writer()
  for choice, total in totals.add_up(count.outcomes, proposal.announced) {
    rows.write_cell(proposal.name)
    rows.write_cell(choice)
    for number in [Int(total.personal), total.delegated, total.counted()] {
      rows.write_cell("{number}")
    }

    for number in [Int(total.announced), total.difference()] {
      rows.write_cell(if proposal.announced.is_empty() { "" } else { "{number}" })
    }

    rows.end_row()
  }

  rows.take_text()
}
