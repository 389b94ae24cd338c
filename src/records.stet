// The archive's uncounted.csv and totals.csv.
import csv
import time { Timestamp }
import ./counting { Count }
import ./history { Member, Proposal }
import ./register { Place, Register }
import ./totals { Totals }

// Names are written exactly as they are, so that they match votes.csv.
fn writer() -> csv.Writer { csv.Writer.for_programs(',', line_ending: :lf) }

// Rows are written a proposal at a time, since delegation can make them far larger than the export.
pub fn write_uncounted<E>(register: Register, proposals: [Proposal], add: fn([u8]) fails E) {
  add("proposal,member,reason,detail\n")
  for proposal in proposals {
    add(uncounted_rows(register.members, proposal, counting.count(register, proposal)))
  }
}

// Answers a member who asks why their vote or their delegation isn't in the archive.
pub fn uncounted_rows(members: [Member], proposal: Proposal, count: Count) -> Text {
  var rows = writer()
  for place, id in count.roll.ids {
    member = members[id]
    if loss(members, proposal, count, place) is some((reason, detail)) {
      rows.write_row([proposal.name, member.name, reason.name, detail])
    }

    for change in member.vote_changes(proposal) {
      if change.at < proposal.closed_at { continue }
      action = if change.value is some(choice) { "voted {choice}" } else { "withdrew their vote" }
      detail = "{action} at {Timestamp.of(change.at)}"
      rows.write_row([proposal.name, member.name, Reason.too_late.name, detail])
    }
  }

  rows.take_text()
}

type Reason = circle | chain_limit | dead_end | not_a_member | too_late

// Why the member has no vote, though they had voted or delegated in time.
fn loss(members: [Member], proposal: Proposal, count: Count, place: Place) -> (Reason, Text)? {
  // Everyone who spoke in time and has no vote is told why. Only an outsider is called one.
  spec member = members[count.roll.ids[place]]
  spec has_spoken = member.vote(proposal) is not none or member.delegation(proposal) is not none
  claim if counting.is_count_of(members, proposal, count) {
    (result is not none) == (has_spoken and count.outcomes[place].choice() is none)
  }

  claim if counting.is_count_of(members, proposal, count) and result is some((reason, _)) {
    match reason {
      :circle => count.outcomes[place] is :circle
      :chain_limit => count.outcomes[place] is :too_far(_, _)
      :dead_end => count.outcomes[place] is :dead_end(_)
      :not_a_member => not member.is_eligible(proposal.closed_at)
      :too_late => false
    }
  }

  match count.outcomes[place] {
    :personal(_) | :delegated(_) => none
    :circle => (:circle, "the chain runs into a circle in which nobody voted")
    :too_far(voter, steps) =>
      (:chain_limit, "{members[voter].name} voted, but is {steps.with_noun("step", "steps")} away")
    :dead_end(last) => {
      why = if members[last].is_eligible(proposal.closed_at) {
        "had no vote or delegate"
      } else {
        "wasn't a member"
      }

      (:dead_end, "the chain stops at {members[last].name}, who {why} at closing")
    }
    :absent => {
      id = count.roll.ids[place]
      if members[id].vote(proposal) is some(choice) { return (:not_a_member, "had voted {choice}") }
      delegation = try members[id].delegation(proposal)
      (:not_a_member, "had delegated to {members[delegation.delegate].name}")
    }
  }
}

// `all_totals` has those of each proposal.
pub fn write_totals<E>(proposals: [Proposal], all_totals: [Totals], add: fn([u8]) fails E) {
  require all_totals.size == proposals.size

  add("proposal,choice,personal,delegated,total,announced,difference\n")
  for position, proposal in proposals { add(total_rows(proposal, all_totals[position])) }
}

pub fn total_rows(proposal: Proposal, by_choice: Totals) -> Text {
  var rows = writer()
  for choice, total in by_choice {
    rows.write_cell(proposal.name)
    rows.write_cell(choice)
    for number in [Int(total.personal), total.delegated, total.counted()] {
      rows.write_cell("{number}")
    }

    for number in [Int(total.announced), total.difference()] {
      rows.write_cell(if proposal.announced.is_empty() { "" } else { "{number}" })
    }

    rows.end_row()
  }

  rows.take_text()
}
