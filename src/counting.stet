// Turns the members' stances on one proposal into at most one vote each.
part later_changes

import ./chains { MemberId, reached }
import ./history { Choice, Member, Proposal, Stance, have_same_past, moved_stance, new_id }

pub data DelegatedVote { choice: Choice, cast_by: MemberId, steps: Size }

pub type Outcome =
  | personal(Choice)
  | delegated(DelegatedVote)
  | too_far(voter: MemberId, steps: Size)
  | dead_end(last: MemberId)  // The chain stops at someone who has no vote.
  | circle
  | absent  // They weren't a member, or neither voted nor delegated.

pub fn Outcome.choice(self) -> Str? {
  match self {
    :personal(choice) => choice
    :delegated(vote) => vote.choice
    :too_far(_, _) | :dead_end(_) | :circle | :absent => none
  }
}

// Both lists have an item for each member.
pub data Count { stances: List<Stance>, outcomes: List<Outcome> }

// Only a member who didn't vote passes their say on.
pub fn delegates(stances: [Stance]) -> List<MemberId?> {
  claim result.size == stances.size
  claim every member, stance in stances {
    match stance {
      :delegated(delegation) => result[member] == delegation.delegate
      :not_a_member | :voted(_) | :silent => result[member] is none
    }
  }

  stances.map(stance => if stance is :delegated(delegation) { delegation.delegate } else { none })
}

// Exactly `steps` delegations lead from the member to someone who voted, and the limit allows that.
spec fn leads_to_vote(stances: [Stance], limit: Size?, member: Int, vote: DelegatedVote) -> Bool {
  vote.steps >= 1
    and (limit is none or (limit is some(most) and vote.steps <= most))
    and reached(delegates(stances), member, vote.steps) == vote.cast_by
    and vote.cast_by < stances.size
    and stances[vote.cast_by] is :voted(choice)
    and choice == vote.choice
}

pub spec fn is_fair(stances: [Stance], limit: Size?, member: Int, outcome: Outcome) -> Bool {
  0 <= member < stances.size and match stances[member] {
    :not_a_member | :silent => outcome is :absent
    :voted(choice) => outcome is :personal(counted) and counted == choice
    :delegated(_) => match outcome {
      :personal(_) | :absent => false
      :delegated(vote) => leads_to_vote(stances, limit, member, vote)
      :too_far(_, _) | :dead_end(_) | :circle => every vote: DelegatedVote {
        not leads_to_vote(stances, limit, member, vote)
      }
    }
  }
}

// A delegation that came to nothing is given its real reason, and the right person and distance.
pub spec fn has_right_reason(
  stances: [Stance],
  limit: Size?,
  member: Int,
  outcome: Outcome,
) -> Bool {
  next = delegates(stances)
  match outcome {
    :too_far(voter, steps) => reached(next, member, steps) == voter
      and stances.get(voter) is some(:voted(_))
      and limit is some(most)
      and steps > most
    :dead_end(last) => stances.get(last) is some(:not_a_member | :silent)
      and any steps: Size { reached(next, member, steps) == last }
    :circle => chains.is_end_of(next, member, :circles)
    :personal(_) | :delegated(_) | :absent => true
  }
}

fn outcome_of(stances: [Stance], limit: Size?, member: MemberId, end: chains.End) -> Outcome {
  match stances[member] {
    :not_a_member | :silent => :absent
    :voted(choice) => :personal(choice)
    :delegated(_) => {
      :stops(last, steps) = end else return :circle
      :voted(choice) = stances[last] else return :dead_end(last)
      if limit is some(most) and steps > most { return :too_far(last, steps) }
      :delegated(DelegatedVote { choice, cast_by: last, steps })
    }
  }
}

pub fn resolve(stances: [Stance], limit: Size?) -> List<Outcome> {
  claim result.size == stances.size
  claim every member, outcome in result { is_fair(stances, limit, member, outcome) }
  claim every member, outcome in result { has_right_reason(stances, limit, member, outcome) }

  ends = chains.follow(delegates(stances))
  var outcomes = List<Outcome>()
  for member, end in ends {
    invariant outcomes.size == member

    outcome = outcome_of(stances, limit, member, end)
    prove every vote: DelegatedVote {
      if leads_to_vote(stances, limit, member, vote) { end == :stops(vote.cast_by, vote.steps) }
    } by {
      chains.has_one_end(delegates(stances), member, end, vote.cast_by, vote.steps)
    }

    outcomes.push(outcome)
  }

  outcomes
}

fn stances_on(members: [Member], proposal: Proposal) -> List<Stance> {
  members.map(member => member.stance(proposal))
}

pub spec fn is_count_of(members: [Member], proposal: Proposal, counted: Count) -> Bool {
  counted.stances.size == members.size
    and counted.outcomes.size == members.size
    and (every id, member in members { counted.stances[id] == member.stance(proposal) })
    and every id, outcome in counted.outcomes {
      is_fair(counted.stances, proposal.chain_limit, id, outcome)
        and has_right_reason(counted.stances, proposal.chain_limit, id, outcome)
    }
}

pub fn count(members: [Member], proposal: Proposal) -> Count {
  claim is_count_of(members, proposal, result)
  claim result.outcomes == resolve(stances_on(members, proposal), proposal.chain_limit)

  // No outsider gets a say, nobody's own vote is overruled, and no vote comes from nowhere.
  claim every id, member in members {
    if not member.is_eligible(proposal.closed_at) {
      result.outcomes[id].choice() is none
    } else if member.vote(proposal) is some(choice) {
      result.outcomes[id] == :personal(choice)
    }
  }

  claim every outcome in result.outcomes {
    if outcome is :delegated(vote) { result.outcomes[vote.cast_by] == :personal(vote.choice) }
  }

  stances = stances_on(members, proposal)
  Count { outcomes: resolve(stances, proposal.chain_limit), stances }
}

// A count is given no other proposal, so these are the only totals that could sway it.
pub proof fn announced_totals_change_no_vote(
  members: [Member],
  proposal: Proposal,
  announced: Map<Choice, Size>,
) {
  spec reannounced = Proposal { ..proposal, announced }
  claim count(members, reannounced).outcomes == count(members, proposal).outcomes
}

// A group whose members all delegate within it has no votes. That covers a circle, with or without
// those who delegate into it.
pub proof fn a_circle_yields_no_votes(
  stances: [Stance],
  limit: Size?,
  group: [MemberId],
  member: MemberId,
  outcome: Outcome,
) {
  require every id in group {
    id < stances.size and stances[id] is :delegated(delegation) and group.has(delegation.delegate)
  }

  require group.has(member), is_fair(stances, limit, member, outcome)

  claim outcome.choice() is none

  if outcome is :delegated(vote) {
    chains.stays_in_group(delegates(stances), group, member, vote.steps)
  }
}

// Only one outcome is both fair and rightly reasoned.
proof fn the_end_decides(
  stances: [Stance],
  limit: Size?,
  member: MemberId,
  outcome: Outcome,
  end: chains.End,
) {
  require is_fair(stances, limit, member, outcome),
    has_right_reason(stances, limit, member, outcome)
  require chains.is_end_of(delegates(stances), member, end)

  claim outcome == outcome_of(stances, limit, member, end)

  next = delegates(stances)
  match outcome {
    :delegated(vote) => chains.has_one_end(next, member, end, vote.cast_by, vote.steps)
    :too_far(voter, steps) => chains.has_one_end(next, member, end, voter, steps)
    :dead_end(last) => {
      prove every steps: Size {
        if reached(next, member, steps) == last { end == :stops(last, steps) }
      } by {
        chains.has_one_end(next, member, end, last, steps)
      }
    }
    :circle => if end is :stops(last, steps) {
      chains.has_one_end(next, member, :circles, last, steps)
    }
    :personal(_) | :absent => {}
  }
}

// A member is told that the limit cost them their vote exactly when they'd have had one without it.
pub proof fn the_limit_is_blamed_rightly(
  stances: [Stance],
  limit: Size?,
  member: MemberId,
  limited: Outcome,
  unlimited: Outcome,
) {
  require is_fair(stances, limit, member, limited),
    has_right_reason(stances, limit, member, limited)
  require is_fair(stances, none, member, unlimited)

  claim (limited is :too_far(_, _)) == (limited.choice() is none and unlimited.choice() is not none)

  if limited is :too_far(voter, steps) and stances[voter] is :voted(choice) {
    prove leads_to_vote(stances, none, member, DelegatedVote { choice, cast_by: voter, steps })
  }

  if unlimited is :delegated(vote) {
    the_end_decides(stances, limit, member, limited, :stops(vote.cast_by, vote.steps))
  }
}
