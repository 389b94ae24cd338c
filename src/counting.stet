// Turns the members' stances on one proposal into at most one vote each.
part counting_proofs, later_changes

import ./chains { reached }
import ./history {
  Choice, Member, MemberId, Proposal, Stance, have_same_past, moved_stance, new_id,
}
import ./register { Place, Register, Roll }

pub data DelegatedVote { choice: Choice, cast_by: MemberId, steps: Size }

pub type Outcome =
  | personal(Choice)
  | delegated(DelegatedVote)
  | too_far(voter: MemberId, steps: Size)
  | dead_end(last: MemberId)  // The chain stops at someone who has no vote.
  | circle
  | absent  // They weren't a member, or neither voted nor delegated.

pub fn Outcome.choice(self) -> Str? {
  match self {
    :personal(choice) => choice
    :delegated(vote) => vote.choice
    :too_far(_, _) | :dead_end(_) | :circle | :absent => none
  }
}

// The real count of a proposal, or a recount. Both lists are by place on the roll, which all the
// counts of one proposal share. Within a stance or an outcome, members are named by id.
pub data Count { roll: Frozen<Roll>, stances: List<Stance>, outcomes: List<Outcome> }

// Any member's outcome, whether they're on the roll or not.
pub spec fn Count.outcome(self, id: Int) -> Outcome {
  place = @roll.ids.find_where(each => each == id) else return :absent
  @outcomes.get(place) else :absent
}

// Each circle in which nobody voted, in the order of its delegations.
pub fn Count.circles(self) -> List<List<MemberId>> {
  by_place = chains.circles(next_places(@roll, @stances))
  by_place.map(places => places.map(place => @roll.ids[place]))
}

// Where each member's delegate is on the roll. It's none for a delegate who isn't on it.
fn next_places(roll: Roll, stances: [Stance]) -> List<Place?> {
  claim are_next_places(roll, stances, result)

  stances.map(stance => {
    :delegated(delegation) = stance else return none
    roll.place_of(delegation.delegate)
  })
}

// Only a member who didn't vote passes their say on. The rules below are about all the members, so
// their `stances` are by id.
spec fn delegates(stances: [Stance]) -> [MemberId?] {
  claim result.size == stances.size
  claim every id, stance in stances {
    match stance {
      :delegated(delegation) => result[id] == delegation.delegate
      :not_a_member | :voted(_) | :silent => result[id] is none
    }
  }

  stances.map(stance => if stance is :delegated(delegation) { delegation.delegate } else { none })
}

// Exactly `steps` delegations lead from the member to someone who voted, and the limit allows that.
spec fn leads_to_vote(stances: [Stance], limit: Size?, id: Int, vote: DelegatedVote) -> Bool {
  vote.steps >= 1
    and (limit is none or (limit is some(most) and vote.steps <= most))
    and reached(delegates(stances), id, vote.steps) == vote.cast_by
    and vote.cast_by < stances.size
    and stances[vote.cast_by] is :voted(choice)
    and choice == vote.choice
}

pub spec fn is_fair(stances: [Stance], limit: Size?, id: Int, outcome: Outcome) -> Bool {
  0 <= id < stances.size and match stances[id] {
    :not_a_member | :silent => outcome is :absent
    :voted(choice) => outcome is :personal(counted) and counted == choice
    :delegated(_) => match outcome {
      :personal(_) | :absent => false
      :delegated(vote) => leads_to_vote(stances, limit, id, vote)
      :too_far(_, _) | :dead_end(_) | :circle => every vote: DelegatedVote {
        not leads_to_vote(stances, limit, id, vote)
      }
    }
  }
}

// A delegation that came to nothing is given its real reason, and the right person and distance.
pub spec fn has_right_reason(stances: [Stance], limit: Size?, id: Int, outcome: Outcome) -> Bool {
  next = delegates(stances)
  match outcome {
    :too_far(voter, steps) => reached(next, id, steps) == voter
      and stances.get(voter) is some(:voted(_))
      and limit is some(most)
      and steps > most
    :dead_end(last) => stances.get(last) is some(:not_a_member | :silent)
      and any steps: Size { reached(next, id, steps) == last }
    :circle => chains.is_end_of(next, id, :circles)
    :personal(_) | :delegated(_) | :absent => true
  }
}

// `stances` has those of the members on the roll, and nobody else in `all` has spoken.
pub spec fn is_excerpt(all: [Stance], roll: Roll, stances: [Stance]) -> Bool {
  all.size == roll.member_count
    and stances.size == roll.ids.size
    and (every place, id in roll.ids { id < all.size and stances[place] == all[id] })
    and every id, stance in all { roll.ids.has(id) or stance is :not_a_member | :silent }
}

// This is where places turn into ids: `end` has a place on the roll, and an outcome has an id.
fn outcome_at(
  roll: Roll,
  stances: [Stance],
  limit: Size?,
  place: Place,
  end: chains.End,
) -> Outcome {
  match stances[place] {
    :not_a_member | :silent => :absent
    :voted(choice) => :personal(choice)
    :delegated(_) => {
      :stops(last_place, steps) = end else return :circle
      last_id = roll.ids[last_place]
      match stances[last_place] {
        :not_a_member | :silent => :dead_end(last_id)
        :delegated(off_the_roll) => :dead_end(off_the_roll.delegate)
        :voted(_) if limit is some(most) and steps > most => :too_far(last_id, steps)
        :voted(choice) => :delegated(DelegatedVote { choice, cast_by: last_id, steps })
      }
    }
  }
}

// `stances` has one for each place on the roll.
pub fn resolve(take roll: Frozen<Roll>, take stances: List<Stance>, limit: Size?) -> Count {
  claim identical(result.roll, old roll) and identical(result.stances, old stances)
  claim result.outcomes.size == result.stances.size
  claim every all: List<Stance> {
    if is_excerpt(all, result.roll, result.stances) { follows_the_rules(all, limit, result) }
  }

  next = next_places(roll, stances)
  ends = chains.follow(next)
  outcomes =
    List.filled_by(stances.size, place => outcome_at(roll, stances, limit, place, ends[place]))
  counted = Count { roll, stances, outcomes }
  prove every all: List<Stance> {
    if is_excerpt(all, counted.roll, counted.stances) { follows_the_rules(all, limit, counted) }
  } by {
    the_roll_is_enough(all, counted, limit, next, ends)
  }

  counted
}

// Every member's outcome is right, whether they're on the roll or not.
pub spec fn follows_the_rules(all: [Stance], limit: Size?, counted: Count) -> Bool {
  every id in 0..all.size {
    is_fair(all, limit, id, counted.outcome(id))
      and has_right_reason(all, limit, id, counted.outcome(id))
  }
}

pub spec fn stances_on(members: [Member], proposal: Proposal) -> [Stance] {
  members.map(member => member.stance(proposal))
}

pub spec fn is_count_of(members: [Member], proposal: Proposal, counted: Count) -> Bool {
  all = stances_on(members, proposal)
  counted.roll.covers(members, proposal)
    and is_excerpt(all, counted.roll, counted.stances)
    and counted.outcomes.size == counted.stances.size
    and follows_the_rules(all, proposal.chain_limit, counted)
}

pub fn count(register: Register, proposal: Proposal) -> Count {
  spec members = register.members
  claim is_count_of(members, proposal, result)
  claim result.outcomes == resolve(result.roll, result.stances, proposal.chain_limit).outcomes

  // Everyone who spoke in time is on the roll, so they get a vote or are told why not.
  claim every id, member in members {
    if member.vote(proposal) is not none or member.delegation(proposal) is not none {
      result.roll.ids.has(id)
    }
  }

  // No outsider gets a say, nobody's own vote is overruled, and no vote comes from nowhere.
  claim every id, member in members {
    if not member.is_eligible(proposal.closed_at) {
      result.outcome(id).choice() is none
    } else if member.vote(proposal) is some(choice) {
      result.outcome(id) == :personal(choice)
    }
  }

  claim every outcome in result.outcomes {
    if outcome is :delegated(vote) { result.outcome(vote.cast_by) == :personal(vote.choice) }
  }

  roll = register.roll(proposal)
  stances = roll.ids.map(id => register.members[id].stance(proposal))
  resolve(Frozen.of(roll), stances, proposal.chain_limit)
}

// A count is given no other proposal, so these are the only totals that could sway it.
pub proof fn announced_totals_change_no_vote(
  register: Register,
  proposal: Proposal,
  announced: Map<Choice, Size>,
) {
  spec reannounced = Proposal { ..proposal, announced }
  claim every id: Int {
    count(register, reannounced).outcome(id) == count(register, proposal).outcome(id)
  }
}

// A group whose members all delegate within it has no votes. That covers a circle, with or without
// those who delegate into it.
pub proof fn a_circle_yields_no_votes(
  stances: [Stance],
  limit: Size?,
  group: [MemberId],
  id: MemberId,
  outcome: Outcome,
) {
  require every each in group {
    each < stances.size
      and stances[each] is :delegated(delegation)
      and group.has(delegation.delegate)
  }

  require group.has(id), is_fair(stances, limit, id, outcome)

  claim outcome.choice() is none

  if outcome is :delegated(vote) {
    chains.stays_in_group(delegates(stances), group, id, vote.steps)
  }
}

// Only one outcome is both fair and rightly reasoned. `stances` and `end` are by id.
proof fn the_end_decides(
  stances: [Stance],
  limit: Size?,
  id: MemberId,
  outcome: Outcome,
  end: chains.End,
) {
  require is_fair(stances, limit, id, outcome), has_right_reason(stances, limit, id, outcome)
  require chains.is_end_of(delegates(stances), id, end)

  claim outcome == outcome_of(stances, limit, id, end)

  next = delegates(stances)
  match outcome {
    :delegated(vote) => chains.has_one_end(next, id, end, vote.cast_by, vote.steps)
    :too_far(voter, steps) => chains.has_one_end(next, id, end, voter, steps)
    :dead_end(last) => {
      prove every steps: Size {
        if reached(next, id, steps) == last { end == :stops(last, steps) }
      } by {
        chains.has_one_end(next, id, end, last, steps)
      }
    }
    :circle => if end is :stops(last, steps) { chains.has_one_end(next, id, :circles, last, steps) }
    :personal(_) | :absent => {}
  }
}

// A member is told that the limit cost them their vote exactly when they'd have had one without it.
pub proof fn the_limit_is_blamed_rightly(
  stances: [Stance],
  limit: Size?,
  id: MemberId,
  limited: Outcome,
  unlimited: Outcome,
) {
  require is_fair(stances, limit, id, limited), has_right_reason(stances, limit, id, limited)
  require is_fair(stances, none, id, unlimited)

  claim (limited is :too_far(_, _)) == (limited.choice() is none and unlimited.choice() is not none)

  if limited is :too_far(voter, steps) and stances[voter] is :voted(choice) {
    prove leads_to_vote(stances, none, id, DelegatedVote { choice, cast_by: voter, steps })
  }

  if unlimited is :delegated(vote) {
    the_end_decides(stances, limit, id, limited, :stops(vote.cast_by, vote.steps))
  }
}
