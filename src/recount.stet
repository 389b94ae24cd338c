// Counts a proposal again as a faulty platform would have, and says whose votes that changes.
// A recount only ever explains a difference. None of it reaches the archive's votes.
import time
import ./counting { Count, Outcome }
import ./history { Choice, Delegation, Member, MemberId, Proposal, Scope, Stance }
import ./incidents { Incident }
import ./register { Roll }
import ./timeline { Change, in_force }

pub table Mistake     | description: Str {
  late_votes          | "votes cast, changed or withdrawn after closing were taken in"
  late_delegations    | "delegations made or revoked after closing were taken in"
  non_members         | "people who weren't members at closing took part"
  first_vote          | "a member's first vote stood, though they changed or withdrew it"
  revocations_ignored | "revoked delegations stayed in force"
  broadest_first      | "the broadest delegation won, and not the most specific"
  delegation_first    | "a delegation beat the member's own vote"
  counted_twice       | "members who voted were also counted through their delegates"
  no_delegations      | "only personal votes were counted"
  one_step            | "chains were followed for exactly one step"
  no_chain_limit      | "the chain limit wasn't applied"
  limit_too_long      | "the chain limit was one step too long"
  limit_too_short     | "the chain limit was one step too short"
}

// How one member's vote differs in a recount. A second vote is added without removing the first.
pub data Shift { member: MemberId, removed: Choice?, added: Choice? }

// How many more votes the choice has after these shifts.
pub spec fn gain(shifts: [Shift], choice: Text) -> Int {
  shifts.count(shift => shift.added == choice) - shifts.count(shift => shift.removed == choice)
}

spec fn votes_for(outcomes: [Outcome], choice: Text) -> Int {
  outcomes.count(outcome => outcome is :personal(chosen) and chosen == choice)
    + outcomes.count(outcome => outcome is :delegated(vote) and vote.choice == choice)
}

// A proposal's count with its incidents, and no mistakes. Mistakes are tried on top of it.
pub data Baseline { incidents: Set<Incident> = Set(), count: Count }

// `actual` is the proposal's real count.
pub fn baseline(
  members: [Member],
  proposal: Proposal,
  take actual: Count,
  take incidents: Set<Incident>,
) -> Baseline {
  spec known = old incidents
  claim result.incidents == known and identical(result.count.roll, (old actual).roll)
  claim if known.is_empty() {
    result.count.outcomes == (old actual).outcomes
  } else {
    result.count.outcomes
      == Platform.new(proposal, known, []).count(members, (old actual).roll).outcomes
  }

  if incidents.is_empty() { return Baseline { count: actual } }
  count = Platform.new(proposal, incidents, []).count(members, actual.roll)
  Baseline { incidents, count }
}

// The votes that the incidents together change. `actual` is the proposal's real count.
pub fn Baseline.shifts_from(self, actual: Count) -> List<Shift> {
  require actual.outcomes.size == @count.outcomes.size, @count.roll.ids.size == @count.outcomes.size

  claim every choice: Text {
    votes_for(actual.outcomes, choice) + gain(result, choice) == votes_for(@count.outcomes, choice)
  }

  // Every vote that differs is named once, and no other is.
  claim result
    == range_list(0, @count.outcomes.size)
      .map(place => Shift {
        member: @count.roll.ids[place],
        removed: actual.outcomes[place].choice(),
        added: @count.outcomes[place].choice(),
      })
      .filter(shift => shift.removed != shift.added)

  var found = List<Shift>()
  for place, outcome in @count.outcomes {
    invariant every choice: Text {
      votes_for(actual.outcomes[..place], choice) + gain(found, choice)
        == votes_for(@count.outcomes[..place], choice)
    }

    (removed, added) = (actual.outcomes[place].choice(), outcome.choice())
    if removed != added {
      found.push(Shift { member: @count.roll.ids[place], removed, added })
    }
  }

  found
}

// What a voter is also counted for: their delegate's vote, if one more step is within the limit.
spec fn Platform.doubled(self, id: MemberId, member: Member, recounted: Count) -> Choice? {
  if not @mistakes.has(:counted_twice) { return none }
  (choice, steps) = match recounted.outcome((try @delegation(id, member)).delegate) {
    :personal(own) => (own, 0)
    :delegated(vote) => (vote.choice, Int(vote.steps))
    :too_far(_, _) | :dead_end(_) | :circle | :absent => return none
  }

  if @chain_limit is some(most) and steps >= most { none } else { choice }
}

// For each of the first `size` on the roll, any change to their vote, and then any second vote.
spec fn Platform.shifts_up_to(
  self,
  members: [Member],
  base: Baseline,
  recounted: Count,
  size: Int,
) -> [Shift] {
  decreases max(size, 0)

  place = size - 1
  id = base.count.roll.ids.get(place) else return []
  if id >= members.size or place >= base.count.outcomes.size or place >= recounted.outcomes.size {
    return []
  }

  var found = @shifts_up_to(members, base, recounted, place)
  change = Shift {
    member: id,
    removed: base.count.outcomes[place].choice(),
    added: recounted.outcomes[place].choice(),
  }

  if change.removed != change.added { found = found + [change] }
  if recounted.outcomes[place] is :personal(_)
      and @doubled(id, members[id], recounted) is some(choice) {
    found = found + [Shift { member: id, removed: none, added: choice }]
  }

  found
}

pub fn shifts(
  members: [Member],
  proposal: Proposal,
  base: Baseline,
  mistakes: [Mistake],
) -> List<Shift> {
  // Every vote that the mistakes would change is named once, and no other is.
  spec faulty = Platform.new(proposal, base.incidents, mistakes)
  claim result == faulty.shifts_up_to(
    members,
    base,
    faulty.count(members, base.count.roll),
    base.count.roll.ids.size,
  )

  platform = Platform.new(proposal, base.incidents, mistakes)
  recounted = platform.count(members, base.count.roll)

  var found = List<Shift>()
  for place, id in base.count.roll.ids {
    invariant found == platform.shifts_up_to(members, base, recounted, place)

    removed = base.count.outcomes[place].choice()
    added = recounted.outcomes[place].choice()
    if removed != added { found.push(Shift { member: id, removed, added }) }
    if recounted.outcomes[place] is :personal(_)
        and platform.second_vote(id, members[id], recounted) is some(choice) {
      found.push(Shift { member: id, removed: none, added: choice })
    }
  }

  found
}

// The rules that a platform with these incidents and mistakes would have applied to one proposal.
type Platform {
  proposal: read Proposal,
  incidents: read Set<Incident>,
  mistakes: [Mistake],
  closed_at: Moment,
  votes_until: Moment,
  delegations_until: Moment,
  chain_limit: Size?,
}

// Later than any time that an export can hold.
const end_of_time = Moment.from_ms(time.max_millis + 1)

// Nothing done after the announcement can have been in it, unless an incident moves the closing
// past it. If its time isn't known, any late vote on the proposal is suspect, but no late
// delegation is, since those go on changing for years.
fn Platform.new(proposal: Proposal, incidents: Set<Incident>, mistakes: [Mistake]) -> Platform {
  closed_at = moved_closing(proposal, incidents)
  after_announcement = proposal.announced_at.map(at => max(at + 1us, closed_at))
  Platform {
    proposal,
    incidents,
    mistakes,
    closed_at,
    votes_until: if mistakes.has(:late_votes) {
      after_announcement else end_of_time
    } else {
      closed_at
    },
    delegations_until: if mistakes.has(:late_delegations) {
      after_announcement else closed_at
    } else {
      closed_at
    },
    chain_limit: mistaken_limit(proposal.chain_limit, mistakes),
  }
}

fn moved_closing(proposal: Proposal, incidents: Set<Incident>) -> Moment {
  for incident in incidents {
    if incident is :closed_late(seconds) { return proposal.closed_at + 1s * seconds }
  }

  proposal.closed_at
}

fn mistaken_limit(limit: Size?, mistakes: [Mistake]) -> Size? {
  if mistakes.has(:no_delegations) { return 0 }
  if mistakes.has(:one_step) { return 1 }
  if mistakes.has(:no_chain_limit) { return none }
  steps = try limit

  // Past the largest size is no limit.
  if mistakes.has(:limit_too_long) { return Size.of(steps + 1) }
  if mistakes.has(:limit_too_short) and steps > 0 { steps - 1 } else { steps }
}

fn Platform.count(self, members: [Member], roll: Frozen<Roll>) -> Count {
  spec all = range_list(0, members.size).map(id => @stance(id, members[id]))
  claim identical(result.roll, roll) and result.outcomes.size == roll.ids.size

  // No incident or mistake gives a say to anyone who isn't on the proposal's roll.
  claim if roll.covers(members, @proposal) { counting.follows_the_rules(all, @chain_limit, result) }

  counting.resolve(roll, roll.ids.map(id => @stance(id, members[id])), @chain_limit)
}

// This is asked several times for each member in each recount, and mostly there are no incidents,
// so it's worth not hashing one then.
inline fn Platform.had(self, incident: Incident) -> Bool {
  not @incidents.is_empty() and @incidents.has(incident)
}

fn Platform.stance(self, id: MemberId, member: Member) -> Stance {
  if not @mistakes.has(:non_members) and not member.is_eligible(@closed_at) { return :not_a_member }

  vote = @vote(id, member)
  if (vote is none or @mistakes.has(:delegation_first))
      and @delegation(id, member) is some(delegation) {
    return :delegated(delegation)
  }

  :voted(vote else return :silent)
}

fn Platform.vote(self, id: MemberId, member: Member) -> Choice? {
  changes = member.vote_changes(@proposal)
  if changes.is_empty() or @had(:lost_vote(id)) { return none }
  if not @mistakes.has(:first_vote) { return in_force(changes, @votes_until) }
  cast = without_withdrawals(changes)
  first = try cast.min_by(change => change.at)
  if first.at < @votes_until { first.value } else { none }
}

fn Platform.delegation(self, id: MemberId, member: Member) -> Delegation? {
  if @had(:lost_delegations(id)) { return none }
  var scopes = [Scope.proposal, :topic, :everything]
  if @mistakes.has(:broadest_first) { scopes.reverse() }
  for scope in scopes {
    changes = member.delegation_changes(@proposal, scope)
    if changes.is_empty() or @had(:ignored_scope(scope)) { continue }
    standing = if @mistakes.has(:revocations_ignored) {
      in_force(without_withdrawals(changes), @delegations_until)
    } else {
      in_force(changes, @delegations_until)
    }

    if standing is some(delegate) { return Delegation { scope, delegate } }
  }

  none
}

// The vote that a member who voted is also given through their delegate.
fn Platform.second_vote(self, id: MemberId, member: Member, recounted: Count) -> Str? {
  if not @mistakes.has(:counted_twice) { return none }
  delegation = try @delegation(id, member)
  through = recounted.outcomes[try recounted.roll.place_of(delegation.delegate)]
  steps = 1 + if through is :delegated(vote) { vote.steps } else { 0 }
  if @chain_limit is some(most) and steps > most { none } else { through.choice() }
}

fn without_withdrawals<T: Copy>(changes: [Change<T>]) -> List<Change<T>> {
  changes.filter(change => change.value is not none)
}

// A recount departs from the real rules only where one of its incidents or mistakes says so. So
// nothing else can creep into it, and be blamed on them.
pub proof fn only_the_named_mistakes_are_made(
  id: MemberId,
  member: Member,
  proposal: Proposal,
  incidents: Set<Incident>,
  mistakes: [Mistake],
  recounted: Count,
) {
  spec platform = Platform.new(proposal, incidents, mistakes)
  spec moved = Proposal { ..proposal, closed_at: moved_closing(proposal, incidents) }
  spec keeps_votes = not mistakes.any(mistake => mistake is :late_votes | :first_vote)
    and not incidents.has(:lost_vote(id))
  spec keeps_delegations = not mistakes.any(
    mistake => mistake is :late_delegations | :revocations_ignored | :broadest_first
  )
    and not incidents.has(:lost_delegations(id))
    and not Scope.all.any(scope => incidents.has(:ignored_scope(scope)))

  claim if incidents.is_empty() { moved.closed_at == proposal.closed_at }
  claim if keeps_votes { platform.vote(id, member) == member.vote(moved) }
  claim if keeps_delegations { platform.delegation(id, member) == member.delegation(moved) }
  claim if keeps_votes
      and keeps_delegations
      and not mistakes.any(mistake => mistake is :non_members | :delegation_first) {
    platform.stance(id, member) == member.stance(moved)
  }

  // These hold whatever else is mistaken.
  claim (platform.stance(id, member) is :not_a_member)
    == not (member.is_eligible(moved.closed_at) or mistakes.has(:non_members))
  claim match platform.stance(id, member) {
    :not_a_member => true
    :voted(choice) => platform.vote(id, member) == choice
    :delegated(delegation) => platform.delegation(id, member) == delegation
      and (platform.vote(id, member) is none or mistakes.has(:delegation_first))
    :silent => platform.vote(id, member) is none and platform.delegation(id, member) is none
  }

  claim platform.chain_limit == proposal.chain_limit or any mistake in mistakes {
    mistake is :no_delegations | :one_step | :no_chain_limit | :limit_too_long | :limit_too_short
  }

  claim platform.second_vote(id, member, recounted) is none or mistakes.has(:counted_twice)
}

// Each incident does what it says, whatever the mistakes.
pub proof fn incidents_are_taken_as_fact(
  id: MemberId,
  member: Member,
  proposal: Proposal,
  incidents: Set<Incident>,
  mistakes: [Mistake],
) {
  spec platform = Platform.new(proposal, incidents, mistakes)
  spec closing = moved_closing(proposal, incidents)

  claim if incidents.any(incident => incident is :closed_late(_)) {
    any incident in incidents {
      incident is :closed_late(seconds) and closing == proposal.closed_at + 1s * seconds
    }
  } else {
    closing == proposal.closed_at
  }

  claim if incidents.has(:lost_vote(id)) { platform.vote(id, member) is none }
  claim if incidents.has(:lost_delegations(id)) { platform.delegation(id, member) is none }
  claim if platform.delegation(id, member) is some(chosen) {
    not incidents.has(:ignored_scope(chosen.scope))
  }

  // Of the scopes that aren't ignored, the most specific with a delegation in force wins.
  claim if mistakes.is_empty() and not incidents.has(:lost_delegations(id)) {
    seen = [Scope.proposal, :topic, :everything].filter(
      scope => not incidents.has(:ignored_scope(scope))
    )
    platform.delegation(id, member)
      == seen
        .filter_map(scope => Delegation {
          scope,
          delegate: try in_force(member.delegation_changes(proposal, scope), closing),
        })
        .first()
  }

  // Taking in late changes never drops one that the moved closing let in.
  claim platform.delegations_until >= closing
  claim platform.votes_until >= min(closing, end_of_time)
}
