// What the old platform recorded, and where each member stood on a proposal when it closed.
import ./register { Register }
import ./timeline { Change, in_force, only_the_past_matters, past, values_leave_the_order }

pub type Choice = Text

// A member's position among all the members, in the order of members.csv. A position on one
// proposal's roll is a `register.Place`.
pub type MemberId = Size

pub data History {
  register: Register,
  proposals: List<Proposal> = [],  // Only those that have closed.
  still_open: List<Text> = [],
  unended_files: List<Text> = [],  // Those with no final line break, which may have been cut short.
}

// The archive knows members and proposals only by name, so two with one name would vote twice.
pub spec fn have_unique_names(members: [Member], proposals: [Proposal]) -> Bool {
  (every i, member in members {
    every j in 0..i { members[j].name != member.name }
  })
    and every i, proposal in proposals {
      every j in 0..i { proposals[j].name != proposal.name }
    }
}

pub spec fn History.has_unique_names(self) -> Bool {
  have_unique_names(@register.members, @proposals)
}

pub fn History.closed_names(self) -> Set<Text> { Set.of(@proposals.map(proposal => proposal.name)) }

// The message for a name that no closed proposal has.
pub fn History.why_not_closed(self, name: Str) -> Text {
  problem = if @still_open.has(name) { "hasn't closed" } else { "isn't in proposals.csv" }
  "\"{name}\" {problem}"
}

pub data Proposal {
  name: Text,
  topic: Text? = none,
  closed_at: Moment,
  chain_limit: Size? = none,
  announced_at: Moment? = none,
  announced: Map<Choice, Size> = Map(),  // Empty if no totals were announced.
}

pub data Period { joined_at: Moment, left_at: Moment? = none }

// It starts no earlier, ends no later, and isn't the same period. One of the two rows is then
// likely to be stale, and the longer would let someone vote who wasn't a member.
pub spec fn lies_inside(inner: Period, outer: Period) -> Bool {
  ends_no_later = match outer.left_at {
    some(last) => inner.left_at is some(left_at) and left_at <= last
    none => true
  }

  inner.joined_at >= outer.joined_at and ends_no_later and inner != outer
}

pub spec fn has_nesting(periods: [Period]) -> Bool {
  any inner in periods {
    any outer in periods { lies_inside(inner, outer) }
  }
}

// Returns a period that lies inside another, and that other.
pub fn find_nesting(periods: [Period]) -> (Period, Period)? {
  claim (result is not none) == has_nesting(periods)
  claim if result is some((inner, outer)) {
    periods.has(inner) and periods.has(outer) and lies_inside(inner, outer)
  }

  // Taken in order, each that isn't a repeat has to start and end after the one before it.
  ordered = periods.sorted_by(period => period.joined_at)
  for next in 1..ordered.size {
    invariant every i in 0..min(next, ordered.size) {
      every j in 0..i {
        ordered[j] == ordered[i]
          or (ordered[j].joined_at < ordered[i].joined_at and ordered[j].ends_before(ordered[i]))
      }
    }

    (first, second) = (ordered[next - 1], ordered[next])
    if first == second { continue }
    if not first.ends_before(second) { return (second, first) }
    if first.joined_at == second.joined_at { return (first, second) }
  }

  none
}

fn Period.ends_before(self, other: Period) -> Bool {
  left_at = @left_at else return false
  left_at < (other.left_at else return true)
}

pub data Member {
  name: Text,
  periods: List<Period> = [],
  votes: Map<Text, List<Change<Choice>>> = Map(),  // By proposal.
  for_everything: List<Change<MemberId>> = [],
  for_topics: Map<Text, List<Change<MemberId>>> = Map(),
  for_proposals: Map<Text, List<Change<MemberId>>> = Map(),
}

pub type Scope = proposal | topic | everything
pub data Delegation { scope: Scope, delegate: MemberId }
pub type Stance = not_a_member | voted(Choice) | delegated(Delegation) | silent

// As with any change, joining or leaving at the very time comes too late to matter.
pub fn Member.is_eligible(self, time: Moment) -> Bool {
  claim result == any period in @periods {
    period.joined_at < time and not (period.left_at is some(left_at) and left_at < time)
  }

  @periods.any(period => period.joined_at < time <= (period.left_at else time))
}

// Every recount asks this for each member on the roll, and many of their maps are empty, so it's
// worth not hashing the name then.
inline fn changes_under<T>(changes: Map<Text, List<Change<T>>>, name: Str) -> [Change<T>] {
  if changes.is_empty() { return [] }
  changes.get(name) else return []
}

pub fn Member.vote_changes(self, proposal: Proposal) -> [Change<Choice>] {
  changes_under(@votes, proposal.name)
}

// The changes to the one delegation of this scope that bears on the proposal.
pub fn Member.delegation_changes(self, proposal: Proposal, scope: Scope) -> [Change<MemberId>] {
  match scope {
    :proposal => changes_under(@for_proposals, proposal.name)
    :topic => changes_under(@for_topics, proposal.topic else return [])
    :everything => @for_everything
  }
}

// Whether any of the member's rows bears on the proposal, whatever its time.
pub spec fn Member.has_rows_on(self, proposal: Proposal) -> Bool {
  @vote_changes(proposal).size > 0
    or any scope: Scope { @delegation_changes(proposal, scope).size > 0 }
}

// The member's own vote at closing.
pub fn Member.vote(self, proposal: Proposal) -> Choice? {
  in_force(@vote_changes(proposal), proposal.closed_at)
}

fn Member.delegate(self, proposal: Proposal, scope: Scope) -> MemberId? {
  in_force(@delegation_changes(proposal, scope), proposal.closed_at)
}

spec fn breadth(scope: Scope) -> Int {
  match scope {
    :proposal => 1
    :topic => 2
    :everything => 3
  }
}

// The most specific delegation in force at closing.
pub fn Member.delegation(self, proposal: Proposal) -> Delegation? {
  claim if result is some(chosen) { @delegate(proposal, chosen.scope) == chosen.delegate }
  claim every scope: Scope {
    if @delegate(proposal, scope) is not none {
      result is some(chosen) and breadth(chosen.scope) <= breadth(scope)
    }
  }

  for scope in [Scope.proposal, :topic, :everything] {
    if @delegate(proposal, scope) is some(delegate) { return Delegation { scope, delegate } }
  }

  none
}

pub fn Member.stance(self, proposal: Proposal) -> Stance {
  claim (result is :not_a_member) == not @is_eligible(proposal.closed_at)
  claim match result {
    :not_a_member => true
    :voted(choice) => @vote(proposal) == choice
    :delegated(delegation) => @vote(proposal) is none and @delegation(proposal) == delegation
    :silent => @vote(proposal) is none and @delegation(proposal) is none
  }

  if not @is_eligible(proposal.closed_at) { return :not_a_member }
  if @vote(proposal) is some(choice) { return :voted(choice) }
  if @delegation(proposal) is some(delegation) { :delegated(delegation) } else { :silent }
}

// Another export may list the members in other positions. `moved[id]` is a member's id there.
pub spec fn new_id(moved: [MemberId], id: MemberId) -> MemberId { moved.get(id) else id }

spec fn moved_change(moved: [MemberId], change: Change<MemberId>) -> Change<MemberId> {
  delegate = change.value else return change
  Change { at: change.at, value: new_id(moved, delegate) }
}

pub spec fn moved_stance(moved: [MemberId], stance: Stance) -> Stance {
  :delegated(delegation) = stance else return stance
  :delegated(Delegation { ..delegation, delegate: new_id(moved, delegation.delegate) })
}

// Two records of a member that differ only in what was done at or after closing, and in the ids by
// which they know their delegates.
pub spec fn have_same_past(a: Member, b: Member, proposal: Proposal, moved: [MemberId]) -> Bool {
  time = proposal.closed_at
  past_periods(a.periods, time) == past_periods(b.periods, time)
    and past(a.vote_changes(proposal), time) == past(b.vote_changes(proposal), time)
    and every scope: Scope {
      past(a.delegation_changes(proposal, scope), time).map(change => moved_change(moved, change))
        == past(b.delegation_changes(proposal, scope), time)
    }
}

// The periods as they would have been exported at `time`.
spec fn past_periods(periods: [Period], time: Moment) -> [Period] {
  periods.filter(period => period.joined_at < time).map(period => {
    has_left = period.left_at is some(left_at) and left_at < time
    Period { joined_at: period.joined_at, left_at: if has_left { period.left_at } else { none } }
  })
}

pub proof fn later_changes_leave_the_stance(
  a: Member,
  b: Member,
  proposal: Proposal,
  moved: [MemberId],
) {
  require have_same_past(a, b, proposal, moved)

  claim moved_stance(moved, a.stance(proposal)) == b.stance(proposal)

  time = proposal.closed_at
  only_the_past_matters(a.vote_changes(proposal), time)
  only_the_past_matters(b.vote_changes(proposal), time)
  prove every scope: Scope {
    a.delegate(proposal, scope).map(id => new_id(moved, id)) == b.delegate(proposal, scope)
  } by {
    values_leave_the_order(
      past(a.delegation_changes(proposal, scope), time),
      time,
      change => moved_change(moved, change),
    )
    only_the_past_matters(a.delegation_changes(proposal, scope), time)
    only_the_past_matters(b.delegation_changes(proposal, scope), time)  // The two pasts are equal.
  }

  prove a.is_eligible(time) == past_periods(a.periods, time).any(period => period.left_at is none)
  prove b.is_eligible(time) == past_periods(b.periods, time).any(period => period.left_at is none)
}
