// Proves that a later export gives a closed proposal the same votes, whoever has joined since,
// whatever idle members it adds, and in whatever order it lists the members.
part of counting

// Each member of `earlier` is in `later`, at `moved[id]`, and had done the same things by closing.
// Everyone else in `later` has no row that bears on the proposal, or joined at or after closing.
pub spec fn is_later_export(
  earlier: [Member],
  later: [Member],
  moved: [MemberId],
  proposal: Proposal,
) -> Bool {
  moved.size == earlier.size
    and (every id, member in earlier {
      moved[id] < later.size
        and later[moved[id]].name == member.name
        and have_same_past(member, later[moved[id]], proposal, moved)
    })
    and every id, member in later {
      moved.has(id)
        or not member.has_rows_on(proposal)
        or every period in member.periods { period.joined_at >= proposal.closed_at }
    }
}

// The same outcome, which names the same person by their new id.
pub spec fn moved_outcome(moved: [MemberId], outcome: Outcome) -> Outcome {
  match outcome {
    :delegated(vote) => :delegated(DelegatedVote { ..vote, cast_by: new_id(moved, vote.cast_by) })
    :too_far(voter, steps) => :too_far(new_id(moved, voter), steps)
    :dead_end(last) => :dead_end(new_id(moved, last))
    :personal(_) | :circle | :absent => outcome
  }
}

pub proof fn later_changes_leave_the_count(
  earlier: [Member],
  later: [Member],
  moved: [MemberId],
  proposal: Proposal,
  was: Count,
  now: Count,
) {
  require is_later_export(earlier, later, moved, proposal)
  require is_count_of(earlier, proposal, was), is_count_of(later, proposal, now)

  spec old_stances = stances_on(earlier, proposal)
  spec new_stances = stances_on(later, proposal)
  claim every id in 0..earlier.size {
    new_stances[moved[id]] == moved_stance(moved, old_stances[id])
  }

  claim every id in 0..earlier.size {
    now.outcome(moved[id]) == moved_outcome(moved, was.outcome(id))
  }

  claim every id in 0..later.size { moved.has(id) or now.outcome(id) is :absent }

  prove every id in 0..earlier.size {
    new_stances[moved[id]] == moved_stance(moved, old_stances[id])
  } by {
    history.later_changes_leave_the_stance(earlier[id], later[moved[id]], proposal, moved)
  }

  prove every id in 0..earlier.size {
    now.outcome(moved[id]) == moved_outcome(moved, was.outcome(id))
  } by {
    the_outcome_moves(
      old_stances,
      new_stances,
      moved,
      proposal.chain_limit,
      id,
      was.outcome(id),
      now.outcome(moved[id]),
    )
  }
}

spec fn keeps_stances(earlier: [Stance], later: [Stance], moved: [MemberId]) -> Bool {
  moved.size == earlier.size and every id, stance in earlier {
    moved[id] < later.size and later[moved[id]] == moved_stance(moved, stance)
  }
}

proof fn the_chain_moves(
  earlier: [Stance],
  later: [Stance],
  moved: [MemberId],
  id: MemberId,
  steps: Int,
) {
  require keeps_stances(earlier, later, moved), id < earlier.size

  claim if reached(delegates(earlier), id, steps) is some(found) {
    reached(delegates(later), moved[id], steps) == moved[found]
  }

  decreases max(steps, 0)

  if steps > 0 and earlier[id] is :delegated(delegation) and delegation.delegate < earlier.size {
    the_chain_moves(earlier, later, moved, delegation.delegate, steps - 1)
  }
}

proof fn the_outcome_moves(
  earlier: [Stance],
  later: [Stance],
  moved: [MemberId],
  limit: Size?,
  id: MemberId,
  was: Outcome,
  now: Outcome,
) {
  require keeps_stances(earlier, later, moved), id < earlier.size
  require is_fair(earlier, limit, id, was), has_right_reason(earlier, limit, id, was)
  require is_fair(later, limit, moved[id], now), has_right_reason(later, limit, moved[id], now)

  claim now == moved_outcome(moved, was)

  prove every steps: Int {
    if reached(delegates(earlier), id, steps) is some(found) {
      reached(delegates(later), moved[id], steps) == moved[found]
    }
  } by {
    the_chain_moves(earlier, later, moved, id, steps)
  }

  match was {
    :delegated(vote) =>
      the_end_decides(later, limit, moved[id], now, :stops(moved[vote.cast_by], vote.steps))
    :too_far(voter, steps) =>
      the_end_decides(later, limit, moved[id], now, :stops(moved[voter], steps))
    :dead_end(last) => {
      prove every steps: Size {
        if reached(delegates(earlier), id, steps) == last { now == :dead_end(moved[last]) }
      } by {
        the_end_decides(later, limit, moved[id], now, :stops(moved[last], steps))
      }
    }
    :circle => the_end_decides(later, limit, moved[id], now, :circles)
    :personal(_) | :absent => {}
  }
}
