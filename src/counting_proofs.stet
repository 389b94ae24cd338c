// Proves that following chains among the members on a roll gives what it would among them all.
// Wherever there's a roll, `all` is by id, and the other lists and ends are by place.
part of counting

// `stances` and `end` are by id.
spec fn outcome_of(stances: [Stance], limit: Size?, id: MemberId, end: chains.End) -> Outcome {
  match stances[id] {
    :not_a_member | :silent => :absent
    :voted(choice) => :personal(choice)
    :delegated(_) => {
      :stops(last, steps) = end else return :circle
      :voted(choice) = stances[last] else return :dead_end(last)
      if limit is some(most) and steps > most { return :too_far(last, steps) }
      :delegated(DelegatedVote { choice, cast_by: last, steps })
    }
  }
}

proof fn the_end_gives_a_right_outcome(
  stances: [Stance],
  limit: Size?,
  id: MemberId,
  end: chains.End,
) {
  require id < stances.size, chains.is_end_of(delegates(stances), id, end)

  spec outcome = outcome_of(stances, limit, id, end)
  claim is_fair(stances, limit, id, outcome) and has_right_reason(stances, limit, id, outcome)

  prove every vote: DelegatedVote {
    if leads_to_vote(stances, limit, id, vote) { end == :stops(vote.cast_by, vote.steps) }
  } by {
    chains.has_one_end(delegates(stances), id, end, vote.cast_by, vote.steps)
  }
}

spec fn are_next_places(roll: Roll, stances: [Stance], next: [Place?]) -> Bool {
  next.size == stances.size and every place, stance in stances {
    if stance is :delegated(delegation) {
      match next[place] {
        some(found) => roll.ids.get(found) == delegation.delegate
        none => delegation.delegate < roll.member_count and not roll.ids.has(delegation.delegate)
      }
    } else {
      next[place] is none
    }
  }
}

proof fn the_chain_is_the_same(
  all: [Stance],
  roll: Roll,
  stances: [Stance],
  next: [Place?],
  place: Place,
  steps: Int,
) {
  require is_excerpt(all, roll, stances), are_next_places(roll, stances, next), place < stances.size

  claim if reached(next, place, steps) is some(found) {
    reached(delegates(all), roll.ids[place], steps) == roll.ids[found]
  }

  claim if reached(next, place, steps) is some(found) and stances[found] is :delegated(delegation) {
    reached(delegates(all), roll.ids[place], steps + 1) == delegation.delegate
  }

  decreases max(steps, 0)

  if steps > 0 and next[place] is some(next_place) {
    the_chain_is_the_same(all, roll, stances, next, next_place, steps - 1)
  }
}

proof fn the_place_is_right(
  all: [Stance],
  roll: Roll,
  stances: [Stance],
  limit: Size?,
  next: [Place?],
  place: Place,
  end: chains.End,
  outcome: Outcome,
) {
  require is_excerpt(all, roll, stances), are_next_places(roll, stances, next), place < stances.size
  require chains.is_end_of(next, place, end),
    outcome == outcome_at(roll, stances, limit, place, end)

  spec id = roll.ids[place]
  claim is_fair(all, limit, id, outcome) and has_right_reason(all, limit, id, outcome)

  match end {
    :stops(last_place, steps) => {
      the_chain_is_the_same(all, roll, stances, next, place, steps)
      if stances[last_place] is :delegated(delegation) {
        chains.stops_soon(next, place, last_place, steps)
        the_end_gives_a_right_outcome(all, limit, id, :stops(delegation.delegate, steps + 1))
      } else {
        the_end_gives_a_right_outcome(all, limit, id, :stops(roll.ids[last_place], steps))
      }
    }
    :circles => {
      prove every steps: Int { steps < 0 or reached(delegates(all), id, steps) is not none } by {
        the_chain_is_the_same(all, roll, stances, next, place, steps)
      }

      the_end_gives_a_right_outcome(all, limit, id, :circles)
    }
  }
}

proof fn the_roll_is_enough(
  all: [Stance],
  counted: Count,
  limit: Size?,
  next: [Place?],
  ends: [chains.End],
) {
  spec (roll, stances, outcomes) = (counted.roll, counted.stances, counted.outcomes)

  require is_excerpt(all, roll, stances), are_next_places(roll, stances, next)
  require ends.size == stances.size, outcomes.size == stances.size
  require every place, end in ends {
    chains.is_end_of(next, place, end)
      and outcomes[place] == outcome_at(roll, stances, limit, place, end)
  }

  claim follows_the_rules(all, limit, counted)

  prove every place, id in roll.ids {
    is_fair(all, limit, id, outcomes[place]) and has_right_reason(all, limit, id, outcomes[place])
  } by {
    the_place_is_right(all, roll, stances, limit, next, place, ends[place], outcomes[place])
  }
}
