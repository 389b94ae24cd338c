// Proves that following chains among the members on a roll gives what it would among them all.
part of counting

// `stances` and `end` are by id.
spec fn outcome_of(stances: [Stance], limit: Size?, member: MemberId, end: chains.End) -> Outcome {
  match stances[member] {
    :not_a_member | :silent => :absent
    :voted(choice) => :personal(choice)
    :delegated(_) => {
      :stops(last, steps) = end else return :circle
      :voted(choice) = stances[last] else return :dead_end(last)
      if limit is some(most) and steps > most { return :too_far(last, steps) }
      :delegated(DelegatedVote { choice, cast_by: last, steps })
    }
  }
}
