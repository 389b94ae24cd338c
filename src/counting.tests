import ./history { Delegation }

fn to(delegate: MemberId) -> Stance { :delegated(Delegation { scope: :everything, delegate }) }

fn yes_from(cast_by: MemberId, steps: Size) -> Outcome {
  :delegated(DelegatedVote { choice: "yes", cast_by, steps })
}

test "a vote passes down a chain" {
  expect resolve([to(1), to(2), :voted("yes"), :silent], none)
    == [yes_from(2, 2), yes_from(2, 1), :personal("yes"), :absent]
}

test "only those beyond the chain limit lose their vote" {
  stances: List<Stance> = [to(1), to(2), :voted("yes")]
  expect resolve(stances, 2) == [yes_from(2, 2), yes_from(2, 1), :personal("yes")]
  expect resolve(stances, 1) == [:too_far(2, 2), yes_from(2, 1), :personal("yes")]
  expect resolve(stances, 0) == [:too_far(2, 2), :too_far(2, 1), :personal("yes")]
}

test "a circle in which nobody voted yields no votes, and one vote breaks it" {
  expect resolve([to(1), to(2), to(0), to(0)], none) == [:circle, :circle, :circle, :circle]
  expect resolve([to(1), to(2), :voted("yes"), to(0)], none)
    == [yes_from(2, 2), yes_from(2, 1), :personal("yes"), yes_from(2, 3)]
}

test "a chain that stops at someone with no vote yields none" {
  expect resolve([to(1), each(Stance.silent, Stance.not_a_member)], none) == [:dead_end(1), :absent]
}
