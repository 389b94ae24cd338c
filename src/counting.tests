import ./history { Delegation }

fn to(delegate: MemberId) -> Stance { :delegated(Delegation { scope: :everything, delegate }) }

fn yes_from(cast_by: MemberId, steps: Size) -> Outcome {
  :delegated(DelegatedVote { choice: "yes", cast_by, steps })
}

fn resolve_all(stances: [Stance], limit: Size?) -> List<Outcome> {
  roll = Roll(stances.size, List.filled_by(stances.size, id => id))
  resolve(Frozen.of(roll), stances, limit).outcomes
}

test "a vote passes down a chain" {
  expect resolve_all([to(1), to(2), :voted("yes"), :silent], none)
    == [yes_from(2, 2), yes_from(2, 1), :personal("yes"), :absent]
}

test "only those beyond the chain limit lose their vote" {
  stances: List<Stance> = [to(1), to(2), :voted("yes")]
  expect resolve_all(stances, 2) == [yes_from(2, 2), yes_from(2, 1), :personal("yes")]
  expect resolve_all(stances, 1) == [:too_far(2, 2), yes_from(2, 1), :personal("yes")]
  expect resolve_all(stances, 0) == [:too_far(2, 2), :too_far(2, 1), :personal("yes")]
}

test "a circle in which nobody voted yields no votes, and one vote breaks it" {
  expect resolve_all([to(1), to(2), to(0), to(0)], none) == [:circle, :circle, :circle, :circle]
  expect resolve_all([to(1), to(2), :voted("yes"), to(0)], none)
    == [yes_from(2, 2), yes_from(2, 1), :personal("yes"), yes_from(2, 3)]
}

test "a chain that stops at someone with no vote yields none" {
  expect resolve_all([to(1), each(Stance.silent, Stance.not_a_member)], none)
    == [:dead_end(1), :absent]
}

test "outcomes name members by id, and a chain stops at a delegate who isn't on the roll" {
  roll = Frozen.of(Roll(9, [1, 3, 4, 6, 8]))
  expect resolve(roll, [to(3), to(8), to(6), to(7), :voted("yes")], 1).outcomes
    == [:too_far(8, 2), yes_from(8, 1), :dead_end(7), :dead_end(7), :personal("yes")]
}

test "a circle names its members by id, and not by place" {
  roll = Frozen.of(Roll(9, [1, 3, 4, 8]))
  expect resolve(roll, [to(3), to(8), to(4), to(3)], none).circles() == [[3, 8], [4]]
}
