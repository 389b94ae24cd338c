import ./helpers { day, park }

fn delegated_to(delegate: MemberId) -> List<Change<MemberId>> {
  [Change { at: day(1), value: delegate }]
}

// She has a delegation of each scope that bears on the park, and two that don't.
fn ann() -> Member {
  Member {
    name: "ann",
    periods: [Period { joined_at: day(0) }],
    for_everything: delegated_to(1),
    for_topics: Map.of_pairs([("green", delegated_to(2)), ("park", delegated_to(8))]),
    for_proposals: Map.of_pairs([("park", delegated_to(3)), ("green", delegated_to(9))]),
  }
}

test "revoking a delegation uncovers the next broader one" {
  revoked = Change<MemberId> { at: day(2), value: none }
  var member = ann()
  expect member.stance(park()) == :delegated(Delegation { scope: :proposal, delegate: 3 })
  member.for_proposals["park"].push(revoked)
  expect member.stance(park()) == :delegated(Delegation { scope: :topic, delegate: 2 })
  member.for_topics["green"].push(revoked)
  expect member.stance(park()) == :delegated(Delegation { scope: :everything, delegate: 1 })
  member.for_everything.push(revoked)
  expect member.stance(park()) == :silent
}

test "no topic's delegation bears on a proposal without a topic" {
  expect ann().stance(Proposal { name: "fees", closed_at: day(10) })
    == :delegated(Delegation { scope: :everything, delegate: 1 })
}

test "a personal vote beats even a later delegation, until it's withdrawn" {
  var member = ann()
  member.votes["park"] = [Change { at: day(0), value: "yes" }]
  expect member.stance(park()) == :voted("yes")
  member.votes["park"].push(Change { at: day(9), value: none })
  expect member.stance(park()) is :delegated(_)
}

test "a member is eligible after joining, up to and including the time of leaving" {
  periods = [Period { joined_at: day(6) }, Period { joined_at: day(1), left_at: day(3) }]
  member = Member { name: "bo", periods }
  expect [0, 1, 2, 3, 4, 6, 7].filter(number => member.is_eligible(day(number))) == [2, 3, 7]
}

test "someone who has left has no say" {
  member = Member { ..ann(), periods: [Period { joined_at: day(0), left_at: day(9) }] }
  expect member.stance(park()) == :not_a_member
}
