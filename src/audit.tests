import ./helpers { park, person }
import ./history { Member }

// The real count is 2 for yes. Cy voted late, and dee had left.
fn members() -> List<Member> {
  [
    person("ann", votes: [(1, "yes")]),
    person("bo", delegates: [(1, 0)]),
    person("cy", votes: [(11, "no")]),
    Member { ..person("dee", votes: [(1, "abstain")]), periods: [] },
  ]
}

fn audit_of(group: [Member], announced: [(Text, Size)]) -> (Verdict, List<List<Mistake>>) {
  proposal = Proposal { ..park(), announced: Map.of_pairs(announced) }
  past = History { register: Register(group), proposals: [proposal] }
  log = IncidentLog {}
  var evidence = Evidence(past, log)
  found = audit(edit evidence, proposal, counting.count(past.register, proposal))
  (found.verdict, found.explanations.map(explanation => explanation.mistakes))
}

test "there's nothing to explain if the totals agree, or none were announced" {
  expect audit_of(members(), [("yes", 2), ("no", 0)]) == (:agrees, [])
  expect audit_of(members(), []) == (:not_announced, [])
}

test "one mistake is preferred to a pair that includes it" {
  expect audit_of(members(), [("yes", 2), ("no", 1)]) == (:explained, [[:late_votes]])
  expect audit_of(members(), [("yes", 1)]) == (:explained, [[:no_delegations]])
}

test "two mistakes can explain what neither does alone" {
  expect audit_of(members(), [("yes", 2), ("no", 1), ("abstain", 1)])
    == (:explained, [[:late_votes, :non_members]])
}

test "two mistakes can matter only together" {
  group = [Member { ..person("ann", votes: [(11, "yes")]), periods: [] }]
  expect audit_of(group, [("yes", 1)]) == (:explained, [[:late_votes, :non_members]])
}

test "explanations that the totals can't tell apart are all given" {
  group = members() + [person("eli", votes: [(1, "no"), (2, none)])]
  expect audit_of(group, [("yes", 2), ("no", 1)]) == (:explained, [[:late_votes], [:first_vote]])
}

test "a difference that a recount only narrows is unexplained" {
  expect audit_of(members(), [("yes", 2), ("no", 5)]) == (:unexplained, [[:late_votes]])
  expect audit_of(members(), [("yes", Size.largest()), ("maybe", Size.largest())])
    == (:unexplained, [])
}

test "a recount that overshoots, or spoils another total, explains nothing" {
  late = person("eli", votes: [(11, each("no", "yes", "maybe"))])
  group = [person("ann", votes: [(1, "yes")]), person("cy", votes: [(11, "no")]), late]
  expect audit_of(group, [("yes", 1), ("no", 1)]) == (:unexplained, [])
}

test "two mistakes can cancel out in one total" {
  expect audit_of(members() + [person("eli", votes: [(11, "yes")])], [("yes", 2), ("no", 1)])
    == (:explained, [[:late_votes, :no_delegations]])
}
