import ./helpers { day, park, person }
import ./register { Register }

// Each shift is written as "member removed>added".
fn recounted(
  members: [Member],
  mistakes: [Mistake],
  proposal: Proposal = park(),
  known: [Incident] = [],
) -> Text {
  base = baseline(members, proposal, counting.count(Register(members), proposal), Set.of(known))
  shifts(members, proposal, base, mistakes)
    .map(shift => "{members[shift.member].name} {shift.removed else ""}>{shift.added else ""}")
    .join(", ")
}

fn ann() -> Member { person("ann", votes: [(1, "yes")]) }
fn announced_on(number: Int) -> Proposal { Proposal { ..park(), announced_at: day(number) } }

test "late votes count up to the announcement, or without end if its time isn't known" {
  members = [
    person("ann", votes: [(1, "yes"), (11, "no"), (12, none)]),
    person("bo", delegates: [(1, 0)]),
  ]
  expect recounted(members, [:late_votes], announced_on(10)) == ""
  expect recounted(members, [:late_votes], announced_on(11)) == "ann yes>no, bo yes>no"
  expect recounted(members, [:late_votes]) == "ann yes>, bo yes>"
}

test "late delegations count up to the announcement, and not at all if its time isn't known" {
  members = [ann(), person("bo", delegates: [(11, 0)]), person("cy", delegates: [(12, 0)])]
  expect recounted(members, [:late_delegations], announced_on(11)) == "bo >yes"
  expect recounted(members, [:late_delegations]) == ""
}

test "with non_members, a non-member brings their followers' votes too" {
  members = [Member { ..ann(), periods: [] }, person("bo", delegates: [(1, 0)])]
  expect recounted(members, [:non_members]) == "ann >yes, bo >yes"
}

test "with first_vote, the first vote stands if it was in time" {
  members = [
    person("ann", votes: [(3, "no"), (2, "yes"), (1, none)]),
    person("bo", votes: [(10, "no")]),
  ]
  expect recounted(members, [:first_vote]) == "ann no>yes"
  expect recounted(members, [:first_vote, :late_votes]) == "ann no>yes, bo >no"
}

test "with revocations_ignored, a revoked delegation stays in force" {
  members = [ann(), person("bo", delegates: [(1, 0), (2, none)])]
  expect recounted(members, [:revocations_ignored]) == "bo >yes"
}

test "with broadest_first, the broadest delegation wins" {
  var cy = person("cy", delegates: [(1, 0)])
  cy.for_topics["green"] = [Change { at: day(1), value: 1 }]
  expect recounted([ann(), person("bo", votes: [(1, "no")]), cy], [:broadest_first]) == "cy no>yes"
}

test "a voter's delegation replaces their vote with delegation_first, and adds with counted_twice" {
  members = [ann(), person("bo", votes: [(1, "no")], delegates: [(1, 0)])]
  expect recounted(members, [:delegation_first]) == "bo no>yes"
  expect recounted(members, [:counted_twice]) == "bo >yes"
  expect recounted(members, [:counted_twice], Proposal { ..park(), chain_limit: 1 }) == "bo >yes"
  expect recounted(members, [:counted_twice], Proposal { ..park(), chain_limit: 0 }) == ""
}

test "each mistake about the chain limit changes the votes at its own distances" {
  var members: List<Member> = [ann()]
  for steps in 1..=5 { members.push(person("{steps}", delegates: [(1, steps - 1)])) }
  proposal = Proposal { ..park(), chain_limit: 3 }
  expect recounted(members, [:no_delegations], proposal) == "1 yes>, 2 yes>, 3 yes>"
  expect recounted(members, [:one_step], proposal) == "2 yes>, 3 yes>"
  expect recounted(members, [:limit_too_short], proposal) == "3 yes>"
  expect recounted(members, [], proposal) == ""
  expect recounted(members, [:limit_too_long], proposal) == "4 >yes"
  expect recounted(members, [:no_chain_limit], proposal) == "4 >yes, 5 >yes"
}

test "late changes are taken in up to the announcement, but never stop before a moved closing" {
  members = [
    ann(),
    person("bo", votes: [(9, "no")]),
    person("cy", votes: [(12, "no")]),
    person("dee", delegates: [(9, 0)]),
    person("eli", delegates: [(12, 0)]),
  ]
  late = [Mistake.late_votes, :late_delegations]
  expect recounted(members, late, announced_on(11), [:closed_late(3 * 86_400)]) == ""
  expect recounted(members, late, announced_on(11), [:closed_late(-86_400)]) == "bo >no, dee >yes"
  expect recounted(members, late, known: [:closed_late(-86_400)]) == "bo >no, cy >no"
}

test "no mistake brings back what an incident lost" {
  members = [
    ann(),
    person("bo", votes: [(1, "no"), (2, "yes"), (11, "abstain")]),
    person("cy", votes: [(1, "no")], delegates: [(1, 0), (2, none), (3, 0), (11, 1)]),
  ]
  lost = each(Incident.lost_delegations(2), Incident.ignored_scope(:everything))
  expect recounted(members, [each(Mistake.all)], announced_on(12), [:lost_vote(1), lost]) == ""
}
