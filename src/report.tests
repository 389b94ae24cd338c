import ./helpers { day, park, person }
import ./register { Register }
import ./timeline { Change }

fn section_for(
  members: [Member],
  announced: [(Text, Size)],
  others: [Proposal] = [],
  known: [Incident] = [],
) -> Text {
  proposal = Proposal { ..park(), announced: Map.of_pairs(announced) }
  count = counting.count(Register(members), proposal)
  past = History { register: Register(members), proposals: [proposal].list() + others }
  log = IncidentLog { everywhere: known.map(incident => incidents.Entry { position: 0, incident }) }

  var evidence = audit.Evidence(past, log)
  section(members, Headcount(members), proposal, count, audit.audit(edit evidence, proposal, count))
}

test "a section shows a partial explanation, an alternative to it, and what remains" {
  members = [
    person("ann", votes: [(1, "yes"), (11, "no")]),
    person("bo", votes: [(1, "no"), (2, "yes")]),
    person("cy", votes: [(1, "abstain")]),
  ]
  expect section_for(members, [("yes", 1), ("no", 4)]) == """
    park: differs from the announced totals, UNEXPLAINED
      Closed at 1970-01-11T00:00:00Z, with 3 votes from 3 eligible.
      "yes": 2 (2 personal, 0 delegated), but announced as 1
      "no": 0 (0 personal, 0 delegated), but announced as 4
      "abstain": 1 (1 personal, 0 delegated), but announced as 0
      A recount comes closer to the announced totals if votes cast, changed or withdrawn after closing were taken in:
        ann: -1 "yes", +1 "no"
      Or, just as well, if a member's first vote stood, though they changed or withdrew it:
        bo: -1 "yes", +1 "no"
      After the first recount above, these remain:
        "no": 3 more announced
        "abstain": 1 fewer announced


    """
}

// It agrees, so long as it has no vote that counts.
fn unvoted(name: Str, closing_day: Int) -> Proposal {
  Proposal { name, closed_at: day(closing_day), announced: Map.of_pairs([("yes", 0)]) }
}

// Ann's votes are all on day 11, which is too late. Bo's are in time, but he was never a member.
fn late_voter_and_outsider(late_on: [Text], outside_on: [Text]) -> List<Member> {
  [
    Member { ..person("ann"), votes: Map.of(late_on, name => (name, yes_on(11))) },
    Member { name: "bo", votes: Map.of(outside_on, name => (name, yes_on(1))) },
  ]
}

fn yes_on(number: Int) -> List<Change<Text>> { [Change { at: day(number), value: "yes" }] }

test "each recount that's contradicted names the first such proposal in the file" {
  members = late_voter_and_outsider(["park", "pool", "hall"], ["park", "fees", "hall"])
  others = [unvoted("fees", 9), unvoted("pool", 8), unvoted("hall", 7)]
  expect section_for(members, [("yes", 1)], others) == """
    park: differs from the announced totals, UNEXPLAINED
      Closed at 1970-01-11T00:00:00Z, with 0 votes from 1 eligible.
      "yes": 0 (0 personal, 0 delegated), but announced as 1
      A recount gives the announced totals if votes cast, changed or withdrawn after closing were taken in:
        ann: +1 "yes"
      But that would have changed the totals of pool, which agree.
      Or, just as well, if people who weren't members at closing took part:
        bo: +1 "yes"
      But that would have changed the totals of fees, which agree.


    """
}

test "a recount that only comes closer is shown the same, whatever other proposals say" {
  members = late_voter_and_outsider(["park", "pool"], ["park"])
  alone = section_for(members, [("yes", 5)])
  expect alone.contains("comes closer")
  expect section_for(members, [("yes", 5)], [unvoted("pool", 8)]) == alone
}

test "incidents follow the circles, and a lead and what remains are measured from them" {
  members = [
    person("ann", votes: [(1, "no"), (2, "yes")]),
    person("bo", votes: [(1, "yes"), (10, "abstain")]),
    person("cy", delegates: [(1, 2)]),
  ]
  expect section_for(members, [("no", 3)], known: [:closed_late(1), :lost_vote(2)]) == """
    park: differs from the announced totals, UNEXPLAINED
      Closed at 1970-01-11T00:00:00Z, with 2 votes from 3 eligible.
      "no": 0 (0 personal, 0 delegated), but announced as 3
      "yes": 2 (2 personal, 0 delegated), but announced as 0
      Nobody voted in the circle cy > cy.
      Incident: closed_late 1
      Incident: lost_vote cy
        bo: -1 "yes", +1 "abstain"
      A recount comes closer to the announced totals if a member's first vote stood, though they changed or withdrew it:
        ann: -1 "yes", +1 "no"
        bo: -1 "abstain", +1 "yes"
      After the first recount above, these remain:
        "no": 2 more announced
        "yes": 1 fewer announced


    """
}

test "what remains can be a choice that only an incident gives a vote" {
  text = section_for([person("ann", votes: [(10, "no")])], [("yes", 1)], known: [:closed_late(1)])
  expect text.ends_with("these:\n    \"yes\": 1 more announced\n    \"no\": 1 fewer announced\n\n")
}

test "a choice can't forge a line or act on a terminal" {
  text = section_for([person("ann", votes: [(1, "a\npool: agrees\r\u{1b}[2J")])], [])
  expect text.lines().size == 4 and not text.has('\r') and not text.has(0x1b)
}

test "a delegated topic that no proposal has is pointed out" {
  ann = Member { name: "ann", for_topics: Map.of_pairs([("green", []), ("Green", [])]) }
  past = History { register: Register([ann, ann]), proposals: [park()] }
  expect summary(past, past.proposals, [:not_announced]) == """
    Proposals archived: 1
      no totals were announced: 1
    Delegated, but the topic of no closed proposal: Green

    """
}

test "the summary lists set-aside incidents after open proposals and unused topics" {
  past = History {
    register: Register([Member { name: "ann", for_topics: Map.of_pairs([("money", [])]) }]),
    proposals: [park(), unvoted("pool", 8), unvoted("hall", 7)],
    still_open: ["library"],
  }

  verdicts: List<Verdict> = [:agrees_despite_incidents, :agrees, :agrees_despite_incidents]
  expect summary(past, past.proposals, verdicts) == """
    Proposals archived: 3
      agrees with the announced totals: 3
    Left out, since it hasn't closed: library
    Delegated, but the topic of no closed proposal: money
    Agrees, but wouldn't with its incidents: park
    Agrees, but wouldn't with its incidents: hall

    """
}
