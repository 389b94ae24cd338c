import ./helpers { day, park, person }
import ./timeline { Change }

fn revoked_late(name: Str) -> Map<Text, List<Change<MemberId>>> {
  Map.of_pairs([(name, [Change<MemberId> { at: day(11), value: none }].list())])
}

fn register() -> Register {
  Register([
    Member { name: "ann" },
    Member { name: "bo", for_proposals: revoked_late("park") },
    Member { name: "cy", for_proposals: revoked_late("green"), for_topics: revoked_late("park") },
    Member { name: "dee", for_topics: revoked_late("green") },
    person("eli", votes: [(1, "yes")], delegates: [(1, 0)]),
    Member { ..person("fay", votes: [(11, none)]), periods: [] },
  ])
}

test "a roll has everyone with a row that bears on the proposal, once and in order" {
  roll = register().roll(park())
  expect roll.ids == [1, 3, 4, 5]
  expect [0, 1, 2, 3, 4, 5].map(id => roll.place_of(id)) == [none, 0, none, 1, 2, 3]
}

test "a roll leaves out those whose rows are about other proposals and topics" {
  expect register().roll(Proposal { name: "fees", closed_at: day(10) }).ids == [4]
}

type SmallId = Int where 0 <= it < 8

test "each member's place is found, whether the roll has few of the members or most" (
  ids: List<SmallId>,
) {
  roll = Roll(each(8, 100), ids.map(id => MemberId(id)))
  expect roll.ids == Set.of(ids).keys().sorted().map(id => MemberId(id))
  for id in 0..roll.member_count { expect roll.place_of(id) == roll.ids.find(id) }
}
