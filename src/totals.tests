import ./counting { DelegatedVote }

test "a choice that only one side has is a difference" {
  delegated_yes = Outcome.delegated(DelegatedVote { choice: "yes", cast_by: 0, steps: 1 })
  outcomes: List<Outcome> = [:personal("yes"), delegated_yes, :circle, :personal("no")]
  totals = add_up(outcomes, Map.of_pairs([("yes", 2), ("abstain", 3)]))
  expect totals["yes"] == Total { personal: 1, delegated: 1, announced: 2 }
  expect totals.map((choice, total) => "{choice} {total.difference()}")
    == ["yes 0", "abstain 3", "no -1"]
}
