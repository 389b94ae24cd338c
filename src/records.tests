import ./helpers { park, person }
import ./register { Register }

test "uncounted.csv explains a dead end, a former member's delegation and a late withdrawal" {
  members = [
    person("ann"),
    person("bo", delegates: [(1, 0)]),
    person("cy", votes: [(1, "no"), (10, none)]),
    Member { ..person("dee", delegates: [(1, 0)]), periods: [] },
    Member { name: "eli" },
  ]
  expect uncounted_rows(members, park(), counting.count(Register(members), park())) == """
    park,bo,dead_end,"the chain stops at ann, who had no vote or delegate at closing"
    park,cy,too_late,withdrew their vote at 1970-01-11T00:00:00Z
    park,dee,not_a_member,had delegated to ann

    """
}
