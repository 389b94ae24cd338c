import ./history { Period }
import ./timeline { Change }

fn day(number: Int) -> Moment { Moment.epoch() + 24h * number }
fn park() -> Proposal { Proposal { name: "park", closed_at: day(10) } }
fn member(name: Str) -> Member { Member { name, periods: [Period { joined_at: day(0) }] } }

test "a silent member, a former member's delegation and a late withdrawal" {
  to_ann = [Change<MemberId> { at: day(1), value: 0 }]
  var cy = member("cy")
  cy.votes["park"] = [Change { at: day(1), value: "no" }, Change { at: day(10), value: none }]
  members = [
    member("ann"),
    Member { ..member("bo"), for_everything: to_ann },
    cy,
    Member { name: "dee", for_everything: to_ann },
    Member { name: "eli" },
  ]
  expect uncounted_rows(members, park(), counting.count(members, park())) == """
    park,bo,dead_end,"the chain stops at ann, who had no vote or delegate at closing"
    park,cy,too_late,withdrew their vote at 1970-01-11T00:00:00Z
    park,dee,not_a_member,had delegated to ann

    """
}

test "names and choices are written exactly" {
  var voter = member("Ng, \"Al\"")
  voter.votes["park"] = [Change { at: day(1), value: "+1" }]
  expect vote_rows([voter], park(), counting.count([voter], park()))
    == `park,"Ng, ""Al""",+1,personal,"Ng, ""Al""",0,,` + "\n"
}
