// Differences from the announced totals, and which proposals contradict a recount.
import server/scenarios { CommandResult, run_command, write_file }
import ../main { contents_of, example, findings_on, with_export }
import ./small_exports {
  former_members, founders, one_explained, one_unexplained, park_and_buses, votes_on, yes_and_no,
}

test "an unexplained difference exits with 1, and changes no vote" with scenarios {
  with_export(example(), () => {
    expect run_command("old first").exit_code == 0
    write_file("old/announced.csv", "proposal,choice,votes\npark,yes,30\npark,no,2\n")
    expect run_command("old second").exit_code == 1
    expect contents_of("second/votes.csv") == contents_of("first/votes.csv")
    expect contents_of("second/report.txt")
      .contains("No recount accounts for these:\n    \"yes\": 27 more announced\n\n")
  })
}

test "with nothing announced, there's nothing to differ from" with scenarios {
  with_export(example(), () => {
    write_file("old/announced.csv", "proposal,choice,votes\n")
    expect run_command("old new").exit_code == 0
    expect contents_of("new/totals.csv").lines()[1] == "park,yes,1,2,3,,"
  })
}

test "a mistake that an earlier proposal contradicts is only a lead" with scenarios {
  files = park_and_buses(yes_and_no("park", 2, 1) + yes_and_no("buses", 1, 1))
  with_export(files.export(), () => {
    expect run_command("old new") == CommandResult { exit_code: 1, stdout: one_unexplained }
    expect contents_of("new/report.txt") == """
      park: agrees with the announced totals
        Closed at 2024-01-11T00:00:00Z, with 3 votes from 3 eligible.
        "yes": 2 (1 personal, 1 delegated)
        "no": 1 (1 personal, 0 delegated)

      buses: differs from the announced totals, UNEXPLAINED
        Closed at 2024-01-21T00:00:00Z, with 3 votes from 3 eligible.
        "yes": 2 (1 personal, 1 delegated), but announced as 1
        "no": 1 (1 personal, 0 delegated)
        A recount gives the announced totals if only personal votes were counted:
          bo: -1 "yes"
        But that would have changed the totals of park, which agree.

      {one_unexplained}
      """
  })
}

test "a mistake that a later proposal contradicts is only a lead" with scenarios {
  files = park_and_buses(yes_and_no("park", 1, 1) + yes_and_no("buses", 2, 1))
  with_export(files.export(), () => {
    expect run_command("old new") == CommandResult { exit_code: 1, stdout: one_unexplained }
    expect findings_on("park") == """
      A recount gives the announced totals if only personal votes were counted:
        bo: -1 "yes"
      But that would have changed the totals of buses, which agree.
      """
  })
}

test "a proposal with no announced totals contradicts nothing" with scenarios {
  stdout = """
    Proposals archived: 2
      no totals were announced: 1
      differs from the announced totals, explained: 1

    """
  with_export(park_and_buses(yes_and_no("buses", 1, 1)).export(), () => {
    expect run_command("old new") == CommandResult { stdout }
  })
}

test "a proposal that differs contradicts nothing" with scenarios {
  files = park_and_buses(yes_and_no("park", 1, 1) + yes_and_no("buses", 1, 1))
  stdout = "Proposals archived: 2\n  differs from the announced totals, explained: 2\n"
  with_export(files.export(), () => { expect run_command("old new") == CommandResult { stdout } })
}

test "a proposal doesn't contradict a mistake that would change its votes, but not its totals"
    with scenarios {
  var files = park_and_buses(yes_and_no("park", 1, 1) + yes_and_no("buses", 2, 0))
  files.votes.append(votes_on("park", 5, [("ann", "no"), ("cy", "yes")]))
  files.votes.append(votes_on("buses", 15, [("cy", "yes")]))
  files.delegations.clear()
  with_export(files.export(), () => {
    expect run_command("old new") == CommandResult { stdout: one_explained }
  })
}

test "of two recounts that fit, the one that's contradicted isn't shown" with scenarios {
  var files = park_and_buses(yes_and_no("park", 2, 1) + yes_and_no("buses", 3, 1))
  files.members.append(former_members(["di"]) + founders(["ed"]))
  files.votes.append([
    "2024-01-03T00:00:00Z,di,park,yes",
    "2024-01-03T00:00:00Z,di,buses,yes",
    "2024-01-21T00:01:00Z,ed,buses,yes",
  ])
  with_export(files.export(), () => {
    expect run_command("old new") == CommandResult { stdout: one_explained }
    expect findings_on("buses") == """
      A recount gives the announced totals if votes cast, changed or withdrawn after closing were taken in:
        ed: +1 "yes"
      """
  })
}

test "a pair that stands is shown in place of one mistake that's contradicted" with scenarios {
  var files = park_and_buses(yes_and_no("park", 2, 1) + yes_and_no("buses", 4, 1))
  files.members.append(former_members(["di", "flo"]) + founders(["ed", "gus"]))
  files.votes.append([
    "2024-01-03T00:00:00Z,di,park,yes",
    "2024-01-03T00:00:00Z,di,buses,yes",
    "2024-01-03T00:00:00Z,flo,buses,yes",
    "2024-01-21T00:01:00Z,ed,buses,yes",
  ])
  files.delegations.append([
    "2024-01-13T00:00:00Z,gus,everything,,ann", "2024-01-14T00:00:00Z,gus,everything,,",
  ])
  with_export(files.export(), () => {
    expect run_command("old new") == CommandResult { stdout: one_explained }
    expect findings_on("buses") == """
      A recount gives the announced totals if votes cast, changed or withdrawn after closing were taken in, and revoked delegations stayed in force:
        ed: +1 "yes"
        gus: +1 "yes"
      """
  })
}

test "a pair of mistakes can be contradicted" with scenarios {
  var files = park_and_buses(yes_and_no("park", 2, 1) + yes_and_no("buses", 4, 1))
  files.members.append(founders(["ed", "gus"]))
  files.votes.push("2024-01-21T00:01:00Z,ed,buses,yes")
  files.delegations.append([
    "2024-01-03T00:00:00Z,gus,everything,,ann", "2024-01-04T00:00:00Z,gus,everything,,",
  ])
  with_export(files.export(), () => {
    expect run_command("old new") == CommandResult { exit_code: 1, stdout: one_unexplained }
    expect findings_on("buses") == """
      A recount gives the announced totals if votes cast, changed or withdrawn after closing were taken in, and revoked delegations stayed in force:
        ed: +1 "yes"
        gus: +1 "yes"
      But that would have changed the totals of park, which agree.
      """
  })
}
