// What --incidents explains, and how incidents combine with each other and with mistakes.
import server/scenarios { CommandResult, run_command }
import ../main { contents_of, findings_on, section_on, with_export, write_incidents }
import ./small_exports {
  SmallExport, by_incidents, former_members, founders, from_the_start, one_explained,
  one_unexplained, park_and_buses, three_voters, votes_on, yes_and_no,
}

test "a lost vote lets the member's delegation apply" with scenarios {
  votes: List<(Text, Text)> = [("ann", "yes"), ("cy", "no"), ("di", "yes")]
  files = SmallExport {
    members: founders(["ann", "bo", "cy", "di"]),
    votes: votes_on("park", 6, votes) + votes_on("buses", 16, votes),
    delegations: from_the_start(["bo,everything,,ann", "ann,everything,,cy"]),
    announced: yes_and_no("park", 3, 1) + yes_and_no("buses", 1, 3),
  }

  stdout = "Proposals archived: 2\n  agrees with the announced totals: 1\n  {by_incidents}: 1\n"
  with_export(files.export(), () => {
    write_incidents(["buses,lost_vote,ann"])
    expect run_command("old new --incidents known.csv") == CommandResult { stdout }
    expect section_on("buses") == """
      buses: differs from the announced totals, explained by incidents
        Closed at 2024-01-21T00:00:00Z, with 4 votes from 4 eligible.
        "yes": 3 (2 personal, 1 delegated), but announced as 1
        "no": 1 (1 personal, 0 delegated), but announced as 3
        Incident: lost_vote ann
          ann: -1 "yes", +1 "no"
          bo: -1 "yes", +1 "no"
      """
  })
}

test "a moved closing applies to votes, delegations and membership" with scenarios {
  files = SmallExport {
    members: founders(["ann", "bo", "cy", "di"]) + ["eli,2024-01-11T00:01:40Z,"],
    votes: [
      "2024-01-06T00:00:00Z,ann,park,yes",
      "2024-01-11T00:04:59Z,bo,park,no",
      "2024-01-11T00:05:00Z,cy,park,no",
      "2024-01-11T00:03:20Z,eli,park,yes",
      "2024-01-20T22:59:59Z,ann,buses,yes",
      "2024-01-20T23:00:00Z,bo,buses,no",
      "2024-01-21T00:00:10Z,cy,buses,abstain",
    ],
    delegations: ["2024-01-11T00:01:00Z,di,everything,,ann"],
    announced: yes_and_no("park", 3, 1) + "buses,yes,2\n",
  }

  with_export(files.export(), () => {
    write_incidents([",closed_late,300", "buses,closed_late,-3600"])
    expect run_command("old new --incidents known.csv")
      == CommandResult { stdout: "Proposals archived: 2\n  {by_incidents}: 2\n" }
    expect findings_on("park")
      == "Incident: closed_late 300\n  bo: +1 \"no\"\n  di: +1 \"yes\"\n  eli: +1 \"yes\""
    expect findings_on("buses") == "Incident: closed_late -3600\n  bo: -1 \"no\""
  })
}

test "an ignored scope and lost delegations add together, each once" with scenarios {
  votes: List<(Text, Text)> = [("ann", "yes"), ("cy", "no")]
  files = SmallExport {
    members: founders(["ann", "bo", "cy", "di", "eli"]),
    proposals: [
      "park,green,2024-01-11T00:00:00Z,,2024-01-11T02:00:00Z",
      "buses,green,2024-01-21T00:00:00Z,,2024-01-21T02:00:00Z",
      "fees,,2024-01-31T00:00:00Z,,2024-01-31T02:00:00Z",
    ],
    votes: votes_on("park", 6, votes) + votes_on("buses", 16, votes) + votes_on("fees", 26, votes),
    delegations: from_the_start([
      "bo,everything,,ann", "bo,topic,green,cy", "di,topic,green,cy", "eli,everything,,ann",
      "eli,proposal,buses,cy",
    ]),
    announced: yes_and_no("park", 3, 1) + yes_and_no("buses", 2, 1),
  }

  stdout = "Proposals archived: 3\n  no totals were announced: 1\n  {by_incidents}: 2\n"
  with_export(files.export(), () => {
    write_incidents([
      ",ignored_scope,topic", "buses,lost_delegations,eli", "park,ignored_scope,topic",
    ])
    expect run_command("old new --incidents known.csv") == CommandResult { stdout }
    expect findings_on("park")
      == "Incident: ignored_scope topic\n  bo: -1 \"no\", +1 \"yes\"\n  di: -1 \"no\""
    expect findings_on("buses") == """
      Incident: ignored_scope topic
      Incident: lost_delegations eli
        bo: -1 "no", +1 "yes"
        di: -1 "no"
        eli: -1 "no"
      """
    expect findings_on("fees") == ""
  })
}

test "incidents are taken together, though one alone would explain the difference" with scenarios {
  stdout = "Proposals archived: 1\n  differs from the announced totals, UNEXPLAINED: 1\n"
  with_export(three_voters().export(), () => {
    write_incidents(["park,lost_vote,bo", "park,lost_vote,cy"])
    expect run_command("old new --incidents known.csv") == CommandResult { exit_code: 1, stdout }
    expect section_on("park").ends_with("these:\n    \"abstain\": 1 more announced")
  })
}

test "a proposal that agrees, but wouldn't with its incidents, is pointed out" with scenarios {
  votes: List<(Text, Text)> = [("ann", "yes"), ("bo", "no")]
  files = SmallExport {
    members: founders(["ann", "bo"]),
    votes: votes_on("park", 6, votes) + votes_on("buses", 16, votes),
    announced: yes_and_no("park", 1, 1) + "buses,yes,1\n",
  }

  stdout = """
    Proposals archived: 2
      agrees with the announced totals: 1
      differs from the announced totals, explained by incidents: 1
    Agrees, but wouldn't with its incidents: park

    """
  with_export(files.export(), () => {
    write_incidents([",lost_vote,bo"])
    expect run_command("old new --incidents known.csv") == CommandResult { exit_code: 1, stdout }
    expect section_on("park").starts_with("park: agrees with") and findings_on("park") == ""
    expect contents_of("new/report.txt").ends_with("\n\n{stdout}")
  })
}

test "a mistake is tried on top of incidents, on the proposal that agrees too" with scenarios {
  files = SmallExport {
    members: founders(["ann", "bo", "cy"]) + former_members(["di"]),
    votes: votes_on("park", 3, [("ann", "yes"), ("di", "no")])
      + votes_on("buses", 16, [("ann", "yes"), ("bo", "yes"), ("cy", "no"), ("di", "abstain")]),
    announced: "park,yes,1\n{yes_and_no("buses", 1, 1)}buses,abstain,1\n",
  }

  with_export(files.export(), () => {
    write_incidents(["park,lost_vote,di", "buses,lost_vote,bo"])
    expect run_command("old new --incidents known.csv") == CommandResult { stdout: one_explained }
    expect section_on("buses").ends_with("""
      but announced as 1
        Incident: lost_vote bo
          bo: -1 "yes"
        A recount gives the announced totals if people who weren't members at closing took part:
          di: +1 "abstain"
      """)
  })
}

test "a proposal that its incidents explain contradicts a mistake" with scenarios {
  files = SmallExport {
    members: founders(["ann", "bo", "cy", "di"]),
    votes: votes_on("park", 6, [("ann", "yes"), ("cy", "no"), ("di", "no")])
      + votes_on("buses", 16, [("ann", "yes"), ("cy", "no")]),
    delegations: from_the_start(["bo,everything,,ann"]),
    announced: yes_and_no("park", 2, 1) + yes_and_no("buses", 1, 1),
  }

  stdout = """
    Proposals archived: 2
      differs from the announced totals, explained by incidents: 1
      differs from the announced totals, UNEXPLAINED: 1

    """
  with_export(files.export(), () => {
    write_incidents(["park,lost_vote,di"])
    expect run_command("old new --incidents known.csv") == CommandResult { exit_code: 1, stdout }
    expect findings_on("buses") == """
      A recount gives the announced totals if only personal votes were counted:
        bo: -1 "yes"
      But that would have changed the totals of park, which its incidents explain.
      """
  })
}

test "a proposal whose incidents are set aside is tried without them" with scenarios {
  files = park_and_buses(yes_and_no("park", 2, 1) + yes_and_no("buses", 1, 1))
  stdout = "{one_unexplained}Agrees, but wouldn't with its incidents: park\n"
  with_export(files.export(), () => {
    write_incidents(["park,lost_delegations,bo"])
    expect run_command("old new --incidents known.csv") == CommandResult { exit_code: 1, stdout }
    expect findings_on("buses").ends_with("the totals of park, which agree.")
  })
}
