// --only archives just the proposals that it names.
import system
import server/scenarios { CommandResult, run_command }
import ../main {
  contents_of, expect_refusal, expect_same_archive, section_on, with_export, write_export,
  write_incidents,
}
import ./small_exports {
  SmallExport, founders, from_the_start, park_and_buses, votes_on, yes_and_no,
}

// The park agrees, a late vote explains the buses, and nothing explains the fees.
fn three_closed() -> SmallExport {
  votes: List<(Text, Text)> = [("ann", "yes"), ("cy", "no")]
  SmallExport {
    members: founders(["ann", "bo", "cy", "di"]),
    proposals: [
      "park,green,2024-01-11T00:00:00Z,,2024-01-11T02:00:00Z",
      "buses,transport,2024-01-21T00:00:00Z,,2024-01-21T02:00:00Z",
      "\"fees, 2024\",,2024-01-31T00:00:00Z,,2024-01-31T02:00:00Z",
      "library,,,,",
    ],
    votes: votes_on("park", 6, votes)
      + votes_on("buses", 16, votes)
      + ["2024-01-21T00:02:00Z,di,buses,yes", "2024-01-26T00:00:00Z,ann,\"fees, 2024\",yes"],
    delegations: from_the_start(["bo,everything,,ann", "di,topic,green,cy"]),
    announced: yes_and_no("park", 2, 2) + yes_and_no("buses", 3, 1) + "\"fees, 2024\",yes,9\n",
  }
}

test "--only archives just that proposal, and the others don't set the exit code" with scenarios {
  stdout = """
    Proposals archived: 1
      agrees with the announced totals: 1
    Not asked for: 2
    Left out, since it hasn't closed: library

    """
  with_export(three_closed().export(), () => {
    expect run_command("old new --only park") == CommandResult { stdout }
    expect contents_of("new/uncounted.csv") == "proposal,member,reason,detail\n"
    expect contents_of("new/totals.csv") == """
      proposal,choice,personal,delegated,total,announced,difference
      park,yes,1,1,2,2,0
      park,no,1,1,2,2,0

      """
    expect contents_of("new/votes.csv") == """
      proposal,member,choice,kind,cast_by,steps,delegate,scope
      park,ann,yes,personal,ann,0,,
      park,bo,yes,delegated,ann,1,ann,everything
      park,cy,no,personal,cy,0,,
      park,di,no,delegated,cy,1,cy,topic

      """
    expect contents_of("new/report.txt") == """
      park: agrees with the announced totals
        Closed at 2024-01-11T00:00:00Z, with 4 votes from 4 eligible.
        "yes": 2 (1 personal, 1 delegated)
        "no": 2 (1 personal, 1 delegated)

      {stdout}
      """
  })
}

test "a comma is part of a name after --only, and a name given twice counts once" with scenarios {
  stdout = """
    Proposals archived: 2
      differs from the announced totals, explained: 1
      differs from the announced totals, UNEXPLAINED: 1
    Not asked for: 1
    Left out, since it hasn't closed: library

    """
  with_export(three_closed().export(), () => {
    expect run_command("old new --only 'fees, 2024' --only buses --only buses")
      == CommandResult { exit_code: 1, stdout }
  })
}

test "naming every closed proposal is the same as naming none" with scenarios {
  stdout = """
    Proposals archived: 3
      agrees with the announced totals: 1
      differs from the announced totals, explained: 1
      differs from the announced totals, UNEXPLAINED: 1
    Left out, since it hasn't closed: library

    """
  with_export(three_closed().export(), () => {
    expect run_command("old new --only buses --only 'fees, 2024' --only park")
      == CommandResult { exit_code: 1, stdout }
    expect run_command("old all") == CommandResult { exit_code: 1, stdout }
    expect_same_archive("new", "all")
  })
}

// The last has a character that the command line uses to escape a byte that isn't UTF-8.
test "any name can be asked for with --only" with scenarios {
  name = each("-north", "--help", "a=b", "café", "\u{10feff}")
  var files = three_closed()
  files.proposals.push("{name},,2024-01-11T00:00:00Z,,")
  files.votes.append(votes_on(name, 6, [("cy", "no")]))
  with_export(files.export(), () => {
    // The simulated machine takes its arguments already escaped.
    expect run_command("old new --only '{system.decode_file_name(name)}'").exit_code == 0
    expect contents_of("new/totals.csv").lines()[1..] == ["{name},no,1,0,1,,"]
  })
}

test "a name after --only that's unknown, or hasn't closed, writes nothing" with scenarios {
  with_export(three_closed().export(), () => {
    expect_refusal("--only park --only library", `--only: "library" hasn't closed`)
    expect_refusal("--only Park", `--only: "Park" isn't in proposals.csv`)
    expect_refusal("--only ''", `--only: "" isn't in proposals.csv`)
    expect_refusal(
      "--only {system.decode_file_name([0xff])}",
      `--only: "\x{ff}" isn't UTF-8, so it isn't in proposals.csv`,
    )
  })
}

test "the topic of a proposal that isn't named is still in use" with scenarios {
  var files = three_closed()
  files.delegations.append(from_the_start(["cy,topic,trees,ann"]))
  stdout = """
    Proposals archived: 1
      differs from the announced totals, explained: 1
    Not asked for: 2
    Left out, since it hasn't closed: library
    Delegated, but the topic of no closed proposal: trees

    """
  with_export(files.export(), () => {
    expect run_command("old new --only buses") == CommandResult { stdout }
  })
}

test "the rows of a proposal that isn't named still have to be valid" with scenarios {
  var files = three_closed()
  files.votes.append(votes_on("buses", 16, [("zed", "no")]))
  with_export(files.export(), () => {
    expect_refusal("--only park", `votes.csv: "zed" isn't in members.csv, on line 8`)
    write_export(three_closed().export())
    write_incidents(["buses,lost_vote,zed"])
    expect_refusal(
      "--only park --incidents known.csv",
      `known.csv: "zed" isn't in members.csv, on line 2`,
    )
  })
}

test "an incident on a proposal that isn't named is no error, even if it's set aside"
    with scenarios {
  stdout = """
    Proposals archived: 1
      differs from the announced totals, explained by incidents: 1
    Not asked for: 2
    Left out, since it hasn't closed: library

    """
  with_export(three_closed().export(), () => {
    write_incidents(["buses,closed_late,300", "park,lost_vote,ann"])
    expect run_command("old new --incidents known.csv --only buses") == CommandResult { stdout }
  })
}

test "a proposal that isn't named still contradicts a mistake" with scenarios {
  files = park_and_buses(yes_and_no("park", 2, 1) + yes_and_no("buses", 1, 1))
  stdout = """
    Proposals archived: 1
      differs from the announced totals, UNEXPLAINED: 1
    Not asked for: 1

    """
  with_export(files.export(), () => {
    _ = run_command("old new")
    expect section_on("buses").ends_with("the totals of park, which agree.")
    expect run_command("old one --only buses") == CommandResult { exit_code: 1, stdout }
    expect contents_of("one/report.txt") == "{section_on("buses")}\n\n{stdout}"
  })
}

test "with --only, the summary names the right proposal whose incidents are set aside"
    with scenarios {
  files = park_and_buses(yes_and_no("park", 2, 1) + yes_and_no("buses", 2, 1))
  stdout = """
    Proposals archived: 1
      agrees with the announced totals: 1
    Not asked for: 1
    Agrees, but wouldn't with its incidents: buses

    """
  with_export(files.export(), () => {
    _ = run_command("old new")
    write_incidents([",lost_vote,cy"])
    expect run_command("old one --only buses --incidents known.csv")
      == CommandResult { exit_code: 1, stdout }
  })
}
