// Who gets which vote, and why the others get none.
import server/scenarios { CommandResult, run_command, write_file }
import ../main { contents_of, with_export }
import ./small_exports { SmallExport, founders, from_the_start, lone_voter, one_agrees, yes_and_no }

// Each row's member, with its choice or its reason.
fn members_in(path: Str) -> List<Text> {
  contents_of(path).lines()[1..].map(line => line.split(',').list()[1..3].join(" "))
}

test "a chain gives no vote past its limit, into a circle or to a dead end" with scenarios {
  files = SmallExport {
    ..lone_voter(),
    members: founders(["ann", "bo", "cy", "dee", "eli", "fay", "gus", "hal", "ivy"]),
    proposals: ["park,green,2024-03-01T12:00:00Z,2,"],
    delegations: from_the_start([
      "bo,everything,,ann", "cy,everything,,bo", "dee,everything,,cy", "eli,everything,,fay",
      "fay,everything,,eli", "gus,everything,,ann", "gus,topic,green,gus", "hal,everything,,ann",
      "hal,proposal,park,ivy",
    ]),
    announced: "park,yes,3\n",
  }

  with_export(files.export(), () => {
    expect run_command("old new") == CommandResult { stdout: one_agrees }
    expect members_in("new/votes.csv") == ["ann yes", "bo yes", "cy yes"]
    expect members_in("new/uncounted.csv")
      == ["dee chain_limit", "eli circle", "fay circle", "gus circle", "hal dead_end"]
  })
}

test "voting, revoking, joining or leaving at the very time of closing is too late" with scenarios {
  files = SmallExport {
    ..lone_voter(),
    members: founders(["ann", "bo"])
      + ["cy,2024-03-01T12:00:00Z,", "dee,2024-01-01T00:00:00Z,2024-03-01T12:00:00Z"]
      + founders(["eli"]),
    votes: [
      "2024-03-01T12:59:59+01:00,ann,park,yes",
      "2024-03-01T07:00:00-05:00,ann,park,no",
      "2024-02-01T00:00:00Z,bo,park,yes",
      "2024-02-01T00:00:00Z,bo,park,no",
      "2024-02-01T00:00:00Z,cy,park,yes",
      "2024-02-01T00:00:00Z,dee,park,abstain",
    ],
    delegations: [
      "2024-01-10T00:00:00Z,eli,everything,,ann", "2024-03-01T12:00:00Z,eli,everything,,",
    ],
    announced: yes_and_no("park", 2, 1) + "park,abstain,1\n",
  }

  with_export(files.export(), () => {
    expect run_command("old new") == CommandResult { stdout: one_agrees }
    expect members_in("new/votes.csv") == ["ann yes", "bo no", "dee abstain", "eli yes"]
    expect members_in("new/uncounted.csv") == ["ann too_late", "cy not_a_member"]
  })
}

test "Yes and yes are two choices, in a spreadsheet's file too" with scenarios {
  votes = [
    "\u{feff}proposal,\"choice\r\n\",note,member,at\r\n",
    "park,Yes,\"by post, late\",ann,2024-02-01T00:00:00Z\r\n",
    "park,yes,,bo,2024-02-01T00:00:00Z\r\n",
  ]
  stdout = "Proposals archived: 1\n  differs from the announced totals, UNEXPLAINED: 1\n"
  with_export(SmallExport { ..lone_voter(), announced: "park,yes,2\n" }.export(), () => {
    write_file("old/votes.csv", votes.join(""))
    expect run_command("old new") == CommandResult { exit_code: 1, stdout }
    expect contents_of("new/totals.csv").lines()[1..]
      == ["park,yes,1,0,1,2,1", "park,Yes,1,0,1,0,-1"]
  })
}
