// The export in example/, and the commands that README.md shows.
import server/scenarios { CommandResult, run_command }
import ../main { contents_of, example, section_on, with_export, write_incidents }

test "the example's votes.csv has each direct vote" with scenarios {
  with_export(example(), () => {
    expect run_command("old new").exit_code == 0
    expect contents_of("new/votes.csv") == """
      proposal,member,choice,kind,cast_by,steps,delegate,scope
      park,ann,yes,personal,ann,0,,
      park,bo,yes,delegated,ann,1,ann,everything
      park,cy,yes,delegated,ann,2,bo,everything
      park,dee,no,delegated,gus,1,gus,topic
      park,gus,no,personal,gus,0,,
      buses,ann,no,personal,ann,0,,
      buses,bo,no,delegated,ann,1,ann,everything
      buses,cy,no,delegated,ann,2,bo,everything
      buses,eli,yes,personal,eli,0,,
      buses,fay,yes,delegated,eli,1,eli,everything
      fees,ann,abstain,personal,ann,0,,
      fees,bo,yes,personal,bo,0,,
      fees,cy,yes,delegated,bo,1,bo,everything
      fees,dee,yes,delegated,bo,2,cy,everything

      """
  })
}

test "the example's uncounted.csv has each vote or delegation that came to nothing" with scenarios {
  with_export(example(), () => {
    expect run_command("old new").exit_code == 0
    expect contents_of("new/uncounted.csv") == """
      proposal,member,reason,detail
      park,eli,circle,the chain runs into a circle in which nobody voted
      park,fay,circle,the chain runs into a circle in which nobody voted
      buses,dee,chain_limit,"ann voted, but is 3 steps away"
      buses,gus,too_late,voted yes at 2024-04-01T18:04:00Z
      fees,eli,dead_end,"the chain stops at gus, who wasn't a member at closing"
      fees,fay,dead_end,"the chain stops at gus, who wasn't a member at closing"
      fees,gus,not_a_member,had voted no

      """
  })
}

test "the example's totals.csv has each total beside the announced one" with scenarios {
  with_export(example(), () => {
    expect run_command("old new").exit_code == 0
    expect contents_of("new/totals.csv") == """
      proposal,choice,personal,delegated,total,announced,difference
      park,yes,1,2,3,3,0
      park,no,1,1,2,2,0
      buses,yes,1,1,2,3,1
      buses,no,1,2,3,3,0
      fees,yes,1,2,3,3,0
      fees,no,0,0,0,3,3
      fees,abstain,1,0,1,1,0

      """
  })
}

test "the example's report explains both differences, and ends with the printed summary"
    with scenarios {
  summary = """
    Proposals archived: 3
      agrees with the announced totals: 1
      differs from the announced totals, explained: 2
    Left out, since it hasn't closed: library

    """
  with_export(example(), () => {
    expect run_command("old new") == CommandResult { stdout: summary }
    expect contents_of("new/report.txt") == """
      park: agrees with the announced totals
        Closed at 2024-03-01T18:00:00Z, with 5 votes from 7 eligible.
        "yes": 3 (1 personal, 2 delegated)
        "no": 2 (1 personal, 1 delegated)
        Nobody voted in the circle eli > fay > eli.

      buses: differs from the announced totals, explained
        Closed at 2024-04-01T18:00:00Z, with 5 votes from 7 eligible.
        "yes": 2 (1 personal, 1 delegated), but announced as 3
        "no": 3 (1 personal, 2 delegated)
        A recount gives the announced totals if votes cast, changed or withdrawn after closing were taken in:
          gus: +1 "yes"
        Or, just as well, if members who voted were also counted through their delegates:
          eli: +1 "yes"

      fees: differs from the announced totals, explained
        Closed at 2024-05-01T18:00:00Z, with 4 votes from 6 eligible.
        "yes": 3 (1 personal, 2 delegated)
        "no": 0 (0 personal, 0 delegated), but announced as 3
        "abstain": 1 (1 personal, 0 delegated)
        A recount gives the announced totals if people who weren't members at closing took part:
          eli: +1 "no"
          fay: +1 "no"
          gus: +1 "no"

      {summary}
      """
  })
}

test "the example gives what README.md shows for --incidents" with scenarios {
  with_export(example(), () => {
    write_incidents([",closed_late,300"])
    expect run_command("old new --incidents known.csv").exit_code == 0
    expect section_on("buses") == """
      buses: differs from the announced totals, explained by incidents
        Closed at 2024-04-01T18:00:00Z, with 5 votes from 7 eligible.
        "yes": 2 (1 personal, 1 delegated), but announced as 3
        "no": 3 (1 personal, 2 delegated)
        Incident: closed_late 300
          gus: +1 "yes"
      """
    expect contents_of("new/report.txt").ends_with("""
      Proposals archived: 3
        agrees with the announced totals: 1
        differs from the announced totals, explained by incidents: 1
        differs from the announced totals, explained: 1
      Left out, since it hasn't closed: library

      """)
  })
}

test "the example gives what README.md shows for --only" with scenarios {
  stdout = """
    Proposals archived: 2
      agrees with the announced totals: 1
      differs from the announced totals, explained: 1
    Not asked for: 1
    Left out, since it hasn't closed: library

    """
  with_export(example(), () => {
    expect run_command("old new --only fees --only park") == CommandResult { stdout }
  })
}
