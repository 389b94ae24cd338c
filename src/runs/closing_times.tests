// A proposal is archived only once it has closed.
import time
import server/scenarios { CommandResult, move_clock, run_command, write_file }
import ../main {
  contents_of, example, expect_refusal, expect_same_archive, expect_same_csv_files, with_export,
  write_incidents,
}
import ../model { replay }
import ../worlds { Motion, busy_world, stamp }
import ./small_exports { SmallExport, lone_voter, one_agrees }

test "a proposal whose closing time is still to come is left out" with scenarios {
  with_export(example(), () => {
    expect run_command("old first").exit_code == 0
    proposals = contents_of("old/proposals.csv")
    write_file(
      "old/proposals.csv",
      proposals.replace("library,,,", "library,,2099-01-01T00:00:00Z,"),
    )
    vote = "2024-05-01T09:00:00Z,ann,library,yes\n"
    write_file("old/votes.csv", contents_of("old/votes.csv") + vote)
    expect run_command("old second").exit_code == 0
    expect_same_archive("second", "first")
  })
}

test "a proposal is archived though an incident moves its closing into the future" with scenarios {
  with_export(example(), () => {
    move_clock(time.Timestamp.parse("2024-05-03T00:00:00Z").moment() - Clock.now())
    expect run_command("old plain").exit_code == 0
    write_incidents([",closed_late,31536000"])
    expect run_command("old new --incidents known.csv").stdout.starts_with("Proposals archived: 3")
    expect_same_csv_files("new", "plain")
  })
}

// The model knows all that happens later, and the program only what had happened by that day.
test "on any day, the archive has the final votes of just the proposals that have closed" (
  seed: u64,
) with scenarios {
  (world, day) = (busy_world(seed), each(3, 4, 8, 9))
  closed = Motion.all.filter(motion => motion.closing_day <= day)
  with_export(world.as_of(day).export(), () => {
    move_clock(time.Timestamp.parse(stamp(day)).moment() - Clock.now())
    run = run_command("old new")
    expect run.exit_code == 0
    expect contents_of("new/votes.csv").cut('\n').1
      == closed.map(motion => replay(world, motion).vote_rows()).join("")
    for motion in Motion.all {
      expect run.stdout.contains("hasn't closed: {motion.name}") == not closed.has(motion)
    }
  })
}

fn with_open_library() -> SmallExport {
  var files = lone_voter()
  files.proposals.push("library,books,2999-01-01T00:00:00Z,,")
  files.votes.push("2024-02-01T00:00:00Z,ann,library,no")
  files.delegations.push("2024-01-10T00:00:00Z,bo,topic,books,ann")
  files
}

test "a delegated topic is pointed out if only an open proposal has it" with scenarios {
  stdout = one_agrees + """
    Left out, since it hasn't closed: library
    Delegated, but the topic of no closed proposal: books

    """
  with_export(with_open_library().export(), () => {
    expect run_command("old new") == CommandResult { stdout }
  })
}

test "totals for a proposal that hasn't closed write nothing" with scenarios {
  var files = with_open_library()
  files.announced.add("library,no,2\n")
  with_export(files.export(), () => {
    expect_refusal("", `announced.csv: "library" has totals, but hasn't closed, on line 3`)
  })
}
