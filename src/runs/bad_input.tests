// A wrong export, incidents file or command line is refused, and nothing is written.
import server/scenarios { CommandResult, read_file, run_command, write_file }
import ../main { example, example_files, expect_refusal, with_export, write_incidents }
import ./small_exports { lone_voter, park_and_fees, three_voters }

test "a bad export writes nothing" with scenarios {
  with_export(example(), () => {
    write_file("old/votes.csv", "at,member,proposal,choice\n2024-02-20T09:00:00Z,zed,park,yes\n")
    stderr = "direct-votes: votes.csv: \"zed\" isn't in members.csv, on line 2\n"
    expect run_command("old new") == CommandResult { exit_code: 2, stderr }
    expect run_command("missing new").exit_code == 2
    expect run_command("old").exit_code == 2
    expect read_file("new/votes.csv") is none
  })
}

// Changes one byte of one file, or cuts the file there.
test "a damaged export is refused or archived" (file: u8, position: u16, new_byte: u8?)
    with scenarios {
  (name, contents) = example_files[Int(file) % example_files.size]
  var damaged = copy contents
  index = Int(position) % damaged.size
  if new_byte is some(byte) { damaged[index] = byte } else { damaged.truncate(index) }
  with_export(example(), () => {
    write_file("old/{name}", damaged)
    run = run_command("old new")
    if read_file("new/report.txt") is some(text) {
      expect run.exit_code == if text.contains("UNEXPLAINED") { 1 } else { 0 }
    } else {
      expect run.exit_code == 2 and run.stderr.contains(".csv")
    }
  })
}

test "bad incidents write nothing" with scenarios {
  stderr = "direct-votes: known.csv: \"zed\" isn't in members.csv, on line 3\n"
  with_export(three_voters().export(), () => {
    write_incidents(["park,lost_vote,bo", "park,lost_vote,zed"])
    expect run_command("old new --incidents known.csv") == CommandResult { exit_code: 2, stderr }
    write_file("binary.csv", [0xff])
    for file in ["missing.csv", "binary.csv", "old"] {
      run = run_command("old new --incidents {file}")
      expect run.exit_code == 2 and run.stdout == "" and run.stderr.contains(file)
    }

    expect read_file("new/votes.csv") is none
  })
}

test "a second --incidents is refused, however it's written" with scenarios {
  options = each(
    "--incidents a.csv --incidents b.csv",
    "--incidents=a.csv --only park --incidents b.csv",
    "--incidents a.csv --incidents=a.csv",
    "--incidents missing.csv --incidents b.csv",
  )
  with_export(park_and_fees().export(), () => {
    write_file("a.csv", "proposal,incident,detail\npark,lost_vote,ann\n")
    write_file("b.csv", "proposal,incident,detail\nfees,closed_late,300\n")
    run = run_command("old new {options}")
    expect run.exit_code == 2 and run.stdout == ""
    expect run.stderr.contains("--incidents was given twice")
    expect read_file("new/votes.csv") is none
  })
}

test "a bad incident is reported before a bad name after --only" with scenarios {
  with_export(lone_voter().export(), () => {
    write_incidents(["park,flood,ann"])
    expect_refusal(
      "--only pool --incidents known.csv",
      `known.csv: "flood" isn't closed_late, lost_vote, lost_delegations or ignored_scope, on line 2`,
    )
  })
}
