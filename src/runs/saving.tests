// The archive is written whole or not at all, and never over anything else.
import server/scenarios {
  CommandResult, check_all_or_nothing, check_concurrent, run_command, write_file,
}
import ../main { contents_of, example, expect_same_archive, with_export }

test "a folder that exists is left alone" with scenarios {
  with_export(example(), () => {
    before = contents_of("old/votes.csv")
    stderr = "direct-votes: couldn't create old: it already exists\n"
    expect run_command("old old") == CommandResult { exit_code: 3, stderr }
    expect contents_of("old/votes.csv") == before
  })
}

test "a file with the archive's name is left alone" with scenarios {
  with_export(example(), () => {
    write_file("new", "minutes")
    expect run_command("old new").exit_code == 3
    expect contents_of("new") == "minutes"
  })
}

test "whatever fails, the archive is whole or absent" with scenarios {
  with_export(example(), () => check_all_or_nothing("old new"))
}

test "of two runs into one folder, only one writes it" with scenarios {
  with_export(example(), () => check_concurrent("old new", "old new", busy: ["another"]))
}

test "a second run leaves the first one's archive alone" with scenarios {
  stderr = "direct-votes: couldn't create new: it already exists\n"
  with_export(example(), () => {
    expect run_command("old new").exit_code == 0 and run_command("old spare").exit_code == 0
    expect run_command("old new") == CommandResult { exit_code: 3, stderr }
    expect run_command("old new --only park") == CommandResult { exit_code: 3, stderr }
    expect_same_archive("new", "spare")
  })
}
