// A file with no final line break may have been cut short.
import server/scenarios { CommandResult, run_command, write_file }
import ../main { contents_of, expect_same_csv_files, with_export }
import ../worlds { busy_world }
import ./small_exports { SmallExport, park_and_fees, yes_and_no }

// In the order that README.md gives.
const export_files = [
  "members.csv", "proposals.csv", "votes.csv", "delegations.csv", "announced.csv",
]

fn cut_warning(file: Str) -> Text {
  "May be cut short, since it has no final line break: {file}\n"
}

test "a file that was cut short is archived as it is, and pointed out" with scenarios {
  stdout = """
    Proposals archived: 2
      no totals were announced: 1
      agrees with the announced totals: 1
    May be cut short, since it has no final line break: votes.csv

    """
  with_export(
    SmallExport { ..park_and_fees(), announced: yes_and_no("park", 2, 2) }.export(),
    () => {
      write_file("old/votes.csv", contents_of("old/votes.csv").trim_suffix("abstain\n"))
      expect run_command("old new") == CommandResult { stdout }
      expect contents_of("new/report.txt").ends_with("\n\n{stdout}")
      expect not contents_of("new/votes.csv").contains("fees,ann")
    },
  )
}

test "cut-short lines end the summary, in order, and the incidents file gets none" with scenarios {
  stdout = """
    Proposals archived: 1
      agrees with the announced totals: 1
    Not asked for: 1
    Agrees, but wouldn't with its incidents: park

    """
    + cut_warning("members.csv")
    + cut_warning("delegations.csv")
    + cut_warning("announced.csv")
  with_export(park_and_fees().export(), () => {
    for file in ["members.csv", "delegations.csv", "announced.csv"] {
      write_file("old/{file}", contents_of("old/{file}").trim_end())
    }

    write_file("old/votes.csv", contents_of("old/votes.csv").replace("\n", "\r\n"))
    write_file("known.csv", "proposal,incident,detail\npark,lost_vote,ann")
    expect run_command("old new --incidents known.csv --only park")
      == CommandResult { exit_code: 1, stdout }
  })
}

// Only a cut between rows can't be seen.
test "wherever a file is cut within a row, the export is refused or the file is pointed out"
    with scenarios {
  (file, ending) = (each(export_files), each("\n", "\r\n"))
  with_export(park_and_fees().export(), () => {
    whole = contents_of("old/{file}").replace("\n", ending)
    for size in 0..=whole.size {
      kept = whole.first_bytes(size)
      write_file("old/{file}", kept)
      run = run_command("old new{size}")
      if run.exit_code == 2 { continue }
      expect run.stdout.lines().filter(line => line.starts_with("May be")).map(line => "{line}\n")
        == [cut_warning(file)].filter(_ => not kept.ends_with(ending))
    }
  })
}

test "whole files with no final line break only add their lines to the summary" (
  seed: u64,
  is_bare: [Bool; 5],
) with scenarios {
  with_export(busy_world(seed).export(), () => {
    whole = run_command("old whole")
    var warnings = ""
    for position, file in export_files {
      if not is_bare[position] { continue }
      write_file("old/{file}", contents_of("old/{file}").trim_end())
      warnings.add(cut_warning(file))
    }

    expect run_command("old new")
      == CommandResult { exit_code: whole.exit_code, stdout: whole.stdout + warnings }
    expect contents_of("new/report.txt") == contents_of("whole/report.txt") + warnings
    expect_same_csv_files("new", "whole")
  })
}
