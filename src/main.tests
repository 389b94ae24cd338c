// Runs the real main on a simulated machine, and reads what it wrote. The tests that use these
// helpers are in runs/, with a file for each subject.
import server/scenarios { CommandResult, read_file, run_command, write_file }
import ./export { Export }
import ./runs/small_exports { csv_text }

pub const export_files = [
  "members.csv", "proposals.csv", "votes.csv", "delegations.csv", "announced.csv",
]

// Every test starts here, on a machine that has the export in old/.
pub fn with_export(files: Export, scene: fn()) {
  scenarios.run(main, autostart: false, () => {
    write_export(files)
    scene()
  })
}

pub fn write_export(files: Export) {
  write_file("old/members.csv", files.members)
  write_file("old/proposals.csv", files.proposals)
  write_file("old/votes.csv", files.votes)
  write_file("old/delegations.csv", files.delegations)
  write_file("old/announced.csv", files.announced)
}

pub fn write_incidents(rows: [Text]) {
  write_file("known.csv", csv_text("proposal,incident,detail", rows))
}

pub const example_files = embed "../example/"

fn example_text(file: Str) -> Text {
  (_, contents) =
    example_files.first_where(((name, _)) => name == file) else panic("example/ has no {file}")
  contents.utf8_lossy()
}

pub fn example() -> Export {
  Export {
    members: example_text("members.csv"),
    proposals: example_text("proposals.csv"),
    votes: example_text("votes.csv"),
    delegations: example_text("delegations.csv"),
    announced: example_text("announced.csv"),
  }
}

pub fn contents_of(path: Str) -> Text { read_file(path) else panic("{path} is missing") }

pub fn expect_same_csv_files(archive: Str, other: Str) {
  for file in ["votes.csv", "uncounted.csv", "totals.csv"] {
    expect contents_of("{archive}/{file}") == contents_of("{other}/{file}")
  }
}

pub fn expect_same_archive(archive: Str, other: Str) {
  expect_same_csv_files(archive, other)
  expect contents_of("{archive}/report.txt") == contents_of("{other}/report.txt")
}

pub fn section_on(proposal: Str) -> Text {
  contents_of("new/report.txt").split_text("\n\n").first_where(text => text.starts_with(proposal))
    else panic("the report has no section on {proposal}")
}

// The report's lines on a proposal after those on its two totals, without their first indent.
pub fn findings_on(proposal: Str) -> Text {
  section_on(proposal).lines()[4..].map(line => line.trim_prefix("  ")).join("\n")
}

pub fn expect_refusal(options: Str, message: Str) {
  expect run_command("old new {options}")
    == CommandResult { exit_code: 2, stderr: "direct-votes: {message}\n" }
  expect read_file("new/votes.csv") is none
}
