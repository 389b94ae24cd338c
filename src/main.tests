// Runs the real main on a simulated machine, and reads what it wrote. The tests that use these
// helpers are in runs/, with a file for each subject.
import server/scenarios { CommandResult, read_file, run_command, write_file }
import ./export { Export, File }
import ./runs/small_exports { csv_text }

// Every test starts here, on a machine that has the export in old/.
pub fn with_export(files: Export, scene: fn()) {
  scenarios.run(main, autostart: false, () => {
    write_export(files)
    scene()
  })
}

pub fn write_export(files: Export) {
  for file, text in files { write_file("old/{file.file_name()}", text) }
}

pub fn write_incidents(rows: [Text]) {
  write_file("known.csv", csv_text("proposal,incident,detail", rows))
}

pub const example_files = embed "../example/"

pub fn example() -> Export {
  by_name = Map.of(example_files, ((name, contents)) => (copy name, contents.utf8_lossy()))
  Map.of(File.all, file => (file, by_name[file.file_name()]))
}

pub fn contents_of(path: Str) -> Text { read_file(path) else panic("{path} is missing") }

pub fn expect_same_csv_files(archive: Str, other: Str) {
  for file in ["votes.csv", "uncounted.csv", "totals.csv"] {
    expect contents_of("{archive}/{file}") == contents_of("{other}/{file}")
  }
}

pub fn expect_same_archive(archive: Str, other: Str) {
  expect_same_csv_files(archive, other)
  expect contents_of("{archive}/report.txt") == contents_of("{other}/report.txt")
}

pub fn section_on(proposal: Str) -> Text {
  contents_of("new/report.txt").split_text("\n\n").first_where(text => text.starts_with(proposal))
    else panic("the report has no section on {proposal}")
}

// The report's lines on a proposal after those on its two totals, without their first indent.
pub fn findings_on(proposal: Str) -> Text {
  section_on(proposal).lines()[4..].map(line => line.trim_prefix("  ")).join("\n")
}

pub fn expect_refusal(options: Str, message: Str) {
  expect run_command("old new {options}")
    == CommandResult { exit_code: 2, stderr: "direct-votes: {message}\n" }
  expect read_file("new/votes.csv") is none
}
