// direct-votes EXPORT ARCHIVE [--incidents FILE] [--only NAME]...
//
// This is the only module that touches files.
import cli
import file_trees
import io
import system
import ./audit
import ./export { Export }
import ./history { History, Proposal }
import ./incidents { IncidentLog }
import ./input { InvalidFile }
import ./records
import ./report { Findings, Summary }
import ./selection { InvalidName }
import ./votes_file

// Nothing is written but one new folder, which never takes the place of another.
claim never uses files except [
  files.read,
  file_trees.save_tree_with,
  file_trees.TreeWriter.add_file,
]

claim before file_trees.save_tree_with(_, options, _) {
  not options.replace_target and not options.allow_empty_target
}

// Turns a platform's votes and delegations into one direct vote for each member and proposal.
data Options {
  export: cli.File,         // the folder with the old platform's CSV files
  archive: cli.File,        // the folder to create
  incidents: cli.File?,     // a CSV file of what you know went wrong on the old platform
  only: List<cli.AnyText>,  // archive just this proposal, and any others that are named this way
}

Options is cli.Cli {
  export as "EXPORT", archive as "ARCHIVE", incidents as "--incidents FILE", only as "--only NAME"
}

const exit_needs_attention: u8 = 1
const exit_bad_input: u8 = 2
const exit_not_saved: u8 = 3

fn load(folder: Path) -> History {
  var texts = Export()
  for file in export.File.all { texts[file] = io.read_text(file.path_in(folder)) }
  export.parse(texts, Clock.now())
}

fn load_incidents(file: cli.File?, past: History) -> IncidentLog {
  given = file else return IncidentLog {}
  incidents.parse("{given}", io.read_text(given.path()), past)
}

// An argument comes with some characters escaped, and a name has to be compared as it was typed.
fn as_typed(name: cli.AnyText) -> Text {
  system.raw_name_bytes(name.text()).into_text()
    else fail InvalidName { message: "\"{name.text()}\" isn't UTF-8, so it isn't in proposals.csv" }
}

// The folder appears whole or not at all, and only if its name is free.
fn save(folder: Path, past: History, log: IncidentLog, chosen: [Proposal]) -> Summary {
  proved require history.have_unique_names(past.register.members, chosen)
  proved require every member in past.register.members { not history.has_nesting(member.periods) }

  // No other proposal gets a section, and leaving one out doesn't stop it being evidence.
  claim before report.section(_, _, proposal, _, _) { chosen.has(proposal) }
  claim before audit.audit(evidence, _, _) { evidence.is_of(past, log) }

  var summary = Summary {}
  options = system.TreeOptions { max_total_bytes: Size.largest(), mode: 0o666 }
  file_trees.save_tree_with(folder, options, (edit tree) => {
    tree.add_file("votes.csv", fill: add => votes_file.write(past.register, chosen, add))
    tree.add_file("uncounted.csv", fill: add => records.write_uncounted(past.register, chosen, add))
    findings = add_report(edit tree, past, log, chosen)
    tree.add_file("totals.csv", fill: add => records.write_totals(chosen, findings.totals, add))
    summary = findings.summary
  })

  summary
}

fn add_report(
  edit tree: file_trees.TreeWriter,
  past: History,
  log: IncidentLog,
  chosen: [Proposal],
) -> Findings {
  var findings = Findings {}
  tree.add_file("report.txt", fill: add => { findings = report.write(past, log, chosen, add) })
  findings
}

fn stop(exit_code: u8, message: Str) -> u8 {
  io.report(exit_code, "direct-votes: {system.unquoted_line(message)}")
}

fn main() -> u8 {
  claim file_trees.save_tree_with.calls.size <= 1

  options = cli.read<Options>("direct-votes", reject_repeats: true) catch e { return cli.report(e) }
  (past, log, chosen) = {
    loaded = load(options.export.path())
    known = load_incidents(options.incidents, loaded)
    named = selection.choose(loaded, options.only.map(as_typed))
    (loaded, known, named)
  } catch e {
    return match e {
      io.Error(reason) => stop(exit_bad_input, "{reason}")
      InvalidFile(invalid) => stop(exit_bad_input, "{invalid.file}: {invalid.detail}")
      InvalidName(invalid) => stop(exit_bad_input, "--only: {invalid.message}")
    }
  }

  summary = save(options.archive.path(), past, log, chosen) catch e {
    return stop(exit_not_saved, "couldn't create {options.archive}: {e}")
  }

  Console.print(summary.text.trim_end())
  if summary.needs_attention { exit_needs_attention } else { 0 }
}
