// direct-votes EXPORT ARCHIVE [--incidents FILE]
//
// This is the only module that touches files.
import cli
import file_trees
import io
import system
import ./audit { Verdict }
import ./counting { Count }
import ./export { Export, InvalidExport }
import ./history { History, Member, Proposal }
import ./incidents { IncidentLog }
import ./records
import ./report
import ./votes_file

// Nothing is written but one new folder, which never takes the place of another.
claim never uses files except [
  files.read,
  file_trees.save_tree_with,
  file_trees.TreeWriter.add_file,
]

claim before file_trees.save_tree_with(_, options, _) {
  not options.replace_target and not options.allow_empty_target
}

// Turns a platform's votes and delegations into one direct vote for each member and proposal.
data Options {
  export: cli.File,      // the folder with the old platform's CSV files
  archive: cli.File,     // the folder to create
  incidents: cli.File?,  // a CSV file of what you know went wrong on the old platform
}

Options is cli.Cli {
  export as "EXPORT", archive as "ARCHIVE", incidents as "--incidents FILE"
}

const exit_needs_attention: u8 = 1
const exit_bad_input: u8 = 2
const exit_not_saved: u8 = 3

fn load(folder: Path) -> History {
  texts = Export {
    members: io.read_text("{folder}/members.csv"),
    proposals: io.read_text("{folder}/proposals.csv"),
    votes: io.read_text("{folder}/votes.csv"),
    delegations: io.read_text("{folder}/delegations.csv"),
    announced: io.read_text("{folder}/announced.csv"),
  }

  export.parse(texts, Clock.now())
}

fn load_incidents(file: cli.File?, past: History) -> IncidentLog {
  given = file else return IncidentLog {}
  incidents.parse("{given}", io.read_text(given.path()), past)
}

// The folder appears whole or not at all, and only if its name is free. Returns each proposal's
// verdict.
fn save(folder: Path, past: History, log: IncidentLog) -> List<Verdict> {
  proved require past.has_unique_names()

  var verdicts = List<Verdict>()
  options = system.TreeOptions { max_total_bytes: Size.largest(), mode: 0o666 }
  file_trees.save_tree_with(folder, options, (edit tree) => {
    tree.add_file("votes.csv", fill: add => votes_file.write(past, add))
    add_records(edit tree, "uncounted.csv", records.uncounted_header, past, records.uncounted_rows)
    add_records(edit tree, "totals.csv", records.totals_header, past, records.total_rows)
    tree.add_file("report.txt", fill: add => {
      var evidence = audit.Evidence(past, log)
      for proposal in past.proposals {
        count = counting.count(past.members, proposal)
        found = audit.audit(edit evidence, proposal, count)
        verdicts.push(found.verdict)
        add(report.section(past.members, proposal, count, found))
      }

      add(report.summary(past, verdicts))
    })
  })

  verdicts
}

// Rows are written a proposal at a time, since delegation can make them far larger than the export.
fn add_records(
  edit tree: file_trees.TreeWriter,
  name: Str,
  header: Str,
  past: History,
  rows: fn([Member], Proposal, Count) -> Text,
) {
  tree.add_file(name, fill: add => {
    add(header)
    for proposal in past.proposals {
      add(rows(past.members, proposal, counting.count(past.members, proposal)))
    }
  })
}

fn stop(exit_code: u8, message: Str) -> u8 {
  io.report(exit_code, "direct-votes: {system.unquoted_line(message)}")
}

fn main() -> u8 {
  claim file_trees.save_tree_with.calls.size <= 1

  options = cli.read<Options>("direct-votes") catch e { return cli.report(e) }
  (past, log) = {
    loaded = load(options.export.path())
    known = load_incidents(options.incidents, loaded)
    (loaded, known)
  } catch e {
    return match e {
      io.Error(reason) => stop(exit_bad_input, "{reason}")
      InvalidExport(invalid) => stop(exit_bad_input, "{invalid.file}: {invalid.detail}")
    }
  }

  verdicts = save(options.archive.path(), past, log) catch e {
    return stop(exit_not_saved, "couldn't create {options.archive}: {e}")
  }

  Console.print(report.summary(past, verdicts).trim_end())
  if verdicts.any(verdict => verdict is :unexplained | :agrees_despite_incidents) {
    exit_needs_attention
  } else {
    0
  }
}
