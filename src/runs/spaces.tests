// Spaces around a cell or a column's name are dropped.
import random
import server/scenarios { CommandResult, run_command, write_file }
import ../export { File }
import ../helpers { spaces }
import ../main { contents_of, expect_refusal, expect_same_archive, with_export }
import ../worlds { busy_world, incidents_file, some_notes }
import ./small_exports {
  SmallExport, both_agree, by_incidents, csv_text, park_and_fees, yes_and_no,
}

test "a choice that's a lone no-break space withdraws the vote" with scenarios {
  var files = SmallExport {
    ..park_and_fees(),
    announced: yes_and_no("park", 2, 2) + "fees,abstain,2\n",
  }

  files.votes.push("2024-04-22T00:00:00Z,bo,fees,\u{a0}")
  with_export(files.export(), () => {
    expect run_command("old new") == CommandResult { stdout: both_agree }
    expect contents_of("new/votes.csv").contains("fees,bo,abstain,delegated,ann,")
  })
}

test "wide and narrow spaces are dropped around cells, but not within one or after --only"
    with scenarios {
  files = SmallExport {
    ..park_and_fees(),
    proposals: ["park,green\u{a0} \u{202f},2024-03-01T00:00:00Z,,", "fees,,2024-04-30T00:00:00Z,,"],
    announced: "park,no,\u{1680}2\nfees,option A,1\nfees,option\u{a0}A,1\n",
  }

  stdout = "Proposals archived: 2\n  agrees with the announced totals: 1\n  {by_incidents}: 1\n"
  with_export(files.export(), () => {
    votes = csv_text("at,\u{3000}member,proposal,choice", [
      "2024-02-20T00:00:00Z,ann,park,yes",
      "2024-02-21T00:00:00Z,gus\u{2003},park,\" no\u{205f}\"",
      "2024-03-11T00:00:00Z,gus,fees,no",
      "2024-04-20T00:00:00Z,bo,fees,option A",
      "2024-04-21T00:00:00Z,ann,fees,option\u{a0}A",
    ])
    write_file("old/votes.csv", votes)
    expect_refusal("--only 'park\u{a0}'", "--only: \"park\u{a0}\" isn't in proposals.csv")
    write_file("known.csv", "proposal,incident,detail\u{a0}\npark\u{2009},lost_vote,\u{a0}ann\n")
    expect run_command("old new --incidents known.csv") == CommandResult { stdout }
  })
}

// Puts up to three spaces on each side of about half the cells, and quotes around some.
fn padded(text: Str, edit rng: random.Rng) -> Text {
  var out = ""
  for line in text.lines() {
    cells = line.split(',').map(cell => {
      if rng.below(2) == 0 { return copy cell }
      quote = if rng.below(4) == 0 { "\"" } else { "" }
      "{quote}{some_spaces(edit rng)}{cell}{some_spaces(edit rng)}{quote}"
    })

    out.add("{cells.join(",")}\n")
  }

  out
}

fn some_spaces(edit rng: random.Rng) -> Text {
  kinds = spaces.char_list()
  List.filled_by(rng.below(4), _ => "{kinds[rng.below(kinds.size)]}").join("")
}

test "spaces around any cells or column names never change the archive" (seed: u64) with scenarios {
  var rng = random.new(seed)
  with_export(busy_world(seed).export(), () => {
    write_file("known.csv", incidents_file(some_notes(seed)))
    plain = run_command("old plain --incidents known.csv")
    for path in File.all.map(file => "old/{file.file_name()}") + ["known.csv"] {
      write_file(path, padded(contents_of(path), edit rng))
    }

    expect run_command("old new --incidents known.csv") == plain
    expect_same_archive("new", "plain")
  })
}
