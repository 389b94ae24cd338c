// These tests run the real main on a simulated machine.
import system
import server/scenarios { CommandResult, read_file, run_command, write_file }
import ./audit_model { announced_with, expected_audit, shifts_between }
import ./export { Export }
import ./model { mishaps_on, replay }
import ./recount { Mistake, Shift }
import ./runs/small_exports {
  SmallExport, csv_text, founders, from_the_start, park_and_buses, votes_on, yes_and_no,
}
import ./worlds { Answer, Motion, Note, Person, World, busy_world, incidents_file, some_notes }

// Every test starts here, on a machine that has the export in old/.
pub fn with_export(files: Export, scene: fn()) {
  scenarios.run(main, autostart: false, () => {
    write_export(files)
    scene()
  })
}

pub fn write_export(files: Export) {
  write_file("old/members.csv", files.members)
  write_file("old/proposals.csv", files.proposals)
  write_file("old/votes.csv", files.votes)
  write_file("old/delegations.csv", files.delegations)
  write_file("old/announced.csv", files.announced)
}

pub const example_files = embed "../example/"

fn example_text(file: Str) -> Text {
  (_, contents) =
    example_files.first_where(((name, _)) => name == file) else panic("example/ has no {file}")
  contents.utf8_lossy()
}

pub fn example() -> Export {
  Export {
    members: example_text("members.csv"),
    proposals: example_text("proposals.csv"),
    votes: example_text("votes.csv"),
    delegations: example_text("delegations.csv"),
    announced: example_text("announced.csv"),
  }
}

pub fn contents_of(path: Str) -> Text { read_file(path) else panic("{path} is missing") }

pub fn expect_same_csv_files(archive: Str, other: Str) {
  for file in ["votes.csv", "uncounted.csv", "totals.csv"] {
    expect contents_of("{archive}/{file}") == contents_of("{other}/{file}")
  }
}

pub fn expect_same_archive(archive: Str, other: Str) {
  expect_same_csv_files(archive, other)
  expect contents_of("{archive}/report.txt") == contents_of("{other}/report.txt")
}

fn expected_shift_lines(shifts: [Shift]) -> List<Text> {
  shifts.map(shift => {
    changes = [("-1", shift.removed), ("+1", shift.added)].filter_map(
      ((votes, choice)) => "{votes} \"{try choice}\""
    )
    "    {Person.all[shift.member].name}: {changes.join(", ")}"
  })
}

fn expected_incident_lines(world: World, motion: Motion, notes: [Note]) -> List<Text> {
  mishaps_on(motion, notes).map(mishap => "  Incident: {mishap.cells().join(" ")}")
    + expected_shift_lines(shifts_between(replay(world, motion), replay(world, motion, [], notes)))
}

// The report's lines on each recount: its mistakes, the votes that they change, and what
// contradicts them.
fn expected_recount_lines(explanations: [audit.Explanation]) -> List<Text> {
  var lines = List<Text>()
  for found in explanations {
    lines.push(found.mistakes.map(mistake => "{mistake.description}").join(", and ") + ":")
    lines.append(expected_shift_lines(found.shifts))
    if found.contradicted_by is some(other) {
      ending = if other.is_explained_by_incidents {
        "which its incidents explain"
      } else {
        "which agree"
      }

      lines.push("  But that would have changed the totals of {other.proposal}, {ending}.")
    }
  }

  lines
}

fn expected_remainder_lines(
  world: World,
  motion: Motion,
  mistakes: [Mistake],
  notes: [Note],
) -> List<Text> {
  announced = world.announced_for(motion)
  var lines = List<Text>()
  for answer in Answer.all {
    left = (announced.get(answer) else 0) - replay(world, motion, mistakes, notes).total(answer)
    if left > 0 { lines.push("    \"{answer.name}\": {left} more announced") }
    if left < 0 { lines.push("    \"{answer.name}\": {-left} fewer announced") }
  }

  lines.sorted()
}

// The world's export is in old/. `only` has the names to give after --only.
fn check_whole_run(world: World, notes: [Note] = [], only: [Motion] = []) {
  write_file("known.csv", incidents_file(notes))
  command = if notes.is_empty() { "old new" } else { "old new --incidents known.csv" }
  run = run_command(command + only.map(motion => " --only {motion.name}").join(""))
  archived = Motion.all.filter(motion => only.is_empty() or only.has(motion))
  verdicts = archived.map(motion => expected_audit(world, motion, notes).0)
  needs_attention = verdicts.has(:unexplained) or verdicts.has(:agrees_despite_incidents)
  expect run.exit_code == if needs_attention { 1 } else { 0 }
  expect run.stdout.lines()
      .filter_map(line => line.strip_prefix("Agrees, but wouldn't with its incidents: "))
    == archived
      .filter(motion => expected_audit(world, motion, notes).0 is :agrees_despite_incidents)
      .map(motion => motion.name)
  expect run.stdout.lines()[0] == "Proposals archived: {archived.size}"
  expect run.stdout.lines().filter_map(line => line.strip_prefix("Not asked for: ")?.to_int())
    == [Motion.all.size - archived.size].filter(others => others > 0)

  // These are replayed without the incidents.
  models = archived.map(motion => replay(world, motion))
  expect contents_of("new/votes.csv").cut('\n').1 == models.map(one => one.vote_rows()).join("")
  expect contents_of("new/uncounted.csv").cut('\n').1
    == models.map(one => one.uncounted_rows()).join("")
  expect contents_of("new/totals.csv").cut('\n').1 == models.map(one => one.total_rows()).join("")
  expect contents_of("new/report.txt")
    == archived.map(motion => "{section_on(motion.name)}\n\n").join("") + run.stdout
  for motion in archived { check_section(world, motion, notes) }
}

pub fn section_on(proposal: Str) -> Text {
  contents_of("new/report.txt").split_text("\n\n").first_where(text => text.starts_with(proposal))
    else panic("the report has no section on {proposal}")
}

fn check_section(world: World, motion: Motion, notes: [Note]) {
  (verdict, explanations) = expected_audit(world, motion, notes)
  var recounts = List<Text>(), remainders = List<Text>()
  for line in section_on(motion.name).lines() {
    if line.starts_with("    \"") {
      remainders.push(line)
    } else if line.starts_with("    ")
        or line.starts_with("  But ")
        or line.starts_with("  Incident") {
      recounts.push(line)
    } else if line.cut_text(" if ").1 is some(mistakes) {
      recounts.push(mistakes)
    }
  }

  if verdict is :not_announced | :agrees | :agrees_despite_incidents {
    expect recounts.is_empty() and remainders.is_empty()
    return
  }

  expect recounts
    == expected_incident_lines(world, motion, notes) + expected_recount_lines(explanations)
  expect remainders.sorted()
    == expected_remainder_lines(world, motion, explanations.first()?.mistakes else [], notes)
}

// A busy world, in which the platform makes the mistakes on each motion that isn't spared. If
// `mistakes` is none, the announced totals are random.
data Trial { seed: u64, mistakes: List<Mistake>?, spared: Set<Motion> }

// The incidents in the notes happen only if they're true.
fn Trial.world(self, notes: [Note] = [], are_true: Bool = true) -> World {
  world = busy_world(@seed)
  made = @mistakes else return world
  faulty = Motion.all.filter(motion => not @spared.has(motion))
  announced_with(world, made, faulty, if are_true { notes } else { [] })
}

test "a whole run gives the model's files, findings and exit code" (trial: Trial) with scenarios {
  world = trial.world()
  with_export(world.export(), () => check_whole_run(world))
}

test "so does one with incidents, true or false, which change no CSV file" (
  trial: Trial,
  are_true: Bool,
) with scenarios {
  notes = some_notes(trial.seed)
  world = trial.world(notes, are_true)
  with_export(world.export(), () => check_whole_run(world, notes))
}

test "so does one with --only, whose sections are those of a run without it" (
  trial: Trial,
  are_true: Bool,
  first: Motion,
  others: List<Motion>,
) with scenarios {
  notes = some_notes(trial.seed)
  world = trial.world(notes, are_true)
  only = [first].list() + others.first_items(2)
  with_export(world.export(), () => {
    check_whole_run(world, notes, only)
    _ = run_command("old all --incidents known.csv")
    sections = contents_of("all/report.txt").split_text("\n\n").list()
    for motion in only { expect sections[Int(motion)] == section_on(motion.name) }
  })
}

// The report's lines on a proposal after those on its two totals, without their first indent.
pub fn findings_on(proposal: Str) -> Text {
  section_on(proposal).lines()[4..].map(line => line.trim_prefix("  ")).join("\n")
}

pub fn write_incidents(rows: [Text]) {
  write_file("known.csv", csv_text("proposal,incident,detail", rows))
}

// The park agrees, a late vote explains the buses, and nothing explains the fees.
fn three_closed() -> SmallExport {
  votes: List<(Text, Text)> = [("ann", "yes"), ("cy", "no")]
  SmallExport {
    members: founders(["ann", "bo", "cy", "di"]),
    proposals: [
      "park,green,2024-01-11T00:00:00Z,,2024-01-11T02:00:00Z",
      "buses,transport,2024-01-21T00:00:00Z,,2024-01-21T02:00:00Z",
      "\"fees, 2024\",,2024-01-31T00:00:00Z,,2024-01-31T02:00:00Z",
      "library,,,,",
    ],
    votes: votes_on("park", 6, votes)
      + votes_on("buses", 16, votes)
      + ["2024-01-21T00:02:00Z,di,buses,yes", "2024-01-26T00:00:00Z,ann,\"fees, 2024\",yes"],
    delegations: from_the_start(["bo,everything,,ann", "di,topic,green,cy"]),
    announced: yes_and_no("park", 2, 2) + yes_and_no("buses", 3, 1) + "\"fees, 2024\",yes,9\n",
  }
}

test "--only archives just that proposal, and the others don't set the exit code" with scenarios {
  stdout = """
    Proposals archived: 1
      agrees with the announced totals: 1
    Not asked for: 2
    Left out, since it hasn't closed: library

    """
  with_export(three_closed().export(), () => {
    expect run_command("old new --only park") == CommandResult { stdout }
    expect contents_of("new/uncounted.csv") == "proposal,member,reason,detail\n"
    expect contents_of("new/totals.csv") == """
      proposal,choice,personal,delegated,total,announced,difference
      park,yes,1,1,2,2,0
      park,no,1,1,2,2,0

      """
    expect contents_of("new/votes.csv") == """
      proposal,member,choice,kind,cast_by,steps,delegate,scope
      park,ann,yes,personal,ann,0,,
      park,bo,yes,delegated,ann,1,ann,everything
      park,cy,no,personal,cy,0,,
      park,di,no,delegated,cy,1,cy,topic

      """
    expect contents_of("new/report.txt") == """
      park: agrees with the announced totals
        Closed at 2024-01-11T00:00:00Z, with 4 votes from 4 eligible.
        "yes": 2 (1 personal, 1 delegated)
        "no": 2 (1 personal, 1 delegated)

      {stdout}
      """
  })
}

test "a comma is part of a name, and a name given twice counts once" with scenarios {
  stdout = """
    Proposals archived: 2
      differs from the announced totals, explained: 1
      differs from the announced totals, UNEXPLAINED: 1
    Not asked for: 1
    Left out, since it hasn't closed: library

    """
  with_export(three_closed().export(), () => {
    expect run_command("old new --only 'fees, 2024' --only buses --only buses")
      == CommandResult { exit_code: 1, stdout }
  })
}

test "naming every closed proposal is the same as naming none" with scenarios {
  stdout = """
    Proposals archived: 3
      agrees with the announced totals: 1
      differs from the announced totals, explained: 1
      differs from the announced totals, UNEXPLAINED: 1
    Left out, since it hasn't closed: library

    """
  with_export(three_closed().export(), () => {
    expect run_command("old new --only buses --only 'fees, 2024' --only park")
      == CommandResult { exit_code: 1, stdout }
    expect run_command("old all") == CommandResult { exit_code: 1, stdout }
    expect_same_archive("new", "all")
  })
}

test "the topic of a proposal that isn't named is still in use" with scenarios {
  var files = three_closed()
  files.delegations.append(from_the_start(["cy,topic,trees,ann"]))
  stdout = """
    Proposals archived: 1
      differs from the announced totals, explained: 1
    Not asked for: 2
    Left out, since it hasn't closed: library
    Delegated, but the topic of no closed proposal: trees

    """
  with_export(files.export(), () => {
    expect run_command("old new --only buses") == CommandResult { stdout }
  })
}

test "an incident on a proposal that isn't named is no error, even if it's set aside"
    with scenarios {
  stdout = """
    Proposals archived: 1
      differs from the announced totals, explained by incidents: 1
    Not asked for: 2
    Left out, since it hasn't closed: library

    """
  with_export(three_closed().export(), () => {
    write_incidents(["buses,closed_late,300", "park,lost_vote,ann"])
    expect run_command("old new --incidents known.csv --only buses") == CommandResult { stdout }
  })
}

pub fn expect_refusal(options: Str, message: Str) {
  expect run_command("old new {options}")
    == CommandResult { exit_code: 2, stderr: "direct-votes: {message}\n" }
  expect read_file("new/votes.csv") is none
}

test "a name that's unknown, or hasn't closed, writes nothing" with scenarios {
  with_export(three_closed().export(), () => {
    expect_refusal("--only park --only library", `--only: "library" hasn't closed`)
    expect_refusal("--only Park", `--only: "Park" isn't in proposals.csv`)
    expect_refusal("--only ''", `--only: "" isn't in proposals.csv`)
    expect_refusal(
      "--only {system.decode_file_name([0xff])}",
      `--only: "\x{ff}" isn't UTF-8, so it isn't in proposals.csv`,
    )
  })
}

test "the rows of a proposal that isn't named still have to be valid" with scenarios {
  var files = three_closed()
  files.votes.append(votes_on("buses", 16, [("zed", "no")]))
  with_export(files.export(), () => {
    expect_refusal("--only park", `votes.csv: "zed" isn't in members.csv, on line 8`)
    write_export(three_closed().export())
    write_incidents(["buses,lost_vote,zed"])
    expect_refusal(
      "--only park --incidents known.csv",
      `known.csv: "zed" isn't in members.csv, on line 2`,
    )
  })
}

test "a proposal that isn't named still contradicts a mistake" with scenarios {
  files = park_and_buses(yes_and_no("park", 2, 1) + yes_and_no("buses", 1, 1))
  stdout = """
    Proposals archived: 1
      differs from the announced totals, UNEXPLAINED: 1
    Not asked for: 1

    """
  with_export(files.export(), () => {
    _ = run_command("old new")
    expect section_on("buses").ends_with("the totals of park, which agree.")
    expect run_command("old one --only buses") == CommandResult { exit_code: 1, stdout }
    expect contents_of("one/report.txt") == "{section_on("buses")}\n\n{stdout}"
  })
}

test "the summary names the right proposal whose incidents are set aside" with scenarios {
  files = park_and_buses(yes_and_no("park", 2, 1) + yes_and_no("buses", 2, 1))
  stdout = """
    Proposals archived: 1
      agrees with the announced totals: 1
    Not asked for: 1
    Agrees, but wouldn't with its incidents: buses

    """
  with_export(files.export(), () => {
    _ = run_command("old new")
    write_incidents([",lost_vote,cy"])
    expect run_command("old one --only buses --incidents known.csv")
      == CommandResult { exit_code: 1, stdout }
  })
}

// The last has a character that the command line uses to escape a byte that isn't UTF-8.
test "any name can be asked for" with scenarios {
  name = each("-north", "--help", "a=b", "café", "\u{10feff}")
  var files = three_closed()
  files.proposals.push("{name},,2024-01-11T00:00:00Z,,")
  files.votes.append(votes_on(name, 6, [("cy", "no")]))
  with_export(files.export(), () => {
    // The simulated machine takes its arguments already escaped.
    expect run_command("old new --only '{system.decode_file_name(name)}'").exit_code == 0
    expect contents_of("new/totals.csv").lines()[1..] == ["{name},no,1,0,1,,"]
  })
}

pub const export_files = [
  "members.csv", "proposals.csv", "votes.csv", "delegations.csv", "announced.csv",
]
