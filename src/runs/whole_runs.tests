// Runs generated exports, and compares the archive, the summary and the exit code with the model's.
import server/scenarios { run_command, write_file }
import ../audit
import ../audit_model { announced_with, expected_audit, shifts_between }
import ../main { contents_of, section_on, with_export }
import ../model { mishaps_on, replay }
import ../recount { Mistake, Shift }
import ../worlds { Answer, Motion, Note, Person, World, busy_world, incidents_file, some_notes }

// A busy world, in which the platform makes the mistakes on each motion that isn't spared. If
// `mistakes` is none, the announced totals are random.
data Trial { seed: u64, mistakes: List<Mistake>?, spared: Set<Motion> }

// The incidents in the notes happen only if they're true.
fn Trial.world(self, notes: [Note] = [], are_true: Bool = true) -> World {
  world = busy_world(@seed)
  made = @mistakes else return world
  faulty = Motion.all.filter(motion => not @spared.has(motion))
  announced_with(world, made, faulty, if are_true { notes } else { [] })
}

test "a whole run gives the model's files, findings and exit code" (trial: Trial) with scenarios {
  world = trial.world()
  with_export(world.export(), () => check_whole_run(world))
}

test "a whole run with true or false incidents is the model's, and they change no CSV file" (
  trial: Trial,
  are_true: Bool,
) with scenarios {
  notes = some_notes(trial.seed)
  world = trial.world(notes, are_true)
  with_export(world.export(), () => check_whole_run(world, notes))
}

test "a whole run with --only is the model's, and its sections are those of a run without it" (
  trial: Trial,
  are_true: Bool,
  first: Motion,
  others: List<Motion>,
) with scenarios {
  notes = some_notes(trial.seed)
  world = trial.world(notes, are_true)
  only = [first].list() + others.first_items(2)
  with_export(world.export(), () => {
    check_whole_run(world, notes, only)
    _ = run_command("old all --incidents known.csv")
    sections = contents_of("all/report.txt").split_text("\n\n").list()
    for motion in only { expect sections[Int(motion)] == section_on(motion.name) }
  })
}

// The world's export is in old/. `only` has the names to give after --only.
fn check_whole_run(world: World, notes: [Note] = [], only: [Motion] = []) {
  write_file("known.csv", incidents_file(notes))
  command = if notes.is_empty() { "old new" } else { "old new --incidents known.csv" }
  run = run_command(command + only.map(motion => " --only {motion.name}").join(""))
  archived = Motion.all.filter(motion => only.is_empty() or only.has(motion))
  verdicts = archived.map(motion => expected_audit(world, motion, notes).0)
  needs_attention = verdicts.has(:unexplained) or verdicts.has(:agrees_despite_incidents)
  expect run.exit_code == if needs_attention { 1 } else { 0 }
  expect run.stdout.lines()
      .filter_map(line => line.strip_prefix("Agrees, but wouldn't with its incidents: "))
    == archived
      .filter(motion => expected_audit(world, motion, notes).0 is :agrees_despite_incidents)
      .map(motion => motion.name)
  expect run.stdout.lines()[0] == "Proposals archived: {archived.size}"
  expect run.stdout.lines().filter_map(line => line.strip_prefix("Not asked for: ")?.to_int())
    == [Motion.all.size - archived.size].filter(others => others > 0)

  // These are replayed without the incidents.
  models = archived.map(motion => replay(world, motion))
  expect contents_of("new/votes.csv").cut('\n').1 == models.map(one => one.vote_rows()).join("")
  expect contents_of("new/uncounted.csv").cut('\n').1
    == models.map(one => one.uncounted_rows()).join("")
  expect contents_of("new/totals.csv").cut('\n').1 == models.map(one => one.total_rows()).join("")
  expect contents_of("new/report.txt")
    == archived.map(motion => "{section_on(motion.name)}\n\n").join("") + run.stdout
  for motion in archived { check_section(world, motion, notes) }
}

fn check_section(world: World, motion: Motion, notes: [Note]) {
  (verdict, explanations) = expected_audit(world, motion, notes)
  var recounts = List<Text>(), remainders = List<Text>()
  for line in section_on(motion.name).lines() {
    if line.starts_with("    \"") {
      remainders.push(line)
    } else if line.starts_with("    ")
        or line.starts_with("  But ")
        or line.starts_with("  Incident") {
      recounts.push(line)
    } else if line.cut_text(" if ").1 is some(mistakes) {
      recounts.push(mistakes)
    }
  }

  if verdict is :not_announced | :agrees | :agrees_despite_incidents {
    expect recounts.is_empty() and remainders.is_empty()
    return
  }

  expect recounts
    == expected_incident_lines(world, motion, notes) + expected_recount_lines(explanations)
  expect remainders.sorted()
    == expected_remainder_lines(world, motion, explanations.first()?.mistakes else [], notes)
}

fn expected_shift_lines(shifts: [Shift]) -> List<Text> {
  shifts.map(shift => {
    changes = [("-1", shift.removed), ("+1", shift.added)].filter_map(
      ((votes, choice)) => "{votes} \"{try choice}\""
    )
    "    {Person.all[shift.member].name}: {changes.join(", ")}"
  })
}

fn expected_incident_lines(world: World, motion: Motion, notes: [Note]) -> List<Text> {
  mishaps_on(motion, notes).map(mishap => "  Incident: {mishap.cells().join(" ")}")
    + expected_shift_lines(shifts_between(replay(world, motion), replay(world, motion, [], notes)))
}

// The report's lines on each recount: its mistakes, the votes that they change, and what
// contradicts them.
fn expected_recount_lines(explanations: [audit.Explanation]) -> List<Text> {
  var lines = List<Text>()
  for found in explanations {
    lines.push(found.mistakes.map(mistake => "{mistake.description}").join(", and ") + ":")
    lines.append(expected_shift_lines(found.shifts))
    if found.contradicted_by is some(other) {
      ending = if other.is_explained_by_incidents {
        "which its incidents explain"
      } else {
        "which agree"
      }

      lines.push("  But that would have changed the totals of {other.proposal}, {ending}.")
    }
  }

  lines
}

fn expected_remainder_lines(
  world: World,
  motion: Motion,
  mistakes: [Mistake],
  notes: [Note],
) -> List<Text> {
  announced = world.announced_for(motion)
  var lines = List<Text>()
  for answer in Answer.all {
    left = (announced.get(answer) else 0) - replay(world, motion, mistakes, notes).total(answer)
    if left > 0 { lines.push("    \"{answer.name}\": {left} more announced") }
    if left < 0 { lines.push("    \"{answer.name}\": {-left} fewer announced") }
  }

  lines.sorted()
}
