// Gives generated exports to the program, and compares what it makes of them with the model.
import random
import ./counting
import ./export { Export }
import ./helpers { today }
import ./model
import ./records
import ./recount
import ./totals
import ./votes_file
import ./worlds { Motion, World, busy_world, stamp }

// Returns the uncounted rows.
fn check_rows(world: World) -> Text {
  past = export.parse(world.export(), today())
  var uncounted = ""
  for motion in Motion.all {
    proposal = past.proposals[Int(motion)]
    count = counting.count(past.register, proposal)
    expected = model.replay(world, motion)
    expect votes_file.vote_rows(past.register, proposal) == expected.vote_rows()
    expect records.uncounted_rows(past.register.members, proposal, count)
      == expected.uncounted_rows()
    by_choice = totals.add_up(count.outcomes, proposal.announced)
    expect records.total_rows(proposal, by_choice) == expected.total_rows()
    uncounted.add(expected.uncounted_rows())
  }

  uncounted
}

test "the three CSV files are the model's" (world: World) { _ = check_rows(world) }

test "the CSV files are the model's in busy worlds, which have every reason for a lost vote" {
  var uncounted = ""
  for seed in 0..500 { uncounted.add(check_rows(busy_world(u64(seed)))) }
  for reason in [
    "a circle", "1 step away", "2 steps away", "3 steps away", "wasn't a member", "had no vote",
    "had voted", "had delegated", "too_late,voted", "too_late,withdrew",
  ] {
    expect uncounted.contains(reason)
  }
}

fn votes_on_the_park(files: Export) -> Text {
  past = export.parse(files, today())
  votes_file.vote_rows(past.register, past.proposals[0])
}

fn export_at_closing(world: World) -> Export { world.as_of(Motion.park.closing_day).export() }

test "an export made at closing gives the same votes" (world: World) {
  expect votes_on_the_park(world.export()) == votes_on_the_park(export_at_closing(world))
}

test "newcomers change no vote, wherever they and the others are listed" (seed: u64) {
  world = busy_world(seed)
  var later = world.export(), rng = random.new(seed)
  for (name, day) in [("fay", Motion.park.closing_day), ("gus", 5)] {
    at = stamp(day)
    later[:members].add("{name},{at},\n")
    later[:votes].add("{at},{name},park,no\n")
    later[:delegations].add("{at},{name},everything,,ann\n{at},bo,proposal,park,{name}\n")
  }

  var rows = later[:members].lines().map(line => "{line}\n")
  rng.shuffle(edit rows[1..])
  later[:members] = rows.join("")
  expect votes_on_the_park(later).lines().sorted()
    == votes_on_the_park(export_at_closing(world)).lines().sorted()
}

test "a recount with no mistakes changes nothing" (world: World) {
  past = export.parse(world.export(), today())
  for proposal in past.proposals {
    count = counting.count(past.register, proposal)
    base = recount.Baseline { count }
    expect recount.shifts(past.register.members, proposal, base, []).is_empty()
  }
}
