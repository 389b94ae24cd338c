// Has the model play a faulty platform and announce its totals. The program's audit of them is then
// compared with a search that tries every recount in the model.
import ./audit { Contradiction, Explanation, Verdict }
import ./counting
import ./export
import ./helpers { today }
import ./incidents
import ./model { Model, replay }
import ./recount { Mistake, Shift }
import ./worlds {
  Answer, Event, Motion, Note, Person, World, busy_world, incidents_file, some_notes,
}

fn singles_and_pairs() -> List<List<Mistake>> {
  var all = List<List<Mistake>>()
  for first in Mistake.all {
    all.push([first])
    for second in Mistake.all {
      if Int(first) < Int(second) { all.push([first, second]) }
    }
  }

  all
}

fn expected_shifts(
  world: World,
  motion: Motion,
  mistakes: [Mistake],
  notes: [Note] = [],
) -> List<Shift> {
  shifts_between(replay(world, motion, [], notes), replay(world, motion, mistakes, notes))
}

pub fn shifts_between(right: Model, wrong: Model) -> List<Shift> {
  var shifts = List<Shift>()
  for id, person in Person.all {
    (removed, added) = (right.answer(person), wrong.answer(person))
    if removed != added {
      shifts.push(Shift { member: id, removed: removed?.name, added: added?.name })
    }

    if wrong.second_answer(person) is some(second) {
      shifts.push(Shift { member: id, removed: none, added: second.name })
    }
  }

  shifts
}

// By how many votes a recount misses the announced totals. It's none if it moves one the wrong way,
// or too far.
fn miss(world: World, motion: Motion, mistakes: [Mistake], notes: [Note]) -> Int? {
  (right, wrong) = (replay(world, motion, [], notes), replay(world, motion, mistakes, notes))
  announced = world.announced_for(motion)
  var votes = 0
  for answer in Answer.all {
    totals = [right.total(answer), wrong.total(answer), announced.get(answer) else 0]
    if totals.sorted()[1] != totals[1] { return none }
    votes += (totals[2] - totals[1]).abs()
  }

  votes
}

// The first motion that agrees, or that its incidents explain, and to which the mistakes would give
// other totals.
fn contradiction(world: World, mistakes: [Mistake], notes: [Note]) -> Contradiction? {
  for motion in Motion.all {
    if world.announced_for(motion).is_empty() { continue }
    (agrees, has_fit) = (miss(world, motion, [], []) == 0, miss(world, motion, [], notes) == 0)
    if (agrees or has_fit)
        and miss(world, motion, mistakes, if has_fit { notes } else { [] }) != 0 {
      return Contradiction { proposal: motion.name, is_explained_by_incidents: not agrees }
    }
  }

  none
}

fn shortest(recounts: [List<Mistake>]) -> List<List<Mistake>> {
  recounts.filter(mistakes => recounts.all(other => mistakes.size <= other.size))
}

pub fn expected_audit(
  world: World,
  motion: Motion,
  notes: [Note] = [],
) -> (Verdict, List<Explanation>) {
  if world.announced_for(motion).is_empty() { return (:not_announced, []) }
  has_fit = miss(world, motion, [], notes) == 0
  if miss(world, motion, [], []) == 0 {
    return (if has_fit { :agrees } else { :agrees_despite_incidents }, [])
  }

  if has_fit { return (:explained_by_incidents, []) }

  // A recount has to do better than the one with no mistakes.
  misses = (singles_and_pairs() + [List<Mistake>()]).filter_map(
    mistakes => (try miss(world, motion, mistakes, notes), copy mistakes)
  )
  least = misses.map(entry => entry.0).sorted()[0]
  nearest = misses.filter(entry => entry.0 == least).map(entry => entry.1)
  standing =
    nearest.filter(mistakes => least == 0 and contradiction(world, mistakes, notes) is none)
  explanations = shortest(if standing.is_empty() { nearest } else { standing })
    .filter(mistakes => not mistakes.is_empty())
    .map(mistakes => Explanation {
      mistakes,
      shifts: expected_shifts(world, motion, mistakes, notes),
      contradicted_by: if least == 0 { contradiction(world, mistakes, notes) } else { none },
    })

  (if standing.is_empty() { :unexplained } else { :explained }, explanations)
}

// Returns an audit for each motion.
fn audits(world: World, notes: [Note] = []) -> List<audit.Audit> {
  past = export.parse(world.export(), today())
  log = incidents.parse("known.csv", incidents_file(notes), past)
  var evidence = audit.Evidence(past, log)
  past.proposals.map(
    proposal => audit.audit(edit evidence, proposal, counting.count(past.register, proposal))
  )
}

fn checked_audits(world: World, notes: [Note] = []) -> List<audit.Audit> {
  found = audits(world, notes)
  expect found.map(each => (each.verdict, each.explanations))
    == Motion.all.map(motion => expected_audit(world, motion, notes))
  found
}

// The platform makes these mistakes on these motions, and no others, on top of the incidents.
pub fn announced_with(
  world: World,
  mistakes: [Mistake],
  on: [Motion] = Motion.all,
  notes: [Note] = [],
) -> World {
  announced = Map.of(Motion.all, motion => {
    platform = replay(world, motion, if on.has(motion) { mistakes } else { [] }, notes)
    (motion, Map.of(Answer.all, answer => (answer, worlds.Votes(platform.total(answer)))))
  })

  World { ..world, announced }
}

test "every recount changes the votes that the model's does" {
  var mattered = Set<Mistake>()
  for seed in 0..1000 {
    world = busy_world(u64(seed))
    past = export.parse(world.export(), today())
    count = counting.count(past.register, past.proposals[0])
    base = recount.baseline(past.register.members, past.proposals[0], count, Set())
    for mistakes in singles_and_pairs() {
      shifts = recount.shifts(past.register.members, past.proposals[0], base, mistakes)
      expect shifts == expected_shifts(world, :park, mistakes)
      if mistakes is [only] and not shifts.is_empty() { mattered.add(only) }
    }
  }

  expect mattered == Set.of(Mistake.all)
}

test "every recount on top of incidents changes the votes that the model's does" (seed: u64) {
  (world, notes) = (busy_world(seed), some_notes(seed))
  past = export.parse(world.export(), today())
  log = incidents.parse("known.csv", incidents_file(notes), past)
  for position, proposal in past.proposals {
    motion = Motion.all[position]
    count = counting.count(past.register, proposal)
    base = recount.baseline(past.register.members, proposal, count, log.on(proposal))
    for id, person in Person.all {
      choice = if base.count.roll.place_of(id) is some(place) {
        base.count.outcomes[place].choice()
      } else {
        none
      }

      expect choice == replay(world, motion, [], notes).answer(person)?.name
    }

    for mistakes in singles_and_pairs() {
      expect recount.shifts(past.register.members, proposal, base, mistakes)
        == expected_shifts(world, motion, mistakes, notes)
    }
  }
}

test "a platform with one or two mistakes is never left unexplained" (
  seed: u64,
  first: Mistake,
  second: Mistake,
) {
  for found in checked_audits(announced_with(busy_world(seed), [first, second])) {
    expect found.verdict is :agrees | :explained
  }
}

test "a platform isn't blamed for mistakes that would have changed the totals that it got right" (
  seed: u64,
  first: Mistake,
  second: Mistake,
) {
  faulty = each(Motion.all)
  world = announced_with(busy_world(seed), [first, second], on: [faulty])
  found = audits(world)[Int(faulty)]
  if found.verdict is not :explained { return }
  for explanation in found.explanations {
    blamed = announced_with(world, explanation.mistakes)
    expect blamed.announced == world.announced
  }
}

test "any totals get the model's verdict and explanations" (world: World) {
  _ = checked_audits(world)
}

test "busy worlds get the model's explanations: whole, partial, contradicted, paired and tied" {
  // The verdict, the number of mistakes, whether several recounts tied, and whether they stand.
  var kinds = Set<(Verdict, Int, Bool, Bool)>(), contradictors = Set<Text>()
  candidates = singles_and_pairs()
  for seed in 0..5 * candidates.size {
    world = busy_world(u64(seed))
    mistakes = candidates[seed % candidates.size]
    faulty = Motion.all[seed % Motion.all.size]
    for announced in [
      world,
      announced_with(world, mistakes),
      announced_with(world, mistakes, on: [faulty]),
    ] {
      for found in checked_audits(announced) {
        first = found.explanations.first() else continue
        kinds.add(
          (found.verdict, first.mistakes.size, found.explanations.size > 1, first.is_contradicted())
        )
        if first.contradicted_by is some(other) { contradictors.add(other.proposal) }
      }
    }
  }

  expect kinds.size == 12 and contradictors.size == Motion.all.size
}

test "a first vote stands, though it was withdrawn while a delegation hid it" {
  events = [
    Event { day: 1, who: :eli, action: :vote(:park, :yes) },
    Event { day: 2, who: :eli, action: :vote(:park, none) },
    Event { day: 1, who: :eli, action: :delegate_all(:cy) },
    Event { day: 1, who: :ann, action: :vote(:park, :no) },
    Event { day: 2, who: :eli, action: :delegate(:everything, none) },
    Event { day: 1, who: :ann, action: :delegate(:everything, :dee) },
  ]
  var world = World { events, limit: none }
  world.announced[:park] = Map.of_pairs([(Answer.yes, 1)])
  expect checked_audits(world)[Int(Motion.park)].explanations.map(found => found.mistakes)
    == [[:first_vote, :delegation_first]]
}

test "if the platform did just what the incidents say, they explain every difference" (seed: u64) {
  notes = some_notes(seed)
  for found in checked_audits(announced_with(busy_world(seed), [], notes: notes), notes) {
    expect found.verdict is :agrees | :explained_by_incidents
  }
}

test "one or two mistakes on top of incidents are explained, unless incidents are set aside" (
  seed: u64,
  first: Mistake,
  second: Mistake,
) {
  notes = some_notes(seed)
  world = announced_with(busy_world(seed), [first, second], notes: notes)
  verdicts = checked_audits(world, notes).map(found => found.verdict)
  expect not verdicts.has(:unexplained) or verdicts.has(:agrees_despite_incidents)
}

// README.md gives this as a limit.
test "incidents that a mistake hides are set aside, and then the mistake is contradicted" {
  events = [
    Event { day: 1, who: :ann, action: :vote(:park, :yes) },
    Event { day: 5, who: :bo, action: :vote(:park, :yes) },
    Event { day: 5, who: :bo, action: :vote(:pool, :no) },
  ]
  notes = [Note { on: :park, mishap: :lost_vote(:ann) }]
  world = announced_with(World { events, limit: none }, [:late_votes], notes: notes)
  expect checked_audits(world, notes).map(found => found.verdict)
    == [:agrees_despite_incidents, :agrees, :unexplained]
}

test "true and false incidents get the model's verdicts, and both kinds of contradiction" {
  var verdicts = Set<Verdict>(), kinds = Set<Bool>()
  candidates = singles_and_pairs()
  for seed in 0..4 * candidates.size {
    (world, notes) = (busy_world(u64(seed)), some_notes(u64(seed)))
    mistakes = candidates[seed % candidates.size]
    faulty = [Motion.all[seed % Motion.all.size]]
    for announced in [
      world,
      announced_with(world, mistakes, faulty),
      announced_with(world, mistakes, faulty, notes),
    ] {
      for found in checked_audits(announced, notes) {
        verdicts.add(found.verdict)
        if found.explanations.first()?.contradicted_by is some(other) {
          kinds.add(other.is_explained_by_incidents)
        }
      }
    }
  }

  expect verdicts == Set.of(Verdict.all) and kinds.size == 2
}
