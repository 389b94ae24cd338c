// Has the model play a faulty platform and announce its totals. The program's audit of them is then
// compared with a search that tries every recount in the model.
import ./audit { Explanation, Verdict }
import ./counting
import ./export
import ./helpers { today }
import ./model { replay }
import ./recount { Mistake, Shift }
import ./worlds { Answer, Event, Person, World, busy_world }

fn singles_and_pairs() -> List<List<Mistake>> {
  var all = List<List<Mistake>>()
  for first in Mistake.all {
    all.push([first])
    for second in Mistake.all {
      if Int(first) < Int(second) { all.push([first, second]) }
    }
  }

  all
}

fn expected_shifts(world: World, mistakes: [Mistake]) -> List<Shift> {
  (right, wrong) = (replay(world, :park), replay(world, :park, mistakes))
  var shifts = List<Shift>()
  for member, person in Person.all {
    (removed, added) = (right.answer(person), wrong.answer(person))
    if removed != added {
      shifts.push(Shift { member, removed: removed?.name, added: added?.name })
    }

    if wrong.second_answer(person) is some(second) {
      shifts.push(Shift { member, removed: none, added: second.name })
    }
  }

  shifts
}

// By how many votes a recount misses the announced totals. It's none if it moves one the wrong way,
// or too far.
fn miss(world: World, mistakes: [Mistake]) -> Int? {
  (right, wrong) = (replay(world, :park), replay(world, :park, mistakes))
  var votes = 0
  for answer in Answer.all {
    totals = [right.total(answer), wrong.total(answer), world.announced.get(answer) else 0]
    if totals.sorted()[1] != totals[1] { return none }
    votes += (totals[2] - totals[1]).abs()
  }

  votes
}

pub fn expected_audit(world: World) -> (Verdict, List<Explanation>) {
  if world.announced.is_empty() { return (:not_announced, []) }
  if miss(world, []) == 0 { return (:agrees, []) }

  // A recount has to do better than the one with no mistakes.
  ranked = (singles_and_pairs() + [List<Mistake>()]).filter_map(
    mistakes => ((try miss(world, mistakes), mistakes.size), copy mistakes)
  )
  best = ranked.map(entry => entry.0).sorted()[0]
  explanations = ranked
    .filter(((rank, mistakes)) => rank == best and not mistakes.is_empty())
    .map(((_, mistakes)) => Explanation { mistakes, shifts: expected_shifts(world, mistakes) })
  (if best.0 == 0 { :explained } else { :unexplained }, explanations)
}

fn checked_audit(world: World) -> audit.Audit {
  past = export.parse(world.export(), today())
  park = past.proposals[0]
  found = audit.audit(past.members, park, counting.count(past.members, park))
  expect (found.verdict, found.explanations) == expected_audit(world)
  found
}

pub fn announced_with(world: World, mistakes: [Mistake]) -> World {
  platform = replay(world, :park, mistakes)
  World {
    ..world,
    announced: Map.of(Answer.all, answer => (answer, worlds.Votes(platform.total(answer)))),
  }
}

test "every recount changes the votes that the model's does" {
  var mattered = Set<Mistake>()
  for seed in 0..1000 {
    world = busy_world(u64(seed))
    past = export.parse(world.export(), today())
    count = counting.count(past.members, past.proposals[0])
    for mistakes in singles_and_pairs() {
      shifts = recount.shifts(past.members, past.proposals[0], count, mistakes)
      expect shifts == expected_shifts(world, mistakes)
      if mistakes is [only] and not shifts.is_empty() { mattered.add(only) }
    }
  }

  expect mattered == Set.of(Mistake.all)
}

test "a platform with one or two mistakes is never left unexplained" (
  seed: u64,
  first: Mistake,
  second: Mistake,
) {
  expect checked_audit(announced_with(busy_world(seed), [first, second])).verdict is :agrees
    | :explained
}

test "any totals get the model's verdict and explanations" (world: World) {
  _ = checked_audit(world)
}

test "so do busy worlds, which have whole and partial explanations, pairs and ties" {
  // The verdict, the number of mistakes, and whether several recounts tied.
  var kinds = Set<(Verdict, Int, Bool)>()
  candidates = singles_and_pairs()
  for seed in 0..5 * candidates.size {
    world = busy_world(u64(seed))
    for announced in [world, announced_with(world, candidates[seed % candidates.size])] {
      found = checked_audit(announced)
      if found.explanations.first() is some(first) {
        kinds.add((found.verdict, first.mistakes.size, found.explanations.size > 1))
      }
    }
  }

  expect kinds.size == 8
}

test "a first vote stands, though it was withdrawn while a delegation hid it" {
  events = [
    Event { day: 1, who: :eli, action: :vote(:park, :yes) },
    Event { day: 2, who: :eli, action: :vote(:park, none) },
    Event { day: 1, who: :eli, action: :delegate_all(:cy) },
    Event { day: 1, who: :ann, action: :vote(:park, :no) },
    Event { day: 2, who: :eli, action: :delegate(:everything, none) },
    Event { day: 1, who: :ann, action: :delegate(:everything, :dee) },
  ]
  world = World { events, limit: none, announced: Map.of_pairs([(Answer.yes, 1)]) }
  expect checked_audit(world).explanations.map(found => found.mistakes)
    == [[:first_vote, :delegation_first]]
}
