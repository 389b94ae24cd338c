// A slow model of the archive, written from SPEC.md, NOTES.md and README.md. It replays a world's
// events day by day, and takes nothing from the program but the names of the mistakes.
import ./recount { Mistake }
import ./worlds { Action, Answer, Event, Mishap, Motion, Note, Person, Target, World, stamp }

// How things stood when one motion closed, as seen by a platform with these incidents and mistakes.
pub type Model {
  world: World,
  motion: Motion,
  mistakes: List<Mistake>,
  mishaps: List<Mishap>,
  gone: Set<Person> = Set(),
  votes: Map<Person, Answer?> = Map(),
  delegates: Map<(Person, Target), Person?> = Map(),
}

pub fn mishaps_on(motion: Motion, notes: [Note]) -> List<Mishap> {
  has_own_closing = notes.any(note => note.on == motion and note.mishap is :closed_late(_))
  var mishaps = List<Mishap>()
  for note in notes {
    is_replaced = has_own_closing and note.mishap is :closed_late(_)
    if note.on == motion or (note.on is none and not is_replaced) {
      mishaps.push_unique(note.mishap)
    }
  }

  mishaps
}

pub fn replay(world: World, motion: Motion, mistakes: [Mistake] = [], notes: [Note] = []) -> Model {
  var model = Model { world, motion, mistakes, mishaps: mishaps_on(motion, notes) }
  for event in world.events.sorted_by(event => event.day) {
    if model.sees(event) and model.takes_in(event) { model.apply(event.who, event.action) }
  }

  model
}

fn Model.sees(self, event: Event) -> Bool {
  scope = match event.action {
    :vote(_, _) => return not @mishaps.has(:lost_vote(event.who))
    :delegate(target, _) => target.scope
    :delegate_all(_) => Target.everything.scope
    :leave | :rejoin => return true
  }

  not @mishaps.has(:lost_delegations(event.who)) and not @mishaps.has(:ignored_scope(scope))
}

fn Model.takes_in(self, event: Event) -> Bool {
  days_late = @mishaps.sum(mishap => if mishap is :closed_late(days) { days } else { 0 })
  event.day < @motion.closing_day + days_late or match event.action {
    :vote(_, _) => @mistakes.has(:late_votes) and event.day <= (@world.announced_on else 99)
    :delegate(_, _) | :delegate_all(_) =>
      @mistakes.has(:late_delegations) and event.day <= (@world.announced_on else 0)
    :leave | :rejoin => false
  }
}

fn Model.apply(edit self, who: Person, action: Action) {
  match action {
    :vote(on, answer) => {
      is_stuck = @mistakes.has(:first_vote) and @votes.get(who) is some(some(_))
      if on == @motion and not is_stuck { @votes[who] = answer }
    }
    :delegate(_, none) if @mistakes.has(:revocations_ignored) => {}
    :delegate(target, to) => @delegates[(who, target)] = to
    :delegate_all(to) => @delegates[(who, :everything)] = to
    :leave => if not @mistakes.has(:non_members) { @gone.add(who) }
    :rejoin => @gone.retain(person => person != who)
  }
}

fn Model.own_vote(self, person: Person) -> Answer? {
  if @mistakes.has(:delegation_first) and @delegation(person) is not none { return none }
  try @votes.get(person)
}

fn Model.delegation(self, person: Person) -> (Person, Target)? {
  var standing = List<(Person, Target)>()
  for target in [@motion.itself, @motion.topic, Target.everything] {
    if @delegates.get((person, target)) is some(some(to)) { standing.push((to, target)) }
  }

  if @mistakes.has(:broadest_first) { standing.last() } else { standing.first() }
}

fn Model.allows(self, steps: Int) -> Bool {
  if steps == 0 { return true }
  if @mistakes.has(:no_delegations) { return false }
  if @mistakes.has(:one_step) { return steps == 1 }
  if @mistakes.has(:no_chain_limit) or @motion is :fees { return true }
  limit = @world.limit else return true
  if @mistakes.has(:limit_too_long) { return steps <= limit + 1 }
  if @mistakes.has(:limit_too_short) { steps < limit } else { steps <= limit }
}

type Walk = voter(Person, Answer, steps: Int) | outsider(Person) | silent(Person) | circle

// A circle runs out of steps.
fn Model.walk(self, person: Person) -> Walk {
  var at = person
  for steps in 0..Person.all.size {
    if @gone.has(at) { return :outsider(at) }
    if @own_vote(at) is some(answer) { return :voter(at, answer, steps) }
    at = (@delegation(at) else return :silent(at)).0
  }

  :circle
}

// The person's vote, and how many steps away it was cast.
fn Model.vote(self, person: Person) -> (Answer, Int)? {
  if @walk(person) is :voter(_, answer, steps) and @allows(steps) { (answer, steps) } else { none }
}

pub fn Model.answer(self, person: Person) -> Answer? { (try @vote(person)).0 }

// What someone who voted is also counted for, through their delegate.
pub fn Model.second_answer(self, person: Person) -> Answer? {
  if not @mistakes.has(:counted_twice) or @vote(person) is not some((_, 0)) { return none }
  (answer, steps) = try @vote((try @delegation(person)).0)
  if @allows(steps + 1) { answer } else { none }
}

pub fn Model.eligible(self) -> Int { Person.all.size - @gone.size }

pub fn Model.total(self, answer: Answer) -> Int {
  Person.all.count(person => @answer(person) == answer)
    + Person.all.count(person => @second_answer(person) == answer)
}

pub fn Model.vote_rows(self) -> Text {
  var rows = ""
  for person in Person.all {
    :voter(voter, answer, steps) = @walk(person) else continue
    start = "{@motion.name},{person.name},{answer.name}"
    if steps == 0 {
      rows.add("{start},personal,{voter.name},0,,\n")
    } else if @allows(steps) and @delegation(person) is some((first, target)) {
      rows.add("{start},delegated,{voter.name},{steps},{first.name},{target.scope}\n")
    }
  }

  rows
}

// The last two cells of the row for a vote or a delegation that was made in time, and lost.
fn Model.loss(self, person: Person) -> Text? {
  if @gone.has(person) {
    if @own_vote(person) is some(answer) { return "not_a_member,had voted {answer.name}" }
    return "not_a_member,had delegated to {(try @delegation(person)).0.name}"
  }

  if @vote(person) is not none or @delegation(person) is none { return none }
  match @walk(person) {
    :voter(voter, _, 1) => "chain_limit,\"{voter.name} voted, but is 1 step away\""
    :voter(voter, _, steps) => "chain_limit,\"{voter.name} voted, but is {steps} steps away\""
    :outsider(last) => "dead_end,\"the chain stops at {last.name}, who wasn't a member at closing\""
    :silent(last) =>
      "dead_end,\"the chain stops at {last.name}, who had no vote or delegate at closing\""
    :circle => "circle,the chain runs into a circle in which nobody voted"
  }
}

pub fn Model.uncounted_rows(self) -> Text {
  var rows = ""
  for person in Person.all {
    start = "{@motion.name},{person.name}"
    if @loss(person) is some(cells) { rows.add("{start},{cells}\n") }
    for event in @world.events {
      :vote(on, answer) = event.action else continue
      if event.who != person or on != @motion or event.day < @motion.closing_day { continue }
      deed = answer.map(given => "voted {given.name}") else "withdrew their vote"
      rows.add("{start},too_late,{deed} at {stamp(event.day)}\n")
    }
  }

  rows
}

// The announced choices come first, and then the others as they're met.
pub fn Model.total_rows(self) -> Text {
  votes = Person.all.filter_map(person => @vote(person))
  totals = @world.announced_for(@motion)
  var answers = totals.keys(), rows = ""
  for (answer, _) in votes { answers.push_unique(answer) }
  for answer in answers {
    total = votes.count(vote => vote.0 == answer)
    personal = votes.count(vote => vote == (answer, 0))
    announced = totals.get(answer) else 0
    comparison = if totals.is_empty() { "," } else { "{announced},{announced - total}" }
    rows.add("{@motion.name},{answer.name},{personal},{total - personal},{total},{comparison}\n")
  }

  rows
}
