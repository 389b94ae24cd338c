// A slow model of the archive, written from SPEC.md, NOTES.md and README.md. It replays a world's
// events day by day, and calls nothing of the program's.
import ./worlds { Answer, Motion, Person, Target, World, stamp }

// How things stood when one motion closed.
pub type Model {
  world: World,
  motion: Motion,
  gone: Set<Person> = Set(),
  votes: Map<Person, Answer?> = Map(),
  delegates: Map<(Person, Target), Person?> = Map(),
}

pub fn replay(world: World, motion: Motion) -> Model {
  var model = Model { world, motion }
  for day in 1..motion.closing_day {
    for event in world.events.filter(event => event.day == day) {
      match event.action {
        :vote(on, answer) => if on == motion { model.votes[event.who] = answer }
        :delegate(target, to) => model.delegates[(event.who, target)] = to
        :delegate_all(to) => model.delegates[(event.who, :everything)] = to
        :leave => model.gone.add(event.who)
        :rejoin => model.gone.retain(person => person != event.who)
      }
    }
  }

  model
}

fn Model.own_vote(self, person: Person) -> Answer? { try @votes.get(person) }

fn Model.delegation(self, person: Person) -> (Person, Target)? {
  for target in [@motion.itself, @motion.topic, Target.everything] {
    if @delegates.get((person, target)) is some(some(to)) { return (to, target) }
  }

  none
}

fn Model.allows(self, steps: Int) -> Bool { @motion is :fees or steps <= (@world.limit else steps) }

type Walk = voter(Person, Answer, steps: Int) | outsider(Person) | silent(Person) | circle

// A circle runs out of steps.
fn Model.walk(self, person: Person) -> Walk {
  var at = person
  for steps in 0..Person.all.size {
    if @gone.has(at) { return :outsider(at) }
    if @own_vote(at) is some(answer) { return :voter(at, answer, steps) }
    at = (@delegation(at) else return :silent(at)).0
  }

  :circle
}

// The person's vote, and how many steps away it was cast.
fn Model.vote(self, person: Person) -> (Answer, Int)? {
  if @walk(person) is :voter(_, answer, steps) and @allows(steps) { (answer, steps) } else { none }
}

pub fn Model.vote_rows(self) -> Text {
  var rows = ""
  for person in Person.all {
    :voter(voter, answer, steps) = @walk(person) else continue
    start = "{@motion.name},{person.name},{answer.name}"
    if steps == 0 {
      rows.add("{start},personal,{voter.name},0,,\n")
    } else if @allows(steps) and @delegation(person) is some((first, target)) {
      rows.add("{start},delegated,{voter.name},{steps},{first.name},{target.scope}\n")
    }
  }

  rows
}

// The last two cells of the row for a vote or a delegation that was made in time, and lost.
fn Model.loss(self, person: Person) -> Text? {
  if @gone.has(person) {
    if @own_vote(person) is some(answer) { return "not_a_member,had voted {answer.name}" }
    return "not_a_member,had delegated to {(try @delegation(person)).0.name}"
  }

  if @vote(person) is not none or @delegation(person) is none { return none }
  match @walk(person) {
    :voter(voter, _, 1) => "chain_limit,\"{voter.name} voted, but is 1 step away\""
    :voter(voter, _, steps) => "chain_limit,\"{voter.name} voted, but is {steps} steps away\""
    :outsider(last) => "dead_end,\"the chain stops at {last.name}, who wasn't a member at closing\""
    :silent(last) =>
      "dead_end,\"the chain stops at {last.name}, who had no vote or delegate at closing\""
    :circle => "circle,the chain runs into a circle in which nobody voted"
  }
}

pub fn Model.uncounted_rows(self) -> Text {
  var rows = ""
  for person in Person.all {
    start = "{@motion.name},{person.name}"
    if @loss(person) is some(cells) { rows.add("{start},{cells}\n") }
    for event in @world.events {
      :vote(on, answer) = event.action else continue
      if event.who != person or on != @motion or event.day < @motion.closing_day { continue }
      deed = answer.map(given => "voted {given.name}") else "withdrew their vote"
      rows.add("{start},too_late,{deed} at {stamp(event.day)}\n")
    }
  }

  rows
}

// The announced choices come first, and then the others as they're met.
pub fn Model.total_rows(self) -> Text {
  votes = Person.all.filter_map(person => @vote(person))
  is_announced = @motion is :park and not @world.announced.is_empty()
  var answers = if is_announced { @world.announced.keys() } else { List<Answer>() }, rows = ""
  for (answer, _) in votes { answers.push_unique(answer) }
  for answer in answers {
    total = votes.count(vote => vote.0 == answer)
    personal = votes.count(vote => vote == (answer, 0))
    announced = @world.announced.get(answer) else 0
    comparison = if is_announced { "{announced},{announced - total}" } else { "," }
    rows.add("{@motion.name},{answer.name},{personal},{total - personal},{total},{comparison}\n")
  }

  rows
}
