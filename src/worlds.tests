// Small, busy platforms for tests to generate, and the exports that they would make.
import random
import ./export { Export, File }

// With few people, days and targets, the rows often meet and tie.
pub type Person = ann | bo | cy | dee | eli
pub type Day = Int where 1 <= it <= 5
pub type LateDay = Int where 4 <= it <= 5
pub type Limit = Int where 0 <= it <= 3
pub type Answer = yes | no | abstain
pub type Votes = Int where 0 <= it <= 12

pub table Target | scope: Str   | label: Str {
  everything     | "everything" | ""
  green          | "topic"      | "green"
  money          | "topic"      | "money"
  park           | "proposal"   | "park"
  fees           | "proposal"   | "fees"
  pool           | "proposal"   | "pool"
}

// A motion closes at the start of its day. They aren't listed in the order in which they close.
pub table Motion | itself: Target | topic: Target | closing_day: Int {
  park           | :park          | :green        | 4
  fees           | :fees          | :money        | 9
  pool           | :pool          | :green        | 3
}

pub type Action =
  | vote(Motion, Answer?)
  | delegate(Target, Person?)
  | delegate_all(Person)  // This repeats a case of `delegate`, to make long chains common.
  | leave
  | rejoin

pub data Event { day: Day, who: Person, action: Action }

// The fees have no chain limit, and no time of announcement. The others share theirs.
pub data World {
  events: List<Event>,
  limit: Limit?,
  announced: Map<Motion, Map<Answer, Votes>> = Map(),
  announced_on: LateDay? = none,
}

pub fn World.announced_for(self, motion: Motion) -> Map<Answer, Votes> {
  @announced.get(motion) else Map()
}

pub fn stamp(day: Int) -> Text { "2024-01-0{day}T00:00:00Z" }

fn World.members_file(self) -> Text {
  var text = "member,joined_at,left_at\n"
  for person in Person.all {
    var joined: Text? = "2023-01-01T00:00:00Z", periods = List<(Text, Text)>()
    for event in @events.sorted_by(event => event.day) {
      if event.who != person { continue }
      if event.action is :rejoin and joined is none { joined = stamp(event.day) }
      if event.action is :leave and joined.take() is some(since) {
        periods.push((since, stamp(event.day)))
      }
    }

    if joined is some(since) { periods.push((since, "")) }
    for (since, until) in periods {
      // A period of no length at either end of another lies inside it, and would be refused.
      is_inside = since == until and periods.any(((a, b)) => a != b and (a == since or b == since))
      if not is_inside { text.add("{person.name},{since},{until}\n") }
    }
  }

  text
}

pub fn World.export(self) -> Export {
  var votes = "at,member,proposal,choice\n", delegations = "at,member,scope,target,delegate\n"
  for event in @events {
    start = "{stamp(event.day)},{event.who.name}"
    match event.action {
      :vote(motion, answer) => votes.add("{start},{motion.name},{answer?.name else ""}\n")
      :delegate(target, to) =>
        delegations.add("{start},{target.scope},{target.label},{to?.name else ""}\n")
      :delegate_all(to) => delegations.add("{start},everything,,{to.name}\n")
      :leave | :rejoin => {}
    }
  }

  announced_at = @announced_on.map(day => stamp(day)) else ""
  limit = @limit.map(steps => "{steps}") else ""
  proposals = """
    proposal,topic,closed_at,chain_limit,announced_at
    park,green,{stamp(Motion.park.closing_day)},{limit},{announced_at}
    fees,money,{stamp(Motion.fees.closing_day)},,
    pool,green,{stamp(Motion.pool.closing_day)},{limit},{announced_at}

    """
  var announced = "proposal,choice,votes\n"
  for motion, totals in @announced {
    for answer, total in totals { announced.add("{motion.name},{answer.name},{total}\n") }
  }

  Map.of_pairs([
    (File.members, @members_file()),
    (File.proposals, proposals),
    (File.votes, votes),
    (File.delegations, delegations),
    (File.announced, announced),
  ])
}

// The export as it would have been made at the start of this day, before anything was announced.
pub fn World.as_of(self, day: Int) -> World {
  World { events: @events.filter(event => event.day < day), limit: @limit }
}

// A generated World seldom has a long chain that ends in a vote, and these often do.
pub fn busy_world(seed: u64) -> World {
  var rng = random.new(seed), events = List<Event>()
  for _ in 0..4 + rng.below(20) {
    who = pick(edit rng, Person.all)
    action: Action = match rng.below(16) {
      0..=5 => :delegate_all(Person.all[(Int(who) + 1) % Person.all.size])
      6..=7 => :delegate(pick(edit rng, Target.all), pick(edit rng, Person.all))
      8 => :delegate(pick(edit rng, Target.all), none)
      9..=11 => :vote(:park, pick(edit rng, Answer.all))
      12 => :vote(:fees, pick(edit rng, Answer.all))
      13 => :vote(:park, none)
      14 => :leave
      else => :rejoin
    }

    events.push(Event { day: 1 + rng.below(5), who, action })
  }

  // Without these, the other motions would seldom have votes that a mistake could change.
  for _ in 0..rng.below(8) {
    action = Action.vote(pick(edit rng, [Motion.fees, :pool]), pick(edit rng, Answer.all))
    events.push(Event { day: 1 + rng.below(5), who: pick(edit rng, Person.all), action })
  }

  var world = World {
    events,
    limit: Limit.of(rng.below(5)),
    announced_on: LateDay.of(3 + rng.below(3)),
  }

  for motion in Motion.all {
    edit totals = world.announced.get_or_insert(motion, Map())
    for _ in 0..rng.below(4) { totals[pick(edit rng, Answer.all)] = rng.below(5) }
  }

  world
}

// A closing moves by whole days, so that it often ties with an event.
pub type Mishap =
  | closed_late(days: Int)
  | lost_vote(Person)
  | lost_delegations(Person)
  | ignored_scope(Text)

// A row of the incidents file.
pub data Note { on: Motion?, mishap: Mishap }

// The incident and its detail, as the file and the report give them.
pub fn Mishap.cells(self) -> List<Text> {
  match self {
    :closed_late(days) => ["closed_late", "{days * 86_400}"]
    :lost_vote(person) => ["lost_vote", person.name]
    :lost_delegations(person) => ["lost_delegations", person.name]
    :ignored_scope(scope) => ["ignored_scope", scope]
  }
}

pub fn incidents_file(notes: [Note]) -> Text {
  rows = notes.map(note => "{note.on?.name else ""},{note.mishap.cells().join(",")}\n")
  "proposal,incident,detail\n{rows.join("")}"
}

// One to six rows, with no second `closed_late` for a cell, since the program refuses that.
pub fn some_notes(seed: u64) -> List<Note> {
  var rng = random.new(~seed), notes = List<Note>(), moved = List<Motion?>()
  for _ in 0..1 + rng.below(6) {
    on = Motion.all.get(rng.below(6))
    mishap: Mishap = match rng.below(7) {
      0..=2 if not moved.has(on) => :closed_late(rng.below(7) - 3)
      0..=4 => :lost_vote(pick(edit rng, Person.all))
      5 => :lost_delegations(pick(edit rng, Person.all))
      else => :ignored_scope(pick(edit rng, Target.all).scope)
    }

    if mishap is :closed_late(_) { moved.push(on) }
    notes.push(Note { on, mishap })
  }

  notes
}

fn pick<T: Copy + Owned>(edit rng: random.Rng, choices: [T]) -> T {
  choices[rng.below(choices.size)]
}
