// Compares the archive's votes with a slow model that's written from SPEC.md and NOTES.md. The
// model replays the export's rows day by day, and calls nothing of the program's.
import ./counting
import ./export { Export }
import ./records
import ./recount

// With few people, days and targets, the rows often meet and tie.
type Person = ann | bo | cy | dee
type Day = Int where 1 <= it <= 5
type Limit = Int where 0 <= it <= 3
type Answer = yes | no
type Motion = park | fees

table Target | cells: Str {
  everything | "everything,"
  green      | "topic,green"
  money      | "topic,money"
  park       | "proposal,park"
  fees       | "proposal,fees"
}

type Action =
  | vote(Motion, Answer?)
  | delegate(Target, Person?)
  | delegate_all(Person)  // This repeats a case of `delegate`, to make long chains common.
  | leave
  | rejoin

data Event { day: Day, who: Person, action: Action }

// The park, whose topic is green, closes at the start of this day.
const closing_day = 4

fn stamp(day: Int) -> Text { "2024-01-0{day}T00:00:00Z" }

fn members_file(events: [Event]) -> Text {
  var text = "member,joined_at,left_at\n"
  for person in Person.all {
    var joined: Text? = "2023-01-01T00:00:00Z"
    for event in events.sorted_by(event => event.day) {
      if event.who != person { continue }
      if event.action is :rejoin and joined is none { joined = stamp(event.day) }
      if event.action is :leave and joined.take() is some(since) {
        text.add("{person.name},{since},{stamp(event.day)}\n")
      }
    }

    if joined is some(since) { text.add("{person.name},{since},\n") }
  }

  text
}

fn export_of(events: [Event], limit: Limit?) -> Export {
  var votes = "at,member,proposal,choice\n", delegations = "at,member,scope,target,delegate\n"
  for event in events {
    start = "{stamp(event.day)},{event.who.name}"
    match event.action {
      :vote(motion, answer) => votes.add("{start},{motion.name},{answer?.name else ""}\n")
      :delegate(target, to) => delegations.add("{start},{target.cells},{to?.name else ""}\n")
      :delegate_all(to) => delegations.add("{start},everything,,{to.name}\n")
      :leave | :rejoin => {}
    }
  }

  proposals = """
    proposal,topic,closed_at,chain_limit,announced_at
    park,green,{stamp(closing_day)},{limit.map(steps => "{steps}") else ""},
    fees,money,{stamp(9)},,
    """
  Export {
    members: members_file(events),
    proposals,
    votes,
    delegations,
    announced: "proposal,choice,votes",
  }
}

fn archived(events: [Event], limit: Limit?) -> Text {
  past = export.parse(export_of(events, limit))
  park = past.proposals[0]
  records.vote_rows(past.members, park, counting.count(past.members, park))
}

type Model {
  gone: Set<Person> = Set(),
  votes: Map<Person, Answer?> = Map(),
  delegates: Map<(Person, Target), Person?> = Map(),
}

fn replay(events: [Event]) -> Model {
  var model = Model {}
  for day in 1..closing_day {
    for event in events.filter(event => event.day == day) {
      match event.action {
        :vote(motion, answer) => if motion is :park { model.votes[event.who] = answer }
        :delegate(target, to) => model.delegates[(event.who, target)] = to
        :delegate_all(to) => model.delegates[(event.who, :everything)] = to
        :leave => model.gone.add(event.who)
        :rejoin => model.gone.retain(person => person != event.who)
      }
    }
  }

  model
}

fn Model.delegation(self, person: Person) -> (Person, Text)? {
  for (target, scope) in [
    (Target.park, "proposal"),
    (Target.green, "topic"),
    (Target.everything, "everything"),
  ] {
    if @delegates.get((person, target)) is some(some(to)) { return (to, scope) }
  }

  none
}

// A circle runs out of steps.
fn Model.row(self, person: Person, limit: Limit?) -> Text? {
  var at = person
  for steps in 0..=(limit else 9) {
    if @gone.has(at) { return none }
    if @votes.get(at) is some(some(answer)) {
      start = "park,{person.name},{answer.name}"
      if steps == 0 { return "{start},personal,{at.name},0,,\n" }
      (first, scope) = try @delegation(person)
      return "{start},delegated,{at.name},{steps},{first.name},{scope}\n"
    }

    at = (try @delegation(at)).0
  }

  none
}

test "the archive's votes are the model's" (events: List<Event>, limit: Limit?) {
  model = replay(events)
  expect archived(events, limit)
    == Person.all.filter_map(person => model.row(person, limit)).join("")
}

test "an export made at closing gives the same votes" (events: List<Event>, limit: Limit?) {
  expect archived(events, limit) == archived(events.filter(event => event.day < closing_day), limit)
}

test "a recount with no mistakes changes nothing" (events: List<Event>, limit: Limit?) {
  past = export.parse(export_of(events, limit))
  for proposal in past.proposals {
    count = counting.count(past.members, proposal)
    expect recount.shifts(past.members, proposal, count, []).is_empty()
  }
}
