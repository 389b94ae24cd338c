// Tries a recount's mistakes on the proposals that agree with their announced totals.
part of audit

spec fn is_agreeing(members: [Member], proposal: Proposal) -> Bool {
  count = counting.count(members, proposal)
  not proposal.announced.is_empty()
    and closes_every_gap(totals.add_up(count.outcomes, proposal.announced), [])
}

// A recount with these mistakes gives the proposal's announced totals.
spec fn is_fit(members: [Member], proposal: Proposal, mistakes: [Mistake]) -> Bool {
  count = counting.count(members, proposal)
  by_choice = totals.add_up(count.outcomes, proposal.announced)
  closes_every_gap(
    by_choice,
    recount.shifts(members, proposal, Baseline { outcomes: count.outcomes }, mistakes),
  )
}

spec fn contradicts(members: [Member], proposal: Proposal, mistakes: [Mistake]) -> Bool {
  is_agreeing(members, proposal) and not is_fit(members, proposal, mistakes)
}

spec fn first_to_contradict(past: History, mistakes: [Mistake]) -> Text? {
  past.proposals.first_where(proposal => contradicts(past.members, proposal, mistakes))?.name
}

// What a history's proposals say about the mistakes. Nothing is worked out until an audit asks, and
// then it's kept, or every proposal that differs would count all the others again.
pub type Evidence {
  past: read History,
  log: read IncidentLog,
  agreement: List<Bool> = [],  // For as many of the first proposals as have been needed.
  answers: Map<List<Mistake>, Text?> = Map(),
}
  claim @agreement.size <= @past.proposals.size and every position, does_agree in @agreement {
    does_agree == is_agreeing(@past.members, @past.proposals[position])
  }
  claim every mistakes, answer in @answers { answer == first_to_contradict(@past, mistakes) }

pub fn Evidence.new(past: History, log: IncidentLog) -> Evidence { Evidence { past, log } }

// Returns the name of the first proposal that contradicts the mistakes.
fn Evidence.first_contradiction(edit self, mistakes: [Mistake]) -> Text? {
  claim identical(@past, old @past) and identical(@log, old @log)
  claim result == first_to_contradict(@past, mistakes)

  if @answers.get(mistakes) is some(known) { return known }
  var answer: Text? = none
  for position, proposal in @past.proposals {
    if position == @agreement.size { @agreement.push(agrees(@past.members, proposal)) }
    if @agreement[position] and changes_a_total(@past.members, proposal, mistakes) {
      answer = proposal.name
      break
    }
  }

  @answers[mistakes] = answer
  answer
}

fn agrees(members: [Member], proposal: Proposal) -> Bool {
  if proposal.announced.is_empty() { return false }
  count = counting.count(members, proposal)
  is_complete(totals.add_up(count.outcomes, proposal.announced), [])
}

fn changes_a_total(members: [Member], proposal: Proposal, mistakes: [Mistake]) -> Bool {
  base = recount.baseline(members, proposal, counting.count(members, proposal), Set())
  shifts = recount.shifts(members, proposal, base, mistakes)
  gains(shifts).any((_, votes) => votes != 0)
}
