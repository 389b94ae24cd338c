// Tries a recount's mistakes on the proposals that agree with their announced totals, or that their
// incidents explain.
part of audit

pub data Contradiction { proposal: Text, is_explained_by_incidents: Bool }

// The real count gives the proposal's announced totals.
spec fn agrees_as_counted(register: Register, proposal: Proposal) -> Bool {
  count = if_finished.count(register, proposal) else return false
  not proposal.announced.is_empty()
    and closes_every_gap(totals.add_up(count.outcomes, proposal.announced), [])
}

// A count with these incidents, and no mistakes, gives the proposal's announced totals.
spec fn agrees_with_incidents(
  register: Register,
  proposal: Proposal,
  incidents: Set<Incident>,
) -> Bool {
  base = if_finished.baseline(register, proposal, incidents) else return false
  not proposal.announced.is_empty()
    and closes_every_gap(totals.add_up(base.count.outcomes, proposal.announced), [])
}

// A recount with these mistakes, on top of the proposal's incidents unless they're set aside, gives
// its announced totals.
spec fn agrees_with_mistakes(
  register: Register,
  log: IncidentLog,
  proposal: Proposal,
  mistakes: [Mistake],
) -> Bool {
  own = log.on(proposal)
  are_set_aside =
    agrees_as_counted(register, proposal) and not agrees_with_incidents(register, proposal, own)
  base = if_finished.baseline(register, proposal, if are_set_aside { Set() } else { own })
    else return false
  by_choice = totals.add_up(base.count.outcomes, proposal.announced)
  closes_every_gap(by_choice, recount.shifts(register.members, proposal, base, mistakes))
}

spec fn contradicts(
  register: Register,
  log: IncidentLog,
  proposal: Proposal,
  mistakes: [Mistake],
) -> Bool {
  opaque
  (agrees_as_counted(register, proposal)
      or agrees_with_incidents(register, proposal, log.on(proposal)))
    and not agrees_with_mistakes(register, log, proposal, mistakes)
}

spec fn first_to_contradict(
  past: History,
  log: IncidentLog,
  mistakes: [Mistake],
) -> Contradiction? {
  first =
    try past.proposals.first_where(proposal => contradicts(past.register, log, proposal, mistakes))
  Contradiction {
    proposal: first.name,
    is_explained_by_incidents: not agrees_as_counted(past.register, first),
  }
}

// Which of a proposal's counts give its announced totals. It can contradict a mistake only if one
// of them does.
data Agreement { as_counted: Bool, with_incidents: Bool }

spec fn Agreement.is_of(self, register: Register, log: IncidentLog, proposal: Proposal) -> Bool {
  @as_counted == agrees_as_counted(register, proposal)
    and @with_incidents == agrees_with_incidents(register, proposal, log.on(proposal))
}

// What a history's proposals say about the mistakes. Nothing is worked out until an audit asks, and
// then it's kept, or every proposal that differs would count all the others again.
pub type Evidence {
  past: read History,
  log: read IncidentLog,
  agreements: List<Agreement> = [],  // For as many of the first proposals as have been needed.
  answers: Map<List<Mistake>, Contradiction?> = Map(),
}
  claim @agreements.size <= @past.proposals.size and every position, agreement in @agreements {
    agreement.is_of(@past.register, @log, @past.proposals[position])
  }
  claim every mistakes, answer in @answers { answer == first_to_contradict(@past, @log, mistakes) }

pub fn Evidence.new(past: History, log: IncidentLog) -> Evidence { Evidence { past, log } }

pub spec fn Evidence.is_of(self, past: History, log: IncidentLog) -> Bool {
  identical(@past, past) and identical(@log, log)
}

// Returns the first proposal that contradicts the mistakes.
fn Evidence.first_contradiction(edit self, mistakes: [Mistake]) -> Contradiction? {
  claim identical(@past, old @past) and identical(@log, old @log)
  claim result == first_to_contradict(@past, @log, mistakes)

  if @answers.get(mistakes) is some(saved) { return saved }
  var answer: Contradiction? = none
  for position, proposal in @past.proposals {
    invariant every other in @past.proposals[..position] {
      not contradicts(@past.register, @log, other, mistakes)
    }

    if position == @agreements.size {
      @agreements.push(find_agreement(@past.register, @log, proposal))
    }

    agreement = @agreements[position]
    if does_contradict(@past.register, @log, proposal, agreement, mistakes) {
      answer = Contradiction {
        proposal: proposal.name,
        is_explained_by_incidents: not agreement.as_counted,
      }

      break
    }
  }

  @answers[mistakes] = answer
  answer
}

fn find_agreement(register: Register, log: IncidentLog, proposal: Proposal) -> Agreement {
  claim result.is_of(register, log, proposal)

  if proposal.announced.is_empty() {
    return Agreement { as_counted: false, with_incidents: false }
  }

  count = counting.count(register, proposal)
  as_counted = gives_announced_totals(totals.add_up(count.outcomes, proposal.announced), [])
  incidents = log.on(proposal)
  if incidents.is_empty() { return Agreement { as_counted, with_incidents: as_counted } }

  base = recount.baseline(register.members, proposal, count, incidents)
  base_totals = totals.add_up(base.count.outcomes, proposal.announced)
  Agreement { as_counted, with_incidents: gives_announced_totals(base_totals, []) }
}

fn does_contradict(
  register: Register,
  log: IncidentLog,
  proposal: Proposal,
  agreement: Agreement,
  mistakes: [Mistake],
) -> Bool {
  proved require agreement.is_of(register, log, proposal)
  claim result == contradicts(register, log, proposal, mistakes)

  if not agreement.as_counted and not agreement.with_incidents { return false }

  // If it agrees only as counted, its incidents are set aside.
  incidents: Set<Incident> = if agreement.with_incidents { log.on(proposal) } else { Set() }
  base = recount.baseline(register.members, proposal, counting.count(register, proposal), incidents)
  gains(recount.shifts(register.members, proposal, base, mistakes)).any((_, votes) => votes != 0)
}
