// Tries a recount's mistakes on the proposals that agree with their announced totals, or that their
// incidents explain.
part of audit

pub data Contradiction { proposal: Text, is_explained_by_incidents: Bool }

// To a proof, this is none if the count with incidents doesn't return.
fn known_baseline(register: Register, proposal: Proposal, incidents: Set<Incident>) -> Baseline? {
  recount.baseline(register.members, proposal, counting.count(register, proposal), incidents)
}

spec fn agrees_as_counted(register: Register, proposal: Proposal) -> Bool {
  count = counting.known_count(register, proposal) else return false
  not proposal.announced.is_empty()
    and closes_every_gap(totals.add_up(count.outcomes, proposal.announced), [])
}

// A count with these incidents, and no mistakes, gives the proposal's announced totals.
spec fn agrees_with_incidents(
  register: Register,
  proposal: Proposal,
  incidents: Set<Incident>,
) -> Bool {
  base = known_baseline(register, proposal, incidents) else return false
  not proposal.announced.is_empty()
    and closes_every_gap(totals.add_up(base.count.outcomes, proposal.announced), [])
}

// A recount with these mistakes, on top of the proposal's incidents unless they're set aside, gives
// its announced totals.
spec fn agrees_with_mistakes(
  register: Register,
  log: IncidentLog,
  proposal: Proposal,
  mistakes: [Mistake],
) -> Bool {
  own = log.on(proposal)
  are_set_aside =
    agrees_as_counted(register, proposal) and not agrees_with_incidents(register, proposal, own)
  base =
    known_baseline(register, proposal, if are_set_aside { Set() } else { own }) else return false
  by_choice = totals.add_up(base.count.outcomes, proposal.announced)
  closes_every_gap(by_choice, recount.shifts(register.members, proposal, base, mistakes))
}

spec fn contradicts(
  register: Register,
  log: IncidentLog,
  proposal: Proposal,
  mistakes: [Mistake],
) -> Bool {
  opaque
  (agrees_as_counted(register, proposal)
      or agrees_with_incidents(register, proposal, log.on(proposal)))
    and not agrees_with_mistakes(register, log, proposal, mistakes)
}

spec fn first_to_contradict(
  past: History,
  log: IncidentLog,
  mistakes: [Mistake],
) -> Contradiction? {
  first =
    try past.proposals.first_where(proposal => contradicts(past.register, log, proposal, mistakes))
  Contradiction {
    proposal: first.name,
    is_explained_by_incidents: not agrees_as_counted(past.register, first),
  }
}

spec fn is_plain_verdict_of(
  register: Register,
  log: IncidentLog,
  proposal: Proposal,
  verdict: Verdict?,
) -> Bool {
  (verdict is some(:agrees | :agrees_despite_incidents)) == agrees_as_counted(register, proposal)
    and (verdict is some(:agrees | :explained_by_incidents))
      == agrees_with_incidents(register, proposal, log.on(proposal))
}

// What a history's proposals say about the mistakes. Nothing is worked out until an audit asks, and
// then it's kept, or every proposal that differs would count all the others again.
pub type Evidence {
  past: read History,
  log: read IncidentLog,
  verdicts: List<Verdict?> = [],  // For as many of the first proposals as have been needed.
  answers: Map<List<Mistake>, Contradiction?> = Map(),
}
  claim @verdicts.size <= @past.proposals.size and every position, verdict in @verdicts {
    is_plain_verdict_of(@past.register, @log, @past.proposals[position], verdict)
  }
  claim every mistakes, answer in @answers { answer == first_to_contradict(@past, @log, mistakes) }

pub fn Evidence.new(past: History, log: IncidentLog) -> Evidence { Evidence { past, log } }

pub spec fn Evidence.is_of(self, past: History, log: IncidentLog) -> Bool {
  identical(@past, past) and identical(@log, log)
}

// Returns the first proposal that contradicts the mistakes.
fn Evidence.first_contradiction(edit self, mistakes: [Mistake]) -> Contradiction? {
  claim identical(@past, old @past) and identical(@log, old @log)
  claim result == first_to_contradict(@past, @log, mistakes)

  if @answers.get(mistakes) is some(saved) { return saved }
  var answer: Contradiction? = none
  for position, proposal in @past.proposals {
    invariant every other in @past.proposals[..position] {
      not contradicts(@past.register, @log, other, mistakes)
    }

    if position == @verdicts.size {
      @verdicts.push(plain_verdict_on(@past.register, @log, proposal))
    }

    verdict = @verdicts[position]
    if does_contradict(@past.register, @log, proposal, verdict, mistakes) {
      answer = Contradiction {
        proposal: proposal.name,
        is_explained_by_incidents: verdict is some(:explained_by_incidents),
      }

      break
    }
  }

  @answers[mistakes] = answer
  answer
}

fn plain_verdict_on(register: Register, log: IncidentLog, proposal: Proposal) -> Verdict? {
  claim is_plain_verdict_of(register, log, proposal, result)

  if proposal.announced.is_empty() { return :not_announced }
  count = counting.count(register, proposal)
  by_choice = totals.add_up(count.outcomes, proposal.announced)
  plain_verdict(register.members, proposal, count, by_choice, log.on(proposal))
}

fn does_contradict(
  register: Register,
  log: IncidentLog,
  proposal: Proposal,
  verdict: Verdict?,
  mistakes: [Mistake],
) -> Bool {
  proved require is_plain_verdict_of(register, log, proposal, verdict)
  claim result == contradicts(register, log, proposal, mistakes)

  incidents: Set<Incident> = match verdict {
    some(:agrees | :explained_by_incidents) => log.on(proposal)
    some(:agrees_despite_incidents) => Set()
    some(:not_announced | :explained | :unexplained) | none => return false
  }

  base = recount.baseline(register.members, proposal, counting.count(register, proposal), incidents)
  gains(recount.shifts(register.members, proposal, base, mistakes)).any((_, votes) => votes != 0)
}
