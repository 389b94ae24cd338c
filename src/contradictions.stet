// Tries a recount's mistakes on the proposals that agree with their announced totals.
part of audit

// The proposal agrees with its announced totals, and wouldn't if these mistakes had been made.
spec fn contradicts(members: [Member], proposal: Proposal, mistakes: [Mistake]) -> Bool {
  count = counting.count(members, proposal)
  by_choice = totals.add_up(count.outcomes, proposal.announced)
  not proposal.announced.is_empty()
    and closes_every_gap(by_choice, [])
    and not closes_every_gap(by_choice, recount.shifts(members, proposal, count, mistakes))
}

spec fn first_to_contradict(past: History, mistakes: [Mistake]) -> Text? {
  past.proposals.first_where(proposal => contradicts(past.members, proposal, mistakes))?.name
}

// Returns the name of the first proposal that contradicts the mistakes.
fn first_contradiction(past: History, mistakes: [Mistake]) -> Text? {
  claim result == first_to_contradict(past, mistakes)

  for proposal in past.proposals {
    if agrees(past.members, proposal) and changes_a_total(past.members, proposal, mistakes) {
      return proposal.name
    }
  }

  none
}

fn agrees(members: [Member], proposal: Proposal) -> Bool {
  not proposal.announced.is_empty()
    and is_complete(
      totals.add_up(counting.count(members, proposal).outcomes, proposal.announced),
      [],
    )
}

fn changes_a_total(members: [Member], proposal: Proposal, mistakes: [Mistake]) -> Bool {
  shifts = recount.shifts(members, proposal, counting.count(members, proposal), mistakes)
  gains(shifts).any((_, votes) => votes != 0)
}
