// Chooses the proposals to archive. The History stays whole, since a proposal that isn't archived
// can still contradict a mistake.
import ./history { History, Proposal, have_unique_names }

pub data InvalidName { message: Text }

pub spec fn named(proposals: [Proposal], names: [Text]) -> [Proposal] {
  proposals.filter(proposal => names.has(proposal.name))
}

// The closed proposals with these names, in the order of proposals.csv. With no names, it's all.
pub fn choose(past: History, names: [Text]) -> List<Proposal> {
  claim fails == any name in names { not past.proposals.any(proposal => proposal.name == name) }
  claim if succeeds {
    identical(result, if names.is_empty() { past.proposals } else { named(past.proposals, names) })
  }

  claim if succeeds and past.has_unique_names() { have_unique_names(past.register.members, result) }

  closed = past.closed_names()
  for name in names {
    if not closed.has(name) { fail InvalidName { message: past.why_not_closed(name) } }
  }

  wanted = Set.of(names)
  past.proposals.filter(proposal => names.is_empty() or wanted.has(proposal.name))
}
