// Chooses the proposals to archive. The History stays whole, since a proposal that isn't archived
// can still contradict a mistake.
import ./history { History, Proposal }

pub data InvalidName { message: Text }

// The closed proposals with these names, in the order of proposals.csv. With no names, it's all.
pub fn choose(past: History, names: [Text]) -> List<Proposal> {
  closed = past.closed_names()
  for name in names {
    if not closed.has(name) { fail InvalidName { message: past.why_not_closed(name) } }
  }

  wanted = Set.of(names)
  past.proposals.filter(proposal => names.is_empty() or wanted.has(proposal.name))
}
