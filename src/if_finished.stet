// Counts and recounts, as claims have to call them. The program itself never calls these.
//
// A count could panic or run out of memory, and the prover knows nothing about a call that doesn't
// finish. It often supposes that a call does, but not inside a closure or an opaque spec function,
// where a rule about "every proposal" has to make it. The way around that is to give the call an
// optional result. To the prover, that's `some` if the call finishes, and then all the call's
// claims hold of it. Otherwise it's none. So in a claim, `is some(count)` means "if it finishes".
import ./counting { Count }
import ./history { Member, Proposal }
import ./incidents { Incident }
import ./recount { Baseline, Mistake, Shift }
import ./register { Register }

pub fn count(register: Register, proposal: Proposal) -> Count? {
  counting.count(register, proposal)
}

pub fn baseline(register: Register, proposal: Proposal, incidents: Set<Incident>) -> Baseline? {
  recount.baseline(register.members, proposal, counting.count(register, proposal), incidents)
}

pub fn shifts(
  members: [Member],
  proposal: Proposal,
  base: Baseline,
  mistakes: [Mistake],
) -> List<Shift>? {
  recount.shifts(members, proposal, base, mistakes)
}
