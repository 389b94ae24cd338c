// Looks for the mistakes that account for the differences from one proposal's announced totals.
import ./counting { Count }
import ./history { Choice, Member, Proposal }
import ./recount { Mistake, Shift }
import ./totals { Totals, total_for }

pub data Explanation { mistakes: List<Mistake>, shifts: List<Shift> }

pub type Verdict = not_announced | agrees | explained | unexplained

// The explanations are equally good, so the totals can't tell them apart. If the verdict is
// `unexplained`, there are none, or they account for only a part.
pub data Audit { totals: Totals, verdict: Verdict, explanations: List<Explanation> = [] }

// How many more votes the choice has after these shifts.
spec fn gain(shifts: [Shift], choice: Text) -> Int {
  shifts.count(shift => shift.added == choice) - shifts.count(shift => shift.removed == choice)
}

spec fn closes_every_gap(by_choice: Totals, shifts: [Shift]) -> Bool {
  every choice: Text {
    total = total_for(by_choice, choice)
    total.personal + total.delegated + gain(shifts, choice) == total.announced
  }
}

pub fn gains(shifts: [Shift]) -> Map<Choice, Int> {
  claim every choice: Text { (result.get(choice) else 0) == gain(shifts, choice) }

  var by_choice = Map<Choice, Int>()
  for done, shift in shifts {
    invariant every choice: Text {
      (by_choice.get(choice) else 0) == gain(shifts[..done], choice)
    }

    if shift.added is some(choice) { by_choice.get_or_insert(choice, 0) += 1 }
    if shift.removed is some(choice) { by_choice.get_or_insert(choice, 0) -= 1 }
  }

  by_choice
}

fn is_complete(by_choice: Totals, shifts: [Shift]) -> Bool {
  claim result == closes_every_gap(by_choice, shifts)

  gained = gains(shifts)
  by_choice.all((choice, total) => (gained.get(choice) else 0) == total.difference())
    and gained.all((choice, votes) => votes == 0 or by_choice.has(choice))
}

// How many votes of the differences the shifts account for. It's none if they move any total away
// from what was announced, or past it.
fn votes_explained(by_choice: Totals, shifts: [Shift]) -> Int? {
  var explained = 0
  for choice, gained in gains(shifts) {
    difference = total_for(by_choice, choice).difference()
    if not min(difference, 0) <= gained <= max(difference, 0) { return none }
    explained += gained.abs()
  }

  explained
}

// The recounts that account for the most votes so far.
type Search { best: List<Explanation> = [], explained: Int = 0 }

// Candidates have to come with the fewest mistakes first, since a longer one has to explain more.
fn Search.consider(edit self, by_choice: Totals, take candidate: Explanation) {
  explained = votes_explained(by_choice, candidate.shifts) else return
  if explained > @explained {
    @explained = explained
    @best = [candidate]
  } else if explained == @explained and @best.first()?.mistakes.size == candidate.mistakes.size {
    @best.push(candidate)
  }
}

// Tries each mistake, and then each pair. With more at once, matches would come by chance.
fn best_explanations(
  members: [Member],
  proposal: Proposal,
  count: Count,
  by_choice: Totals,
) -> List<Explanation> {
  var search = Search {}
  for candidates in [Mistake.all.map(mistake => [mistake].list()), pairs_of_mistakes()] {
    for mistakes in candidates {
      shifts = recount.shifts(members, proposal, count, mistakes)
      search.consider(by_choice, Explanation { mistakes, shifts })
    }

    if search.best.first() is some(found) and is_complete(by_choice, found.shifts) { break }
  }

  take search.best
}

fn pairs_of_mistakes() -> List<List<Mistake>> {
  var pairs = List<List<Mistake>>()
  for position, first in Mistake.all {
    for second in Mistake.all[position + 1..] { pairs.push([first, second]) }
  }

  pairs
}

pub fn audit(members: [Member], proposal: Proposal, count: Count) -> Audit {
  claim result.totals == totals.add_up(count.outcomes, proposal.announced)
  claim (result.verdict is :not_announced) == proposal.announced.is_empty()
  claim (result.verdict is :agrees)
    == (not proposal.announced.is_empty() and closes_every_gap(result.totals, []))

  // Nobody is told that a difference is explained unless the votes that are named add up to it.
  claim if result.verdict is :explained {
    result.explanations.size > 0 and every explanation in result.explanations {
      closes_every_gap(result.totals, explanation.shifts)
    }
  }

  by_choice = totals.add_up(count.outcomes, proposal.announced)
  if proposal.announced.is_empty() { return Audit { totals: by_choice, verdict: :not_announced } }
  if is_complete(by_choice, []) { return Audit { totals: by_choice, verdict: :agrees } }

  explanations = best_explanations(members, proposal, count, by_choice)
  is_explained =
    explanations.size > 0 and explanations.all(found => is_complete(by_choice, found.shifts))
  Audit {
    totals: by_choice,
    verdict: if is_explained { :explained } else { :unexplained },
    explanations,
  }
}
