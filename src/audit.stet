// Looks for the incidents and mistakes that account for the differences from one proposal's
// announced totals.
part audit_proofs, contradictions

import ./counting { Count }
import ./history { Choice, History, Proposal }
import ./if_finished
import ./incidents { Incident, IncidentLog }
import ./recount { Baseline, Mistake, Shift, gain }
import ./register { Register }
import ./totals { Total, Totals, total_for }

// `contradicted_by` is the first proposal that agrees, or that its incidents explain, and whose
// totals the mistakes would have changed. It's only looked for if the recount gives the announced
// totals.
pub data Explanation {
  mistakes: List<Mistake>,
  shifts: List<Shift>,
  contradicted_by: Contradiction? = none,
}

pub fn Explanation.is_contradicted(self) -> Bool { @contradicted_by is not none }

pub type Verdict =
  | not_announced
  | agrees
  | agrees_despite_incidents  // They'd give other totals, so they're set aside.
  | explained_by_incidents
  | explained
  | unexplained

// The explanations are equally good, so the totals can't tell them apart. If the verdict is
// `unexplained`, there are none, or they account for only a part, or they're all contradicted.
// Their shifts come on top of the incidents'. Only a proposal that differs has either.
pub data Audit {
  totals: Totals,
  verdict: Verdict,
  incidents: List<Incident> = [],
  incident_shifts: List<Shift> = [],
  explanations: List<Explanation> = [],
}

spec fn closes_every_gap(by_choice: Totals, shifts: [Shift]) -> Bool {
  every choice: Text {
    total = total_for(by_choice, choice)
    total.personal + total.delegated + gain(shifts, choice) == total.announced
  }
}

// No total moves away from what was announced, or past it.
spec fn only_narrows(by_choice: Totals, shifts: [Shift]) -> Bool {
  every choice: Text {
    gap = gap_of(total_for(by_choice, choice))
    0 <= gain(shifts, choice) <= gap or gap <= gain(shifts, choice) <= 0
  }
}

spec fn gap_of(total: Total) -> Int { total.announced - total.personal - total.delegated }

// How many votes of the differences the shifts account for.
spec fn merit(by_choice: Totals, shifts: [Shift]) -> Int {
  opaque
  if not only_narrows(by_choice, shifts) { return 0 }
  by_choice.entry_list().sum(entry => gain(shifts, entry.key).abs())
}

// One mistake, or two in the order of their table.
spec fn is_candidate(mistakes: [Mistake]) -> Bool {
  mistakes.size == 1 or (mistakes.size == 2 and Int(mistakes[0]) < Int(mistakes[1]))
}

spec fn recounted(
  past: History,
  log: IncidentLog,
  proposal: Proposal,
  base: Baseline,
  by_choice: Totals,
  mistakes: [Mistake],
) -> Explanation? {
  shifts = try if_finished.shifts(past.register.members, proposal, base, mistakes)
  fits = closes_every_gap(by_choice, shifts)
  Explanation {
    mistakes,
    shifts,
    contradicted_by: if fits { first_to_contradict(past, log, mistakes) } else { none },
  }
}

// The rival is shown, unless it accounts for nothing, or those that are shown account for more. Of
// two that account for as much, one that stands beats one that's contradicted, and otherwise the
// one with fewer mistakes wins.
spec fn is_shown_or_beaten(by_choice: Totals, shown: [Explanation], rival: Explanation) -> Bool {
  votes = merit(by_choice, rival.shifts)
  best = shown.first() else return votes <= 0
  most = merit(by_choice, best.shifts)
  if shown.has(rival) { return true }
  if votes != most { return votes < most }
  if best.is_contradicted() != rival.is_contradicted() { return rival.is_contradicted() }
  best.mistakes.size < rival.mistakes.size
}

spec fn are_equally_good(by_choice: Totals, shown: [Explanation]) -> Bool {
  every each in shown {
    merit(by_choice, each.shifts) > 0
      and merit(by_choice, each.shifts) == merit(by_choice, shown[0].shifts)
      and each.is_contradicted() == shown[0].is_contradicted()
      and each.mistakes.size == shown[0].mistakes.size
  }
}

// They're real recounts, and they're all of the best ones.
spec fn are_the_best(
  past: History,
  log: IncidentLog,
  proposal: Proposal,
  base: Baseline,
  by_choice: Totals,
  shown: [Explanation],
) -> Bool {
  are_equally_good(by_choice, shown)
    and (every each in shown {
      is_candidate(each.mistakes)
        and recounted(past, log, proposal, base, by_choice, each.mistakes) == each
    })
    and every mistakes: List<Mistake> {
      if is_candidate(mistakes)
          and recounted(past, log, proposal, base, by_choice, mistakes) is some(rival) {
        is_shown_or_beaten(by_choice, shown, rival)
      }
    }
}

pub fn gains(shifts: [Shift]) -> Map<Choice, Int> {
  claim every choice: Text { (result.get(choice) else 0) == gain(shifts, choice) }

  var by_choice = Map<Choice, Int>()
  for done, shift in shifts {
    invariant every choice: Text {
      (by_choice.get(choice) else 0) == gain(shifts[..done], choice)
    }

    if shift.added is some(choice) { by_choice.get_or_insert(choice, 0) += 1 }
    if shift.removed is some(choice) { by_choice.get_or_insert(choice, 0) -= 1 }
  }

  by_choice
}

// Whether each choice, once these shifts are made, has the total that was announced.
fn gives_announced_totals(by_choice: Totals, shifts: [Shift]) -> Bool {
  claim result == closes_every_gap(by_choice, shifts)

  gained = gains(shifts)
  by_choice.all((choice, total) => (gained.get(choice) else 0) == total.difference())
    and gained.all((choice, votes) => votes == 0 or by_choice.has(choice))
}

fn Explanation.explains(self, by_choice: Totals) -> Bool {
  gives_announced_totals(by_choice, @shifts) and not @is_contradicted()
}

// How many votes of the differences the shifts account for. It's none if they move any total away
// from what was announced, or past it.
fn votes_explained(by_choice: Totals, shifts: [Shift]) -> Int? {
  claim (result else 0) == merit(by_choice, shifts)

  gained = gains(shifts)
  if gained.any((choice, votes) => votes != 0 and not by_choice.has(choice)) { return none }

  var explained = 0
  for choice, total in by_choice {
    votes = gained.get(choice) else 0
    if not min(total.difference(), 0) <= votes <= max(total.difference(), 0) { return none }
    explained += votes.abs()
  }

  explained
}

// The best recounts so far, and how many votes each accounts for.
type Search { best: List<Explanation> = [], explained: Int = 0 }

spec fn Search.is_sound(self, by_choice: Totals) -> Bool {
  are_equally_good(by_choice, @best)
    and @explained == if @best.first() is some(first) { merit(by_choice, first.shifts) } else { 0 }
}

// Candidates have to come with the fewest mistakes first, since a longer one has to do better.
fn Search.consider(edit self, by_choice: Totals, take candidate: Explanation) {
  proved require @is_sound(by_choice)
  proved require every each in @best { each.mistakes.size <= candidate.mistakes.size }
  claim @is_sound(by_choice)
  claim every each in @best { each == old candidate or (old @best).has(each) }
  claim every rival: Explanation {
    if rival == old candidate or is_shown_or_beaten(by_choice, old @best, rival) {
      is_shown_or_beaten(by_choice, @best, rival)
    }
  }

  explained = votes_explained(by_choice, candidate.shifts) else return
  rank = (explained, not candidate.is_contradicted())
  best_rank = (@explained, @best.first()?.contradicted_by is none)
  if rank > best_rank {
    @explained = explained
    @best = [candidate]
  } else if rank == best_rank and @best.first()?.mistakes.size == candidate.mistakes.size {
    @best.push(candidate)
  }
}

// Tries each mistake, and then each pair. With more at once, matches would come by chance.
fn best_explanations(
  edit evidence: Evidence,
  proposal: Proposal,
  base: Baseline,
  by_choice: Totals,
) -> List<Explanation> {
  spec past = (old evidence).past
  spec log = (old evidence).log
  claim identical(evidence.past, past) and identical(evidence.log, log)
  claim are_the_best(past, log, proposal, base, by_choice, result)

  var search = Search {}
  all = candidates()
  for position, mistakes in all {
    invariant search.is_sound(by_choice)
    invariant every each in search.best {
      all[..position].has(each.mistakes)
        and recounted(past, log, proposal, base, by_choice, each.mistakes) == each
    }

    invariant every tried in all[..position] {
      recounted(past, log, proposal, base, by_choice, tried) is some(rival)
        and is_shown_or_beaten(by_choice, search.best, rival)
    }

    // No pair can do better than one mistake that explains everything, and stands.
    if position == Mistake.all.size
        and search.best.first() is some(found)
        and found.explains(by_choice) {
      prove every rival: Explanation {
        merit(by_choice, rival.shifts) <= merit(by_choice, found.shifts)
      } by {
        a_fit_has_the_most_merit(by_choice, rival.shifts)
        a_fit_has_the_most_merit(by_choice, found.shifts)
      }

      break
    }

    shifts = recount.shifts(evidence.past.register.members, proposal, base, mistakes)

    // Most mistakes change no vote, and so account for nothing.
    if shifts.is_empty() {
      proof no_shifts_have_no_merit(by_choice, shifts)
      continue
    }

    contradicted_by = if gives_announced_totals(by_choice, shifts) {
      evidence.first_contradiction(mistakes)
    } else {
      none
    }

    candidate = Explanation { mistakes, shifts, contradicted_by }
    prove recounted(past, log, proposal, base, by_choice, mistakes) == candidate
    search.consider(by_choice, candidate)
  }

  take search.best
}

fn candidates() -> [List<Mistake>] {
  claim every mistakes: List<Mistake> { result.has(mistakes) == is_candidate(mistakes) }
  claim every position, mistakes in result { (mistakes.size == 1) == (position < Mistake.all.size) }

  prove every only: Mistake { singles_and_pairs.has([only]) } by { cases only }
  prove every first: Mistake, second: Mistake {
    if Int(first) < Int(second) { singles_and_pairs.has([first, second]) }
  } by {
    cases first
    cases second
  }

  singles_and_pairs
}

// Every search goes through these, so they're made just once.
const singles_and_pairs = Mistake.all.map(mistake => [mistake].list()) + pairs_of_mistakes()

fn pairs_of_mistakes() -> List<List<Mistake>> {
  claim every pair in result { pair.size == 2 and is_candidate(pair) }
  claim every pair: List<Mistake> {
    if pair.size == 2 and is_candidate(pair) { result.has(pair) }
  }

  var pairs = List<List<Mistake>>()
  for first in 0..Mistake.all.size {
    invariant every pair in pairs { pair.size == 2 and is_candidate(pair) }
    invariant every pair: List<Mistake> {
      if pair.size == 2 and is_candidate(pair) and Int(pair[0]) < first { pairs.has(pair) }
    }

    for second in first + 1..Mistake.all.size {
      pairs.push([Mistake.all[first], Mistake.all[second]])
    }
  }

  pairs
}

// Whether the best recounts explain the difference. They do if any recount would.
fn all_explain(by_choice: Totals, best: [Explanation]) -> Bool {
  proved require not closes_every_gap(by_choice, []), are_equally_good(by_choice, best)
  claim every rival: Explanation {
    if is_shown_or_beaten(by_choice, best, rival)
        and closes_every_gap(by_choice, rival.shifts)
        and not rival.is_contradicted() {
      result
    }
  } by {
    only_a_fit_beats_a_fit(by_choice, best, rival)
  }

  best.size > 0 and best.all(found => found.explains(by_choice))
}

pub fn audit(edit evidence: Evidence, proposal: Proposal, count: Count) -> Audit {
  spec past = (old evidence).past
  spec log = (old evidence).log
  spec start = recount.baseline(past.register.members, proposal, count, log.on(proposal))
  spec start_totals = totals.add_up(start.count.outcomes, proposal.announced)
  claim identical(evidence.past, past) and identical(evidence.log, log)
  claim result.totals == totals.add_up(count.outcomes, proposal.announced)
  claim (result.verdict is :not_announced) == proposal.announced.is_empty()
  claim (result.verdict is :agrees | :agrees_despite_incidents)
    == (not proposal.announced.is_empty() and closes_every_gap(result.totals, []))

  claim if result.verdict is :agrees | :agrees_despite_incidents {
    (result.verdict is :agrees) == closes_every_gap(start_totals, [])
  }

  // Nobody is told that a difference is explained unless the votes that are named add up to it.
  claim if result.verdict is :explained_by_incidents {
    closes_every_gap(result.totals, result.incident_shifts)
  }

  claim if result.verdict is :explained {
    result.explanations.size > 0 and every explanation in result.explanations {
      closes_every_gap(result.totals, result.incident_shifts + explanation.shifts)
    }
  }

  // Nor by mistakes that would have changed the totals of a proposal that agrees, or that its
  // incidents explain.
  claim if result.verdict is :explained {
    every explanation in result.explanations {
      every other in past.proposals {
        not contradicts(past.register, log, other, explanation.mistakes)
      }
    }
  }

  // A proposal that differs is shown with all its incidents, and the votes that they change.
  claim if result.verdict is :explained_by_incidents | :explained | :unexplained {
    result.incidents == log.on(proposal).keys()
      and result.incident_shifts == start.shifts_from(count)
  } else {
    result.incidents.is_empty() and result.incident_shifts.is_empty()
  }

  // If the platform did just what the incidents say, they explain any difference.
  claim if not proposal.announced.is_empty() and closes_every_gap(start_totals, []) {
    result.verdict is :agrees | :explained_by_incidents
  }

  claim if result.verdict is :explained | :unexplained {
    are_the_best(past, log, proposal, start, start_totals, result.explanations)
  } else {
    result.explanations.is_empty()
  }

  // Nobody is told that a difference is unexplained if one or two mistakes would explain it, and no
  // proposal contradicts them.
  claim if result.verdict is :unexplained {
    every mistakes: List<Mistake> {
      if is_candidate(mistakes)
          and if_finished.shifts(past.register.members, proposal, start, mistakes) is some(shifts)
          and closes_every_gap(start_totals, shifts) {
        any other in past.proposals { contradicts(past.register, log, other, mistakes) }
      }
    }
  }

  // Nor if the platform made the same one or two mistakes on every proposal, on top of the
  // incidents that aren't set aside, and no others.
  claim every mistakes: List<Mistake> {
    if is_candidate(mistakes)
        and if_finished.shifts(past.register.members, proposal, start, mistakes) is some(shifts)
        and closes_every_gap(start_totals, shifts)
        and every other in past.proposals {
          other.announced.is_empty() or agrees_with_mistakes(past.register, log, other, mistakes)
        } {
      result.verdict is not :unexplained
    }
  }

  by_choice = totals.add_up(count.outcomes, proposal.announced)
  if proposal.announced.is_empty() { return Audit { totals: by_choice, verdict: :not_announced } }

  incidents = evidence.log.on(proposal)
  does_agree = gives_announced_totals(by_choice, [])
  if does_agree and incidents.is_empty() { return Audit { totals: by_choice, verdict: :agrees } }

  base = recount.baseline(evidence.past.register.members, proposal, count, incidents)
  base_totals = totals.add_up(base.count.outcomes, proposal.announced)
  does_base_agree = gives_announced_totals(base_totals, [])
  if does_agree {
    verdict: Verdict = if does_base_agree { :agrees } else { :agrees_despite_incidents }
    return Audit { totals: by_choice, verdict }
  }

  // It differs, so mistakes are tried unless the incidents are enough.
  incident_shifts = base.shifts_from(count)
  proof shifts_carry_on(by_choice, incident_shifts, base_totals)
  (verdict, explanations) = if does_base_agree {
    (Verdict.explained_by_incidents, List<Explanation>())
  } else {
    best = best_explanations(edit evidence, proposal, base, base_totals)
    (if all_explain(base_totals, best) { Verdict.explained } else { Verdict.unexplained }, best)
  }

  prove every mistakes: List<Mistake> {
    (first_to_contradict(past, log, mistakes) is not none)
      == any other in past.proposals { contradicts(past.register, log, other, mistakes) }
  } by {
    any_contradiction_is_named(past, log, mistakes)
  }

  Audit {
    totals: by_choice,
    verdict,
    incidents: base.incidents.keys(),
    incident_shifts,
    explanations,
  }
}
