// Proves that ranking recounts by their merit puts those that give the announced totals first, and
// that a recount's shifts carry on from the incidents'.
part of audit

spec fn votes_at_issue(entries: [MapEntry<Choice, Total>]) -> Int {
  entries.sum(entry => gap_of(entry.value).abs())
}

proof fn a_fit_has_the_most_merit(by_choice: Totals, shifts: [Shift]) {
  spec most = votes_at_issue(by_choice.entry_list())
  claim 0 <= merit(by_choice, shifts) <= most
  claim if closes_every_gap(by_choice, shifts) { merit(by_choice, shifts) == most }
  claim if merit(by_choice, shifts) == most and (most > 0 or shifts.is_empty()) {
    closes_every_gap(by_choice, shifts)
  }

  if only_narrows(by_choice, shifts) {
    prove every entry in by_choice.entry_list() { total_for(by_choice, entry.key) == entry.value }
  }
}

proof fn no_shifts_have_no_merit(by_choice: Totals, shifts: [Shift]) {
  require shifts.is_empty()
  claim merit(by_choice, shifts) == 0
}

proof fn only_a_fit_beats_a_fit(by_choice: Totals, shown: [Explanation], rival: Explanation) {
  require not closes_every_gap(by_choice, []), closes_every_gap(by_choice, rival.shifts)
  require are_equally_good(by_choice, shown), is_shown_or_beaten(by_choice, shown, rival)

  claim shown.size > 0 and every each in shown { closes_every_gap(by_choice, each.shifts) }

  a_fit_has_the_most_merit(by_choice, rival.shifts)
  prove every each in shown { closes_every_gap(by_choice, each.shifts) } by {
    a_fit_has_the_most_merit(by_choice, each.shifts)
  }
}

// `first` leads from the totals `before` to those `after`.
proof fn shifts_carry_on(before: Totals, first: [Shift], after: Totals) {
  require every choice: Text {
    gap_of(total_for(after, choice)) == gap_of(total_for(before, choice)) - gain(first, choice)
  }

  claim closes_every_gap(after, []) == closes_every_gap(before, first)
  claim every more: List<Shift> {
    closes_every_gap(after, more) == closes_every_gap(before, first + more)
  }
}

proof fn any_contradiction_is_named(past: History, log: IncidentLog, mistakes: [Mistake]) {
  claim (first_to_contradict(past, log, mistakes) is not none)
    == any other in past.proposals { contradicts(past.register, log, other, mistakes) }
}
