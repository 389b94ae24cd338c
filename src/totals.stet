// Adds up one proposal's votes, and sets them beside the totals that were announced.
import ./counting { Outcome }
import ./history { Choice }

pub data Total { personal: Size = 0, delegated: Size = 0, announced: Size = 0 }

// A choice that's missing had no votes on either side.
pub type Totals = Map<Choice, Total>

pub fn Total.counted(self) -> Int { @personal + @delegated }

// Positive if more votes were announced than the archive has.
pub fn Total.difference(self) -> Int { @announced - @counted() }

pub fn total_for(totals: Totals, choice: Str) -> Total { totals.get(choice) else Total {} }

pub fn add_up(outcomes: [Outcome], announced: Map<Choice, Size>) -> Totals {
  claim every choice: Text { is_sum_of(total_for(result, choice), outcomes, choice) }
  claim every choice: Text {
    total_for(result, choice).announced == (announced.get(choice) else 0)
  }

  var totals = Totals()
  for choice, votes in announced { totals[choice] = Total { announced: votes } }
  for outcome in outcomes {
    match outcome {
      :personal(choice) => totals.get_or_insert(choice, Total {}).personal += 1
      :delegated(vote) => totals.get_or_insert(vote.choice, Total {}).delegated += 1
      :too_far(_, _) | :dead_end(_) | :circle | :absent => {}
    }
  }

  totals
}

spec fn is_sum_of(total: Total, outcomes: [Outcome], choice: Text) -> Bool {
  total.personal == outcomes.count(outcome => outcome is :personal(chosen) and chosen == choice)
    and total.delegated
      == outcomes.count(outcome => outcome is :delegated(vote) and vote.choice == choice)
}
