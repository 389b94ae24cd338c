// The archive's CSV files. Each function returns the rows for one proposal.
import csv
import ./counting { Count }
import ./history { Member, Proposal }

pub const votes_header = "proposal,member,choice,kind,cast_by,steps,delegate,scope\n"

// Names are written exactly as they are, since the new platform has to match them.
fn writer() -> csv.Writer { csv.Writer.for_programs(',', line_ending: :lf) }

pub fn votes(members: [Member], proposal: Proposal, count: Count) -> Text {
  var rows = writer()
  for id, member in members {
    name = member.name
    match count.outcomes[id] {
      :personal(choice) =>
        rows.write_row([proposal.name, name, choice, "personal", name, "0", "", ""])
      :delegated(vote) => {
        :delegated(delegation) = count.stances[id] else panic("a delegated vote has a delegation")
        rows.write_row([
          proposal.name,
          name,
          vote.choice,
          "delegated",
          members[vote.cast_by].name,
          "{vote.steps}",
          members[delegation.delegate].name,
          delegation.scope.name,
        ])
      }
      :too_far(_, _) | :dead_end(_) | :circle | :absent => {}
    }
  }

  rows.take_text()
}
