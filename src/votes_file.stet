// The archive's votes.csv, which is the file that the new platform takes in.
part votes_file_proofs

import csv
import ./counting { Count, is_count_of, is_later_export }
import ./history { Member, MemberId, Proposal, have_unique_names }
import ./if_finished
import ./register { Register }
import ./selection { named }

type Row = List<Text>

const header: Row = [
  "proposal", "member", "choice", "kind", "cast_by", "steps", "delegate", "scope",
]

spec fn name_of(members: [Member], id: Int) -> Text { members.get(id)?.name else "" }

// A member's row, if they have a vote.
spec fn row_for(members: [Member], proposal: Proposal, count: Count, id: Int) -> Row? {
  name = name_of(members, id)
  match count.outcome(id) {
    :personal(choice) => [proposal.name, name, choice, "personal", name, "0", "", ""]
    :delegated(vote) => {
      some(:delegated(first)) = members.get(id)?.stance(proposal) else return none
      (voter, delegate) = (name_of(members, vote.cast_by), name_of(members, first.delegate))
      [
        proposal.name,
        name,
        vote.choice,
        "delegated",
        voter,
        "{vote.steps}",
        delegate,
        first.scope.name,
      ]
    }
    :too_far(_, _) | :dead_end(_) | :circle | :absent => none
  }
}

// The rows of the first `size` members on the roll.
spec fn rows_for(members: [Member], proposal: Proposal, count: Count, size: Int) -> [Row] {
  claim every row in result { row.size == header.size and row[0] == proposal.name }
  claim every row in result {
    any place in 0..min(size, count.roll.ids.size) {
      row_for(members, proposal, count, count.roll.ids[place]) == row
    }
  }

  claim every place in 0..min(size, count.roll.ids.size) {
    if row_for(members, proposal, count, count.roll.ids[place]) is some(row) { result.has(row) }
  }

  decreases max(size, 0)

  if size <= 0 { return [] }
  before = rows_for(members, proposal, count, size - 1)
  id = count.roll.ids.get(size - 1) else return before
  if row_for(members, proposal, count, id) is some(row) { before + [row] } else { before }
}

spec fn rows_on(register: Register, proposal: Proposal) -> [Row] {
  count = if_finished.count(register, proposal) else return []
  rows_for(register.members, proposal, count, count.roll.ids.size)
}

spec fn all_rows(register: Register, proposals: [Proposal]) -> [Row] {
  proposals.flat_map(proposal => rows_on(register, proposal))
}

spec fn as_csv(rows: [Row]) -> [u8] {
  rows.flat_map(row => csv.format_row(row, row.size, ',') + "\n")
}

spec fn text_on(register: Register, proposal: Proposal) -> [u8] {
  opaque
  as_csv(rows_on(register, proposal))
}

// A reader of CSV finds exactly these cells in the text, whatever commas, quotes or line breaks
// they hold.
spec fn reads_as(text: [u8], rows: [Row]) -> Bool {
  found = csv.table_of(text, ',')
  found.size == rows.size and every i, row in rows {
    found[i].size == row.size and every j, cell in row { found[i][j] == cell }
  }
}

// Names are written exactly as they are, since the new platform has to match them.
fn add_row(edit text: Text, row: [Text]) {
  csv.add_exact_row(edit text, row, ',', line_ending: :lf)
}

pub fn vote_rows(register: Register, proposal: Proposal) -> Text {
  claim result == text_on(register, proposal) and if_finished.count(register, proposal) is not none

  count = counting.count(register, proposal)
  members = register.members
  var text = ""
  for place, id in count.roll.ids {
    invariant text == as_csv(rows_for(members, proposal, count, place))

    name = members[id].name
    match count.outcomes[place] {
      :personal(choice) =>
        add_row(edit text, [proposal.name, name, choice, "personal", name, "0", "", ""])
      :delegated(vote) => {
        :delegated(delegation) =
          count.stances[place] else panic("a delegated vote has a delegation")
        add_row(edit text, [
          proposal.name,
          name,
          vote.choice,
          "delegated",
          members[vote.cast_by].name,
          "{vote.steps}",
          members[delegation.delegate].name,
          delegation.scope.name,
        ])
      }
      :too_far(_, _) | :dead_end(_) | :circle | :absent => {}
    }
  }

  text
}

// Rows are written a proposal at a time, since delegation can make them far larger than the export.
pub fn write<E>(register: Register, proposals: [Proposal], add: fn([u8]) fails E) {
  proved require have_unique_names(register.members, proposals)

  var first_line = ""
  add_row(edit first_line, header)
  add(first_line)
  for proposal in proposals { add(vote_rows(register, proposal)) }
}

// All that `write` adds, in one piece, so that claims and tests can speak of the whole file.
pub fn contents(register: Register, proposals: [Proposal]) -> List<u8> {
  proved require have_unique_names(register.members, proposals)
  claim every proposal in proposals { if_finished.count(register, proposal) is not none }
  claim reads_as(result, [header] + all_rows(register, proposals))

  // Below the header, no two rows have the same proposal and member.
  spec found = csv.table_of(result, ',')
  claim every i in 1..found.size {
    every j in 1..i {
      found[i].get(0) != found[j].get(0) or found[i].get(1) != found[j].get(1)
    }
  }

  var file = List<u8>()
  write(register, proposals, piece => file.extend(piece))

  // The header is followed by each proposal's text, once and in order.
  prove file == as_csv([header]) + proposals.flat_map(proposal => text_on(register, proposal))
  proof the_file_reads_back(register, proposals, file)
  proof no_vote_is_repeated(register, proposals, proposals.size)
  file
}
