// Carries the rules from the count to the text of votes.csv.
part of votes_file

// A member has a row with a choice exactly when the count gave them that choice.
pub proof fn the_rows_are_the_votes(
  members: [Member],
  proposal: Proposal,
  count: Count,
  id: MemberId,
  choice: Text,
) {
  require have_unique_names(members, []), is_count_of(members, proposal, count), id < members.size

  claim (count.outcome(id).choice() == choice)
    == any row in rows_for(members, proposal, count, count.roll.ids.size) {
      row[1] == members[id].name and row[2] == choice
    }
}

// Only the order of a closed proposal's rows can differ in a later export.
pub proof fn later_changes_leave_the_rows(
  earlier: [Member],
  later: [Member],
  moved: [MemberId],
  proposal: Proposal,
  was: Count,
  now: Count,
) {
  require is_later_export(earlier, later, moved, proposal)
  require is_count_of(earlier, proposal, was), is_count_of(later, proposal, now)

  spec old_rows = rows_for(earlier, proposal, was, was.roll.ids.size)
  spec new_rows = rows_for(later, proposal, now, now.roll.ids.size)
  claim every row in old_rows { new_rows.has(row) }
  claim every row in new_rows { old_rows.has(row) }

  counting.later_changes_leave_the_count(earlier, later, moved, proposal, was, now)
  prove every id in 0..earlier.size {
    row_for(earlier, proposal, was, id) == row_for(later, proposal, now, moved[id])
  } by {
    the_row_moves(earlier, later, moved, proposal, was, now, id)
  }
}

proof fn the_row_moves(
  earlier: [Member],
  later: [Member],
  moved: [MemberId],
  proposal: Proposal,
  was: Count,
  now: Count,
  id: MemberId,
) {
  require moved.size == earlier.size, id < earlier.size
  require every each, member in earlier {
    moved[each] < later.size and later[moved[each]].name == member.name
  }

  spec stance = earlier[id].stance(proposal)

  require later[moved[id]].stance(proposal) == history.moved_stance(moved, stance)
  require now.outcome(moved[id]) == counting.moved_outcome(moved, was.outcome(id))
  require if was.outcome(id) is :delegated(vote) {
    vote.cast_by < earlier.size and stance is :delegated(first) and first.delegate < earlier.size
  }

  claim row_for(earlier, proposal, was, id) == row_for(later, proposal, now, moved[id])
}

spec fn is_on_one_of(row: Row, names: [Text]) -> Bool { row.size > 0 and names.has(row[0]) }

// The file for some names is the whole file, less the rows that start with any other name.
pub proof fn naming_only_drops_other_rows(
  register: Register,
  proposals: [Proposal],
  names: [Text],
) {
  claim all_rows(register, named(proposals, names))
    == all_rows(register, proposals).filter(row => is_on_one_of(row, names))

  last = proposals.last() else return
  others = proposals[..proposals.size - 1]
  naming_only_drops_other_rows(register, others, names)

  own = rows_on(register, last)
  if names.has(last.name) {
    filter_all(own, row => is_on_one_of(row, names))
  } else {
    filter_none(own, row => is_on_one_of(row, names))
  }
}

spec fn has_no_repeats(rows: [Row]) -> Bool {
  every i in 0..rows.size {
    every j in 0..i {
      rows[i].get(0) != rows[j].get(0) or rows[i].get(1) != rows[j].get(1)
    }
  }
}

proof fn no_member_is_repeated(members: [Member], proposal: Proposal, count: Count, size: Int) {
  require have_unique_names(members, []), count.roll.member_count == members.size
  require 0 <= size <= count.roll.ids.size
  claim has_no_repeats(rows_for(members, proposal, count, size))
  decreases size

  if size > 0 { no_member_is_repeated(members, proposal, count, size - 1) }
}

// This is about the first `size` proposals.
proof fn no_vote_is_repeated(register: Register, proposals: [Proposal], size: Int) {
  require have_unique_names(register.members, proposals), 0 <= size <= proposals.size

  spec rows = all_rows(register, proposals[..size])
  claim every row in rows {
    any i in 0..size { row.get(0) == proposals[i].name }
  }

  claim has_no_repeats(rows)

  decreases size

  if size == 0 { return }
  last = proposals[size - 1]
  no_vote_is_repeated(register, proposals, size - 1)
  if if_finished.count(register, last) is some(count) {
    no_member_is_repeated(register.members, last, count, count.roll.ids.size)
  }
}

proof fn rows_read_back(rows: [Row]) {
  require every row in rows { row.size > 0 }
  claim reads_as(as_csv(rows), rows)
  decreases rows.size

  first = rows.first() else return
  rest = as_csv(rows[1..])
  prove as_csv(rows) == csv.format_row(first, first.size, ',') + "\n" + rest

  csv.row_round_trip(first, ',', "\n", rest, false)
  csv.table_splits_at_first_record(first, as_csv(rows), ',')
  rows_read_back(rows[1..])
}

proof fn texts_join(a: [Row], b: [Row]) { claim as_csv(a + b) == as_csv(a) + as_csv(b) }

proof fn pieces_join(register: Register, proposals: [Proposal]) {
  claim proposals.flat_map(proposal => text_on(register, proposal))
    == as_csv(all_rows(register, proposals))
  claim every row in all_rows(register, proposals) { row.size == header.size }

  last = proposals.last() else return
  others = proposals[..proposals.size - 1]
  pieces_join(register, others)
  texts_join(all_rows(register, others), rows_on(register, last))
}

proof fn the_file_reads_back(register: Register, proposals: [Proposal], file: [u8]) {
  require file == as_csv([header]) + proposals.flat_map(proposal => text_on(register, proposal))
  claim reads_as(file, [header] + all_rows(register, proposals))

  pieces_join(register, proposals)
  rows_read_back([header] + all_rows(register, proposals))
}
