// Turns the old platform's export into a History.
import csv
import time { Timestamp }
import ./history { History, Member, MemberId, Period, Proposal, Scope }
import ./input { InvalidFile, InvalidRow, each_row, member_id }
import ./register { Register }
import ./timeline { Change }

// The export's files, in the order in which they're read.
pub type File = members | proposals | votes | delegations | announced

pub fn File.file_name(self) -> Text { "{@name}.csv" }

// These are spelled out, since a path that's built from `file_name` counts as data, and then some
// links within the folder can't be followed.
pub fn File.path_in(self, folder: Path) -> Path {
  match self {
    :members => "{folder}/members.csv"
    :proposals => "{folder}/proposals.csv"
    :votes => "{folder}/votes.csv"
    :delegations => "{folder}/delegations.csv"
    :announced => "{folder}/announced.csv"
  }
}

// The text of every file.
pub type Export = Map<File, Text>

type Name = Text where not it.is_empty(), "can't be blank"

data MemberRow { member: Name, joined_at: Timestamp, left_at: Timestamp? }

data ProposalRow {
  proposal: Name,
  topic: Text?,
  closed_at: Timestamp?,
  chain_limit: Size?,
  announced_at: Timestamp?,
}

data VoteRow { at: Timestamp, member: Name, proposal: Name, choice: Text? }
data DelegationRow { at: Timestamp, member: Name, scope: Scope, target: Text?, delegate: Text? }
data AnnouncedRow { proposal: Name, choice: Name, votes: Size }

MemberRow is csv.Csv
ProposalRow is csv.Csv
VoteRow is csv.Csv
DelegationRow is csv.Csv
AnnouncedRow is csv.Csv

pub fn parse(export: Export, now: Moment) -> History {
  claim if succeeds { result.has_unique_names() }
  claim if succeeds {
    every member in result.register.members { not history.has_nesting(member.periods) }
  }

  // Whatever is done from now on comes too late to change a vote in the archive.
  claim if succeeds { result.proposals.all(proposal => proposal.closed_at <= now) }

  var loader = Loader { now }
  read_rows<MemberRow>(export, :members, (row, line) => loader.add_member(row, line))
  loader.check_periods()
  read_rows<ProposalRow>(export, :proposals, (row, _) => loader.add_proposal(row))
  read_rows<VoteRow>(export, :votes, (row, _) => loader.add_vote(row))
  read_rows<DelegationRow>(export, :delegations, (row, _) => loader.add_delegation(row))
  read_rows<AnnouncedRow>(export, :announced, (row, _) => loader.add_announced(row))
  History {
    register: Register(take loader.members),
    proposals: take loader.proposals,
    still_open: take loader.still_open,
    unended_files: unended_files(export),
  }
}

fn read_rows<Row: csv.Csv + Owned>(
  export: Export,
  file: File,
  add: fn(Row, Size) fails InvalidRow,
) {
  each_row<Row>(file.file_name(), export[file], add)
}

fn unended_files(export: Export) -> List<Text> {
  File.all.filter(file => not export[file].ends_with("\n")).map(file => file.file_name())
}

type Loader {
  now: Moment,
  members: List<Member> = [],
  proposals: List<Proposal> = [],
  still_open: List<Text> = [],
  member_ids: Map<Text, MemberId> = Map(),
  period_lines: Map<(MemberId, Period), Size> = Map(),
  proposal_names: Set<Text> = Set(),
  closed_positions: Map<Text, Size> = Map(),
}
  claim every id, member in @members { @member_ids.get(member.name) == id }
  claim every position, proposal in @proposals {
    @proposal_names.has(proposal.name) and @closed_positions.get(proposal.name) == position
  }
  claim every proposal in @proposals { proposal.closed_at <= @now }

fn Loader.check_proposal(self, name: Str) {
  if not @proposal_names.has(name) {
    fail InvalidRow { message: "\"{name}\" isn't in proposals.csv" }
  }
}

// Someone who left and came back has a row for each period.
fn Loader.add_member(edit self, row: MemberRow, line: Size) {
  if row.left_at is some(left_at) and left_at < row.joined_at {
    fail InvalidRow { message: "left_at is before joined_at" }
  }

  if not @member_ids.has(row.member) {
    @member_ids[row.member] = @members.size
    @members.push(Member { name: row.member })
  }

  id = @member_ids[row.member]
  period = Period { joined_at: row.joined_at.moment(), left_at: row.left_at?.moment() }
  @members[id].periods.push(period)
  @period_lines[(id, period)] = line
}

fn Loader.check_periods(self) {
  claim fails == any member in @members { history.has_nesting(member.periods) }

  for id, member in @members {
    (inner, outer) = history.find_nesting(member.periods) else continue
    (inner_line, outer_line) = (@period_lines[(id, inner)], @period_lines[(id, outer)])
    fail InvalidFile {
      file: File.members.file_name(),
      detail: "\"{member.name}\" has a period on line {inner_line} inside the one on line {outer_line}",
    }
  }
}

fn Loader.add_proposal(edit self, row: ProposalRow) {
  name = row.proposal
  if @proposal_names.has(name) { fail InvalidRow { message: "\"{name}\" is listed twice" } }
  @proposal_names.add(name)

  (closing, announced_at) = (row.closed_at?.moment(), row.announced_at?.moment())
  if closing is some(closes) and announced_at is some(at) and at < closes {
    fail InvalidRow { message: "announced_at is before closed_at" }
  }

  if closing is not some(closed_at) or closed_at > @now {
    @still_open.push(name)
    return
  }

  @closed_positions[name] = @proposals.size
  @proposals.push(Proposal {
    name,
    topic: row.topic,
    closed_at,
    chain_limit: row.chain_limit,
    announced_at,
  })
}

fn Loader.add_vote(edit self, row: VoteRow) {
  id = member_id(@member_ids, row.member)
  @check_proposal(row.proposal)
  change = Change { at: row.at.moment(), value: row.choice }
  @members[id].votes.get_or_insert(row.proposal, []).push(change)
}

fn Loader.add_delegation(edit self, row: DelegationRow) {
  id = member_id(@member_ids, row.member)
  delegate: MemberId? = if row.delegate is some(name) { member_id(@member_ids, name) } else { none }
  change = Change { at: row.at.moment(), value: delegate }
  match (row.scope, row.target) {
    (:everything, none) => @members[id].for_everything.push(change)
    (:topic, some(topic)) => @members[id].for_topics.get_or_insert(topic, []).push(change)
    (:proposal, some(proposal)) => {
      @check_proposal(proposal)
      @members[id].for_proposals.get_or_insert(proposal, []).push(change)
    }
    (:everything, some(_)) => fail InvalidRow {
      message: "a delegation for everything has no target",
    }
    (:topic | :proposal, none) => fail InvalidRow {
      message: "a delegation for a {row.scope.name} needs a target",
    }
  }
}

fn Loader.add_announced(edit self, row: AnnouncedRow) {
  @check_proposal(row.proposal)
  position = @closed_positions.get(row.proposal)
    else fail InvalidRow { message: "\"{row.proposal}\" has totals, but hasn't closed" }
  edit announced = @proposals[position].announced
  if announced.has(row.choice) {
    fail InvalidRow { message: "\"{row.choice}\" has a second total for \"{row.proposal}\"" }
  }

  announced[row.choice] = row.votes
}
