// What the user knows went wrong on the old platform. It's kept apart from the History, so that the
// code that writes the archive's votes never sees it.
import csv
import ./history { History, MemberId, Proposal, Scope }
import ./input { InvalidRow, each_row, member_id }

const max_seconds = 31_536_000

pub type Seconds = Int where -max_seconds <= it <= max_seconds

pub type Incident =
  | closed_late(Seconds)  // Negative for early.
  | lost_vote(MemberId)
  | lost_delegations(MemberId)
  | ignored_scope(Scope)

// `position` counts the rows before it in the file.
pub data Entry { position: Size, incident: Incident }

pub data IncidentLog { everywhere: List<Entry> = [], by_proposal: Map<Text, List<Entry>> = Map() }

fn moves_closing(entries: [Entry]) -> Bool {
  entries.any(entry => entry.incident is :closed_late(_))
}

fn IncidentLog.own_entries(self, proposal: Proposal) -> [Entry] {
  @by_proposal.get(proposal.name) else return []
}

// The incidents that apply to the proposal, in the file's order.
pub fn IncidentLog.on(self, proposal: Proposal) -> Set<Incident> {
  claim every incident: Incident {
    is_own = @own_entries(proposal).any(entry => entry.incident == incident)
    is_common = @everywhere.any(entry => entry.incident == incident)
    has_own_closing = @own_entries(proposal).any(entry => entry.incident is :closed_late(_))
    result.has(incident)
      == (is_own or (is_common and not (has_own_closing and incident is :closed_late(_))))
  }

  own = @own_entries(proposal)
  is_replaced = moves_closing(own)
  common = @everywhere.filter(entry => not (is_replaced and entry.incident is :closed_late(_)))
  Set.of((common + own).sorted_by(entry => entry.position).map(entry => entry.incident))
}

// Every cell is read as text, so that a message can quote a bad one.
data IncidentRow { proposal: Text?, incident: Text?, detail: Text? }

IncidentRow is csv.Csv

// `file` is the name to give in a failure.
pub fn parse(file: Str, text: Str, past: History) -> IncidentLog {
  var member_ids = Map<Text, MemberId>()
  for id, member in past.register.members { member_ids[member.name] = id }
  closed = past.closed_names()

  var log = IncidentLog {}, position: Size = 0
  each_row<IncidentRow>(file, text, (row, _) => {
    if row.proposal is some(name) and not closed.has(name) {
      fail InvalidRow { message: past.why_not_closed(name) }
    }

    log.add(row, Entry { position, incident: row.read_incident(member_ids) })
    position += 1
  })

  log
}

fn IncidentLog.add(edit self, row: IncidentRow, entry: Entry) {
  edit entries = if row.proposal is some(name) {
    @by_proposal.get_or_insert(name, [])
  } else {
    @everywhere
  }

  if entry.incident is :closed_late(_) and moves_closing(entries) {
    cell = if row.proposal is some(name) { "\"{name}\"" } else { "a blank proposal" }
    fail InvalidRow { message: "\"{row.detail else ""}\" is a second closed_late for {cell}" }
  }

  entries.push(entry)
}

fn IncidentRow.read_incident(self, member_ids: Map<Text, MemberId>) -> Incident {
  detail = @detail else ""
  match @incident else "" {
    "closed_late" => :closed_late(read_seconds(detail))
    "lost_vote" => :lost_vote(member_id(member_ids, detail))
    "lost_delegations" => :lost_delegations(member_id(member_ids, detail))
    "ignored_scope" => :ignored_scope(read_scope(detail))
    other => fail InvalidRow {
      message: "\"{other}\" isn't closed_late, lost_vote, lost_delegations or ignored_scope",
    }
  }
}

fn read_seconds(detail: Str) -> Seconds {
  if detail.to_int() is some(number) and Seconds.of(number) is some(seconds) { return seconds }
  fail InvalidRow {
    message: "\"{detail}\" isn't a whole number of seconds from {-max_seconds} to {max_seconds}",
  }
}

fn read_scope(detail: Str) -> Scope {
  Scope.from_name(detail)
    else fail InvalidRow { message: "\"{detail}\" isn't everything, topic or proposal" }
}
