import ./helpers { spaces, today }
import ./history { Delegation }

fn valid() -> Export {
  members = "member,joined_at,left_at\nann,2024-01-01T00:00:00Z,\nbo,2024-01-01T00:00:00Z,\n"
  proposals = """
    proposal,topic,closed_at,chain_limit,announced_at
    park,green,2024-03-01T12:00:00Z,2,
    fees,,,,

    """
  Map.of_pairs([
    (File.members, members),
    (File.proposals, proposals),
    (File.votes, "at,member,proposal,choice\n"),
    (File.delegations, "at,member,scope,target,delegate\n"),
    (File.announced, "proposal,choice,votes\npark,yes,2\n"),
  ])
}

fn refusal(export: Export) -> Text {
  _ = parse(export, today()) catch e { return "{e.file}: {e.detail}" }
  "accepted"
}

fn with_file(file: File, text: Str) -> Export {
  var export = valid()
  export[file] = text
  export
}

fn with_member(row: Str) -> Export { with_file(:members, valid()[:members] + row) }
fn with_proposal(row: Str) -> Export { with_file(:proposals, valid()[:proposals] + row) }
fn with_vote(row: Str) -> Export { with_file(:votes, valid()[:votes] + row) }
fn with_delegation(row: Str) -> Export { with_file(:delegations, valid()[:delegations] + row) }
fn with_total(row: Str) -> Export { with_file(:announced, valid()[:announced] + row) }

fn ann_on_park(export: Export) -> history.Stance {
  parsed = parse(export, today())
  parsed.register.members[0].stance(parsed.proposals[0])
}

test "a proposal with no closing time is still open" {
  parsed = parse(valid(), today())
  expect parsed.proposals.map(proposal => proposal.name) == ["park"]
  expect parsed.proposals[0].chain_limit == 2 and parsed.still_open == ["fees"]
}

test "a proposal that closes later is still open, and can't have totals yet" {
  closing = Timestamp.parse("2024-03-01T12:00:00Z").moment()
  unannounced = with_file(:announced, "proposal,choice,votes\n")
  expect parse(unannounced, closing).still_open == ["fees"]
  expect parse(unannounced, closing - 1us).still_open == ["park", "fees"]
  expect parse(valid(), closing - 1us) fails InvalidFile {
    file: "announced.csv",
    detail: `"park" has totals, but hasn't closed, on line 2`,
  }
}

test "a second row for a member is another period" {
  parsed = parse(with_member("ann,2020-01-01T00:00:00Z,2021-01-01T00:00:00Z"), today())
  expect parsed.register.members.map(member => member.periods.size) == [2, 1]
}

type Day = Int where 1 <= it <= 4

// A row of members.csv. Its times are written with an offset of some hours.
data Stay { is_cy: Bool, joined: Day, left: Day?, offset: Day } where joined <= (left else joined)

fn Stay.name(self) -> Str {
  if @is_cy { "cy" } else { "dee" }
}

fn Stay.time(self, day: Day) -> Text { "2024-01-0{day}T0{@offset}:00:00+0{@offset}:00" }

fn Stay.row(self) -> Text {
  "{@name()},{@time(@joined)},{@left.map(day => @time(day)) else ""}\n"
}

// Its days, from the first to the last. One that never ends has a day more than any that does.
fn Stay.days(self) -> Set<Int> { Set.of([1, 2, 3, 4, 5][@joined - 1..(@left else 5)]) }

test "members are refused exactly when a period lies inside another, and the lines are such a pair" (
  drawn: List<Stay>,
) {
  stays = drawn.first_items(each(2, 3, 5, 12))
  var allowed = List<Text>()
  for i, inner in stays {
    for j, outer in stays {
      if inner.is_cy == outer.is_cy
          and outer.days().has_all(inner.days())
          and outer.days() != inner.days() {
        allowed.push(
          "members.csv: \"{inner.name()}\" has a period on line {i + 4} inside the one on line {j + 4}"
        )
      }
    }
  }

  answer = refusal(with_member(stays.map(stay => stay.row()).join("")))
  expect if allowed.is_empty() { answer == "accepted" } else { allowed.has(answer) }
}

test "spaces or quotes around a name don't make a second member or proposal" {
  (before, after) = each((" ", " "), ("\t", ""), ("\"", "\""), ("\" ", " \""))
  expect parse(
    with_member("{before}ann{after},2024-01-01T00:00:00Z,"),
    today(),
  ).register.members.size == 2
  expect refusal(with_proposal("{before}park{after},,,,"))
    == `proposals.csv: "park" is listed twice, on line 4`
}

test "times are compared across offsets" {
  expect ann_on_park(with_vote("2024-03-01T12:59:59+01:00,ann,park,yes")) == :voted("yes")
  expect ann_on_park(with_vote("2024-03-01T07:00:00-05:00,ann,park,yes")) == :silent
}

test "each scope is read, and a blank delegate revokes" {
  (scope, target) = each((Scope.everything, ""), (Scope.topic, "green"), (Scope.proposal, "park"))
  row = "2024-02-01T00:00:00Z,ann,{scope.name},{target},"
  expect ann_on_park(with_delegation("{row}bo")) == :delegated(Delegation { scope, delegate: 1 })
  expect ann_on_park(with_delegation("{row}bo\n{row}")) == :silent
}

test "a spreadsheet's file is read, with its columns in any order" {
  votes =
    "\u{feff}choice, member ,note,proposal,at\r\n\"yes, but\", ann ,x,park,2024-02-01T00:00:00Z\r\n"
  expect ann_on_park(with_file(:votes, votes)) == :voted("yes, but")
}

test "a choice of only spaces withdraws the vote" {
  row = "2024-02-01T00:00:00Z,ann,park,"
  expect ann_on_park(with_vote("{row}yes\n{row}  ")) == :silent
}

test "of all characters up to U+3100, and a byte-order mark, just the spaces are dropped" {
  for code in List.filled_by(0x3100, code => u32(code)) + [0xfeff] {
    char = Char.of(code) else panic("these codes are all characters")
    if char == '"' { continue }
    choice = "{char}y{char}s{char}"
    expect ann_on_park(with_vote("2024-02-01T00:00:00Z,ann,park,\"{choice}\""))
      == :voted(if spaces.char_list().has(char) { "y{char}s" } else { choice })
  }
}

test "a bad row or header is refused in the same words, whatever spaces it has" {
  space = each(spaces.char_list())
  at = "2024-02-01T00:00:00Z"
  for row in ["soon_,ann,park,yes", "{at},_,park,yes", "{at},_cy,park,yes", "_", "_,_,_,_"] {
    before = "\n{at},bo,park,\"a\nb_\"\n"
    answer = refusal(with_vote((before + row).replace("_", "{space}")))
    expect answer == refusal(with_vote((before + row).replace("_", " ")))
    expect answer.ends_with("on line 5")
  }

  expect refusal(with_file(:votes, "at,member,proposal,choice,choice{space}\n"))
    == "votes.csv: two columns have the same name, on line 1"
}

test "a column's name loses the line breaks among the spaces around it" {
  votes = "at,member,proposal,\"\u{a0}\n choice\u{a0}\r\n\"\n2024-02-01T00:00:00Z,ann,park,yes\n"
  expect ann_on_park(with_file(:votes, votes)) == :voted("yes")
}

test "a name that the export doesn't list is refused" {
  at = "2024-02-01T00:00:00Z"
  expect refusal(with_vote("{at},cy,park,yes")) == `votes.csv: "cy" isn't in members.csv, on line 2`
  expect refusal(with_vote("{at},bo,pool,no"))
    == `votes.csv: "pool" isn't in proposals.csv, on line 2`
  expect refusal(with_delegation("{at},ann,everything,,cy"))
    == `delegations.csv: "cy" isn't in members.csv, on line 2`
  expect refusal(with_delegation("{at},ann,proposal,pool,bo"))
    == `delegations.csv: "pool" isn't in proposals.csv, on line 2`
}

test "a row that contradicts itself or another is refused" {
  at = "2024-02-01T00:00:00Z"
  expect refusal(with_proposal("fees,,{at},,"))
    == `proposals.csv: "fees" is listed twice, on line 4`
  expect refusal(with_proposal("pool,,{at},,2023-01-01T00:00:00Z"))
    == "proposals.csv: announced_at is before closed_at, on line 4"
  expect refusal(with_member("cy,{at},2023-01-01T00:00:00Z"))
    == "members.csv: left_at is before joined_at, on line 4"
  expect refusal(with_delegation("{at},ann,everything,park,bo"))
    == "delegations.csv: a delegation for everything has no target, on line 2"
  expect refusal(with_delegation("{at},ann,topic,,bo"))
    == "delegations.csv: a delegation for a topic needs a target, on line 2"
}

test "a missing column is refused, even with no rows" {
  expect refusal(with_file(:votes, "at,member,proposal\n"))
    == `votes.csv: the header has no column "choice"`
  expect refusal(with_file(:votes, "")) == `votes.csv: the header has no column "at"`
}

test "a repeated column is refused, even one that isn't read" {
  extra = each("choice", " choice", "note,note")
  expect refusal(with_file(:votes, "at,member,proposal,choice,{extra}\n"))
    == "votes.csv: two columns have the same name, on line 1"
}

test "a malformed row is refused" {
  expect refusal(with_vote("2024-02-01 10:00,ann,park,yes"))
    == "votes.csv: at: must be a date and time, such as 2026-01-02T03:04:05Z, on line 2"
  expect refusal(with_proposal("pool,,,-1,"))
    == "proposals.csv: chain_limit: must be at least 0, and not too large, on line 4"
  expect refusal(with_member(",2024-02-01T00:00:00Z,"))
    == "members.csv: member: can't be blank, on line 4"
  expect refusal(with_vote("a,b"))
    == "votes.csv: a row has a different number of cells than the header, on line 2"
  expect refusal(with_delegation("2024-02-01T00:00:00Z,ann,all,,bo")).contains("scope: must be")
}

test "a closed proposal has at most one announced total for each choice" {
  expect parse(with_total("park,no,0"), today()).proposals[0].announced
    == Map.of_pairs([("yes", 2), ("no", 0)])
  expect refusal(with_total("park,yes,2"))
    == `announced.csv: "yes" has a second total for "park", on line 3`
  expect refusal(with_total("fees,yes,2"))
    == `announced.csv: "fees" has totals, but hasn't closed, on line 3`
  expect refusal(with_total("pool,yes,2"))
    == `announced.csv: "pool" isn't in proposals.csv, on line 3`
}
