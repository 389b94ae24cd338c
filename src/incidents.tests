import ./helpers { park, person }
import ./register { Register }

fn past() -> History {
  History {
    register: Register([person("ann"), person("bo")]),
    proposals: [park(), Proposal { ..park(), name: "buses" }],
    still_open: ["library"],
  }
}

const header = "proposal,incident,detail\n"

// The incidents on the park, and then those on the buses.
fn applying(rows: [Text]) -> List<List<Incident>> {
  log = parse("known.csv", header + rows.join("\n"), past())
  past().proposals.map(proposal => log.on(proposal).keys())
}

fn refusal(text: Str) -> Text {
  _ = parse("known.csv", text, past()) catch e { return "{e.file}: {e.detail}" }
  "accepted"
}

test "incidents apply in the file's order, and a blank proposal means every one" {
  expect applying([]) == [[], []]
  expect applying(["park,lost_vote,bo", ",ignored_scope,topic", "park,lost_delegations,ann"])
    == [[:lost_vote(1), :ignored_scope(:topic), :lost_delegations(0)], [:ignored_scope(:topic)]]
}

test "an incident that applies twice is listed where it first does" {
  expect applying(["park,lost_vote,bo", ",lost_vote,ann", ",lost_vote,bo", ",lost_vote,ann"])
    == [[:lost_vote(1), :lost_vote(0)], [:lost_vote(0), :lost_vote(1)]]
}

test "a proposal's own closed_late replaces a blank proposal's, before it or after" {
  expect applying([",closed_late,300", ",lost_vote,bo", "park,closed_late,300"])
    == [[:lost_vote(1), :closed_late(300)], [:closed_late(300), :lost_vote(1)]]
  expect applying(["park,closed_late,0", ",closed_late,-60"])
    == [[:closed_late(0)], [:closed_late(-60)]]
}

test "a closing can move by up to a year either way" {
  expect applying(["park,closed_late,+031536000", "buses,closed_late,-31536000"])
    == [[:closed_late(31_536_000)], [:closed_late(-31_536_000)]]
  bad = each("31536001", "-31536001", "1.5", "5m", "1e3", "", "-", "99999999999999999999")
  expect refusal("{header},closed_late,{bad}")
    == "known.csv: \"{bad}\" isn't a whole number of seconds from -31536000 to 31536000, on line 2"
}

test "the incidents file is read as the export is" {
  text = "\u{feff}detail, note, incident ,proposal\r\n\" bo \",\"x, y\", lost_vote ,  \r\n"
  expect parse("known.csv", text, past()).on(park()).keys() == [:lost_vote(1)]
  expect refusal("proposal,incident\n") == `known.csv: the header has no column "detail"`
  expect refusal("{header}park,lost_vote")
    == "known.csv: a row has a different number of cells than the header, on line 2"
}

test "a bad incident is refused with its line and value" {
  (row, message) = each(
    ("park,lost_vote,zed", `"zed" isn't in members.csv`),
    (",lost_delegations,", `"" isn't in members.csv`),
    ("pool,lost_vote,ann", `"pool" isn't in proposals.csv`),
    ("library,lost_vote,ann", `"library" hasn't closed`),
    (",ignored_scope,green", `"green" isn't everything, topic or proposal`),
    (",flood,ann", `"flood" isn't closed_late, lost_vote, lost_delegations or ignored_scope`),
    (",,", `"" isn't closed_late, lost_vote, lost_delegations or ignored_scope`),
    ("park,closed_late,60", `"60" is a second closed_late for "park"`),
    (",closed_late,-5", `"-5" is a second closed_late for a blank proposal`),
  )
  expect refusal("{header}park,closed_late,60\n,closed_late,300\n{row}")
    == "known.csv: {message}, on line 4"
}
