// Exports that are small enough to spell out, and the summaries that several tests expect of them.
import ../export { Export, File }

// Each field has a file's rows, without its header.
pub data SmallExport {
  announced: Text,
  votes: List<Text>,
  delegations: List<Text> = [],
  members: List<Text>,
  proposals: List<Text> = [park_row, buses_row],
}

pub const park_row = "park,,2024-01-11T00:00:00Z,,2024-01-11T02:00:00Z"
const buses_row = "buses,,2024-01-21T00:00:00Z,,2024-01-21T02:00:00Z"

pub fn csv_text(header: Str, rows: [Text]) -> Text {
  "{header}\n{rows.map(row => "{row}\n").join("")}"
}

pub fn SmallExport.export(self) -> Export {
  Map.of_pairs([
    (File.members, csv_text("member,joined_at,left_at", @members)),
    (File.proposals, csv_text("proposal,topic,closed_at,chain_limit,announced_at", @proposals)),
    (File.votes, csv_text("at,member,proposal,choice", @votes)),
    (File.delegations, csv_text("at,member,scope,target,delegate", @delegations)),
    (File.announced, "proposal,choice,votes\n{@announced}"),
  ])
}

pub fn founders(names: [Text]) -> List<Text> { names.map(name => "{name},2024-01-01T00:00:00Z,") }

// They leave before any proposal closes.
pub fn former_members(names: [Text]) -> List<Text> {
  names.map(name => "{name},2024-01-01T00:00:00Z,2024-01-04T00:00:00Z")
}

// Each vote is a member and their choice, and is cast at the start of this day in January.
pub fn votes_on(proposal: Str, day: Int, votes: [(Text, Text)]) -> List<Text> {
  votes.map(
    ((member, choice)) => "2024-01-{day.zero_pad(2)}T00:00:00Z,{member},{proposal},{choice}"
  )
}

pub fn from_the_start(delegations: [Text]) -> List<Text> {
  delegations.map(cells => "2024-01-02T00:00:00Z,{cells}")
}

pub fn yes_and_no(proposal: Str, yes: Int, no: Int) -> Text {
  "{proposal},yes,{yes}\n{proposal},no,{no}\n"
}

// Ann votes yes and cy votes no, on the park and then on the buses. Bo delegates to ann.
pub fn park_and_buses(announced: Str) -> SmallExport {
  votes: List<(Text, Text)> = [("ann", "yes"), ("cy", "no")]
  SmallExport {
    members: founders(["ann", "bo", "cy"]),
    votes: votes_on("park", 6, votes) + votes_on("buses", 16, votes),
    delegations: from_the_start(["bo,everything,,ann"]),
    announced,
  }
}

// Gus leaves between the park and the fees.
pub fn park_and_fees() -> SmallExport {
  SmallExport {
    members: founders(["ann", "bo", "cy"]) + ["gus,2024-01-01T00:00:00Z,2024-03-16T00:00:00Z"],
    proposals: ["park,green,2024-03-01T00:00:00Z,,", "fees,,2024-04-30T00:00:00Z,,"],
    votes: [
      "2024-02-20T00:00:00Z,ann,park,yes",
      "2024-02-21T00:00:00Z,gus,park,no",
      "2024-03-11T00:00:00Z,gus,fees,no",
      "2024-04-20T00:00:00Z,bo,fees,yes",
      "2024-04-21T00:00:00Z,ann,fees,abstain",
    ],
    delegations: [
      "2024-01-10T00:00:00Z,bo,everything,,ann", "2024-01-11T00:00:00Z,cy,topic,green,gus",
    ],
    announced: yes_and_no("park", 2, 2) + "fees,yes,1\nfees,abstain,1\n",
  }
}

pub fn three_voters() -> SmallExport {
  SmallExport {
    members: founders(["ann", "bo", "cy"]),
    proposals: [park_row],
    votes: votes_on("park", 6, [("ann", "yes"), ("bo", "no"), ("cy", "abstain")]),
    announced: "park,yes,1\npark,abstain,1\n",
  }
}

// Only ann votes, and the park agrees.
pub fn lone_voter() -> SmallExport {
  SmallExport {
    members: founders(["ann", "bo"]),
    proposals: ["park,,2024-03-01T12:00:00Z,,"],
    votes: ["2024-02-01T00:00:00Z,ann,park,yes"],
    announced: "park,yes,1\n",
  }
}

pub const one_agrees = "Proposals archived: 1\n  agrees with the announced totals: 1\n"
pub const both_agree = "Proposals archived: 2\n  agrees with the announced totals: 2\n"

pub const one_explained = """
  Proposals archived: 2
    agrees with the announced totals: 1
    differs from the announced totals, explained: 1

  """

pub const one_unexplained = """
  Proposals archived: 2
    agrees with the announced totals: 1
    differs from the announced totals, UNEXPLAINED: 1

  """

pub const by_incidents = "differs from the announced totals, explained by incidents"
