// Periods of membership, and members who never take part.
import random
import server/scenarios { CommandResult, run_command, write_file }
import ../audit_model { announced_with }
import ../main { contents_of, expect_refusal, expect_same_csv_files, section_on, with_export }
import ../model { replay }
import ../recount { Mistake }
import ../worlds { Motion, busy_world, incidents_file, some_notes, stamp }
import ./small_exports { SmallExport, both_agree, lone_voter, park_and_fees }

test "a stale row in members.csv is refused, and doesn't let a former member vote" with scenarios {
  var files = park_and_fees()
  files.members.push("gus,2024-01-01T00:00:00Z,")
  with_export(files.export(), () => {
    expect_refusal("", `members.csv: "gus" has a period on line 5 inside the one on line 6`)
  })
}

test "a period inside another is refused wherever their rows are, and with --only" with scenarios {
  members: List<Text> = [
    "cy,2024-01-31T00:00:00Z,2024-05-30T02:00:00+02:00",
    "ann,2024-01-01T00:00:00Z,",
    "cy,2024-07-19T00:00:00Z,",
    "bo,2024-01-01T00:00:00Z,",
    "gus,2024-01-01T00:00:00Z,2024-03-16T00:00:00Z",
    "cy,2024-01-01T00:00:00Z,2024-05-30T00:00:00Z",
  ]
  with_export(SmallExport { ..park_and_fees(), members }.export(), () => {
    expect_refusal(
      "--only park",
      `members.csv: "cy" has a period on line 2 inside the one on line 7`,
    )
  })
}

test "periods that are the same, touch or overlap in part add up" with scenarios {
  members: List<Text> = [
    "ann,2024-01-01T00:00:00Z,",
    "bo,2024-01-01T00:00:00Z,2024-04-10T00:00:00Z",
    "cy,2024-01-01T00:00:00Z,2024-01-31T00:00:00Z",
    "gus,2024-01-01T01:00:00+01:00,2024-03-15T19:00:00-05:00",
    "bo,2024-03-31T00:00:00Z,",
    "cy,2024-01-31T00:00:00Z,",
    "idle,2024-01-01T00:00:00Z,",
    "gus,2024-01-01T00:00:00Z,2024-03-16T00:00:00Z",
  ]
  with_export(SmallExport { ..park_and_fees(), members }.export(), () => {
    expect run_command("old new") == CommandResult { stdout: both_agree }
    expect section_on("park").contains("with 4 votes from 5 eligible")
    expect section_on("fees").contains("with 2 votes from 4 eligible")
  })
}

// Each idle member joins on one day and leaves so many days later, if ever. Their rows go anywhere.
test "members who never take part change nothing but the numbers who were eligible" (
  seed: u64,
  mistakes: List<Mistake>,
  idle: List<(worlds.Day, worlds.Limit?)>,
) with scenarios {
  notes = some_notes(seed)
  world = announced_with(busy_world(seed), mistakes.first_items(2), notes: notes)
  var rows = world.export()[:members].lines().map(line => "{line}\n"), rng = random.new(seed)
  for number, (joined, days) in idle {
    left_at = days.map(some_days => stamp(joined + some_days)) else ""
    rows.insert(1 + rng.below(rows.size), "idle{number},{stamp(joined)},{left_at}\n")
  }

  with_export(world.export(), () => {
    write_file("known.csv", incidents_file(notes))
    without = run_command("old without --incidents known.csv")
    write_file("old/members.csv", rows.join(""))
    expect run_command("old new --incidents known.csv") == without
    expect_same_csv_files("new", "without")
    var sections = contents_of("without/report.txt").split_text("\n\n").map(text => "{text}")
    for position, motion in Motion.all {
      (closing, active) = (motion.closing_day, replay(world, motion).eligible())
      more = idle.count(((joined, days)) => joined < closing <= joined + (days else 99))
      expect sections[position].contains(" from {active} eligible")
      sections[position] =
        sections[position].replace(" from {active} eligible", " from {active + more} eligible")
    }

    expect contents_of("new/report.txt") == sections.join("\n\n")
  })
}

test "a period of no length that touches another is refused" with scenarios {
  var files = lone_voter()
  files.members[1] = "zoe,2024-01-01T00:00:00Z,2024-02-01T00:00:00Z"
  files.members.push("zoe,2024-02-01T00:00:00Z,2024-02-01T00:00:00Z")
  with_export(files.export(), () => {
    expect_refusal("", `members.csv: "zoe" has a period on line 4 inside the one on line 3`)
  })
}
