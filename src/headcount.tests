import ./helpers { day }

type Day = Int where 1 <= it <= 6

// The periods are in any order, and may be empty, touch, overlap or lie inside each other.
test "each eligible member is counted once" (drawn: List<List<(Day, Day?)>>) {
  members = drawn.map(days => Member {
    name: "ann",
    periods: days.map(((joined, left)) => Period {
      joined_at: day(joined),
      left_at: left.map(number => day(number)),
    }),
  })

  headcount = Headcount(members)
  for number in 0..=7 {
    time = day(number)
    expect headcount.at(time) == members.count(member => member.is_eligible(time))
  }
}
