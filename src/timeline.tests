fn second(number: Int) -> Moment { Moment.from_seconds(number) }

fn changes(rows: [(Int, Int?)]) -> List<Change<Int>> {
  rows.map(((at, value)) => Change { at: second(at), value })
}

expect in_force(changes([]), second(5)) is none

test "the latest change stands, whatever the order of the rows" {
  expect in_force(changes([(3, 30), (1, 10), (2, 20)]), second(5)) == 30
}

test "a change at the very time is too late" {
  expect in_force(changes([(1, 10), (5, 50), (6, 60)]), second(5)) == 10
}

test "a withdrawal leaves nothing in force" {
  expect in_force(changes([(1, 10), (2, none)]), second(5)) is none
}

test "of two changes with the same time, the later row stands" {
  expect in_force(changes([(1, none), (1, 10)]), second(5)) == 10
  expect in_force(changes([(1, 10), (1, none)]), second(5)) is none
}
