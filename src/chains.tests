expect follow([]).is_empty()

test "a chain stops at the member with no delegate" {
  expect follow([1, 2, none, 1]) == [:stops(2, 2), :stops(2, 1), :stops(2, 0), :stops(2, 2)]
}

test "a circle takes in those who delegate into it" {
  expect follow([1, 2, 1, none, 4]) == [:circles, :circles, :circles, :stops(3, 0), :circles]
}

test "each circle is listed once, without the chains that lead into it" {
  expect circles([1, 2, 1, none, 4, 2, 3]) == [[1, 2], [4]]
}

// A walk that's longer than the number of members has met someone twice.
fn walk(next: [MemberId?], start: MemberId) -> End {
  var at = start
  for steps in 0..next.size { at = next[at] else return :stops(at, steps) }
  :circles
}

fn returns(next: [MemberId?], start: MemberId) -> Bool {
  var at = start
  for _ in 0..next.size {
    at = next[at] else return false
    if at == start { return true }
  }

  false
}

test "every way that five members can delegate agrees with a plain walk" {
  for code in 0..6.pow(5) {
    next: List<MemberId?> = List.filled_by(5, member => MemberId.of(code / 6.pow(member) % 6 - 1))
    expect follow(next) == List.filled_by(5, member => walk(next, member))
    expect circles(next).flatten().sorted()
      == [0, 1, 2, 3, 4].filter(member => returns(next, member))
    for circle in circles(next) {
      for position, member in circle { expect next[member] == circle[(position + 1) % circle.size] }
    }
  }
}
