expect follow([]).is_empty()

test "a chain stops at the node that leads nowhere" {
  expect follow([1, 2, none, 1]) == [:stops(2, 2), :stops(2, 1), :stops(2, 0), :stops(2, 2)]
}

test "a circle takes in the nodes that lead into it" {
  expect follow([1, 2, 1, none, 4]) == [:circles, :circles, :circles, :stops(3, 0), :circles]
}

test "each circle is listed once, without the chains that lead into it" {
  expect circles([1, 2, 1, none, 4, 2, 3]) == [[1, 2], [4]]
}

// A walk that's longer than the number of nodes has met one twice.
fn walk(next: [Node?], start: Node) -> End {
  var at = start
  for steps in 0..next.size { at = next[at] else return :stops(at, steps) }
  :circles
}

fn returns(next: [Node?], start: Node) -> Bool {
  var at = start
  for _ in 0..next.size {
    at = next[at] else return false
    if at == start { return true }
  }

  false
}

test "every way that five nodes can lead to each other agrees with a plain walk" {
  for code in 0..6.pow(5) {
    next: List<Node?> = List.filled_by(5, node => Node.of(code / 6.pow(node) % 6 - 1))
    expect follow(next) == List.filled_by(5, node => walk(next, node))
    expect circles(next).flatten().sorted() == [0, 1, 2, 3, 4].filter(node => returns(next, node))
    for circle in circles(next) {
      for position, node in circle { expect next[node] == circle[(position + 1) % circle.size] }
    }
  }
}
