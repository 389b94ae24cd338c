// Follows chains through a list, where `next[node]` is the node that this one leads to, if any.

// A position in `next`, whatever that list stands for. A count follows a list by place on its roll,
// so its nodes are places. The rules about all the members speak of a list by id.
pub type Node = Size

// Where a chain goes: to a node that leads nowhere, so many steps away, or round a circle.
pub type End = stops(last: Node, steps: Size) | circles

// The node that's exactly `steps` away, or none if the chain stops before that.
pub spec fn reached(next: [Node?], node: Int, steps: Int) -> Int? {
  claim if result is some(found) { 0 <= found < next.size }

  if not 0 <= node < next.size or steps < 0 { return none }
  if steps == 0 { return node }
  successor = next[node] else return none
  reached(next, successor, steps - 1)
}

pub spec fn is_end_of(next: [Node?], node: Int, end: End) -> Bool {
  match end {
    :stops(last, steps) =>
      reached(next, node, steps) == last and last < next.size and next[last] is none
    :circles => every steps: Int { steps < 0 or reached(next, node, steps) is not none }
  }
}

// A node's end is its successor's, one step further away.
spec fn agrees(next: [Node?], ends: [End], node: Int) -> Bool {
  if not 0 <= node < next.size or ends.size != next.size { return false }
  successor = next[node] else return ends[node] is :stops(last, 0) and last == node
  if successor >= ends.size { return false }
  match ends[successor] {
    :stops(last, steps) => ends[node] is :stops(same, more) and same == last and more == steps + 1
    :circles => ends[node] is :circles
  }
}

// Ends that all agree with each other are the real ones.
proof fn stop_is_reached(next: [Node?], ends: [End], node: Int, last: Int, steps: Int) {
  require every each in 0..next.size { agrees(next, ends, each) }
  require 0 <= node < next.size, ends.size == next.size, steps >= 0
  require ends[node] is :stops(its_last, its_steps) and its_last == last and its_steps == steps
  claim reached(next, node, steps) == last and 0 <= last < next.size and next[last] is none
  decreases steps

  if next[node] is some(successor) { stop_is_reached(next, ends, successor, last, steps - 1) }
}

proof fn circle_goes_on(next: [Node?], ends: [End], node: Int, steps: Int) {
  require every each in 0..next.size { agrees(next, ends, each) }
  require 0 <= node < next.size, ends.size == next.size, ends[node] is :circles
  claim steps < 0 or reached(next, node, steps) is not none
  decreases max(steps, 0)

  if steps > 0 and next[node] is some(successor) {
    circle_goes_on(next, ends, successor, steps - 1)
  }
}

proof fn end_is_right(next: [Node?], ends: [End], node: Int) {
  require every each in 0..next.size { agrees(next, ends, each) }
  require 0 <= node < next.size, ends.size == next.size
  claim is_end_of(next, node, ends[node])

  match ends[node] {
    :stops(last, steps) => stop_is_reached(next, ends, node, last, steps)
    :circles => {
      prove every steps: Int { steps < 0 or reached(next, node, steps) is not none } by {
        circle_goes_on(next, ends, node, steps)
      }
    }
  }
}

// The nodes on the path are waiting for their ends. Each leads to the next, and the last to `at`.
spec fn is_waiting(next: [Node?], ends: [End], is_seen: [Bool], path: [Node], at: Int) -> Bool {
  ends.size == next.size
    and is_seen.size == next.size
    and (every i in 0..path.size {
      path[i] < next.size
        and is_seen[path[i]]
        and ends[path[i]] is :circles
        and next[path[i]] is some(successor)
        and successor == if i + 1 < path.size { path[i + 1] } else { at }
    })
    and every i in 0..path.size {
      every j in 0..i { path[i] != path[j] }
    }
}

// Returns where each node's chain leads. Each node is visited once, however long the chains are.
pub fn follow(next: [Node?]) -> List<End> {
  claim result.size == next.size
  claim every node in 0..next.size { is_end_of(next, node, result[node]) }

  // A node counts as circling until its chain is seen to stop. So a walk that runs into itself
  // needs no case of its own.
  var ends = List.filled(next.size, End.circles), is_seen = List.filled(next.size, false)
  var path = List<Node>()  // The walks share it, so that each needn't allocate.
  for start in 0..next.size {
    // Between walks, no node is waiting.
    invariant path.is_empty()

    // So each that has been seen has the right end.
    invariant every n in 0..next.size {
      if is_seen[n] {
        agrees(next, ends, n) and if next[n] is some(s) { is_seen[s] }
      }
    }

    var at: Node = start
    while not is_seen[at] {
      invariant (every n in 0..start { is_seen[n] }) and (is_seen[start] or at == start)
      invariant every n in 0..next.size { is_seen[n] or ends[n] is :circles }
      invariant every n in 0..next.size {
        if is_seen[n] and not path.has(n) {
          agrees(next, ends, n) and if next[n] is some(s) { is_seen[s] and not path.has(s) }
        }
      }

      is_seen[at] = true
      if next[at] is some(successor) {
        path.push(at)
        at = successor
      } else {
        ends[at] = :stops(at, 0)
      }
    }

    while path.pop() is some(node) {
      invariant is_waiting(next, ends, is_seen, path, at) and at < next.size and is_seen[at]
      invariant every n in 0..next.size {
        if is_seen[n] and not path.has(n) {
          agrees(next, ends, n)
            and if next[n] is some(s) { is_seen[s] and (ends[at] is :circles or not path.has(s)) }
        }
      }

      if ends[at] is :stops(last, steps) { ends[node] = :stops(last, steps + 1) }
      at = node
    }
  }

  prove every node in 0..next.size { is_end_of(next, node, ends[node]) } by {
    end_is_right(next, ends, node)
  }

  ends
}

// Returns each circle once, in the order of its steps, without the nodes that only lead into it.
pub fn circles(next: [Node?]) -> List<List<Node>> {
  var found = List<List<Node>>(), is_seen = List.filled(next.size, false)
  for start in 0..next.size {
    var at: Node? = start, path = List<Node>()
    while at is some(node) and not is_seen[node] {
      is_seen[node] = true
      path.push(node)
      at = next[node]
    }

    if at is some(node) and path.find(node) is some(entry) { found.push(path.split_off(entry)) }
  }

  found
}

pub proof fn has_one_end(next: [Node?], node: Int, end: End, last: Size, steps: Size) {
  require is_end_of(next, node, end)
  claim if reached(next, node, steps) == last and last < next.size and next[last] is none {
    end is :stops(its_last, its_steps) and its_last == last and its_steps == steps
  }

  match end {
    :stops(_, its_steps) => {
      nothing_is_past_a_stop(next, node, steps, its_steps)
      nothing_is_past_a_stop(next, node, its_steps, steps)
    }
    :circles => nothing_is_past_a_stop(next, node, steps, steps + 1)
  }
}

proof fn nothing_is_past_a_stop(next: [Node?], node: Int, steps: Int, more: Int) {
  claim if more > steps and reached(next, node, steps) is some(last) and next[last] is none {
    reached(next, node, more) is none
  }

  decreases max(steps, 0)

  if steps > 0 and 0 <= node < next.size and next[node] is some(successor) {
    nothing_is_past_a_stop(next, successor, steps - 1, more - 1)
  }
}

// A chain that stops meets no node twice.
pub proof fn stops_soon(next: [Node?], node: Int, last: Node, steps: Size) {
  require is_end_of(next, node, :stops(last, steps))
  claim steps < next.size

  prove every taken in 0..=steps {
    reached(next, node, taken) is some(between) and reached(next, between, steps - taken) == last
  } by {
    the_rest_follows(next, node, taken, steps)
  }

  prove every i in 0..=steps {
    every j in 0..i { reached(next, node, i) != reached(next, node, j) }
  } by {
    nothing_is_past_a_stop(next, reached(next, node, i) else 0, steps - i, steps - j)
  }

  pigeonhole_in_range(
    range_list(0, steps + 1),
    taken => reached(next, node, taken) else 0,
    0,
    next.size,
  )
}

proof fn the_rest_follows(next: [Node?], node: Int, taken: Int, steps: Int) {
  require 0 <= taken <= steps, reached(next, node, steps) is not none
  claim reached(next, node, taken) is some(between)
    and reached(next, between, steps - taken) == reached(next, node, steps)
  decreases taken

  if taken > 0 and next[node] is some(successor) {
    the_rest_follows(next, successor, taken - 1, steps - 1)
  }
}

pub proof fn stays_in_group(next: [Node?], group: [Node], node: Node, steps: Size) {
  require every each in group {
    each < next.size and next[each] is some(successor) and group.has(successor)
  }

  require group.has(node)
  claim any each in group { reached(next, node, steps) == each }
  decreases steps

  if steps > 0 and next[node] is some(successor) {
    stays_in_group(next, group, successor, steps - 1)
  }
}
