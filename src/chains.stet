// Follows chains of delegation. `next[member]` is the member's delegate, or none if they have none.

// A member's position in the list of members.
pub type MemberId = Size

// Where a chain leads: to a member with no delegate, so many steps away, or round a circle.
pub type End = stops(last: MemberId, steps: Size) | circles

// The member who is exactly `steps` delegations away, or none if the chain stops before that.
pub spec fn reached(next: [MemberId?], member: Int, steps: Int) -> Int? {
  claim if result is some(found) { 0 <= found < next.size }

  if not 0 <= member < next.size or steps < 0 { return none }
  if steps == 0 { return member }
  delegate = next[member] else return none
  reached(next, delegate, steps - 1)
}

pub spec fn is_end_of(next: [MemberId?], member: Int, end: End) -> Bool {
  match end {
    :stops(last, steps) =>
      reached(next, member, steps) == last and last < next.size and next[last] is none
    :circles => every steps: Int { steps < 0 or reached(next, member, steps) is not none }
  }
}

// A member's end is their delegate's, one step further away.
spec fn agrees(next: [MemberId?], ends: [End], member: Int) -> Bool {
  if not 0 <= member < next.size or ends.size != next.size { return false }
  delegate = next[member] else return ends[member] is :stops(last, 0) and last == member
  if delegate >= ends.size { return false }
  match ends[delegate] {
    :stops(last, steps) => ends[member] is :stops(same, more) and same == last and more == steps + 1
    :circles => ends[member] is :circles
  }
}

// Ends that all agree with each other are the real ones.
proof fn stop_is_reached(next: [MemberId?], ends: [End], member: Int, last: Int, steps: Int) {
  require every each in 0..next.size { agrees(next, ends, each) }
  require 0 <= member < next.size, ends.size == next.size, steps >= 0
  require ends[member] is :stops(its_last, its_steps) and its_last == last and its_steps == steps
  claim reached(next, member, steps) == last and 0 <= last < next.size and next[last] is none
  decreases steps

  if next[member] is some(delegate) { stop_is_reached(next, ends, delegate, last, steps - 1) }
}

proof fn circle_goes_on(next: [MemberId?], ends: [End], member: Int, steps: Int) {
  require every each in 0..next.size { agrees(next, ends, each) }
  require 0 <= member < next.size, ends.size == next.size, ends[member] is :circles
  claim steps < 0 or reached(next, member, steps) is not none
  decreases max(steps, 0)

  if steps > 0 and next[member] is some(delegate) {
    circle_goes_on(next, ends, delegate, steps - 1)
  }
}

proof fn end_is_right(next: [MemberId?], ends: [End], member: Int) {
  require every each in 0..next.size { agrees(next, ends, each) }
  require 0 <= member < next.size, ends.size == next.size
  claim is_end_of(next, member, ends[member])

  match ends[member] {
    :stops(last, steps) => stop_is_reached(next, ends, member, last, steps)
    :circles => {
      prove every steps: Int { steps < 0 or reached(next, member, steps) is not none } by {
        circle_goes_on(next, ends, member, steps)
      }
    }
  }
}

// The members on the path are waiting for their ends. Each delegates to the next, and the last to
// `at`.
spec fn is_waiting(
  next: [MemberId?],
  ends: [End],
  is_seen: [Bool],
  path: [MemberId],
  at: Int,
) -> Bool {
  ends.size == next.size
    and is_seen.size == next.size
    and (every i in 0..path.size {
      path[i] < next.size
        and is_seen[path[i]]
        and ends[path[i]] is :circles
        and next[path[i]] is some(delegate)
        and delegate == if i + 1 < path.size { path[i + 1] } else { at }
    })
    and every i in 0..path.size {
      every j in 0..i { path[i] != path[j] }
    }
}

// Returns where each member's chain leads. Each member is visited once, however long the chains
// are.
pub fn follow(next: [MemberId?]) -> List<End> {
  claim result.size == next.size
  claim every member in 0..next.size { is_end_of(next, member, result[member]) }

  // A member counts as circling until their chain is seen to stop. So a walk that runs into itself
  // needs no case of its own.
  var ends = List.filled(next.size, End.circles), is_seen = List.filled(next.size, false)
  var path = List<MemberId>()  // The walks share it, so that each needn't allocate.
  for start in 0..next.size {
    // Between walks, nobody is waiting, and everyone who has been seen has the right end.
    invariant path.is_empty()
    invariant every m in 0..next.size {
      if is_seen[m] {
        agrees(next, ends, m) and if next[m] is some(d) { is_seen[d] }
      }
    }

    var at: MemberId = start
    while not is_seen[at] {
      invariant (every m in 0..start { is_seen[m] }) and (is_seen[start] or at == start)
      invariant every m in 0..next.size { is_seen[m] or ends[m] is :circles }
      invariant every m in 0..next.size {
        if is_seen[m] and not path.has(m) {
          agrees(next, ends, m) and if next[m] is some(d) { is_seen[d] and not path.has(d) }
        }
      }

      is_seen[at] = true
      if next[at] is some(delegate) {
        path.push(at)
        at = delegate
      } else {
        ends[at] = :stops(at, 0)
      }
    }

    while path.pop() is some(member) {
      invariant is_waiting(next, ends, is_seen, path, at) and at < next.size and is_seen[at]
      invariant every m in 0..next.size {
        if is_seen[m] and not path.has(m) {
          agrees(next, ends, m)
            and if next[m] is some(d) { is_seen[d] and (ends[at] is :circles or not path.has(d)) }
        }
      }

      if ends[at] is :stops(last, steps) { ends[member] = :stops(last, steps + 1) }
      at = member
    }
  }

  prove every member in 0..next.size { is_end_of(next, member, ends[member]) } by {
    end_is_right(next, ends, member)
  }

  ends
}

// Returns each circle once, in the order of its delegations, without those who only lead into it.
pub fn circles(next: [MemberId?]) -> List<List<MemberId>> {
  var found = List<List<MemberId>>(), is_seen = List.filled(next.size, false)
  for start in 0..next.size {
    var at: MemberId? = start, path = List<MemberId>()
    while at is some(member) and not is_seen[member] {
      is_seen[member] = true
      path.push(member)
      at = next[member]
    }

    if at is some(member) and path.find(member) is some(entry) { found.push(path.split_off(entry)) }
  }

  found
}

pub proof fn has_one_end(next: [MemberId?], member: Int, end: End, last: Size, steps: Size) {
  require is_end_of(next, member, end)
  claim if reached(next, member, steps) == last and last < next.size and next[last] is none {
    end is :stops(its_last, its_steps) and its_last == last and its_steps == steps
  }

  match end {
    :stops(_, its_steps) => {
      nothing_is_past_a_stop(next, member, steps, its_steps)
      nothing_is_past_a_stop(next, member, its_steps, steps)
    }
    :circles => nothing_is_past_a_stop(next, member, steps, steps + 1)
  }
}

proof fn nothing_is_past_a_stop(next: [MemberId?], member: Int, steps: Int, more: Int) {
  claim if more > steps and reached(next, member, steps) is some(last) and next[last] is none {
    reached(next, member, more) is none
  }

  decreases max(steps, 0)

  if steps > 0 and 0 <= member < next.size and next[member] is some(delegate) {
    nothing_is_past_a_stop(next, delegate, steps - 1, more - 1)
  }
}

// A chain that stops meets nobody twice.
pub proof fn stops_soon(next: [MemberId?], member: Int, last: MemberId, steps: Size) {
  require is_end_of(next, member, :stops(last, steps))
  claim steps < next.size

  prove every taken in 0..=steps {
    reached(next, member, taken) is some(between) and reached(next, between, steps - taken) == last
  } by {
    the_rest_follows(next, member, taken, steps)
  }

  prove every i in 0..=steps {
    every j in 0..i { reached(next, member, i) != reached(next, member, j) }
  } by {
    nothing_is_past_a_stop(next, reached(next, member, i) else 0, steps - i, steps - j)
  }

  pigeonhole_in_range(
    range_list(0, steps + 1),
    taken => reached(next, member, taken) else 0,
    0,
    next.size,
  )
}

proof fn the_rest_follows(next: [MemberId?], member: Int, taken: Int, steps: Int) {
  require 0 <= taken <= steps, reached(next, member, steps) is not none
  claim reached(next, member, taken) is some(between)
    and reached(next, between, steps - taken) == reached(next, member, steps)
  decreases taken

  if taken > 0 and next[member] is some(delegate) {
    the_rest_follows(next, delegate, taken - 1, steps - 1)
  }
}

pub proof fn stays_in_group(next: [MemberId?], group: [MemberId], member: MemberId, steps: Size) {
  require every id in group {
    id < next.size and next[id] is some(delegate) and group.has(delegate)
  }

  require group.has(member)
  claim any id in group { reached(next, member, steps) == id }
  decreases steps

  if steps > 0 and next[member] is some(delegate) {
    stays_in_group(next, group, delegate, steps - 1)
  }
}
