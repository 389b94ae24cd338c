// The changes that a member made to one vote or one delegation, in the order of the export's rows.
// That needn't be the order of their times.

// A change with no value withdraws the vote or revokes the delegation.
pub data Change<T> { at: Moment, value: T? }

// The change at `index` came before `time`, and no other that did came after it. Of two changes
// with the same time, the later row came after.
spec fn stands<T: Copy>(changes: [Change<T>], index: Int, time: Moment) -> Bool {
  0 <= index < changes.size and changes[index].at < time and every other in 0..changes.size {
    changes[other].at >= time
      or changes[other].at < changes[index].at
      or (changes[other].at == changes[index].at and other <= index)
  }
}

// Returns the value that stood when `time` came. A change made at that very time is too late.
pub fn in_force<T: Copy + Equal + Owned>(changes: [Change<T>], time: Moment) -> T? {
  claim if changes.all(change => change.at >= time) { result is none }
  claim every index in 0..changes.size {
    if stands(changes, index, time) { result == changes[index].value }
  }

  claim result == if last_change(changes, time) is some(last) { last.value } else { none }

  var latest: Size? = none
  for index, change in changes {
    invariant match latest {
      some(best) => stands(changes[..index], best, time)
        and last_change(changes[..index], time) == changes[best]
      none => changes[..index].all(earlier => earlier.at >= time)
        and last_change(changes[..index], time) is none
    }

    if change.at >= time { continue }
    if latest is some(best) and changes[best].at > change.at { continue }
    latest = index
  }

  changes[try latest].value
}

pub spec fn past<T: Copy>(changes: [Change<T>], time: Moment) -> [Change<T>] {
  changes.filter(change => change.at < time)
}

pub spec fn last_change<T: Copy>(changes: [Change<T>], time: Moment) -> Change<T>? {
  last = changes.last() else return none
  earlier = last_change(changes[..changes.size - 1], time)
  if last.at >= time or (earlier is some(best) and best.at > last.at) { earlier } else { last }
}

pub proof fn only_the_past_matters<T: Copy + Equal>(changes: [Change<T>], time: Moment) {
  claim last_change(past(changes, time), time) == last_change(changes, time)

  if changes.size > 0 { only_the_past_matters(changes[..changes.size - 1], time) }
}

// Which change stands depends on the times alone.
pub proof fn values_leave_the_order<T: Copy + Equal>(
  changes: [Change<T>],
  time: Moment,
  alter: fn(Change<T>) -> Change<T>,
) {
  require every change in changes { alter(change).at == change.at }

  claim match last_change(changes, time) {
    some(last) => changes.has(last) and last_change(changes.map(alter), time) == alter(last)
    none => last_change(changes.map(alter), time) is none
  }

  if changes.size > 0 {
    values_leave_the_order(changes[..changes.size - 1], time, alter)
  }
}
