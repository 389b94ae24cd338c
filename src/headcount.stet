// Says how many members were eligible at a time, without visiting each.
import ./history { Member, Period }

// When anyone became eligible, and when anyone stopped being, each in order. Periods that overlap
// are cut short, so that nobody is counted twice.
pub type Headcount { starts: List<Moment>, ends: List<Moment> }
  claim @starts.is_sorted() and @ends.is_sorted()

spec fn balance(starts: [Moment], ends: [Moment], time: Moment) -> Int {
  starts.count(start => start < time) - ends.count(end => end < time)
}

pub spec fn Headcount.size_at(self, time: Moment) -> Int { balance(@starts, @ends, time) }

// One for each period that has started, less one for each that has ended.
spec fn running(periods: [Period], time: Moment) -> Int {
  periods.count(period => period.joined_at < time)
    - periods.count(period => period.left_at is some(left_at) and left_at < time)
}

spec fn has_time(periods: [Period], time: Moment) -> Bool {
  any period in periods {
    period.joined_at < time and not (period.left_at is some(left_at) and left_at < time)
  }
}

pub fn Headcount.new(members: [Member]) -> Headcount {
  claim every time: Moment {
    result.size_at(time) == members.count(member => member.is_eligible(time))
  }

  var starts = List<Moment>(), ends = List<Moment>()
  for done, member in members {
    invariant every time: Moment {
      balance(starts, ends, time) == members[..done].count(each => each.is_eligible(time))
    }

    spec (old_starts, old_ends) = (starts, ends)
    spans = without_overlaps(member.periods)
    for added, span in spans {
      invariant every time: Moment {
        balance(starts, ends, time)
          == balance(old_starts, old_ends, time) + running(spans[..added], time)
      }

      starts.push(span.joined_at)
      if span.left_at is some(left_at) { ends.push(left_at) }
    }
  }

  Headcount { starts: starts.sorted(), ends: ends.sorted() }
}

pub fn Headcount.at(self, time: Moment) -> Int {
  claim result == @size_at(time)

  @starts.partition_point(start => start < time) - @ends.partition_point(end => end < time)
}

// The same times of membership, with none in two periods.
fn without_overlaps(periods: [Period]) -> List<Period> {
  claim every time: Moment {
    running(result, time) == if has_time(periods, time) { 1 } else { 0 }
  }

  var spans = List<Period>()
  ordered = periods.sorted_by(period => period.joined_at)
  for done, period in ordered {
    invariant every time: Moment {
      running(spans, time) == if has_time(ordered[..done], time) { 1 } else { 0 }
    }

    // From the latest joining on, the last span says who is covered.
    invariant every time: Moment {
      if done == 0 or ordered[done - 1].joined_at < time {
        has_time(ordered[..done], time)
          == (spans.last() is some(last) and not (last.left_at is some(left_at) and left_at < time))
      }
    }

    var start = period.joined_at
    if spans.last() is some(previous) { start = max(start, previous.left_at else break) }
    if period.left_at is some(left_at) and left_at <= start { continue }
    spans.push(Period { joined_at: start, left_at: period.left_at })
  }

  spans
}
