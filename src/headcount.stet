// Says how many members were eligible at a time, without visiting each.
import ./history { Member, Period }

// When anyone became eligible, and when anyone stopped being, each in order. Periods that overlap
// are cut short, so that nobody is counted twice.
pub type Headcount { starts: List<Moment>, ends: List<Moment> }

pub fn Headcount.new(members: [Member]) -> Headcount {
  spans = members.flat_map(member => without_overlaps(member.periods))
  Headcount {
    starts: spans.map(span => span.joined_at).sorted(),
    ends: spans.filter_map(span => span.left_at).sorted(),
  }
}

pub fn Headcount.at(self, time: Moment) -> Int {
  @starts.partition_point(start => start < time) - @ends.partition_point(end => end < time)
}

// The same times of membership, with none in two periods.
fn without_overlaps(periods: [Period]) -> List<Period> {
  var spans = List<Period>()
  for period in periods.sorted_by(period => period.joined_at) {
    var start = period.joined_at
    if spans.last() is some(previous) { start = max(start, previous.left_at else break) }
    if period.left_at is some(left_at) and left_at <= start { continue }
    spans.push(Period { joined_at: start, left_at: period.left_at })
  }

  spans
}
