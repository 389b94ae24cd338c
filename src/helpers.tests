// Builds small histories for tests. The park closes on day 10.
import ./history { Member, MemberId, Period, Proposal }
import ./timeline { Change }

pub fn day(number: Int) -> Moment { Moment.epoch() + 24h * number }

// When exports are read, which is long after all that they hold.
pub fn today() -> Moment { day(30_000) }

// Each character that's dropped around a cell.
pub const spaces = " \t\u{a0}\u{1680}\u{2000}\u{2001}\u{2002}\u{2003}\u{2004}\u{2005}\u{2006}"
  + "\u{2007}\u{2008}\u{2009}\u{200a}\u{202f}\u{205f}\u{3000}"

pub fn park() -> Proposal {
  Proposal { name: "park", topic: "green", closed_at: day(10) }
}

// A member since day 0, with their votes on the park and their delegations for everything, by day.
pub fn person(name: Str, votes: [(Int, Text?)] = [], delegates: [(Int, MemberId?)] = []) -> Member {
  Member {
    name,
    periods: [Period { joined_at: day(0) }],
    votes: Map.of_pairs([("park", votes.map(((at, value)) => Change { at: day(at), value }))]),
    for_everything: delegates.map(((at, value)) => Change { at: day(at), value }),
  }
}
