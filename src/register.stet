// Finds the members who bear on a proposal, so that the others cost its counts nothing.
import ./history { Member, MemberId, Proposal }

// A member's position on one roll. It means nothing without that roll, where `ids[place]` says who
// it is.
pub type Place = Size

// Some of the members, in the order of members.csv.
pub type Roll {
  pub readonly member_count: Size,  // Whether they're on the roll or not.
  pub readonly ids: List<MemberId>,
  places: Places,
}
  claim every place, id in @ids {
    id < @member_count and every earlier in 0..place { @ids[earlier] < id }
  }
  claim every place, id in @ids { @places.find(id) == place }
  claim every id: MemberId {
    if @places.find(id) is some(place) { @ids.get(place) == id }
  }

// A list by id is quicker, but it has an item for every member. So it's for a roll that has at
// least a quarter of them.
type Places = listed(List<Place?>) | hashed(Map<MemberId, Place>)

spec fn Places.find(self, id: MemberId) -> Place? {
  match self {
    :listed(listed) => try listed.get(id)
    :hashed(hashed) => hashed.get(id)
  }
}

// The ids may be in any order, and repeat.
pub fn Roll.new(member_count: Size, take ids: List<MemberId>) -> Roll {
  proved require every id in ids { id < member_count }
  claim result.member_count == member_count
  claim every id: MemberId { result.ids.has(id) == (old ids).has(id) }

  ids.sort()
  ids.dedup()
  if ids.size >= member_count / 4 {
    var listed = List<Place?>.filled(member_count, none)
    for place, id in ids { listed[id] = place }
    return Roll { member_count, ids, places: :listed(listed) }
  }

  var hashed = Map<MemberId, Place>()
  hashed.reserve(ids.size)
  for place, id in ids { hashed[id] = place }
  Roll { member_count, ids, places: :hashed(hashed) }
}

pub fn Roll.place_of(self, id: MemberId) -> Place? {
  require id < @member_count
  claim match result {
    some(place) => @ids.get(place) == id
    none => not @ids.has(id)
  }

  match @places {
    :listed(listed) => listed[id]
    :hashed(hashed) => hashed.get(id)
  }
}

// Nobody is left off who has a row that bears on the proposal.
pub spec fn Roll.covers(self, members: [Member], proposal: Proposal) -> Bool {
  @member_count == members.size and every id, member in members {
    if member.has_rows_on(proposal) { @ids.has(id) }
  }
}

// All the members, with lists of those who have a row about each proposal, about each topic, and
// about everything.
pub type Register {
  pub readonly members: List<Member>,
  by_proposal: Map<Text, List<MemberId>>,
  by_topic: Map<Text, List<MemberId>>,
  for_everything: List<MemberId>,
}
  claim every id: MemberId, name: Text {
    ids_under(@by_proposal, name).has(id)
      == (id < @members.size
        and (@members[id].votes.has(name) or @members[id].for_proposals.has(name)))
  }
  claim every id: MemberId, name: Text {
    ids_under(@by_topic, name).has(id) == (id < @members.size and @members[id].for_topics.has(name))
  }
  claim every id: MemberId {
    @for_everything.has(id) == (id < @members.size and @members[id].for_everything.size > 0)
  }

pub fn Register.new(take members: List<Member>) -> Register {
  claim identical(result.members, old members)

  var by_proposal = Map<Text, List<MemberId>>(), by_topic = Map<Text, List<MemberId>>()
  var for_everything = List<MemberId>()
  for id, member in members {
    list_under(edit by_proposal, member.votes, id)
    list_under(edit by_proposal, member.for_proposals, id)
    list_under(edit by_topic, member.for_topics, id)
    if not member.for_everything.is_empty() { for_everything.push(id) }
  }

  Register { members, by_proposal, by_topic, for_everything }
}

fn list_under<T>(edit lists: Map<Text, List<MemberId>>, changes: Map<Text, T>, id: MemberId) {
  claim every other: MemberId, name: Text {
    ids_under(lists, name).has(other)
      == (ids_under(old lists, name).has(other) or (other == id and changes.has(name)))
  }

  for key, _ in changes {
    invariant every other: MemberId, name: Text {
      ids_under(lists, name).has(other)
        == (ids_under(old lists, name).has(other)
          or (other == id and changes.has(name) and not _rest.has(name)))
    }

    lists.get_or_insert(key, []).push(id)
  }
}

fn ids_under(lists: Map<Text, List<MemberId>>, name: Str?) -> [MemberId] {
  lists.get(name else return []) else return []
}

// Those who ever voted on the proposal, or made or revoked a delegation that covers it, in time or
// not. Nobody else can have a vote in any count of it, whatever its incidents and mistakes.
pub fn Register.roll(self, proposal: Proposal) -> Roll {
  claim result.covers(@members, proposal)

  ids = @for_everything
    + ids_under(@by_topic, proposal.topic)
    + ids_under(@by_proposal, proposal.name)
  Roll(@members.size, ids)
}
