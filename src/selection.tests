import ./helpers { park }
import ./register { Register }

fn chosen(names: [Text]) -> List<Text> {
  closed: List<Text> = ["park", "buses", "fees, 2024"]
  past = History {
    register: Register([]),
    proposals: closed.map(name => Proposal { ..park(), name }),
    still_open: ["library"],
  }

  choose(past, names).map(proposal => proposal.name)
}

expect chosen([]) == ["park", "buses", "fees, 2024"]

test "each named proposal is chosen once, in the file's order" {
  expect chosen(["fees, 2024", "park", "fees, 2024"]) == ["park", "fees, 2024"]
}

test "a proposal is chosen only by its exact name" {
  name = each("Park", " park", "park ", "par", "fees", "fees,2024", "park,buses", "")
  expect chosen([name]) fails InvalidName { message: "\"{name}\" isn't in proposals.csv" }
}

test "a proposal that hasn't closed is refused, even beside one that has" {
  expect chosen(["park", "library"]) fails InvalidName { message: "\"library\" hasn't closed" }
}
