import ./helpers { send_all }

pub fn state_with_requests() -> State {
  var state = State {}
  send_all(edit state, [
    "EXPERIMENT x 300 3600",
    "SCHEDULE x north 08:00 off 09:00",
    "SCHEDULE x south 08:00 off 10:00",
    "SCHEDULE x airport 08:00 off 09:00 gap 09:30 on 10:00",
    "TOUCH x north south",
    "START x",
    "REQUEST x inside 08:59:59 north",
    "REQUEST x after 09:00 north",
    "REQUEST x beside 09:00 south",
    "REQUEST x in-gap 09:00 airport",
    "REQUEST x unplanned 09:00 moon",
    "PICKUP x awaiting 11:00",
  ])

  state
}

pub fn listed(state: State) -> List<Text> { state.exposed.all().map(row => Text(row.value().trip)) }

test "just the requests after the last block of their zone or a neighbor are listed" {
  expect listed(state_with_requests()) == ["after", "beside"]
}
