import ./helpers { ask, city_after, send, send_all }
import ./protocol

fn counts(edit state: State, line: Str) -> (Text, Text) {
  (ask(edit state, line, "ready"), ask(edit state, line, "waiting"))
}

test "a period waits for an empty block, and for all of a block that runs past it" {
  var state = State {}
  send_all(edit state, [
    "EXPERIMENT x 0 60",
    "SCHEDULE x north 08:00 on 09:00 gap 10:00 off 11:00",
    "SCHEDULE x south 08:59 on 12:00",
    "START x",
    "CLOCK x 11:59:59",
  ])
  expect counts(edit state, "ESTIMATE x 08:00 11:00 3600") == ("1", "1")
  expect counts(edit state, "ESTIMATE x 08:00 11:00 3600 north") == ("2", "0")
  expect counts(edit state, "ESTIMATE x 08:00 08:59 3600") == ("1", "0")
  expect counts(edit state, "ESTIMATE x 08:00 08:59:01 3600") == ("0", "1")
  expect counts(edit state, "ESTIMATE x 09:00 11:00 3600") == ("1", "0")

  send_all(edit state, ["CLOCK x 12:00"])
  expect counts(edit state, "ESTIMATE x 08:00 11:00 3600") == ("2", "0")
}

test "a period waits for an excluded trip too" {
  var state = city_after(["REQUEST x tainted 10:50 north", "CLOCK x 11:19"])
  expect counts(edit state, "ESTIMATE x 08:00 11:00 3600") == ("2", "1")
}

test "one_sided has the first 1,000 such zones, and the rest are used all the same" {
  zones = List.filled_by(1_002, number => "z{number}")
  var state = State {}
  send_all(edit state, ["EXPERIMENT x 0 60"])
  for zone in zones {
    send_all(edit state, ["SCHEDULE x {zone} 08:00 on 09:00 off 10:00"])
  }

  send_all(edit state, ["START x", "REQUEST x both 09:30 z0"])
  for zone in zones { send_all(edit state, ["REQUEST x {zone} 08:30 {zone}"]) }
  send_all(edit state, ["CLOCK x 10:00"])

  line = "ESTIMATE x 08:00 10:00 3600"
  expect ask(edit state, line, "one_sided") == json.encode(zones.sorted()[1..1_001])
  expect ask(edit state, line, "timeout_rate.on_blocks") == "1002"
  expect ask(edit state, "{line} z2 z0 z10 z2", "one_sided") == `["z10","z2"]`
}

test "it makes no difference how many periods are added up at once" {
  var state = State {}
  schedule = "01:00 on 02:00 off 03:00 on 04:00 gap 06:00 on 07:00 on 08:00 off 09:00 on 10:00"
  send_all(edit state, ["EXPERIMENT x 0 86400", "SCHEDULE x z {schedule}", "START x"])
  for hour in [1, 2, 3, 6, 7, 8, 9] {
    send_all(edit state, ["REQUEST x {hour} 0{hour}:00 z"])
    if hour != 7 {
      send_all(edit state, ["COMPLETE x {hour} 0{hour}:30 {hour * hour}"])
    }
  }

  send_all(edit state, ["CLOCK x 10:00"])
  line = helpers.with_dates("ESTIMATE x 00:00 09:00 {each(1, 3600, 7200)}")
  :query(name, :estimate(covered)) = protocol.parse(line) else panic("it's an ESTIMATE")
  found = periods.find(state, name, state.experiment(name).clock, covered)
  used = contrasts.of_blocks(state, name, :used(found))
  in_parts = measure_estimates(leave_out_periods(state, name, found, used, each(1, 2, 3)))
  expect json.encode(in_parts["fare_per_request"]) == ask(edit state, line, "fare_per_request")
  expect in_parts["fare_per_request"].uncertainty.value.std_error is not none
}

test "each explanation fits its mistake" {
  var state = city_after([])
  expect send(edit state, "ESTIMATE x 08:00 12:00 0")
    == "ERR bad_period a period is a whole number of seconds from 1 to 2592000"
  expect send(edit state, "ESTIMATE x 12:00 08:00 60")
    == "ERR bad_period the second time must be later than the first"
  expect send(edit state, "ESTIMATE x 08:00 12:00 60 north suoth moon")
    == "ERR unknown_zone the zone suoth has no schedule"
}
