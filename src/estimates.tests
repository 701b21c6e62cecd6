import server/scenarios
import ./helpers { ask, city_after, send, send_all }
import ./protocol
import ./scenes { exchange, expect_confirmed, reply_words, with_server }

fn counts(edit state: State, line: Str) -> (Text, Text) {
  (ask(edit state, line, "ready"), ask(edit state, line, "waiting"))
}

test "a period waits for an empty block, and for all of a block that runs past it" {
  var state = State {}
  send_all(edit state, [
    "EXPERIMENT x 0 60",
    "SCHEDULE x north 08:00 on 09:00 gap 10:00 off 11:00",
    "SCHEDULE x south 08:59 on 12:00",
    "START x",
    "CLOCK x 11:59:59",
  ])
  expect counts(edit state, "ESTIMATE x 08:00 11:00 3600") == ("1", "1")
  expect counts(edit state, "ESTIMATE x 08:00 11:00 3600 north") == ("2", "0")
  expect counts(edit state, "ESTIMATE x 08:00 08:59 3600") == ("1", "0")
  expect counts(edit state, "ESTIMATE x 08:00 08:59:01 3600") == ("0", "1")
  expect counts(edit state, "ESTIMATE x 09:00 11:00 3600") == ("1", "0")

  send_all(edit state, ["CLOCK x 12:00"])
  expect counts(edit state, "ESTIMATE x 08:00 11:00 3600") == ("2", "0")
}

test "a period waits for an excluded trip too" {
  var state = city_after(["REQUEST x tainted 10:50 north", "CLOCK x 11:19"])
  expect counts(edit state, "ESTIMATE x 08:00 11:00 3600") == ("2", "1")
}

test "one_sided has the first 1,000 such zones, and the rest are used all the same" {
  zones = List.filled_by(1_002, number => "z{number}")
  var state = State {}
  send_all(edit state, ["EXPERIMENT x 0 60"])
  for zone in zones {
    send_all(edit state, ["SCHEDULE x {zone} 08:00 on 09:00 off 10:00"])
  }

  send_all(edit state, ["START x", "REQUEST x both 09:30 z0"])
  for zone in zones { send_all(edit state, ["REQUEST x {zone} 08:30 {zone}"]) }
  send_all(edit state, ["CLOCK x 10:00"])

  line = "ESTIMATE x 08:00 10:00 3600"
  expect ask(edit state, line, "one_sided") == json.encode(zones.sorted()[1..1_001])
  expect ask(edit state, line, "timeout_rate.on_blocks") == "1002"
  expect ask(edit state, "{line} z2 z0 z10 z2", "one_sided") == `["z10","z2"]`
}

test "it makes no difference how many periods are added up at once" {
  var state = State {}
  schedule = "01:00 on 02:00 off 03:00 on 04:00 gap 06:00 on 07:00 on 08:00 off 09:00 on 10:00"
  send_all(edit state, ["EXPERIMENT x 0 86400", "SCHEDULE x z {schedule}", "START x"])
  for hour in [1, 2, 3, 6, 7, 8, 9] {
    send_all(edit state, ["REQUEST x {hour} 0{hour}:00 z"])
    if hour != 7 {
      send_all(edit state, ["COMPLETE x {hour} 0{hour}:30 {hour * hour}"])
    }
  }

  send_all(edit state, ["CLOCK x 10:00"])
  line = helpers.with_dates("ESTIMATE x 00:00 09:00 {each(1, 3600, 7200)}")
  :query(name, :estimate(covered)) = protocol.parse(line) else panic("it's an ESTIMATE")
  found = periods.find(state, name, state.experiment(name).clock, covered)
  used = contrasts.of_blocks(state, name, :used(found))
  in_parts = measure_estimates(leave_out_periods(state, name, found, used, each(1, 2, 3)))
  expect json.encode(in_parts["fare_per_request"]) == ask(edit state, line, "fare_per_request")
  expect in_parts["fare_per_request"].uncertainty.value.std_error is not none
}

test "each explanation fits its mistake" {
  var state = city_after([])
  expect send(edit state, "ESTIMATE x 08:00 12:00 0")
    == "ERR bad_period a period is a whole number of seconds from 1 to 2592000"
  expect send(edit state, "ESTIMATE x 12:00 08:00 60")
    == "ERR bad_period the second time must be later than the first"
  expect send(edit state, "ESTIMATE x 08:00 12:00 60 north suoth moon")
    == "ERR unknown_zone the zone suoth has no schedule"
}

// ## Through the server

pub const hourly = "ESTIMATE s 08:00 12:00 3600"

fn plan_four_hours(name: Str) {
  expect_confirmed("EXPERIMENT {name} 0 3600")
  for zone in ["north", "south"] {
    expect_confirmed("SCHEDULE {name} {zone} 08:00 on 09:00 off 10:00 on 11:00 off 12:00")
  }
}

fn send_hourly_trips(name: Str) {
  for zone in ["north", "south"] {
    for (hour, fare) in [("08", 1200), ("09", 1000), ("10", 1600), ("11", 1100)] {
      expect_confirmed("REQUEST {name} {zone}{hour} {hour}:10 {zone}")
      expect_confirmed("COMPLETE {name} {zone}{hour} {hour}:20 {fare}")
    }
  }
}

pub fn with_hourly_trips(scenario: fn()) {
  with_server(() => {
    plan_four_hours("s")
    expect_confirmed("TOUCH s north south\nSTART s 2 1")
    send_hourly_trips("s")
    scenario()
  })
}

// The reply's first three values and then the measure's nine, with spaces between them.
pub fn estimate_values(
  line: Str,
  measure: Str = "fare_per_request",
  connection: Str = "reader",
) -> Text {
  reply = json.parse(exchange(connection, line).trim_prefix("OK "))
  head = ["ready", "waiting", "one_sided"].map(field => Text(reply.at(field).json()))
  (head + reply.at(measure).entries().map(entry => Text(entry.value.json()))).join(" ")
}

pub const three_hours = "3 1 [] 1400.000000 1000.000000 400.000000 4 2 3 null null null"
pub const four_hours = "1400.000000 1050.000000 350.000000"
pub const hourly_interval = "4 252.487623 -453.415618 1153.415618"

test "ESTIMATE says how sure the comparison is, as its periods finish, reopen and are rewound"
    with scenarios {
  with_hourly_trips(() => {
    expect_confirmed("CLOCK s 11:30")
    expect estimate_values(hourly) == three_hours

    expect_confirmed("CLOCK s 12:00")
    whole = exchange("reader", hourly)
    expect whole.starts_with(`OK {"ready":4,"waiting":0,"one_sided":[],"completion_rate":`)
    expect whole.contains(
      `"fare_per_request":{"on":1400.000000,"off":1050.000000,"difference":350.000000,`
        + `"on_blocks":4,"off_blocks":4,"periods":4,`
        + `"std_error":252.487623,"low":-453.415618,"high":1153.415618}`
    )
    expect estimate_values(hourly, "completion_rate").ends_with(" 4 0.000000 0.000000 0.000000")
    expect estimate_values(hourly, "wait_seconds") == "4 0 [] null null null 0 0 0 null null null"
    north = "4 0 [] {four_hours} 2 2 {hourly_interval}"
    expect estimate_values("{hourly} north north") == north

    // Other dates and periods.
    expect estimate_values("ESTIMATE s 08:00 12:00 7200")
      == "2 0 [] {four_hours} 4 4 2 150.000000 -1555.900000 2255.900000"
    expect estimate_values("ESTIMATE s 08:30 11:30 5400")
      == "2 0 [] 1600.000000 1050.000000 550.000000 2 4 2 null null null"
    expect exchange("reader", "ESTIMATE s 0001-01-01T00:00:00Z 9999-01-01T00:00:00Z 1") == whole
    expect estimate_values("ESTIMATE s 12:00 13:00 60")
      == "0 0 [] null null null 0 0 0 null null null"

    // A late request makes its period wait again, unless its zone isn't covered.
    expect_confirmed("REQUEST s late 11:50 south")
    expect estimate_values(hourly) == three_hours
    expect exchange("reader", "COMPARE s").contains(`"on_blocks":4,"off_blocks":3}`)
    expect estimate_values("{hourly} north") == north

    expect_confirmed("CANCEL s late 11:55")
    expect estimate_values(hourly)
      == "4 0 [] 1400.000000 912.500000 487.500000 4 4 4 267.365620 -363.257404 1338.257404"
    expect estimate_values(hourly, "completion_rate").contains(" 0.125000 4 4 4 0.153093 ")

    corrected = exchange("reader", hourly)
    scenarios.send_sigterm()
    scenarios.start([])
    expect exchange("later", hourly) == corrected
    expect exchange("later", "REWIND s 11:30") == "OK"
    expect estimate_values(hourly, connection: "later") == three_hours
  })
}

test "ESTIMATE works before START, and points out a zone that kept only its off trips"
    with scenarios {
  with_server(() => {
    line = "ESTIMATE t 08:00 12:00 3600"
    plan_four_hours("t")
    expect_confirmed("SCHEDULE t suburb 2026-03-01T00:00:00Z off 2026-03-01T00:00:01Z")
    expect_confirmed("TOUCH t north suburb")
    expect estimate_values(line) == "0 4 [] null null null 0 0 0 null null null"

    expect_confirmed("START t 3 1")
    send_hourly_trips("t")
    expect_confirmed("CLOCK t 12:00")
    expect estimate_values(line) == "4 0 [\"north\"] {four_hours} 2 4 {hourly_interval}"
    expect estimate_values("{line} south") == "4 0 [] {four_hours} 2 2 {hourly_interval}"
  })
}

test "a rejected ESTIMATE gets the first word that applies, and leaves the connection open"
    with scenarios {
  with_hourly_trips(() => {
    for (line, verdict) in [
      (Text("ESTIMATE s 08:00 12:00"), "bad_arguments"),
      ("ESTIMATE s noon 12:00 3600", "bad_time"),
      ("ESTIMATE s 08:00 12:00 0", "bad_period"),
      ("ESTIMATE s 08:00 12:00 2592001", "bad_period"),
      ("ESTIMATE s 08:00 08:00 60", "bad_period"),
      ("ESTIMATE nowhere 12:00 08:00 60", "bad_period"),
      ("ESTIMATE nowhere 08:00 12:00 60 north", "unknown_experiment"),
      ("{hourly} north suoth", "unknown_zone"),
      ("{hourly} no/rth", "bad_name"),
      (hourly, "OK"),
    ] {
      expect reply_words(exchange("reader", line)) == [verdict]
    }
  })
}
