import ./helpers { ask, city_after, send, send_all, verdict, village_after }

test "a request is answered with its label, and counted under it" {
  var state = city_after([])
  expect send(edit state, "REQUEST x a 09:05 north")
    == `OK {"block":"2026-03-02T09:00:00Z","arm":"on","included":true,"reason":null}`
  expect send(edit state, "REQUEST x b 09:04:59 north")
    == `OK {"block":"2026-03-02T09:00:00Z","arm":"on","included":false,"reason":"recent_switch"}`
  for line in ["REQUEST x c 10:30 north", "REQUEST x d 10:30 south"] {
    expect ask(edit state, line, "reason") == `"neighbor"`
  }

  for line in ["REQUEST x e 07:59 north", "REQUEST x f 11:00 north", "REQUEST x g 09:30 moon"] {
    expect send(edit state, line)
      == `OK {"block":null,"arm":null,"included":false,"reason":"unscheduled"}`
  }

  expect send(edit state, "STATUS x").contains(
    `"requests":7,"included":1,"excluded":{"recent_switch":1,"neighbor":2,"unscheduled":3}`
  )
}

test "a request that's sent again is counted once, and one that differs is rejected" {
  var state = city_after([])
  reply = send(edit state, "REQUEST x a 09:30 north")
  expect send(edit state, "REQUEST x a 2026-03-02T10:30:00+01:00 north") == reply
  expect verdict(edit state, "REQUEST x a 09:31 north") == "conflict"
  expect verdict(edit state, "REQUEST x a 09:30 south") == "conflict"
  expect ask(edit state, "STATUS x", "requests") == "1"
  expect ask(edit state, "TRIP x a", "zone") == `"north"`
}

test "each experiment has its own trips, and takes none before it starts" {
  var state = city_after(["REQUEST x a 09:30 north", "EXPERIMENT y 0 1"])
  send_all(edit state, ["SCHEDULE y north 09:00 off 10:00"])
  expect verdict(edit state, "REQUEST y a 09:31 north") == "not_started"
  expect verdict(edit state, "TRIP y a") == "unknown_trip"

  send_all(edit state, ["START y", "REQUEST y a 09:31 north"])
  expect ask(edit state, "TRIP x a", "label.arm") == `"on"`
  expect ask(edit state, "TRIP y a", "label.arm") == `"off"`
  expect verdict(edit state, "REQUEST z a 09:31 north") == "unknown_experiment"
}

test "trips are listed by name, 1,000 at a time" {
  var state = city_after(["EXPERIMENT y 0 1", "SCHEDULE y a 09:00 on 10:00", "START y"])
  send_all(edit state, ["REQUEST y other 09:30 a"])
  for id in 1000..=2000 { send_all(edit state, ["REQUEST x {id} 09:30 north"]) }

  expect ask(edit state, "TRIPS x", "trips.0.trip") == `"1000"`
  expect ask(edit state, "TRIPS x", "next") == `"1999"`
  expect ask(edit state, "TRIPS x 1999", "trips.0.trip") == `"2000"`
  expect ask(edit state, "TRIPS x 1000", "next") == "null"
  expect send(edit state, "TRIPS x 2000") == `OK {"trips":[],"next":null}`
}

test "a trip is assembled the same in every order, and keeps the label of its request" {
  // It's requested while the rule is on, and picked up and completed after the switch.
  var lines: List<Str> = [
    "REQUEST x a 09:58 north",
    "PICKUP x a 10:02:30",
    "COMPLETE x a 10:20 1850",
  ]
  var state = city_after([])
  for left in reverse 1..=3 { send_all(edit state, [lines.remove(each(0..left))]) }

  expect send(edit state, "TRIP x a")
    == `OK {"trip":"a","zone":"north",`
      + `"label":{"block":"2026-03-02T09:00:00Z","arm":"on","included":true,"reason":null},`
      + `"outcome":"completed","requested_at":"2026-03-02T09:58:00Z",`
      + `"picked_up_at":"2026-03-02T10:02:30Z","ended_at":"2026-03-02T10:20:00Z",`
      + `"wait_seconds":270.000,"fare":1850}`
  expect ask(edit state, "STATUS x", "awaiting_request") == "0"
}

test "events without a request are kept, but aren't counted as one" {
  var state = city_after(["PICKUP x a 09:32", "CANCEL x a 09:33", "CLOCK x 23:00"])
  expect ask(edit state, "TRIP x a", "outcome") == `"awaiting_request"`
  expect ask(edit state, "STATUS x", "awaiting_request") == "1"
  expect ask(edit state, "STATUS x", "requests") == "0"
}

test "a trip has one pickup and one ending" {
  lines: List<Str> = ["REQUEST x a 09:30 north", "PICKUP x a 09:32", "COMPLETE x a 09:40 900"]
  var state = city_after(lines + lines)
  for line in ["PICKUP x a 09:33", "COMPLETE x a 09:40 901", "CANCEL x a 09:40"] {
    expect verdict(edit state, line) == "conflict"
  }

  expect ask(edit state, "TRIP x a", "fare") == "900"
}

test "a trip times out at its deadline, unless it ended before it" {
  var state = city_after(["REQUEST x a 09:30 north", "REQUEST x b 09:30 north", "CLOCK x 09:59:59"])
  expect ask(edit state, "TRIP x a", "outcome") == `"open"`
  send_all(edit state, ["CLOCK x 10:00"])
  expect ask(edit state, "TRIP x a", "outcome") == `"timed_out"`

  send_all(edit state, ["COMPLETE x a 10:00 900", "CANCEL x b 09:59:59"])
  expect ask(edit state, "TRIP x a", "outcome") == `"timed_out"`
  expect ask(edit state, "TRIP x b", "outcome") == `"cancelled"`
}

test "a pickup before the request, or once the trip is over, gives no wait" {
  pickup = each("09:29:59", "09:40")
  var state = city_after(["REQUEST x a 09:30 north", "PICKUP x a {pickup}", "CANCEL x a 09:40"])
  expect ask(edit state, "TRIP x a", "wait_seconds") == "null"
}

test "CLOCK only goes forward, and REWIND only goes back" {
  var state = city_after(["REWIND x 09:00"])
  expect ask(edit state, "STATUS x", "clock") == "null"

  send_all(edit state, ["REQUEST x a 09:30 north", "CLOCK x 9999-12-31T23:59:59Z", "CLOCK x 09:45"])
  expect ask(edit state, "TRIP x a", "outcome") == `"timed_out"`

  send_all(edit state, ["REWIND x 09:45", "REWIND x 11:00"])
  expect ask(edit state, "STATUS x", "clock") == `"2026-03-02T09:45:00Z"`
  expect ask(edit state, "TRIP x a", "outcome") == `"open"`
}

test "a leap second counts as the second after it" {
  var state = State {}
  send_all(edit state, [
    "EXPERIMENT y 0 60",
    "SCHEDULE y north 2016-12-31T23:00:00Z on 2017-01-01T00:00:00Z off 2017-01-01T01:00:00Z",
    "START y 1 0",
  ])

  for time in ["2016-12-31T23:59:60Z", "2017-01-01T00:00:00Z"] {
    expect send(edit state, "REQUEST y t {time} north")
      == `OK {"block":"2017-01-01T00:00:00Z","arm":"off","included":true,"reason":null}`
    expect ask(edit state, "TRIP y t", "requested_at") == `"2017-01-01T00:00:00Z"`
    expect ask(edit state, "STATUS y", "requests") == "1"
  }
}

test "an ending that's stamped before the request still ends the trip" {
  var state = village_after([
    "REQUEST x a 08:10 north",
    "PICKUP x a 08:15",
    "COMPLETE x a 07:20 900",
    "CLOCK x 09:00",
  ])
  expect ask(edit state, "TRIP x a", "outcome") == `"completed"`
  expect ask(edit state, "TRIP x a", "wait_seconds") == "null"
  for (field, value) in [("completed", "1"), ("total_fares", "900"), ("pickups", "0")] {
    expect ask(edit state, "SUMMARIES x", "blocks.0.{field}") == value
  }
}
