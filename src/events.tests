import ./helpers { ask, city_after, send, send_all, verdict }

test "a request is answered with its label, and counted under it" {
  var state = city_after([])
  expect send(edit state, "REQUEST x a 09:05 north")
    == `OK {"block":"2026-03-02T09:00:00Z","arm":"on","included":true,"reason":null}`
  expect send(edit state, "REQUEST x b 09:04:59 north")
    == `OK {"block":"2026-03-02T09:00:00Z","arm":"on","included":false,"reason":"recent_switch"}`
  for line in ["REQUEST x c 10:30 north", "REQUEST x d 10:30 south"] {
    expect ask(edit state, line, "reason") == `"neighbor"`
  }

  for line in ["REQUEST x e 07:59 north", "REQUEST x f 11:00 north", "REQUEST x g 09:30 moon"] {
    expect send(edit state, line)
      == `OK {"block":null,"arm":null,"included":false,"reason":"unscheduled"}`
  }

  expect send(edit state, "STATUS x").contains(
    `"requests":7,"included":1,"excluded":{"recent_switch":1,"neighbor":2,"unscheduled":3}`
  )
}

test "a request that's sent again is counted once, and one that differs is rejected" {
  var state = city_after([])
  reply = send(edit state, "REQUEST x a 09:30 north")
  expect send(edit state, "REQUEST x a 2026-03-02T10:30:00+01:00 north") == reply
  expect verdict(edit state, "REQUEST x a 09:31 north") == "conflict"
  expect verdict(edit state, "REQUEST x a 09:30 south") == "conflict"
  expect ask(edit state, "STATUS x", "requests") == "1"
  expect ask(edit state, "TRIP x a", "zone") == `"north"`
}

test "each experiment has its own trips, and takes none before it starts" {
  var state = city_after(["REQUEST x a 09:30 north", "EXPERIMENT y 0 1"])
  send_all(edit state, ["SCHEDULE y north 09:00 off 10:00"])
  expect verdict(edit state, "REQUEST y a 09:31 north") == "not_started"
  expect verdict(edit state, "TRIP y a") == "unknown_trip"

  send_all(edit state, ["START y", "REQUEST y a 09:31 north"])
  expect ask(edit state, "TRIP x a", "label.arm") == `"on"`
  expect ask(edit state, "TRIP y a", "label.arm") == `"off"`
  expect verdict(edit state, "REQUEST z a 09:31 north") == "unknown_experiment"
}

test "trips are listed by name, 1,000 at a time" {
  var state = city_after(["EXPERIMENT y 0 1", "SCHEDULE y a 09:00 on 10:00", "START y"])
  send_all(edit state, ["REQUEST y other 09:30 a"])
  for id in 1000..=2000 { send_all(edit state, ["REQUEST x {id} 09:30 north"]) }

  expect ask(edit state, "TRIPS x", "trips.0.trip") == `"1000"`
  expect ask(edit state, "TRIPS x", "next") == `"1999"`
  expect ask(edit state, "TRIPS x 1999", "trips.0.trip") == `"2000"`
  expect ask(edit state, "TRIPS x 1000", "next") == "null"
  expect send(edit state, "TRIPS x 2000") == `OK {"trips":[],"next":null}`
}
