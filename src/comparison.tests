import ./helpers { ask, city_after, send_all }

test "a block with one trip counts for as much as a block with nine" {
  var state = city_after(["REQUEST x quiet 08:30 airport", "COMPLETE x quiet 08:50 3000"])
  for id in 0..9 {
    send_all(edit state, ["REQUEST x {id} 09:30 north", "COMPLETE x {id} 09:40 1000"])
  }

  send_all(edit state, [
    "REQUEST x base 08:30 north",
    "COMPLETE x base 08:40 2500",
    "CLOCK x 10:00",
  ])

  expect ask(edit state, "COMPARE x", "fare_per_request")
    == `{"on":2000.000000,"off":2500.000000,"difference":-500.000000,"on_blocks":2,"off_blocks":1}`
}

test "each measure is taken over the block's included trips" {
  var state = city_after([
    "REQUEST x tainted 09:00 north",
    "COMPLETE x tainted 09:10 99999",
    "REQUEST x a 09:10 north",
    "PICKUP x a 09:11",
    "COMPLETE x a 09:20 1000",
    "REQUEST x b 09:10 north",
    "PICKUP x b 09:12:01",
    "COMPLETE x b 09:20 1000",
    "REQUEST x c 09:10 north",
    "CLOCK x 10:00",
  ])
  expect ask(edit state, "COMPARE x", "completion_rate.on") == "0.666667"
  expect ask(edit state, "COMPARE x", "cancellation_rate.on") == "0.000000"
  expect ask(edit state, "COMPARE x", "timeout_rate.on") == "0.333333"
  expect ask(edit state, "COMPARE x", "fare_per_request.on") == "666.666667"
  expect ask(edit state, "COMPARE x", "wait_seconds.on") == "90.500000"
}

test "a block is left out while it's unfinished, and where it has nothing to measure" {
  nothing = `{"on":null,"off":null,"difference":null,"on_blocks":0,"off_blocks":0}`
  var state = city_after(["REQUEST x a 09:50 north", "REQUEST x b 09:00 south", "CLOCK x 10:19"])
  expect ask(edit state, "COMPARE x", "timeout_rate") == nothing

  send_all(edit state, ["CLOCK x 10:20"])
  expect ask(edit state, "COMPARE x", "timeout_rate")
    == `{"on":1.000000,"off":null,"difference":null,"on_blocks":1,"off_blocks":0}`
  expect ask(edit state, "COMPARE x", "wait_seconds") == nothing
}
