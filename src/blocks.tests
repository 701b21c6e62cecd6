import json
import ./helpers { ask, city_after, send, send_all, village_after }
import ./state { State }

// Returns the summary of the block in the north from 09:00 to 10:00, if it has one.
fn summary(edit state: State) -> Text? {
  page = json.parse(ask(edit state, "SUMMARIES x north 08:00", "blocks"))
  first = try page.root().items().first()
  is_wanted = first.at("zone").text() == "north" and first.at("arm").text() == "on"
  if is_wanted { first.json() } else { none }
}

fn expect_finished_at(edit state: State, just_before: Str, time: Str) {
  send_all(edit state, ["CLOCK x {just_before}"])
  expect summary(edit state) is none
  send_all(edit state, ["CLOCK x {time}"])
  expect summary(edit state) is not none
}

test "a summary counts every request, and measures only the included trips" {
  var state = city_after([
    "REQUEST x early 09:01 north",
    "PICKUP x early 09:02",
    "COMPLETE x early 09:20 7000",
    "REQUEST x done 09:10 north",
    "PICKUP x done 09:14",
    "COMPLETE x done 09:30 1200",
    "REQUEST x quit 09:20 north",
    "PICKUP x quit 09:26",
    "CANCEL x quit 09:25",
    "REQUEST x slow 09:25 north",
    "PICKUP x slow 09:26",
    "COMPLETE x slow 09:55 5000",
    "CLOCK x 10:00",
  ])
  expect summary(edit state)
    == `{"zone":"north","start":"2026-03-02T09:00:00Z","end":"2026-03-02T10:00:00Z","arm":"on",`
      + `"requests":4,"included":3,"excluded":{"recent_switch":1,"neighbor":0,"unscheduled":0},`
      + `"completed":1,"cancelled":1,"timed_out":1,"total_fares":1200,"pickups":2,`
      + `"total_wait_seconds":300.000,"late_events":0}`
}

test "a block with no requests is summarized when it ends" {
  var state = city_after([])
  expect send(edit state, "SUMMARIES x") == `OK {"blocks":[],"next":null}`
  expect_finished_at(edit state, "09:59:59", "10:00")
}

test "a block waits for its last trip to end" {
  var state = city_after(["REQUEST x a 09:50 north", "REQUEST x b 09:55 north"])
  send_all(edit state, ["COMPLETE x a 10:12 900", "CANCEL x b 09:56"])
  expect_finished_at(edit state, "10:11:59", "10:12")
}

test "a block waits for an open trip to time out, and no longer" {
  var state = city_after(["REQUEST x a 09:40 north", "REQUEST x b 09:55 north", "CANCEL x b 09:56"])
  expect_finished_at(edit state, "10:09:59", "10:10")
}

test "a block waits for its excluded trips too" {
  var state = State {}
  send_all(edit state, ["EXPERIMENT x 3600 1800", "SCHEDULE x north 09:00 on 10:00", "START x"])
  expect ask(edit state, "REQUEST x a 09:50 north", "included") == "false"
  expect_finished_at(edit state, "10:19:59", "10:20")
}

test "a late request keeps its label, and its block is summarized again once it's over" {
  var state = city_after(["CLOCK x 10:05"])
  expect summary(edit state) is not none
  expect ask(edit state, "REQUEST x a 09:50 north", "included") == "true"
  expect summary(edit state) is none

  send_all(edit state, ["COMPLETE x a 10:05 900", "REQUEST x a 09:50 north"])
  expect summary(edit state) is some(text) and text.contains(`"total_fares":900`)
  expect ask(edit state, "SUMMARIES x north 08:00", "blocks.0.late_events") == "1"
  expect ask(edit state, "STATUS x", "late_events") == "1"
}

test "summaries are listed by zone and time, 1,000 at a time" {
  var state = State {}, times = List<Text>()
  for second in 0..=600 { times.push("{Moment.from_seconds(second)}") }

  send_all(edit state, ["EXPERIMENT x 0 1"])
  for zone in ["b", "a"] {
    send_all(edit state, ["SCHEDULE x {zone} {times.join(" on ")}"])
  }

  send_all(edit state, ["START x", "CLOCK x 08:00"])

  expect ask(edit state, "SUMMARIES x", "blocks.0.zone") == `"a"`
  expect ask(edit state, "SUMMARIES x", "next") == `"b 1970-01-01T00:06:39Z"`
  following = "SUMMARIES x b 1970-01-01T00:06:39Z"
  expect ask(edit state, following, "blocks.0.start") == `"1970-01-01T00:06:40Z"`
  expect ask(edit state, following, "next") == "null"
}

test "a block waits for its trips at both ends of the calendar" {
  (first, last) = ("0000-01-01T00:00:00Z", "9999-12-31T23:59:59.999999Z")
  var state = State {}
  send_all(edit state, [
    "EXPERIMENT x 2592000 2592000",
    "SCHEDULE x north {first} off 08:00 on {last}",
    "START x",
    "REQUEST x first {first} north",
    "REQUEST x last 9999-12-31T23:59:59Z north",
    "CLOCK x 0000-01-30T23:59:59Z",
  ])
  expect ask(edit state, "STATUS x", "included") == "2"
  expect ask(edit state, "TRIP x first", "outcome") == `"open"`

  // No clock can reach the last trip's deadline.
  send_all(edit state, ["CLOCK x {last}"])
  expect ask(edit state, "SUMMARIES x", "blocks.0.timed_out") == "1"
  expect ask(edit state, "SUMMARIES x north {first}", "blocks") == "[]"

  send_all(edit state, ["CANCEL x last {last}"])
  expect ask(edit state, "SUMMARIES x north {first}", "blocks.0.cancelled") == "1"
}

// Both events are late, the ending comes first, and each is sent twice.
fn after_late_trip() -> State {
  events: List<Str> = ["COMPLETE x a 08:20 900", "REQUEST x a 08:10 north"]
  var state = village_after(["CLOCK x 09:00"])
  send_all(edit state, events + events)
  state
}

test "a block doesn't count a late event from before its request, and nothing counts a repeat" {
  var state = after_late_trip()
  expect ask(edit state, "STATUS x", "late_events") == "2"
  expect ask(edit state, "SUMMARIES x", "blocks.0.requests") == "1"
  expect ask(edit state, "SUMMARIES x", "blocks.0.late_events") == "1"
}

test "after a REWIND, a block can come back with new numbers and the same late_events" {
  var state = after_late_trip()
  send_all(edit state, ["REWIND x 08:30"])
  expect ask(edit state, "SUMMARIES x", "blocks") == "[]"

  send_all(edit state, ["REQUEST x b 08:30 north", "CANCEL x b 08:35", "CLOCK x 09:00"])
  expect ask(edit state, "SUMMARIES x", "blocks.0.requests") == "2"
  expect ask(edit state, "SUMMARIES x", "blocks.0.late_events") == "1"
  expect ask(edit state, "STATUS x", "late_events") == "2"
}
