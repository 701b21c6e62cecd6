// These tests break each rule in `State.rules` on purpose, which the commands never do.
import ./helpers { send_all }

// Returns the first rule that this edit breaks, in an experiment that has started.
fn broken_rule(make_edit: fn(edit State)) -> Text? {
  var before = State {}
  send_all(edit before, [
    "EXPERIMENT x 300 3600",
    "SCHEDULE x a 08:00 on 09:00",
    "SCHEDULE x b 08:00 on 09:00",
    "TOUCH x a b",
    "START x",
    "REQUEST x first 08:30 a",
  ])

  var after = copy before, tx = saved_state.fake_tx("", Moment.epoch())
  make_edit(edit after)
  saved_state.run_rules(before, after, edit tx)
  tx.broken_rule.map(rule => "{rule}")
}

test "the plan of a started experiment can only be extended" {
  rule = "a started plan only gains blocks, at a zone's end"
  expect broken_rule(state => send_all(edit state, ["EXPERIMENT y 0 1"])) is none
  expect broken_rule(state => send_all(edit state, ["EXTEND x a 09:00 on 10:00"])) is none
  for (zone, blocks) in [
    ("a", "08:00 off 09:00 on 10:00"),
    ("a", "08:00 on 10:00"),
    ("a", "07:00 on 08:00 on 09:00"),
    ("new", "08:00 on 09:00"),
  ] {
    expect rule == broken_rule(state => {
      send_all(edit state, ["EXPERIMENT y 0 1", "SCHEDULE y a {blocks}"])
      state.schedules.put(("x", zone), state.schedules.get(("y", "a")) else panic("it's there"))
    })
  }

  expect rule == broken_rule(state => state.schedules.remove(("x", "a")))
  expect rule == broken_rule(state => state.neighbors.remove(("x", "a")))
  expect rule == broken_rule(state => state.experiments.remove("x"))
  expect rule == broken_rule(state => {
    _ = state.experiments.update("x", experiment => match each(0..3) {
      0 => experiment.washout_seconds = 0
      1 => experiment.timeout_seconds = 1
      else => experiment.is_started = false
    })
  })
}

test "a request can't be changed" {
  rule = "a request and its label never change"
  expect broken_rule(state => send_all(edit state, ["PICKUP x first 08:31"])) is none
  expect rule == broken_rule(state => state.trips.remove(("x", "first")))
  expect rule == broken_rule(state => {
    var moved = Trip()
    _ = moved.record(:request(trips.Request {
      zone: "b",
      at: Moment.epoch(),
      deadline: Moment.epoch(),
      label: :unscheduled,
    })) catch _ {
      panic("the trip is new")
    }

    state.trips.put(("x", "first"), moved)
  })
}

test "a request can't be counted other than once" {
  rule = "every request is counted once"
  expect broken_rule(state => send_all(edit state, ["REQUEST x second 08:30 a"])) is none
  expect rule == broken_rule(state => {
    state.trips.put(("x", "uncounted"), state.trips.get(("x", "first")) else panic("it's there"))
  })

  expect rule == broken_rule(state => {
    _ = state.experiments.update("x", experiment => { experiment.counts.neighbor += 1 })
  })
}

test "a block can't stop waiting for a trip" {
  rule = "a block waits for each of its trips"
  expect broken_rule(state => send_all(edit state, ["CANCEL x first 08:31"])) is none
  expect rule == broken_rule(state => {
    untouched = copy state.blocks
    send_all(edit state, ["REQUEST x second 08:30 a"])
    state.blocks = untouched
  })

  expect rule == broken_rule(state => {
    untouched = copy state.trips
    send_all(edit state, ["CANCEL x first 08:31"])
    state.trips = untouched
  })
}
