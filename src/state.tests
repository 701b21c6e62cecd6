// These tests break each rule in `State.rules` on purpose, which the commands never do.
import ./helpers { send_all }

// Returns whether the rules allow this edit to an experiment that has started.
fn is_allowed(make_edit: fn(edit State)) -> Bool {
  var before = State {}
  send_all(edit before, [
    "EXPERIMENT x 300 3600",
    "SCHEDULE x a 08:00 on 09:00",
    "SCHEDULE x b 08:00 on 09:00",
    "TOUCH x a b",
    "START x",
    "REQUEST x first 08:30 a",
  ])

  var after = copy before, tx = saved_state.fake_tx("", Moment.epoch())
  make_edit(edit after)
  saved_state.run_rules(before, after, edit tx)
  tx.broken_rule is none
}

test "the plan of a started experiment can't change" {
  expect is_allowed(state => send_all(edit state, ["EXPERIMENT y 0 1"]))
  expect not is_allowed(state => state.schedules.remove(("x", "a")))
  expect not is_allowed(state => state.neighbors.remove(("x", "a")))
  expect not is_allowed(state => state.experiments.remove("x"))
  expect not is_allowed(state => {
    _ = state.experiments.update("x", experiment => { experiment.washout_seconds = 0 })
  })
}

test "a request can't be changed, or be counted other than once" {
  expect is_allowed(state => send_all(edit state, ["REQUEST x second 08:30 a"]))
  expect not is_allowed(state => {
    var moved = Trip()
    _ = moved.record(:request(trips.Request {
      zone: "b",
      at: Moment.epoch(),
      deadline: Moment.epoch(),
      label: :unscheduled,
    })) catch _ {
      panic("the trip is new")
    }

    state.trips.put(("x", "first"), moved)
  })

  expect not is_allowed(state => {
    state.trips.put(("x", "uncounted"), state.trips.get(("x", "first")) else panic("it's there"))
  })

  expect not is_allowed(state => {
    _ = state.experiments.update("x", experiment => { experiment.counts.neighbor += 1 })
  })
}

test "a block can't stop waiting for a trip" {
  expect is_allowed(state => send_all(edit state, ["CANCEL x first 08:31"]))
  expect not is_allowed(state => {
    untouched = copy state.blocks
    send_all(edit state, ["REQUEST x second 08:30 a"])
    state.blocks = untouched
  })

  expect not is_allowed(state => {
    untouched = copy state.trips
    send_all(edit state, ["CANCEL x first 08:31"])
    state.trips = untouched
  })
}
