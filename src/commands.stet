// Carries out the commands that write. Each makes all of its checks before its first edit, so one
// that's rejected has nothing to undo.
import json
import ./events
import ./plans
import ./protocol { Command }
import ./reports
import ./state { State }
import ./validity { is_valid }
import ./values { Name }

pub fn reply(edit state: State, experiment: Name, command: Command) -> Text {
  // A rejected line changes nothing. The store can't undo it, since it shares a change with others.
  claim result.starts_with("OK") or (result.starts_with("ERR") and identical(state, old state))
  claim if is_valid(old state) { is_valid(state) }
  claim state.has_started_plans_of(old state) and state.has_requests_of(old state)

  run(edit state, experiment, command) catch rejection { rejection.reply() }
}

fn run(edit state: State, experiment: Name, command: Command) -> Text {
  claim if fails { identical(state, old state) } else { result.starts_with("OK") }
  claim if is_valid(old state) { is_valid(state) }
  claim state.has_started_plans_of(old state) and state.has_requests_of(old state)

  match command {
    :create(washout, timeout) => plans.create(edit state, experiment, washout, timeout)
    :schedule(zone, schedule) => plans.add_schedule(edit state, experiment, zone, schedule)
    :touch(first, second) => plans.touch(edit state, experiment, first, second)
    :start => plans.start(edit state, experiment)
    :discard => plans.discard(edit state, experiment)
    :request(trip, at, zone) => {
      request = events.new_request(state, experiment, zone, at)
      events.record(edit state, experiment, trip, :request(request))
      return "OK {json.encode(reports.label_report(request.label))}"
    }
    :pickup(trip, at) => events.record(edit state, experiment, trip, :pickup(at))
    :end(trip, ending) => events.record(edit state, experiment, trip, :end(ending))
    :advance_clock(to) => events.advance_clock(edit state, experiment, to)
    :rewind_clock(to) => events.rewind_clock(edit state, experiment, to)
  }

  "OK"
}
