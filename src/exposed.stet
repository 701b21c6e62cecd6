// A request is *exposed* if it was made after the last block of its zone, or of one that touches
// it. Only then could an EXTEND affect its label. Such requests are listed by zone and time, so
// that an EXTEND needn't read every trip, and other requests needn't pay for an index.
import ./state { Exposed, State }
import ./trips { Request }
import ./values { Name }

// Lists the request if it's exposed.
pub fn note(edit state: State, name: Name, id: Name, request: Request) {
  if is_exposed(state, name, request) {
    state.exposed.put((name, request.zone, request.at), Exposed { trip: id })
  }
}

fn is_exposed(state: State, name: Name, request: Request) -> Bool {
  has_run_out(state, name, request.zone, request.at)
    or state.neighbors_of(name, request.zone)
      .any(other => has_run_out(state, name, other, request.at))
}

// This is false of a zone with no schedule, which can't be extended.
fn has_run_out(state: State, name: Name, zone: Name, at: Moment) -> Bool {
  state.schedules.get((name, zone)) is some(schedule) and schedule.is_over_at(at)
}
