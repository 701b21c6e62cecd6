// A request is *exposed* if it was made after the last block of its zone, or of one that touches
// it. Only then could an EXTEND affect its label. Such requests are listed by zone and time, so
// that an EXTEND needn't read every trip, and other requests needn't pay for an index. An EXTEND
// reads the list through exposed_search.stet.
import ./areas { Area }
import ./state { Exposed, State }
import ./trips { Request }
import ./validity { is_exposed, is_listed_if_exposed, is_valid, is_valid_once_listed }
import ./values { Name }

// `area` is the one around the request's zone.
pub fn list_if_exposed(edit state: State, name: Name, id: Name, request: Request, area: Area?) {
  proved require state.trips.row((name, id))?.request == request
  proved require has_run_out(area, request.at) == is_exposed(state, name, request.zone, request.at)
  claim is_listed_if_exposed(state, (name, id))
  claim if is_valid_once_listed(old state, (name, id)) { is_valid(state) }

  if has_run_out(area, request.at) {
    state.exposed.put((name, request.zone, request.at), Exposed { trip: id })
  }
}

// A zone with no schedule has no area, and can't be extended.
fn has_run_out(area: Area?, at: Moment) -> Bool {
  area is some(schedules)
    and (schedules.own.is_over_at(at) or schedules.neighbors.any(other => other.is_over_at(at)))
}
