// A request is *exposed* if it was made after the last block of its zone, or of one that touches
// it. Only then could an EXTEND affect its label. Such requests are listed by zone and time, so
// that an EXTEND needn't read every trip, and other requests needn't pay for an index.
import ./state { Exposed, State }
import ./trips { Request }
import ./values { Name }

pub fn add(edit state: State, name: Name, id: Name, request: Request) {
  state.exposed.put((name, request.zone, request.at), Exposed { trip: id })
}
