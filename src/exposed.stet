// A request is *exposed* if it was made after the last block of its zone, or of one that touches
// it. Only then could an EXTEND affect its label. Such requests are listed by zone and time, so
// that an EXTEND needn't read every trip, and other requests needn't pay for an index.
import server/rules
import ./state { Experiment, Exposed, State, Unlisted, database }
import ./trips { Request }
import ./values { Name }

// Lists the request if it's exposed.
pub fn note(edit state: State, name: Name, id: Name, request: Request) {
  if is_exposed(state, name, request) {
    state.exposed.put((name, request.zone, request.at), Exposed { trip: id })
  }
}

fn is_exposed(state: State, name: Name, request: Request) -> Bool {
  has_run_out(state, name, request.zone, request.at)
    or state.neighbors_of(name, request.zone)
      .any(other => has_run_out(state, name, other, request.at))
}

// This is false of a zone with no schedule, which can't be extended.
fn has_run_out(state: State, name: Name, zone: Name, at: Moment) -> Bool {
  state.schedules.get((name, zone)) is some(schedule) and schedule.is_over_at(at)
}

// ## Older data

const max_trips_at_once = 5_000

// Lists the exposed requests that an older build saved. If it's stopped, the next start goes on.
pub fn list_old_trips() {
  for name in database.state().experiments.all().keys() {
    while database.state().experiments.get(name)?.unlisted is some(:all_trips | :trips_from(_)) {
      database.change(
        rules.no_caller(),
        (state, _) => list_more(edit state, name, max_trips_at_once),
      )
    }
  }
}

fn list_more(edit state: State, name: Name, limit: Size) {
  experiment = state.experiments.get(name) else panic("nothing is discarded before serving")
  unlisted = note_trips(edit state, name, experiment.unlisted, limit)
  state.experiments.put(name, Experiment { ..experiment, unlisted })
}

// Goes through at most `limit` of the unlisted trips, and returns which are left.
fn note_trips(edit state: State, name: Name, unlisted: Unlisted, limit: Size) -> Unlisted {
  saved = copy state.trips
  var rows = saved.all().under(name), done = 0
  if unlisted is :trips_from(first) { rows = rows.from((name, first)) }

  for row in take rows {
    id = row.key().1
    if done == limit { return :trips_from(id) }
    if row.value().request is some(request) { note(edit state, name, id, request) }
    done += 1
  }

  :no_trips
}
