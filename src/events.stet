// Records the events of a started experiment.
import ./labels
import ./state { Experiment, State }
import ./trips { Event, Request, Trip }
import ./values { Name }

// Labels a request, without recording it.
pub fn new_request(state: State, name: Name, zone: Name, at: Moment) -> Request {
  experiment = state.started_experiment(name)
  Request { zone, at, label: find_label(state, name, experiment, zone, at) }
}

fn find_label(
  state: State,
  name: Name,
  experiment: Experiment,
  zone: Name,
  at: Moment,
) -> labels.Label {
  schedule = state.schedules.get((name, zone)) else return :unscheduled
  neighbors = state.neighbors_of(name, zone).map(other => {
    state.schedules.get((name, other)) else panic("only zones with schedules can touch")
  })

  labels.label(schedule, neighbors, Duration.from_seconds(experiment.washout_seconds), at)
}

// An event that was recorded before changes nothing, so a client can send it again.
pub fn record(edit state: State, name: Name, id: Name, event: Event) {
  var experiment = state.started_experiment(name)
  var trip = state.trips.get((name, id)) else Trip()
  if not trip.record(event) { return }

  match event {
    :request(request) => experiment.counts = experiment.counts.plus(request.label)
  }

  state.trips.put((name, id), trip)
  state.experiments.put(name, experiment)
}
