// Records the events of a started experiment.
import ./areas { Area }
import ./exposed
import ./labels { Label }
import ./schedule { Block }
import ./state { Experiment, State }
import ./totals { Figure, Scope, part, total }
import ./trips { Ending, Event, Request, Trip, has_reached }
import ./validity { flags_corrections, follows_plan, is_valid, keeps_summaries }
import ./values { Name }

// Labels the request, records it, and lists it if it's exposed.
pub fn record_request(edit state: State, name: Name, id: Name, zone: Name, at: Moment) -> Label {
  claim if is_valid(old state) { is_valid(state) }
  claim if succeeds {
    state.trips.row((name, id))?.request is some(stored)
      and (stored.zone, stored.at, stored.label) == (zone, at, result)
      and follows_plan(old state, name, stored)
  }

  experiment = state.started_experiment(name)
  area = areas.around(state, name, zone)
  request = new_request(experiment, area, zone, at)
  prove follows_plan(state, name, request)
  is_new = record(edit state, name, id, :request(request))
  if is_new { exposed.list_if_exposed(edit state, name, id, request, area) }
  request.label
}

fn new_request(experiment: Experiment, area: Area?, zone: Name, at: Moment) -> Request {
  washout = Duration.from_seconds(experiment.washout_seconds)
  label = match area {
    some(schedules) => labels.label(schedules.own, schedules.neighbors, washout, at)
    none => :unscheduled
  }

  Request { zone, at, deadline: at + Duration.from_seconds(experiment.timeout_seconds), label }
}

pub fn record_pickup(edit state: State, name: Name, id: Name, at: Moment) {
  claim if is_valid(old state) { is_valid(state) }

  _ = record(edit state, name, id, :pickup(at))
}

pub fn record_ending(edit state: State, name: Name, id: Name, ending: Ending) {
  claim if is_valid(old state) { is_valid(state) }

  _ = record(edit state, name, id, :end(ending))
}

// Returns false if the event was recorded before. That changes nothing, so a client can send it
// again.
fn record(edit state: State, name: Name, id: Name, event: Event) -> Bool {
  spec key = (name, id)
  spec earlier_request = (old state).trips.row(key)?.request

  proved require if event is :request(request) { follows_plan(state, name, request) }

  // The state stays valid, except that a new request is left for the caller to list.
  claim if is_valid(old state) {
    if succeeds and result and event is :request(_) {
      validity.is_valid_once_listed(state, key)
    } else {
      is_valid(state)
    }
  }

  // **Counting.** A trip's first request adds one under its label, and nothing else adds anything.
  claim if succeeds {
    state.experiments.row(name) is some(now)
      and (old state).experiments.row(name) is some(was)
      and if event is :request(request) and earlier_request is none {
        now.counts.is_one_more_than(was.counts, request.label)
      } else {
        now.counts == was.counts
      }
  }

  // **Keeping.** A request is stored with its label, and no event changes it or any other trip.
  claim if succeeds {
    state.trips.row(key) == ((old state).trips.row(key) else Trip()).including(event)
  }

  claim if earlier_request is not none { state.trips.row(key)?.request == earlier_request }
  claim state.trips.differs_only_at((old state).trips, key)

  // **Finality.** Only a late event can change a summary.
  claim if is_valid(old state) and not (old state).is_behind_clock(name, event.at()) {
    keeps_summaries(old state, state)
  }

  claim if is_valid(old state) { flags_corrections(old state, state) }

  // An event is only rejected if it contradicts an earlier one, or there's no started experiment.
  claim fails
    == ((old state).experiments.row(name)?.is_started != true
      or ((old state).trips.row(key) is some(known) and known.contradicts(event)))
  claim if fails { identical(state, old state) }

  var experiment = state.started_experiment(name)
  before = state.trips.get((name, id)) else Trip()
  var trip = before
  if not trip.record(event) { return false }

  if event is :request(request) { experiment.counts = experiment.counts.plus(request.label) }
  if before.is_awaiting_request() { experiment.awaiting_request -= 1 }
  if trip.is_awaiting_request() { experiment.awaiting_request += 1 }

  is_late = experiment.clock is some(clock) and event.at() < clock
  if is_late { experiment.late_events += 1 }

  state.blocks.update(name, id, before, trip, is_late)
  state.trips.put((name, id), trip)
  state.experiments.put(name, experiment)

  prove every scope: Scope, figure: Figure {
    total(state.trips, scope, figure) - part(key, state.trips.row(key), scope, figure)
      == total((old state).trips, scope, figure)
        - part(key, (old state).trips.row(key), scope, figure)
  } by {
    totals.totals_follow_one_trip((old state).trips, state.trips, key, scope, figure)
  }

  // Taking these one at a time keeps each search short.
  proof if is_valid(old state) {
    prove validity.knows_if_scheduled(state)
    prove validity.has_right_labels(state)
    prove validity.lists_other_exposed_requests(state, key)
    prove validity.has_only_scheduled_blocks(state)
    prove validity.knows_deadlines(state.blocks, state.trips)
    prove validity.knows_endings(state.blocks, state.trips)
    prove validity.blocks_add_up(state.blocks, state.trips)
    prove validity.experiments_add_up(state)
    prove every zone: Name, block: Block {
      if not is_late and validity.has_summary(old state, name, zone, block) {
        validity.has_summary(state, name, zone, block)
          and state.blocks.progress_of(name, zone, block)
            == (old state).blocks.progress_of(name, zone, block)
      }
    } by {
      validity.punctual_event_spares_block(old state, name, id, event, zone, block)
    }
  }

  true
}

// An earlier time is ignored, so that a stream can be sent again. Timeouts aren't stored, but are
// worked out from the clock when they're needed, so there's nothing else to do.
pub fn advance_clock(edit state: State, name: Name, to: Moment) {
  claim if is_valid(old state) { is_valid(state) }

  experiment = state.started_experiment(name)
  if has_reached(experiment.clock, to) { return }
  state.experiments.put(name, Experiment { ..experiment, clock: to })
}

// Takes back a CLOCK that went too far, such as one with a mistyped year.
pub fn rewind_clock(edit state: State, name: Name, to: Moment) {
  claim if is_valid(old state) { is_valid(state) }

  experiment = state.started_experiment(name)
  if not has_reached(experiment.clock, to) { return }
  state.experiments.put(name, Experiment { ..experiment, clock: to })
}
