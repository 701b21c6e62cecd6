// Records the events of a started experiment.
import ./exposed
import ./labels
import ./schedule { Block }
import ./state { Experiment, State }
import ./totals { Figure, Scope, part, total }
import ./trips { Event, Request, Trip, has_reached }
import ./validity { flags_corrections, follows_plan, is_right_label, is_valid, keeps_summaries }
import ./values { Name }

// Labels a request, without recording it. The Bool says whether it's exposed.
pub fn new_request(state: State, name: Name, zone: Name, at: Moment) -> (Request, Bool) {
  claim succeeds == (state.experiments.row(name)?.is_started == true)
  claim if succeeds {
    result.0.zone == zone
      and result.0.at == at
      and follows_plan(state, name, result.0)
      and result.1 == validity.is_exposed(state, name, zone, at)
  }

  experiment = state.started_experiment(name)
  deadline = at + Duration.from_seconds(experiment.timeout_seconds)
  found = find_label(state, name, experiment, zone, at)
  (Request { zone, at, deadline, label: found.label }, found.is_exposed)
}

pub data Finding { label: labels.Label, is_exposed: Bool }

pub fn find_label(
  state: State,
  name: Name,
  experiment: Experiment,
  zone: Name,
  at: Moment,
) -> Finding {
  spec since = at - Duration.from_seconds(experiment.washout_seconds)
  claim is_right_label(state, (name, zone), since, at, result.label)
  claim result.is_exposed == validity.is_exposed(state, name, zone, at)

  schedule = state.schedules.get((name, zone))
    else return Finding { label: :unscheduled, is_exposed: false }
  neighbors = state.neighbors_of(name, zone).map(other => {
    state.schedules.get((name, other)) else panic("only zones with schedules can touch")
  })

  Finding {
    label: labels.label(schedule, neighbors, Duration.from_seconds(experiment.washout_seconds), at),
    is_exposed: labels.is_exposed(schedule, neighbors, at),
  }
}

// An event that was recorded before changes nothing, so a client can send it again.
pub fn record(edit state: State, name: Name, id: Name, event: Event, is_exposed: Bool = false) {
  spec key = (name, id)
  spec earlier_request = (old state).trips.row(key)?.request

  proved require if event is :request(request) {
    follows_plan(state, name, request)
      and is_exposed == validity.is_exposed(state, name, request.zone, request.at)
  }

  claim if is_valid(old state) { is_valid(state) }

  // **Counting.** A trip's first request adds one under its label, and nothing else adds anything.
  claim if succeeds {
    state.experiments.row(name) is some(now)
      and (old state).experiments.row(name) is some(was)
      and if event is :request(request) and earlier_request is none {
        now.counts.is_one_more_than(was.counts, request.label)
      } else {
        now.counts == was.counts
      }
  }

  // **Keeping.** A request is stored with its label, and no event changes it or any other trip.
  claim if succeeds {
    state.trips.row(key) == ((old state).trips.row(key) else Trip()).including(event)
  }

  claim if earlier_request is not none { state.trips.row(key)?.request == earlier_request }
  claim state.trips.differs_only_at((old state).trips, key)

  // **Finality.** Only a late event can change a summary.
  claim if is_valid(old state) and not (old state).is_behind_clock(name, event.at()) {
    keeps_summaries(old state, state)
  }

  claim if is_valid(old state) { flags_corrections(old state, state) }

  // An event is only rejected if it contradicts an earlier one, or there's no started experiment.
  claim fails
    == ((old state).experiments.row(name)?.is_started != true
      or ((old state).trips.row(key) is some(known) and known.contradicts(event)))
  claim if fails { identical(state, old state) }

  var experiment = state.started_experiment(name)
  before = state.trips.get((name, id)) else Trip()
  var trip = before
  if not trip.record(event) { return }

  if event is :request(request) { experiment.counts = experiment.counts.plus(request.label) }
  if before.is_awaiting_request() { experiment.awaiting_request -= 1 }
  if trip.is_awaiting_request() { experiment.awaiting_request += 1 }

  is_late = experiment.clock is some(clock) and event.at() < clock
  if is_late { experiment.late_events += 1 }

  if is_exposed and event is :request(request) { exposed.add(edit state, name, id, request) }
  state.blocks.update(name, id, before, trip, is_late)
  state.trips.put((name, id), trip)
  state.experiments.put(name, experiment)

  prove every scope: Scope, figure: Figure {
    total(state.trips, scope, figure) - part(key, state.trips.row(key), scope, figure)
      == total((old state).trips, scope, figure)
        - part(key, (old state).trips.row(key), scope, figure)
  } by {
    totals.totals_follow_one_trip((old state).trips, state.trips, key, scope, figure)
  }

  // Taking these one at a time keeps each search short.
  proof if is_valid(old state) {
    prove validity.knows_if_scheduled(state)
    prove validity.has_right_labels(state)
    prove validity.lists_exposed_requests(state)
    prove validity.has_only_scheduled_blocks(state)
    prove validity.knows_deadlines(state.blocks, state.trips)
    prove validity.knows_endings(state.blocks, state.trips)
    prove validity.blocks_add_up(state.blocks, state.trips)
    prove validity.experiments_add_up(state)
    prove every zone: Name, block: Block {
      if not is_late and validity.has_summary(old state, name, zone, block) {
        validity.has_summary(state, name, zone, block)
          and state.blocks.progress_of(name, zone, block)
            == (old state).blocks.progress_of(name, zone, block)
      }
    } by {
      validity.punctual_event_spares_block(old state, name, id, event, zone, block)
    }
  }
}

// An earlier time is ignored, so that a stream can be sent again. Timeouts aren't stored, but are
// worked out from the clock when they're needed, so there's nothing else to do.
pub fn advance_clock(edit state: State, name: Name, to: Moment) {
  claim if is_valid(old state) { is_valid(state) }

  experiment = state.started_experiment(name)
  if has_reached(experiment.clock, to) { return }
  state.experiments.put(name, Experiment { ..experiment, clock: to })
}

// Takes back a CLOCK that went too far, such as one with a mistyped year.
pub fn rewind_clock(edit state: State, name: Name, to: Moment) {
  claim if is_valid(old state) { is_valid(state) }

  experiment = state.started_experiment(name)
  if not has_reached(experiment.clock, to) { return }
  state.experiments.put(name, Experiment { ..experiment, clock: to })
}
