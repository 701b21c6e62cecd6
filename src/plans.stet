// Sets up an experiment. Repeating a step is harmless, so a client that's unsure what was saved can
// send its whole plan again.
import ./rejection { Rejection }
import ./schedule { Schedule }
import ./state { Experiment, Neighbors, State }
import ./values { Name, TimeoutSeconds, WashoutSeconds }

// These keep DISCARD, COMPARE and the labeling of a request short. Rejection.too_large quotes them.
const max_zones = 10_000
const max_blocks = 1_000_000
const max_neighbors = 100

pub fn create(edit state: State, name: Name, washout: WashoutSeconds, timeout: TimeoutSeconds) {
  if state.experiments.get(name) is some(existing) {
    if existing.washout_seconds == washout and existing.timeout_seconds == timeout { return }
    fail Rejection.conflict
  }

  state.experiments.insert(name, Experiment { washout_seconds: washout, timeout_seconds: timeout })
}

pub fn add_schedule(edit state: State, name: Name, zone: Name, schedule: Schedule) {
  var experiment = state.experiment(name)
  if state.schedules.get((name, zone)) is some(existing) {
    if existing.blocks == schedule.blocks { return }
    fail Rejection.conflict
  }

  if experiment.is_started { fail Rejection.started }
  if state.schedules.count_under(name) >= max_zones { fail Rejection.too_large }
  if experiment.block_count + schedule.blocks.size > max_blocks { fail Rejection.too_large }

  experiment.block_count += schedule.blocks.size
  state.experiments.put(name, experiment)
  state.schedules.insert((name, zone), Frozen.of(schedule))
}

pub fn touch(edit state: State, name: Name, first: Name, second: Name) {
  experiment = state.experiment(name)
  if first == second { fail Rejection.same_zone }

  around_first = state.neighbors_of(name, first)
  around_second = state.neighbors_of(name, second)
  if around_first.has(second) { return }

  if experiment.is_started { fail Rejection.started }
  if not state.schedules.has((name, first)) or not state.schedules.has((name, second)) {
    fail Rejection.unknown_zone
  }

  if max(around_first.size, around_second.size) >= max_neighbors { fail Rejection.too_large }

  state.neighbors.put((name, first), Neighbors { zones: around_first + [second] })
  state.neighbors.put((name, second), Neighbors { zones: around_second + [first] })
}

// Fixes the plan. Events are only taken after this, so that no label rests on half of a plan.
pub fn start(edit state: State, name: Name) {
  experiment = state.experiment(name)
  if experiment.block_count == 0 { fail Rejection.no_zones }
  state.experiments.put(name, Experiment { ..experiment, is_started: true })
}

pub fn discard(edit state: State, name: Name) {
  if state.experiment(name).is_started { fail Rejection.started }
  for key in state.schedules.all().under(name).keys() {
    state.schedules.remove(key)
    state.neighbors.remove(key)
  }

  state.experiments.remove(name)
}
