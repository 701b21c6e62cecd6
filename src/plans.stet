// Sets up an experiment. Repeating a step is harmless, so a client that's unsure what was saved can
// send its whole plan again.
import ./rejection { Rejection }
import ./state { Experiment, State }
import ./values { Name, TimeoutSeconds, WashoutSeconds }

pub fn create(edit state: State, name: Name, washout: WashoutSeconds, timeout: TimeoutSeconds) {
  if state.experiments.get(name) is some(existing) {
    if existing.washout_seconds == washout and existing.timeout_seconds == timeout { return }
    fail Rejection.conflict
  }

  state.experiments.insert(name, Experiment { washout_seconds: washout, timeout_seconds: timeout })
}
