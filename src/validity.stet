// What's true of the stored data after any series of commands. `State.rules` has every change prove
// that it keeps this true, so a claim about a command or a query may start from it. It never runs.
import ./labels { Label }
import ./state { State, TripKey, ZoneKey }
import ./trips { Request }
import ./values { Name }

pub spec fn is_valid(state: State) -> Bool { has_valid_plans(state) and has_right_labels(state) }

pub proof fn new_state_is_valid() { claim is_valid(State {}) }

// Zones touch both ways, and only if they have schedules. A discarded plan leaves nothing behind.
pub spec fn has_valid_plans(state: State) -> Bool {
  (every name: Name, zone: Name, other: Name {
    if state.touches(name, zone, other) {
      state.touches(name, other, zone) and state.schedules.row((name, other)) is not none
    }
  })
    and every key: ZoneKey {
      if state.schedules.row(key) is not none { state.experiments.row(key.0) is not none }
    }
}

// ## Labels

pub spec fn has_right_labels(state: State) -> Bool {
  every key: TripKey {
    if state.trips.row(key)?.request is some(request) { follows_plan(state, key.0, request) }
  }
}

// The experiment has started, and the request has the deadline and the label that its plan gives.
pub spec fn follows_plan(state: State, name: Name, request: Request) -> Bool {
  opaque
  experiment = state.experiments.row(name) else return false
  washout = Duration.from_seconds(experiment.washout_seconds)
  experiment.is_started
    and request.deadline == request.at + Duration.from_seconds(experiment.timeout_seconds)
    and is_right_label(state, (name, request.zone), request.at - washout, request.at, request.label)
}

// This is README.md's table of labels, for a request whose washout began at `since`.
pub spec fn is_right_label(
  state: State,
  zone: ZoneKey,
  since: Moment,
  at: Moment,
  label: Label,
) -> Bool {
  schedule = state.schedules.row(zone) else return label is :unscheduled
  block = label.block()
    else return not any block in schedule.blocks { block.start <= at < block.end }
  schedule.blocks.has(block)
    and block.start <= at < block.end
    and if not schedule.always_had(block.arm, since, at) {
      label is :tainted(_, :recent_switch)
    } else if any other: Name {
      state.touches(zone.0, zone.1, other)
        and state.schedules.row((zone.0, other)) is some(theirs)
        and not theirs.always_had(block.arm, since, at)
    } {
      label is :tainted(_, :neighbor)
    } else {
      label is :included(_)
    }
}

// **Harm.** Two trips that were requested in the same zone at the same time are in the same group,
// whatever became of them and whenever their events arrived.
pub proof fn group_depends_only_on_request(state: State, name: Name, first: Name, second: Name) {
  require is_valid(state)
  claim if state.trips.row((name, first))?.request is some(one)
      and state.trips.row((name, second))?.request is some(other)
      and one.zone == other.zone
      and one.at == other.at {
    one.label == other.label
  }
}
