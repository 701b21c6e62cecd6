// What's true of the stored data after any series of commands. `State.rules` has every change prove
// that it keeps this true, so a claim about a command or a query may start from it. It never runs.
import ./state { State, ZoneKey }
import ./values { Name }

pub spec fn is_valid(state: State) -> Bool { has_valid_plans(state) }

pub proof fn new_state_is_valid() { claim is_valid(State {}) }

// Zones touch both ways, and only if they have schedules. A discarded plan leaves nothing behind.
pub spec fn has_valid_plans(state: State) -> Bool {
  (every name: Name, zone: Name, other: Name {
    if state.touches(name, zone, other) {
      state.touches(name, other, zone) and state.schedules.row((name, other)) is not none
    }
  })
    and every key: ZoneKey {
      if state.schedules.row(key) is not none { state.experiments.row(key.0) is not none }
    }
}
