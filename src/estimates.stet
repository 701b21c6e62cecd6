// Answers ESTIMATE, which compares the settings over the ready periods.
import json { Json }
import ./coverage { Coverage }
import ./periods
import ./rejection { UnknownZone }
import ./state { State }
import ./values { Name }

pub data Estimate is Json { ready: Int, waiting: Int }

pub fn estimate(state: State, name: Name, clock: Moment?, coverage: Coverage) -> Estimate {
  for zone in coverage.zones {
    if not state.schedules.has((name, zone)) { fail UnknownZone { zone } }
  }

  found = periods.find(state, name, clock, coverage)
  Estimate { ready: found.ready.size, waiting: found.waiting.size }
}
