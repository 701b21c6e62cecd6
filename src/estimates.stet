// Answers ESTIMATE, which compares the settings over the ready periods.
import format { Flat }
import json { Json }
import ./contrasts
import ./coverage { Coverage }
import ./periods
import ./rejection { UnknownZone }
import ./reports { ContrastReport }
import ./state { State }
import ./values { Name }

pub data Estimate { ready: Int, waiting: Int, measures: Flat<Map<Text, ContrastReport>> }
pub Estimate is Json

pub fn estimate(state: State, name: Name, clock: Moment?, coverage: Coverage) -> Estimate {
  for zone in coverage.zones {
    if not state.schedules.has((name, zone)) { fail UnknownZone { zone } }
  }

  found = periods.find(state, name, clock, coverage)
  used = contrasts.of_blocks(state, name, :used(found))
  Estimate {
    ready: found.ready.size,
    waiting: found.waiting.size,
    measures: Flat(reports.comparison_report(used)),
  }
}
