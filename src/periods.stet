// Finds which of an ESTIMATE's periods are ready. There may be billions of periods in its range, so
// this goes through the blocks instead.
import ./coverage { Coverage, Period }
import ./state { State }
import ./trips { has_reached }
import ./values { Name }

// These are sorted lists, since a million periods would take several times the memory in a Set.
pub data Periods { coverage: Coverage, ready: List<Period>, waiting: List<Period> }

pub fn find(state: State, name: Name, clock: Moment?, coverage: Coverage) -> Periods {
  var ready = List<Period>(), waiting = List<Period>()

  // A block with no requests has no row, and is finished as soon as it's over. So it needn't be
  // looked up on disk.
  for row in state.schedules.all().under(name) {
    (zone, schedule) = (row.key().1, row.value())
    for block in schedule.blocks {
      period = coverage.period_of(zone, block.start) else continue
      if has_reached(clock, block.end) { ready.push(period) } else { waiting.push(period) }
    }
  }

  for row in state.blocks.progress.all().under(name) {
    (_, zone, start) = row.key()
    period = coverage.period_of(zone, start) else continue
    if not state.is_finished(name, zone, row.value(), clock) { waiting.push(period) }
  }

  put_in_order(edit waiting)
  put_in_order(edit ready)
  ready.retain(period => position(waiting, period) is none)
  Periods { coverage, ready, waiting }
}

fn put_in_order(edit periods: List<Period>) {
  periods.sort()
  periods.dedup()
}

// Whether the zone's block that starts then is covered, and in a ready period.
pub fn Periods.is_used(self, zone: Name, start: Moment) -> Bool {
  @coverage.period_of(zone, start) is some(period) and position(@ready, period) is not none
}

pub fn position(sorted: [Period], period: Period) -> Size? {
  at = sorted.partition_point(other => other < period)
  if sorted.get(at) == period { at } else { none }
}
