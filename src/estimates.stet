// Answers ESTIMATE, which compares the settings over the ready periods.
import format { Flat }
import json { Json }
import ./contrasts
import ./coverage { Coverage }
import ./periods { Periods }
import ./rejection { UnknownZone }
import ./reports { ContrastReport }
import ./schedule { Arm }
import ./state { State }
import ./values { Name }

const max_one_sided = 1_000

pub data Estimate {
  ready: Int,
  waiting: Int,
  one_sided: List<Text>,
  measures: Flat<Map<Text, ContrastReport>>,
}

pub Estimate is Json

pub fn estimate(state: State, name: Name, clock: Moment?, coverage: Coverage) -> Estimate {
  for zone in coverage.zones {
    if not state.schedules.has((name, zone)) { fail UnknownZone { zone } }
  }

  found = periods.find(state, name, clock, coverage)
  used = contrasts.of_blocks(state, name, :used(found))
  Estimate {
    ready: found.ready.size,
    waiting: found.waiting.size,
    one_sided: one_sided(state, name, found),
    measures: Flat(reports.comparison_report(used)),
  }
}

// In SUMMARIES' order.
fn covered_zones(state: State, name: Name, coverage: Coverage) -> List<Name> {
  state.schedules.all().under(name).map(row => row.key().1).filter(zone => coverage.has_zone(zone))
}

fn one_sided(state: State, name: Name, found: Periods) -> List<Text> {
  var zones = List<Text>()
  for zone in covered_zones(state, name, found.coverage) {
    if is_one_sided(state, name, zone, found) { zones.push(zone) }
    if zones.size == max_one_sided { break }
  }

  zones
}

// Whether the zone's used blocks have included trips under just one setting.
fn is_one_sided(state: State, name: Name, zone: Name, found: Periods) -> Bool {
  var seen: Arm? = none
  for row in state.blocks.progress.all().under((name, zone)) {
    progress = row.value()
    if progress.counts.included == 0 or not found.is_used(zone, progress.block.start) { continue }
    if seen is some(arm) and arm != progress.block.arm { return false }
    seen = progress.block.arm
  }

  seen is not none
}
