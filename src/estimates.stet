// Answers ESTIMATE, which compares the settings over the ready periods.
import format { Flat }
import json { Json }
import ./blocks { BlockKey }
import ./comparison { Contrast, Measure }
import ./contrasts { block_values }
import ./coverage { Coverage, Period }
import ./jackknife { Jackknife, Uncertainty }
import ./periods { Periods }
import ./rejection { Rejection }
import ./reports { ContrastReport }
import ./schedule { Arm, Block }
import ./state { State }
import ./validity { is_valid }
import ./values { Name }

const max_one_sided = 1_000

// A period's totals take about 400 bytes, and there may be a million periods.
const max_periods_at_once = 20_000

pub data Estimate {
  ready: Int,
  waiting: Int,
  one_sided: List<Text>,
  measures: Flat<Map<Text, MeasureEstimate>>,
}

pub Estimate is Json

pub data MeasureEstimate is Json { usual: Flat<ContrastReport>, uncertainty: Flat<Uncertainty> }

pub fn estimate(state: State, name: Name, clock: Moment?, coverage: Coverage) -> Estimate {
  spec blocks = periods.used_blocks(state, name, clock, coverage)
  proved require state.experiments.row(name)?.clock == clock
  claim succeeds == every zone in coverage.zones { state.schedules.row((name, zone)) is not none }
  claim if succeeds {
    any periods.find(searched, experiment, now, covered) returned listed {
      identical(searched, state)
        and experiment == name
        and now == clock
        and identical(covered, coverage)
        and result.ready == listed.ready.size
        and result.waiting == listed.waiting.size
    }
  }

  claim if is_valid(state) and succeeds {
    every measure in Measure.all {
      result.measures.value.get(measure.name) is some(report)
        and report.usual.value.compares(
          block_values(state, blocks, measure, :on),
          block_values(state, blocks, measure, :off),
        )
    }
  }

  for zone in coverage.zones {
    if not state.schedules.has((name, zone)) { fail Rejection.unknown_zone(zone) }
  }

  found = periods.find(state, name, clock, coverage)
  used = contrasts.of_blocks(state, name, :used(found))
  proof if is_valid(state) {
    same_members_sorted(
      contrasts.blocks_in(state, name, found),
      blocks,
      (first, second) => first < second,
    )
  }

  jackknives = leave_out_periods(state, name, found, used, max_periods_at_once)
  Estimate {
    ready: found.ready.size,
    waiting: found.waiting.size,
    one_sided: one_sided(state, name, found),
    measures: Flat(measure_estimates(jackknives)),
  }
}

fn measure_estimates(jackknives: [Jackknife]) -> Map<Text, MeasureEstimate> {
  claim every jackknife in jackknives { result.has(jackknife.all.measure.name) }
  claim every name, report in result {
    any jackknife in jackknives {
      jackknife.all.measure.name == name
        and report.usual.value.compares(jackknife.all.on.values, jackknife.all.off.values)
    }
  }

  Map.of(
    jackknives,
    jackknife => (
      Text(jackknife.all.measure.name),
      MeasureEstimate {
        usual: Flat(reports.contrast_report(jackknife.all)),
        uncertainty: Flat(jackknife.uncertainty()),
      },
    ),
  )
}

// This goes in order of time, so that the zones' names can't affect how floats are rounded.
fn leave_out_periods(
  state: State,
  name: Name,
  found: Periods,
  used: [Contrast],
  at_once: Size,
) -> List<Jackknife> {
  claim result.map(jackknife => jackknife.all) == used

  var jackknives = used.map(contrast => Jackknife(contrast))
  for wanted in found.ready.chunks(at_once) {
    for period in contrasts_by_period(state, name, found.coverage, wanted) {
      for at, contrast in period { jackknives[at].leave_out(contrast) }
    }
  }

  jackknives
}

// Returns each wanted period's contrasts. The periods are in order, and there's at least one.
fn contrasts_by_period(
  state: State,
  name: Name,
  coverage: Coverage,
  wanted: [Period],
) -> List<List<Contrast>> {
  var totals = List.filled(wanted.size, Measure.all.map(measure => Contrast(measure)))
  (start, end) = (coverage.start_of(wanted[0]), coverage.start_of(wanted[wanted.size - 1] + 1))
  for zone in covered_zones(state, name, coverage) {
    for row in state.blocks.progress.all().from((name, zone, start)).before((name, zone, end)) {
      progress = row.value()
      period = coverage.period_of(zone, progress.block.start) else continue
      at = periods.position(wanted, period) else continue
      contrasts.add_block(edit totals[at], progress)
    }
  }

  totals
}

// In SUMMARIES' order.
fn covered_zones(state: State, name: Name, coverage: Coverage) -> List<Name> {
  state.schedules.all().under(name).map(row => row.key().1).filter(zone => coverage.has_zone(zone))
}

fn one_sided(state: State, name: Name, found: Periods) -> List<Text> {
  var zones = List<Text>()
  for zone in covered_zones(state, name, found.coverage) {
    if is_one_sided(state, name, zone, found) { zones.push(zone) }
    if zones.size == max_one_sided { break }
  }

  zones
}

// Whether the zone's used blocks have included trips under just one setting.
fn is_one_sided(state: State, name: Name, zone: Name, found: Periods) -> Bool {
  var seen: Arm? = none
  for row in state.blocks.progress.all().under((name, zone)) {
    progress = row.value()
    if progress.counts.included == 0 or not found.is_used(zone, progress.block.start) { continue }
    if seen is some(arm) and arm != progress.block.arm { return false }
    seen = progress.block.arm
  }

  seen is not none
}

// ## For claims

// If every block is covered and finished, ESTIMATE uses just the blocks that COMPARE does.
pub proof fn uses_blocks_of_compare(state: State, name: Name, clock: Moment?, coverage: Coverage) {
  spec used = periods.used_blocks(state, name, clock, coverage)
  spec due = contrasts.due_blocks(state, name, clock)

  require is_valid(state)
  require every zone: Name, block: Block {
    if validity.is_scheduled(state, name, zone, block) {
      coverage.period_of(zone, block.start) is not none
        and validity.is_due(state.trips, name, zone, block, clock)
    }
  }

  claim used == due

  same_members_sorted(used, due, (first, second) => first < second)
}
