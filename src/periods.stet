// Finds which of an ESTIMATE's periods are ready. There may be billions of periods in its range, so
// this goes through the blocks instead.
import ./blocks { BlockKey }
import ./coverage { Coverage, Period }
import ./schedule { Block, Schedule }
import ./state { State }
import ./totals { is_in_block }
import ./trips { has_reached }
import ./validity { is_due, is_scheduled, is_valid }
import ./values { Name }

// These are sorted lists, since a million periods would take several times the memory in a Set.
pub type Periods {
  pub readonly coverage: Coverage,
  pub readonly ready: List<Period>,
  pub readonly waiting: List<Period>,
}
  claim is_in_order(@ready) and is_in_order(@waiting)

pub fn find(state: State, name: Name, clock: Moment?, coverage: Coverage) -> Periods {
  claim identical(result.coverage, coverage)
  claim if is_valid(state) {
    every period: Period {
      result.ready.has(period) == is_ready(state, name, clock, coverage, period)
        and result.waiting.has(period) == is_waiting(state, name, clock, coverage, period)
    }
  }

  // A block with no requests has no row, and is finished as soon as it's over. So it needn't be
  // looked up on disk.
  var over = List<Period>(), waiting = List<Period>()
  add_scheduled(state, name, clock, coverage, edit over, edit waiting)
  add_unfinished(state, name, clock, coverage, edit waiting)
  prove every zone: Name, block: Block {
    if is_valid(state)
        and is_scheduled(state, name, zone, block)
        and state.blocks.progress.row((name, zone, block.start)) is none {
      is_due(state.trips, name, zone, block, clock) == has_reached(clock, block.end)
    }
  } by {
    block_without_row_is_due_when_over(state, name, zone, block, clock)
  }

  prove if is_valid(state) {
    every period: Period {
      waiting.has(period) == is_waiting(state, name, clock, coverage, period)
    }
  }

  prove every period: Period {
    if has_block(state, name, coverage, period) { over.has(period) or waiting.has(period) }
  }

  // A period with a block that's over is ready, unless it's waiting for that block or another.
  put_in_order(edit waiting)
  put_in_order(edit over)
  over.retain(period => position(waiting, period) is none)
  Periods { coverage, ready: over, waiting }
}

// Adds each covered block's period to one of the lists, by whether the block is over.
fn add_scheduled(
  state: State,
  name: Name,
  clock: Moment?,
  coverage: Coverage,
  edit over: List<Period>,
  edit waiting: List<Period>,
) {
  proved require over.is_empty() and waiting.is_empty()
  claim every period in over { has_block(state, name, coverage, period) }
  claim every period in waiting { is_waiting(state, name, clock, coverage, period) }
  claim every zone: Name, block: Block {
    if is_scheduled(state, name, zone, block) {
      is_listed(zone, block, clock, coverage, over, waiting)
    }
  }

  for row in state.schedules.all().under(name) {
    invariant every period in over { has_block(state, name, coverage, period) }
    invariant every period in waiting { is_waiting(state, name, clock, coverage, period) }
    invariant every zone: Name, block: Block {
      if is_scheduled(state, name, zone, block) and not _rest.rows_left().has((name, zone)) {
        is_listed(zone, block, clock, coverage, over, waiting)
      }
    }

    (zone, schedule) = (row.key().1, row.value())
    spec was_over = over
    spec was_waiting = waiting
    for at, block in schedule.blocks {
      invariant every period in over { has_block(state, name, coverage, period) }
      invariant every period in waiting { is_waiting(state, name, clock, coverage, period) }
      invariant every period in was_over { over.has(period) }
      invariant every period in was_waiting { waiting.has(period) }
      invariant every done in schedule.blocks[..at] {
        is_listed(zone, done, clock, coverage, over, waiting)
      }

      prove is_scheduled(state, name, zone, block)
      period = coverage.period_of(zone, block.start) else continue
      if has_reached(clock, block.end) { over.push(period) } else { waiting.push(period) }
    }
  }
}

// Adds the period of each covered block that has requests and isn't finished.
fn add_unfinished(
  state: State,
  name: Name,
  clock: Moment?,
  coverage: Coverage,
  edit waiting: List<Period>,
) {
  claim every period in old waiting { waiting.has(period) }
  claim if is_valid(state) {
    every period in waiting {
      (old waiting).has(period) or is_waiting(state, name, clock, coverage, period)
    }
  }

  claim if is_valid(state) {
    every zone: Name, start: Moment {
      if state.blocks.progress.row((name, zone, start)) is some(progress)
          and coverage.period_of(zone, start) is some(period) {
        is_due(state.trips, name, zone, progress.block, clock) or waiting.has(period)
      }
    }
  }

  for row in state.blocks.progress.all().under(name) {
    invariant if is_valid(state) {
      every zone: Name, start: Moment {
        if state.blocks.progress.row((name, zone, start)) is some(progress)
            and not _rest.rows_left().has((name, zone, start))
            and coverage.period_of(zone, start) is some(period) {
          is_due(state.trips, name, zone, progress.block, clock) or waiting.has(period)
        }
      }
    }

    (_, zone, start) = row.key()
    period = coverage.period_of(zone, start) else continue
    progress = row.value()
    if state.is_finished(name, zone, progress, clock) { continue }
    proof if is_valid(state) {
      unfinished_block_holds_up_period(state, name, clock, coverage, zone, progress.block, period)
    }

    waiting.push(period)
  }
}

fn put_in_order(edit periods: List<Period>) {
  claim is_in_order(periods)
  claim every period: Period { periods.has(period) == (old periods).has(period) }

  periods.sort()
  periods.dedup()
}

// Whether the zone's block that starts then is covered, and in a ready period.
pub fn Periods.is_used(self, zone: Name, start: Moment) -> Bool {
  claim result == (@coverage.period_of(zone, start) is some(period) and @ready.has(period))

  @coverage.period_of(zone, start) is some(period) and position(@ready, period) is not none
}

pub fn position(sorted: [Period], period: Period) -> Size? {
  claim if is_in_order(sorted) { (result is not none) == sorted.has(period) }

  at = sorted.partition_point(other => other < period)
  if sorted.get(at) == period { at } else { none }
}

// ## For claims

pub spec fn Periods.has(self, key: BlockKey) -> Bool {
  @coverage.period_of(key.1, key.2) is some(period) and @ready.has(period)
}

spec fn is_in_order(periods: [Period]) -> Bool {
  periods.strictly_sorted((first, second) => first < second)
}

spec fn has_block(state: State, name: Name, coverage: Coverage, period: Period) -> Bool {
  opaque
  any zone: Name, block: Block {
    is_scheduled(state, name, zone, block) and coverage.period_of(zone, block.start) == period
  }
}

// One of the period's covered blocks isn't finished.
pub spec fn is_waiting(
  state: State,
  name: Name,
  clock: Moment?,
  coverage: Coverage,
  period: Period,
) -> Bool {
  opaque
  any zone: Name, block: Block {
    is_scheduled(state, name, zone, block)
      and coverage.period_of(zone, block.start) == period
      and not is_due(state.trips, name, zone, block, clock)
  }
}

pub spec fn is_ready(
  state: State,
  name: Name,
  clock: Moment?,
  coverage: Coverage,
  period: Period,
) -> Bool {
  has_block(state, name, coverage, period) and not is_waiting(state, name, clock, coverage, period)
}

spec fn is_listed(
  zone: Name,
  block: Block,
  clock: Moment?,
  coverage: Coverage,
  over: [Period],
  waiting: [Period],
) -> Bool {
  period = coverage.period_of(zone, block.start) else return true
  if has_reached(clock, block.end) { over.has(period) } else { waiting.has(period) }
}

proof fn block_without_row_is_due_when_over(
  state: State,
  name: Name,
  zone: Name,
  block: Block,
  clock: Moment?,
) {
  require is_valid(state), is_scheduled(state, name, zone, block)
  require state.blocks.progress.row((name, zone, block.start)) is none
  claim is_due(state.trips, name, zone, block, clock) == has_reached(clock, block.end)

  // A trip that was requested in the block would be labeled with it, and so have given it a row.
  validity.labels_find_blocks(state, name, zone, block)
  prove every id: Name {
    not (state.trips.row((name, id)) is some(trip) and is_in_block(trip, zone, block.start))
  } by {
    totals.requested_block_has_requests(state.trips, (name, id), (name, zone, block.start))
  }
}

proof fn unfinished_block_holds_up_period(
  state: State,
  name: Name,
  clock: Moment?,
  coverage: Coverage,
  zone: Name,
  block: Block,
  period: Period,
) {
  require is_scheduled(state, name, zone, block), coverage.period_of(zone, block.start) == period
  require not is_due(state.trips, name, zone, block, clock)
  claim is_waiting(state, name, clock, coverage, period)
}

// Each block that has a row and is covered by a ready period, once.
pub spec fn used_blocks(
  state: State,
  name: Name,
  clock: Moment?,
  coverage: Coverage,
) -> [BlockKey] {
  opaque

  claim result.strictly_sorted((first, second) => first < second)
  claim every key: BlockKey {
    result.has(key)
      == (key.0 == name
        and state.blocks.progress.row(key) is not none
        and is_in_ready_period(state, key, clock, coverage))
  }

  keys = state.blocks.progress.entries().map(row => row.0)
  keys.filter(key => key.0 == name and is_in_ready_period(state, key, clock, coverage))
}

spec fn is_in_ready_period(
  state: State,
  key: BlockKey,
  clock: Moment?,
  coverage: Coverage,
) -> Bool {
  period = coverage.period_of(key.1, key.2) else return false
  is_ready(state, key.0, clock, coverage, period)
}

// **Harm.** If a block is used, then so far as the trips themselves show, every covered block of
// its period is finished.
pub proof fn no_period_is_used_early(
  state: State,
  name: Name,
  clock: Moment?,
  coverage: Coverage,
  used: BlockKey,
  zone: Name,
  block: Block,
) {
  require used_blocks(state, name, clock, coverage).has(used),
    is_scheduled(state, name, zone, block)
  require coverage.period_of(zone, block.start) == coverage.period_of(used.1, used.2)
  claim is_due(state.trips, name, zone, block, clock)
}
