// Sets up an experiment. Repeating a step is harmless, so a client that's unsure what was saved can
// send its whole plan again.
import ./borders
import ./rejection { Rejection }
import ./schedule { Schedule }
import ./state { Experiment, Neighbors, State, ZoneKey }
import ./validity { has_schedule, is_valid }
import ./values { Name, PlanSize, TimeoutSeconds, WashoutSeconds }

// These keep DISCARD, COMPARE and the labeling of a request short. Rejection.too_large quotes them.
const max_zones = 10_000
pub const max_blocks = 1_000_000
const max_neighbors = 100

pub fn create(edit state: State, name: Name, washout: WashoutSeconds, timeout: TimeoutSeconds) {
  claim if is_valid(old state) { is_valid(state) }
  claim fails
    == ((old state).experiments.row(name) is some(was)
      and (was.washout_seconds != washout or was.timeout_seconds != timeout))
  claim if succeeds {
    state.experiments.row(name) is some(now)
      and now.washout_seconds == washout
      and now.timeout_seconds == timeout
  }

  if state.experiments.get(name) is some(existing) {
    if existing.washout_seconds == washout and existing.timeout_seconds == timeout { return }
    fail Rejection.conflict(:earlier_line)
  }

  state.experiments.insert(name, Experiment {
    washout_seconds: washout,
    timeout_seconds: timeout,
    unlisted: :no_trips,
  })
}

pub fn add_schedule(edit state: State, name: Name, zone: Name, schedule: Schedule) {
  claim if is_valid(old state) { is_valid(state) }
  claim succeeds
    == ((old state).experiments.row(name) is some(was)
      and if (old state).schedules.row((name, zone)) is some(earlier) {
        earlier.original() == schedule.blocks
      } else {
        not was.is_started
          and (old state).schedules.count_in(:under(name)) < max_zones
          and was.block_count + schedule.blocks.size <= max_blocks
      })

  claim if succeeds {
    state.schedules.row((name, zone)) is some(now)
      and now.original() == schedule.blocks
      and now.blocks == ((old state).schedules.row((name, zone))?.blocks else schedule.blocks)
  }

  claim state.schedules.differs_only_at((old state).schedules, (name, zone))

  var experiment = state.experiment(name)
  if state.schedules.get((name, zone)) is some(existing) {
    if existing.original() == schedule.blocks { return }
    fail Rejection.conflict(:earlier_line)
  }

  if experiment.is_started { fail Rejection.started }
  if state.schedules.count_under(name) >= max_zones { fail Rejection.too_large }
  if experiment.block_count + schedule.blocks.size > max_blocks { fail Rejection.too_large }

  experiment.block_count += schedule.blocks.size
  state.experiments.put(name, experiment)
  state.schedules.insert((name, zone), Frozen.of(schedule.as_original()))
}

pub fn touch(edit state: State, name: Name, first: Name, second: Name) {
  claim if is_valid(old state) { is_valid(state) }

  // Each zone now touches the other, and no other pair is affected.
  claim if succeeds and not (old state).touches(name, first, second) {
    every other: Name, zone: Name, neighbor: Name {
      state.touches(other, zone, neighbor)
        == ((old state).touches(other, zone, neighbor)
          or (other, zone, neighbor) == (name, first, second)
          or (other, zone, neighbor) == (name, second, first))
    }
  }

  claim succeeds
    == ((old state).experiments.row(name) is some(was)
      and first != second
      and ((old state).touches(name, first, second)
        or (not was.is_started
          and has_room(old state, name, first)
          and has_room(old state, name, second))))

  experiment = state.experiment(name)
  if first == second { fail Rejection.same_zone }

  around_first = state.neighbors_of(name, first)
  around_second = state.neighbors_of(name, second)
  if around_first.has(second) { return }

  if experiment.is_started { fail Rejection.started }
  if not state.schedules.has((name, first)) or not state.schedules.has((name, second)) {
    fail Rejection.unknown_zone(none)
  }

  if max(around_first.size, around_second.size) >= max_neighbors { fail Rejection.too_large }

  state.neighbors.put((name, first), Neighbors { zones: around_first + [second] })
  state.neighbors.put((name, second), Neighbors { zones: around_second + [first] })
}

spec fn has_room(state: State, name: Name, zone: Name) -> Bool {
  state.schedules.row((name, zone)) is not none
    and (state.neighbors.row((name, zone))?.zones.size else 0) < max_neighbors
}

// Fixes the zones and borders, and opens the plan for events. Those are only taken after this, so
// that no label rests on half of a plan. An EXTEND can still add blocks.
pub fn start(edit state: State, name: Name, expected: PlanSize?) {
  spec before = (old state).experiments.row(name)

  claim if is_valid(old state) { is_valid(state) }
  claim if expected is none { succeeds == (before is some(was) and was.block_count > 0) }
  claim if is_valid(old state) { succeeds == can_start(old state, name, expected) }
  claim if succeeds { state.experiments.row(name)?.is_started == true }
  claim if before?.is_started == true { state.experiments.row(name) == before }

  // A refusal changes nothing, and gives the first reason that applies.
  claim if fails { identical(state, old state) }
  claim if is_valid(old state) and fails {
    if before is none {
      fails Rejection.unknown_experiment
    } else if not has_schedule((old state).schedules, name) {
      fails Rejection.no_zones
    } else {
      fails Rejection.plan_mismatch(zone_count, border_count)
        and has_size(old state, name, zone_count, border_count)
    }
  }

  experiment = state.experiment(name)
  if experiment.block_count == 0 { fail Rejection.no_zones }
  if expected is some(size) { check_size(state, name, size) }
  state.experiments.put(name, Experiment { ..experiment, is_started: true })
}

fn check_size(state: State, name: Name, expected: PlanSize) {
  (zone_count, border_count) = (state.schedules.count_under(name), borders.count(state, name))
  if expected.zones != zone_count or expected.borders != border_count {
    fail Rejection.plan_mismatch(zone_count, border_count)
  }
}

// The plan has a schedule, and any numbers that START gave are its own.
pub spec fn can_start(state: State, name: Name, expected: PlanSize?) -> Bool {
  has_schedule(state.schedules, name)
    and if expected is some(size) { has_size(state, name, size.zones, size.borders) }
}

spec fn has_size(state: State, name: Name, zone_count: Int, border_count: Int) -> Bool {
  zone_count == state.schedules.count_in(:under(name))
    and border_count == borders.all(state, name).size
}

// **Harm.** If a plan has only borders that its sender meant, and their number starts it, then none
// of them was lost.
pub proof fn no_border_is_missing(state: State, name: Name, size: PlanSize, meant: [borders.Pair]) {
  require is_valid(state), can_start(state, name, size), size.borders == meant.size
  require every zone: Name, other: Name {
    if state.touches(name, zone, other) { meant.has((zone, other)) or meant.has((other, zone)) }
  }

  claim every (zone, other) in meant { state.touches(name, zone, other) }

  stored = borders.all(state, name)
  pigeonhole(stored, pair => if meant.has(pair) { pair } else { (pair.1, pair.0) }, meant)
}

pub fn discard(edit state: State, name: Name) {
  claim if is_valid(old state) { is_valid(state) }
  claim succeeds == ((old state).experiments.row(name)?.is_started == false)
  claim if succeeds { state.experiments.row(name) is none }

  if state.experiment(name).is_started { fail Rejection.started }
  remove_zones(edit state, name)
  state.experiments.remove(name)
}

fn remove_zones(edit state: State, name: Name) {
  claim identical(state, State {
    ..old state,
    schedules: state.schedules,
    neighbors: state.neighbors,
  })

  claim every key: ZoneKey {
    if key.0 == name and (old state).schedules.row(key) is not none {
      state.schedules.row(key) is none and state.neighbors.row(key) is none
    } else {
      state.has_same_zone(old state, key)
    }
  }

  keys = state.schedules.all().under(name).keys()
  for done, removed in keys {
    invariant every key: ZoneKey {
      if keys[..done].has(key) {
        state.schedules.row(key) is none and state.neighbors.row(key) is none
      } else {
        state.has_same_zone(old state, key)
      }
    }

    state.schedules.remove(removed)
    state.neighbors.remove(removed)
  }
}
