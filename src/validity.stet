// What's true of the stored data after any series of commands. `State.rules` has every change prove
// that it keeps this true, so a claim about a command or a query may start from it. It never runs.
import server/store
import ./blocks { BlockKey, Blocks }
import ./labels { Label }
import ./schedule { Block, Schedule }
import ./state { RequestKey, State, TripKey, ZoneKey }
import ./tallies { share_of }
import ./totals { Figure, Trips, is_in_block, total }
import ./trips { Event, Request, Trip }
import ./values { Name }

pub spec fn is_valid(state: State) -> Bool {
  is_valid_apart_from_exposed(state) and lists_exposed_requests(state)
}

// The same, except that this trip's request may still have to be listed as exposed.
pub spec fn is_valid_once_listed(state: State, key: TripKey) -> Bool {
  is_valid_apart_from_exposed(state) and lists_other_exposed_requests(state, key)
}

spec fn is_valid_apart_from_exposed(state: State) -> Bool {
  has_valid_plans(state)
    and lists_neighbors_once(state)
    and knows_if_scheduled(state)
    and has_no_early_clocks(state)
    and has_right_labels(state)
    and has_only_scheduled_blocks(state)
    and knows_deadlines(state.blocks, state.trips)
    and knows_endings(state.blocks, state.trips)
    and blocks_add_up(state.blocks, state.trips)
    and experiments_add_up(state)
    and has_no_empty_trips(state.trips)
}

pub proof fn new_state_is_valid() { claim is_valid(State {}) }

// Zones touch both ways, and only if they have schedules. A discarded plan leaves nothing behind.
pub spec fn has_valid_plans(state: State) -> Bool {
  (every name: Name, zone: Name, other: Name {
    if state.touches(name, zone, other) {
      state.touches(name, other, zone) and state.schedules.row((name, other)) is not none
    }
  })
    and every key: ZoneKey {
      if state.schedules.row(key) is not none { state.experiments.row(key.0) is not none }
    }
}

// No zone lists a neighbor twice, or lists itself.
pub spec fn lists_neighbors_once(state: State) -> Bool {
  every key: ZoneKey {
    if state.neighbors.row(key) is some(around) {
      around.zones.all_distinct(zone => zone) and not around.zones.has(key.1)
    }
  }
}

pub spec fn knows_if_scheduled(state: State) -> Bool {
  every name: Name {
    if state.experiments.row(name) is some(experiment) {
      (experiment.block_count > 0) == has_schedule(state.schedules, name)
    }
  }
}

// One of the experiment's zones has a block.
pub spec fn has_schedule(schedules: store.Table<ZoneKey, Frozen<Schedule>>, name: Name) -> Bool {
  opaque
  any zone: Name {
    schedules.row((name, zone)) is some(schedule) and schedule.blocks.size > 0
  }
}

pub spec fn has_no_early_clocks(state: State) -> Bool {
  every name: Name {
    if state.experiments.row(name) is some(experiment) {
      experiment.is_started or experiment.clock is none
    }
  }
}

// ## Labels

pub spec fn has_right_labels(state: State) -> Bool {
  every key: TripKey {
    if state.trips.row(key)?.request is some(request) { follows_plan(state, key.0, request) }
  }
}

// The experiment has started, and the request has the deadline and the label that its plan gives.
pub spec fn follows_plan(state: State, name: Name, request: Request) -> Bool {
  opaque
  experiment = state.experiments.row(name) else return false
  washout = Duration.from_seconds(experiment.washout_seconds)
  experiment.is_started
    and request.deadline == request.at + Duration.from_seconds(experiment.timeout_seconds)
    and is_right_label(state, (name, request.zone), request.at - washout, request.at, request.label)
}

// This is README.md's table of labels, for a request whose washout began at `since`.
pub spec fn is_right_label(
  state: State,
  key: ZoneKey,
  since: Moment,
  at: Moment,
  label: Label,
) -> Bool {
  schedule = state.schedules.row(key) else return label is :unscheduled
  block = label.block()
    else return not any block in schedule.blocks { block.start <= at < block.end }
  schedule.blocks.has(block)
    and block.start <= at < block.end
    and if not schedule.always_had(block.arm, since, at) {
      label is :tainted(_, :recent_switch)
    } else if any other: Name {
      state.touches(key.0, key.1, other)
        and state.schedules.row((key.0, other)) is some(theirs)
        and not theirs.always_had(block.arm, since, at)
    } {
      label is :tainted(_, :neighbor)
    } else {
      label is :included(_)
    }
}

// **Harm.** Two trips that were requested in the same zone at the same time are in the same group,
// whatever became of them and whenever their events arrived.
pub proof fn group_depends_only_on_request(state: State, name: Name, first: Name, second: Name) {
  require is_valid(state)
  claim if state.trips.row((name, first))?.request is some(one)
      and state.trips.row((name, second))?.request is some(other)
      and one.zone == other.zone
      and one.at == other.at {
    one.label == other.label
  }
}

// Every exposed request is listed, unless its trip is still to be looked at, and all that's listed
// is a recorded request.
pub spec fn lists_exposed_requests(state: State) -> Bool {
  opaque
  (every key: TripKey {
    if state.experiments.row(key.0) is some(experiment) and not experiment.unlisted.has(key.1) {
      is_listed_if_exposed(state, key)
    }
  }) and lists_only_requests(state)
}

pub spec fn lists_other_exposed_requests(state: State, pending: TripKey) -> Bool {
  opaque
  (every key: TripKey {
    if state.experiments.row(key.0) is some(experiment) and not experiment.unlisted.has(key.1) {
      key == pending or is_listed_if_exposed(state, key)
    }
  }) and lists_only_requests(state)
}

pub spec fn is_listed_if_exposed(state: State, key: TripKey) -> Bool {
  if state.trips.row(key)?.request is some(request)
      and is_exposed(state, key.0, request.zone, request.at) {
    state.exposed.row((key.0, request.zone, request.at)) is not none
  }
}

pub spec fn lists_only_requests(state: State) -> Bool {
  every key: RequestKey {
    if state.exposed.row(key) is some(listed) {
      state.trips.row((key.0, listed.trip))?.request is some(request)
        and request.zone == key.1
        and request.at == key.2
    }
  }
}

pub spec fn is_exposed(state: State, name: Name, zone: Name, at: Moment) -> Bool {
  own = state.schedules.row((name, zone)) else return false
  own.is_over_at(at) or any other: Name {
    state.touches(name, zone, other)
      and state.schedules.row((name, other)) is some(theirs)
      and theirs.is_over_at(at)
  }
}

// ## Running totals

pub spec fn blocks_add_up(blocks: Blocks, trips: Trips) -> Bool {
  opaque
  every key: BlockKey, figure: Figure {
    figure.in_block(blocks.progress.row(key)) == total(trips, :block(key), figure)
  }
}

pub spec fn experiments_add_up(state: State) -> Bool {
  opaque
  every name: Name, figure: Figure {
    (experiment, sum) = (state.experiments.row(name), total(state.trips, :experiment(name), figure))
    (experiment?.is_started == true or sum == 0)
      and if experiment is some(row) and figure.in_experiment(row) is some(kept) { kept == sum }
  }
}

// A trip is only stored once it has an event.
pub spec fn has_no_empty_trips(trips: Trips) -> Bool {
  every key: TripKey { trips.row(key) != Trip() }
}

// ## When a block is finished

pub spec fn is_scheduled(state: State, name: Name, zone: Name, block: Block) -> Bool {
  state.schedules.row((name, zone)) is some(schedule) and schedule.blocks.has(block)
}

pub spec fn has_only_scheduled_blocks(state: State) -> Bool {
  every key: BlockKey {
    if state.blocks.progress.row(key) is some(progress) {
      state.experiments.row(key.0)?.is_started == true
        and progress.block.start == key.2
        and is_scheduled(state, key.0, key.1, progress.block)
    }
  }
}

// A block has the deadline of each of its trips that hasn't ended in time, and no others.
pub spec fn knows_deadlines(blocks: Blocks, trips: Trips) -> Bool {
  opaque
  every key: BlockKey, deadline: Moment, id: Name {
    blocks.is_unended(key, deadline, id)
      == (trips.row((key.0, id)) is some(trip)
        and is_in_block(trip, key.1, key.2)
        and trip.request?.deadline == deadline
        and trip.ending_in_time() is none)
  }
}

// A block's `last_ending` is the latest that one of its trips ended in time.
pub spec fn knows_endings(blocks: Blocks, trips: Trips) -> Bool {
  opaque
  (every key: BlockKey, id: Name {
    if ending_in(trips, key, id) is some(at) {
      blocks.progress.row(key)?.last_ending is some(last) and at <= last
    }
  })
    and every key: BlockKey {
      if blocks.progress.row(key)?.last_ending is some(last) {
        any id: Name { ending_in(trips, key, id) == last }
      }
    }
}

// When the trip ended, if it's in this block and ended in time.
spec fn ending_in(trips: Trips, key: BlockKey, id: Name) -> Moment? {
  trip = try trips.row((key.0, id))
  if is_in_block(trip, key.1, key.2) { trip.ending_in_time()?.at } else { none }
}

pub spec fn was_requested_in(trip: Trip, zone: Name, block: Block) -> Bool {
  trip.request is some(request) and request.zone == zone and block.start <= request.at < block.end
}

// The block is over, and each trip that was requested in it has ended or timed out. This reads
// only the trips, and not their labels or what's kept for the block.
pub spec fn is_due(trips: Trips, name: Name, zone: Name, block: Block, clock: Moment?) -> Bool {
  opaque
  now = clock else return false
  block.end <= now and every id: Name {
    if trips.row((name, id)) is some(trip) and was_requested_in(trip, zone, block) {
      (trip.ending is some(ending) and ending.at <= now)
        or (trip.request is some(request) and request.deadline <= now)
    }
  }
}

// A trip is in the block that it was requested in, and in no other.
pub proof fn labels_find_blocks(state: State, name: Name, zone: Name, block: Block) {
  require is_valid(state), is_scheduled(state, name, zone, block)
  claim every id: Name {
    if state.trips.row((name, id)) is some(trip) {
      is_in_block(trip, zone, block.start) == was_requested_in(trip, zone, block)
    }
  }
}

// An event that isn't late can only be for a finished block if its trip is already over.
pub proof fn punctual_event_spares_block(
  state: State,
  name: Name,
  id: Name,
  event: Event,
  zone: Name,
  block: Block,
) {
  spec earlier = state.trips.row((name, id)) else Trip()
  spec later = earlier.including(event)

  require is_valid(state), has_summary(state, name, zone, block)
  require not state.is_behind_clock(name, event.at()), not earlier.contradicts(event)
  require if event is :request(request) { follows_plan(state, name, request) }

  claim if is_in_block(later, zone, block.start) or was_requested_in(later, zone, block) {
    later.request == earlier.request
      and later.ending_in_time() == earlier.ending_in_time()
      and share_of(later) == share_of(earlier)
      and if later.ending_in_time() is some(ending) {
        state.blocks.progress_of(name, zone, block).last_ending is some(last) and ending.at <= last
      }
  }

  labels_find_blocks(state, name, zone, block)
  prove if is_in_block(earlier, zone, block.start) {
    ending_in(state.trips, (name, zone, block.start), id) == earlier.ending_in_time()?.at
  }
}

// Every block that was finished still is, with the same numbers, so its summary hasn't changed.
pub spec fn keeps_summaries(before: State, after: State) -> Bool {
  every name: Name, zone: Name, block: Block {
    if has_summary(before, name, zone, block) {
      has_summary(after, name, zone, block)
        and after.blocks.progress_of(name, zone, block)
          == before.blocks.progress_of(name, zone, block)
    }
  }
}

// **Harm.** A reader can tell when a block that was finished has been corrected or reopened.
pub spec fn flags_corrections(before: State, after: State) -> Bool {
  every name: Name, zone: Name, block: Block {
    was = before.blocks.progress_of(name, zone, block)
    now = after.blocks.progress_of(name, zone, block)
    if has_summary(before, name, zone, block) {
      now == was or now.late_events == was.late_events + 1
    }
  }
}

pub spec fn has_summary(state: State, name: Name, zone: Name, block: Block) -> Bool {
  is_scheduled(state, name, zone, block)
    and is_due(state.trips, name, zone, block, state.experiments.row(name)?.clock)
}
