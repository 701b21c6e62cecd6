// The stored data, and the rules that every change to it has to follow.
import server/saved_state
import server/store
import ./blocks { Blocks, Progress }
import ./counts { Counts }
import ./rejection { Rejection }
import ./schedule { Schedule }
import ./trips { Trip, has_reached }
import ./validity { is_due, is_scheduled, is_valid }
import ./values { Name, TimeoutSeconds, WashoutSeconds }

// Which of an experiment's trips were saved before `State.exposed` existed, and may be missing from
// it.
pub type Unlisted = all_trips | trips_from(Name) | no_trips

pub data Experiment {
  washout_seconds: WashoutSeconds,
  timeout_seconds: TimeoutSeconds,
  block_count: Size = 0,
  is_started: Bool = false,
  clock: Moment? = none,  // The sender has promised that every event before this has been sent.
  counts: Counts = Counts {},
  awaiting_request: Size = 0,  // The number of trips that have other events, but no request yet.
  late_events: Size = 0,
  unlisted: Unlisted = :all_trips,  // The default is for rows that were saved without this field.
}

pub type ZoneKey = (Name, Name)             // The experiment and the zone.
pub type TripKey = (Name, Name)             // The experiment and the trip.
pub type RequestKey = (Name, Name, Moment)  // The experiment, and a request's zone and time.

// One of the trips that were requested there and then. They all have the same label.
pub data Exposed { trip: Name }

// The zones that touch one zone. Each of them lists that zone too.
pub data Neighbors { zones: List<Name> = [] }

// The store rebuilds this at each start, so it covers data that was saved before it was added.
pub data NeighborIndexes { experiment: store.Index<Name> }

pub NeighborIndexes is store.Indexes<ZoneKey, Neighbors> {
  fn add_keys(edit self, key: ZoneKey, around: Neighbors) {
    @experiment.add_amount(key.0, around.zones.size)
  }
}

pub data State {
  experiments: store.Table<Name, Experiment> = store.Table(),
  // A schedule may be long, and is read for every request, so it's shared instead of copied.
  schedules: store.Table<ZoneKey, Frozen<Schedule>> = store.Table(),
  neighbors: store.Table<ZoneKey, Neighbors, store.InMemory, NeighborIndexes> = store.Table(),
  trips: store.Table<TripKey, Trip, store.OnDisk> = store.Table(),
  blocks: Blocks = Blocks(),
  exposed: store.Table<RequestKey, Exposed, store.OnDisk> = store.Table(),  // See exposed.stet.
}

pub State is store.Tables

pub const database = saved_state.Database<State>.new()

pub State is saved_state.Stored {
  // This runs after every change, and nothing is saved if a rule is broken.
  fn rules(before: State, after: State, edit tx: saved_state.Tx) {
    kept_plans =
      tx.keeps_rule("a started plan only gains blocks, at a zone's end", keeps_plans(before, after))
    proved require kept_plans

    kept_requests =
      tx.keeps_rule("a request and its label never change", keeps_requests(before, after))
    proved require kept_requests

    // These two are only checked. What's proved of them is in `is_valid`.
    tx.guard_rule("every request is counted once", counts_requests(before, after))
    tx.guard_rule("a block waits for each of its trips", waits_for_trips(before, after))

    // Only the tests that break a rule on purpose skip this.
    if not tx.skips_proof {
      proved require if is_valid(before) { is_valid(after) }
    }
  }
}

fn keeps_plans(before: State, after: State) -> Bool {
  after.schedules.all_changes(before.schedules, (key, earlier, later) => {
    not before.has_started(key.0)
      or (earlier is some(was) and later is some(now) and now.begins_with(was))
  })
    and after.neighbors.all_changes(before.neighbors, (key, _, _) => not before.has_started(key.0))
    and after.experiments.all_changes(before.experiments, (_, earlier, later) => {
      started = earlier else return true
      not started.is_started or (later is some(now) and now.has_plan_of(started))
    })
}

fn keeps_requests(before: State, after: State) -> Bool {
  after.trips.all_changes(before.trips, (_, earlier, later) => {
    earlier?.request is none or earlier?.request == later?.request
  })
}

fn counts_requests(before: State, after: State) -> Bool {
  after.trips.total_change(before.trips, trip => if trip.request is none { 0 } else { 1 })
    == after.experiments.total_change(before.experiments, row => row.counts.requests())
}

fn waits_for_trips(before: State, after: State) -> Bool {
  after.trips.all_changes(before.trips, (key, _, later) => {
    later is some(trip) and after.blocks.waits_for(key.0, key.1, trip)
  })
    and after.blocks.keeps_waiting(before.blocks, (name, id) => {
      after.trips.get((name, id)) is some(trip) and trip.ending_in_time() is not none
    })
}

fn Experiment.has_plan_of(self, other: Experiment) -> Bool {
  @is_started == other.is_started
    and @washout_seconds == other.washout_seconds
    and @timeout_seconds == other.timeout_seconds
}

fn State.has_started(self, name: Name) -> Bool { @experiments.get(name)?.is_started == true }

pub fn State.experiment(self, name: Name) -> Experiment {
  @experiments.get(name) else fail Rejection.unknown_experiment
}

pub fn State.started_experiment(self, name: Name) -> Experiment {
  experiment = @experiment(name)
  if not experiment.is_started { fail Rejection.not_started }
  experiment
}

pub fn State.neighbors_of(self, name: Name, zone: Name) -> List<Name> {
  @neighbors.get((name, zone))?.zones else []
}

pub fn State.is_finished(self, name: Name, zone: Name, progress: Progress, clock: Moment?) -> Bool {
  spec is_known = is_valid(self) and is_scheduled(self, name, zone, progress.block)
  proved require if is_valid(self) { progress == @blocks.progress_of(name, zone, progress.block) }

  // A block is never finished early, and never held back.
  claim if is_known { result == is_due(@trips, name, zone, progress.block, clock) }

  proof if is_known {
    validity.labels_find_blocks(self, name, zone, progress.block)
  }

  // Most blocks ended over a timeout ago, and for those there's no need to read the disk.
  experiment = @experiments.get(name) else panic("every block belongs to an experiment")
  has_reached(clock, progress.block.end + Duration.from_seconds(experiment.timeout_seconds))
    or @blocks.is_finished(name, zone, progress, clock)
}

// Reads every row that's on disk, which is the only way to learn whether one is damaged.
pub fn State.read_disk_rows(self) {
  for _ in @trips.all() {}
  for _ in @exposed.all() {}
  @blocks.read_disk_rows()
}

// ## For claims

pub spec fn Unlisted.has(self, id: Name) -> Bool {
  self is :all_trips or (self is :trips_from(first) and first <= id)
}

pub spec fn State.touches(self, name: Name, zone: Name, other: Name) -> Bool {
  @neighbors.row((name, zone)) is some(around) and around.zones.has(other)
}

pub spec fn State.has_same_zone(self, other: State, key: ZoneKey) -> Bool {
  identical(@schedules.row(key), other.schedules.row(key))
    and identical(@neighbors.row(key), other.neighbors.row(key))
}

// The zone is as it was, apart from any blocks that were added to the end of its schedule.
spec fn State.has_kept_zone(self, earlier: State, key: ZoneKey) -> Bool {
  identical(@neighbors.row(key), earlier.neighbors.row(key))
    and match (earlier.schedules.row(key), @schedules.row(key)) {
      (some(was), some(now)) => now.begins_with(was)
      (none, none) => true
      else => false
    }
}

pub spec fn State.has_started_plans_of(self, earlier: State) -> Bool {
  every name: Name {
    if earlier.experiments.row(name) is some(was) and was.is_started {
      @experiments.row(name) is some(now)
        and now.has_plan_of(was)
        and every zone: Name { @has_kept_zone(earlier, (name, zone)) }
    }
  }
}

pub spec fn State.has_requests_of(self, earlier: State) -> Bool {
  every key: TripKey {
    if earlier.trips.row(key)?.request is some(request) { @trips.row(key)?.request == request }
  }
}

pub spec fn State.is_behind_clock(self, name: Name, at: Moment) -> Bool {
  @experiments.row(name)?.clock is some(clock) and at < clock
}
