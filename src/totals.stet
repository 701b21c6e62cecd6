// What each reported number should be, added up from the stored trips. This is only for claims, and
// it calls none of the code that keeps the running totals.
import server/store
import ./blocks { BlockKey, Progress }
import ./counts { Counts, one_if }
import ./state { Experiment, TripKey }
import ./trips { Trip }
import ./values { Name }

pub type Trips = store.Table<TripKey, Trip, store.OnDisk>

pub type Scope = experiment(Name) | block(BlockKey)

pub spec fn Scope.has(self, key: TripKey, trip: Trip) -> Bool {
  match self {
    :experiment(name) => key.0 == name
    :block((name, zone, start)) => key.0 == name and is_in_block(trip, zone, start)
  }
}

// Whether the trip's label puts it in the block of this zone that starts then.
pub spec fn is_in_block(trip: Trip, zone: Name, start: Moment) -> Bool {
  trip.request is some(request) and request.zone == zone and request.label.block()?.start == start
}

// Those from `completed` on are about the included trips.
pub type Figure =
  | awaiting_request
  | requests
  | included
  | recent_switch
  | neighbor
  | unscheduled
  | completed
  | cancelled
  | not_ended_in_time
  | fares
  | pickups
  | wait_ms

// What one trip adds to the figure.
pub spec fn Figure.of_trip(self, trip: Trip) -> Int {
  request = trip.request else return one_if(self is :awaiting_request)
  is_included = request.label is :included(_)
  over = min(trip.ending?.at else request.deadline, request.deadline)
  ending = if is_included and over < request.deadline { trip.ending?.kind } else { none }
  pickup = trip.picked_up_at else over
  has_wait = is_included and request.at <= pickup < over
  match self {
    :awaiting_request => 0
    :requests => 1
    :included => one_if(is_included)
    :recent_switch => one_if(request.label is :tainted(_, :recent_switch))
    :neighbor => one_if(request.label is :tainted(_, :neighbor))
    :unscheduled => one_if(request.label is :unscheduled)
    :completed => one_if(ending is some(:completed(_)))
    :cancelled => one_if(ending is some(:cancelled))
    :not_ended_in_time => one_if(is_included and ending is none)
    :fares => if ending is some(:completed(fare)) { fare } else { 0 }
    :pickups => one_if(has_wait)
    :wait_ms => if has_wait { (pickup - request.at).ms() } else { 0 }
  }
}

pub spec fn total(trips: Trips, scope: Scope, figure: Figure) -> Int {
  opaque
  trips.entries().sum(((key, trip)) => part(key, trip, scope, figure))
}

pub spec fn part(key: TripKey, trip: Trip?, scope: Scope, figure: Figure) -> Int {
  opaque
  if trip is some(stored) and scope.has(key, stored) { figure.of_trip(stored) } else { 0 }
}

// The running total that an experiment keeps for the figure, if it keeps one.
pub spec fn Figure.in_experiment(self, experiment: Experiment) -> Int? {
  if self is :awaiting_request {
    experiment.awaiting_request
  } else {
    @in_counts(experiment.counts)
  }
}

// A block with no row has nothing but zeros.
pub spec fn Figure.in_block(self, row: Progress?) -> Int {
  Progress { counts, tally, .. } = row else return 0
  match self {
    :completed => tally.completed
    :cancelled => tally.cancelled
    :not_ended_in_time => counts.included - tally.completed - tally.cancelled
    :fares => tally.fares
    :pickups => tally.pickups
    :wait_ms => tally.wait_ms
    else => @in_counts(counts) else 0
  }
}

spec fn Figure.in_counts(self, counts: Counts) -> Int? {
  match self {
    :requests => counts.included + counts.recent_switch + counts.neighbor + counts.unscheduled
    :included => counts.included
    :recent_switch => counts.recent_switch
    :neighbor => counts.neighbor
    :unscheduled => counts.unscheduled
    else => none
  }
}

// Changing one trip changes each total by just that trip's part.
pub proof fn totals_follow_one_trip(
  before: Trips,
  after: Trips,
  key: TripKey,
  scope: Scope,
  figure: Figure,
) {
  require after.differs_only_at(before, key)
  claim total(after, scope, figure) - part(key, after.row(key), scope, figure)
    == total(before, scope, figure) - part(key, before.row(key), scope, figure)

  others_are_the_same(before, after, key)
  total_splits(before, key, scope, figure)
  total_splits(after, key, scope, figure)
}

pub proof fn requested_block_has_requests(trips: Trips, key: TripKey, block: BlockKey) {
  claim if trips.row(key) is some(trip) and Scope.block(block).has(key, trip) {
    total(trips, :block(block), :requests) >= 1
  }

  total_splits(trips, key, :block(block), :requests)
  prove every (other, trip) in others(trips, key) {
    part(other, trip, :block(block), :requests) >= 0
  }
}

spec fn others(trips: Trips, key: TripKey) -> [(TripKey, Trip)] {
  trips.entries().filter(entry => entry.0 != key)
}

proof fn others_are_the_same(before: Trips, after: Trips, key: TripKey) {
  require after.differs_only_at(before, key)
  claim identical(others(before, key), others(after, key))
}

proof fn total_splits(trips: Trips, key: TripKey, scope: Scope, figure: Figure) {
  claim total(trips, scope, figure)
    == part(key, trips.row(key), scope, figure)
      + others(trips, key).sum(((other, trip)) => part(other, trip, scope, figure))

  entries = trips.entries()
  if entries.find_where(entry => entry.0 == key) is some(at) {
    prove every i in 0..entries.size { i == at or entries[i].0 != key }
  }
}
