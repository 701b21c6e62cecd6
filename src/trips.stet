// One trip, assembled from its events. They may arrive in any order, so it keeps each one as it was
// sent, and what became of the trip is worked out from their times.
import server/store
import ./labels { Label }
import ./rejection { Rejection }
import ./values { Fare, Name }

// The trip times out at `deadline`, unless it ends before then.
pub data Request { zone: Name, at: Moment, deadline: Moment, label: Label }

pub type EndingKind = completed(Fare) | cancelled
pub data Ending { at: Moment, kind: EndingKind }

pub type Event = request(Request) | pickup(Moment) | end(Ending)

pub fn Event.at(self) -> Moment {
  match self {
    :request(request) => request.at
    :pickup(at) => at
    :end(ending) => ending.at
  }
}

pub type Outcome = awaiting_request | open | completed | cancelled | timed_out

// Other modules can only change a trip through `record`.
pub type Trip {
  pub readonly request: Request? = none,
  pub readonly picked_up_at: Moment? = none,
  pub readonly ending: Ending? = none,
}

pub Trip is store.Row

pub fn Trip.new() -> Trip { Trip {} }

// Returns false if the trip already had this event, and fails if it had a different one of its
// kind.
pub fn Trip.record(edit self, event: Event) -> Bool {
  // Nothing changes a request or its label, once it's recorded.
  claim if old @request is not none { @request == old @request }
  claim if fails or not result { self == old self }
  claim if succeeds { self == (old self).including(event) }
  claim fails == (old self).contradicts(event)

  match event {
    :request(request) => fill(edit @request, request)
    :pickup(at) => fill(edit @picked_up_at, at)
    :end(ending) => fill(edit @ending, ending)
  }
}

pub spec fn Trip.including(self, event: Event) -> Trip {
  match event {
    :request(request) => Trip { ..self, request }
    :pickup(at) => Trip { ..self, picked_up_at: at }
    :end(ending) => Trip { ..self, ending }
  }
}

pub spec fn Trip.contradicts(self, event: Event) -> Bool {
  match event {
    :request(request) => @request is some(earlier) and earlier != request
    :pickup(at) => @picked_up_at is some(earlier) and earlier != at
    :end(ending) => @ending is some(earlier) and earlier != ending
  }
}

fn fill<T: Equal + Copy>(edit slot: T?, take value: T) -> Bool {
  if slot is some(earlier) {
    if earlier != value { fail Rejection.conflict(:earlier_line) }
    return false
  }

  slot = value
  true
}

pub fn Trip.is_awaiting_request(self) -> Bool {
  @request is none and (@picked_up_at is not none or @ending is not none)
}

// An ending at or after the deadline is kept, but the trip has timed out all the same. Otherwise
// the result would depend on whether the ending or the clock reached the server first.
pub fn Trip.ending_in_time(self) -> Ending? {
  (request, ending) = (try @request, try @ending)
  if ending.at < request.deadline { ending } else { none }
}

// When the trip ended or times out, as far as is known.
pub fn Trip.over_at(self) -> Moment? { @ending_in_time()?.at else @request?.deadline }

pub fn Trip.outcome(self, clock: Moment?) -> Outcome {
  // A trip times out exactly when the clock reaches its deadline and it didn't end before that.
  claim (result is :timed_out)
    == (@request is some(request)
      and clock is some(now)
      and request.deadline <= now
      and not (@ending is some(ending) and ending.at < request.deadline))

  // One that ended before its deadline has that ending, whatever the clock says.
  spec in_time =
    @request is some(request) and @ending is some(ending) and ending.at < request.deadline
  claim (result is :completed) == (in_time and @ending?.kind is some(:completed(_)))
  claim (result is :cancelled) == (in_time and @ending?.kind is some(:cancelled))
  claim (result is :awaiting_request) == (@request is none)

  request = @request else return :awaiting_request
  match @ending_in_time()?.kind {
    some(:completed(_)) => :completed
    some(:cancelled) => :cancelled
    none => if has_reached(clock, request.deadline) { :timed_out } else { :open }
  }
}

// The clock is none until it's first set.
pub fn has_reached(clock: Moment?, moment: Moment) -> Bool { clock is some(now) and moment <= now }

// How long the rider waited. A pickup only counts between the request and the end of the trip.
pub fn Trip.wait(self) -> Duration? {
  claim if result is some(wait) { wait >= 0s }

  (request, pickup) = (try @request, try @picked_up_at)
  if request.at <= pickup < (try @over_at()) { pickup - request.at } else { none }
}
