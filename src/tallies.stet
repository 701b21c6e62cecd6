// What became of a block's included trips.
import ./trips { Event, Trip }

// A sum of fares or waits, which may be too large for a Size.
pub type Total = Int where it >= 0

pub data Tally {
  completed: Size = 0,
  cancelled: Size = 0,
  fares: Total = 0,
  pickups: Size = 0,
  wait_ms: Total = 0,
}

// One trip's part of its block's tally.
pub fn share_of(trip: Trip) -> Tally {
  // An excluded trip affects no measure, and no trip has two outcomes.
  claim if trip.request?.label is not some(:included(_)) { result == Tally {} }
  claim result.completed + result.cancelled <= 1

  if trip.request?.label is not some(:included(_)) { return Tally {} }
  outcome = match trip.ending_in_time()?.kind {
    some(:completed(fare)) => Tally { completed: 1, fares: fare }
    some(:cancelled) => Tally { cancelled: 1 }
    none => Tally {}
  }

  wait = trip.wait() else return outcome
  Tally { ..outcome, pickups: 1, wait_ms: wait.ms() }
}

// An event can take something away, as when a cancellation turns out to have come before the
// pickup. So a trip's whole share is replaced.
pub fn Tally.replacing(self, earlier: Tally, later: Tally) -> Tally {
  claim if earlier == later { result == self }

  Tally {
    completed: @completed - earlier.completed + later.completed,
    cancelled: @cancelled - earlier.cancelled + later.cancelled,
    fares: @fares - earlier.fares + later.fares,
    pickups: @pickups - earlier.pickups + later.pickups,
    wait_ms: @wait_ms - earlier.wait_ms + later.wait_ms,
  }
}

// Once a trip is over by the clock, only a late event can change its share or when it was over.
pub proof fn punctual_events_change_nothing(trip: Trip, event: Event, clock: Moment) {
  require trip.over_at() is some(over) and over <= clock
  require event.at() >= clock and not trip.contradicts(event)
  claim share_of(trip.including(event)) == share_of(trip)
  claim trip.including(event).over_at() == trip.over_at()
}
