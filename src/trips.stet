// One trip, assembled from its events.
import server/store
import ./labels { Label }
import ./rejection { Rejection }
import ./values { Name }

pub data Request { zone: Name, at: Moment, label: Label }

pub type Event = request(Request)

// Other modules can only change a trip through `record`.
pub type Trip { pub readonly request: Request? = none }

pub Trip is store.Row

pub fn Trip.new() -> Trip { Trip {} }

// Returns false if the trip already had this event, and fails if it had a different one of its
// kind.
pub fn Trip.record(edit self, event: Event) -> Bool {
  // Nothing changes a request or its label, once it's recorded.
  claim if old @request is not none { @request == old @request }
  claim if fails or not result { self == old self }

  match event {
    :request(request) => fill(edit @request, request)
  }
}

fn fill<T: Equal + Copy>(edit slot: T?, take value: T) -> Bool {
  if slot is some(earlier) {
    if earlier != value { fail Rejection.conflict }
    return false
  }

  slot = value
  true
}
