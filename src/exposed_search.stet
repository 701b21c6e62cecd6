// Searches the list of exposed requests, which exposed.stet keeps.
import server/store
import ./conditions { Condition, are_met }
import ./state { RequestKey, State }
import ./values { Name }

const max_rows_to_skip = 50  // It takes about as long to start another walk.

pub data ExposedRequest { at: Moment, trip: Name }

// Finds the zone's latest exposed request before `until` at which all of the conditions hold. It
// tries just one of the requests in each stretch of time that a condition rules out.
pub fn find_latest(
  state: State,
  name: Name,
  zone: Name,
  until: Moment,
  washout: Duration,
  wanted: [Condition],
) -> ExposedRequest? {
  require washout >= 0s
  claim if result is some(found) {
    found.is_listed(state, name, zone) and are_met(wanted, washout, found.at)
  }

  claim if result is none {
    every at: Moment {
      if is_match(state, name, zone, washout, wanted, at) { at >= until }
    }
  }

  var end = until
  loop {
    invariant every at: Moment {
      if is_match(state, name, zone, washout, wanted, at) { not (end <= at < until) }
    }

    match walk_back(state, name, zone, end, washout, wanted) {
      :found(found) => return found
      :not_found => return none
      :skip_to(earlier) => end = earlier
    }
  }
}

type WalkResult = found(ExposedRequest) | not_found | skip_to(Moment)

// Reads on through a short stretch, and leaves a long one for the next walk to start beyond.
fn walk_back(
  state: State,
  name: Name,
  zone: Name,
  until: Moment,
  washout: Duration,
  wanted: [Condition],
) -> WalkResult {
  require washout >= 0s
  claim if result is :found(found) {
    found.is_listed(state, name, zone) and are_met(wanted, washout, found.at)
  }

  claim every at: Moment {
    if is_match(state, name, zone, washout, wanted, at) and at < until {
      result is :found(_) or (result is :skip_to(end) and at < end)
    }
  }

  var end = until, skipped = 0
  for row in state.exposed.all().under((name, zone)).before(bound(name, zone, until)).reversed() {
    invariant every at: Moment {
      if is_match(state, name, zone, washout, wanted, at) and at < until {
        at < end and _rest.rows_left().has((name, zone, at))
      }
    }

    at = row.key().2
    prove row.key() == (name, zone, at)

    if at < end {
      unmet = wanted.first_where(condition => not condition.holds_at(washout, at))
        else return :found(ExposedRequest { at, trip: row.value().trip })
      end = unmet.last_end(washout, at) else return :not_found
      skipped = 0
    } else if skipped < max_rows_to_skip {
      skipped += 1
    } else {
      return :skip_to(end)
    }
  }

  :not_found
}

// A proof has to be told where a key of three parts cuts a walk.
fn bound(name: Name, zone: Name, until: Moment) -> store.Prefix<RequestKey> {
  claim every at: Moment { result.follows((name, zone, at)) == (at < until) }

  key: store.Prefix<RequestKey> = (name, zone, until)
  prove every at: Moment { key.follows((name, zone, at)) == (at < until) } by {
    prove key.follows((name, zone, at)) == (at < until)
  }

  key
}

pub spec fn ExposedRequest.is_listed(self, state: State, name: Name, zone: Name) -> Bool {
  state.exposed.row((name, zone, @at)) is some(listed) and listed.trip == @trip
}

spec fn is_match(
  state: State,
  name: Name,
  zone: Name,
  washout: Duration,
  wanted: [Condition],
  at: Moment,
) -> Bool {
  state.exposed.row((name, zone, at)) is not none and are_met(wanted, washout, at)
}
