// Searches the list of exposed requests, which exposed.stet keeps.
import server/store
import ./conditions { Condition, are_met }
import ./state { RequestKey, State, ZoneKey }
import ./values { Name }

const max_rows_to_skip = 50  // It takes about as long to start another walk.

pub data Found { at: Moment, trip: Name }

// Finds the zone's latest exposed request before `until` at which all of the conditions hold. It
// tries just one of the requests in each stretch of time that a condition rules out.
pub fn find_latest(
  state: State,
  zone: ZoneKey,
  until: Moment,
  washout: Duration,
  wanted: [Condition],
) -> Found? {
  require washout >= 0s
  claim if result is some(found) {
    found.is_listed(state, zone) and are_met(wanted, washout, found.at)
  }

  claim if result is none {
    every at: Moment {
      if is_match(state, zone, washout, wanted, at) { at >= until }
    }
  }

  var end = until
  loop {
    invariant every at: Moment {
      if is_match(state, zone, washout, wanted, at) { not (end <= at < until) }
    }

    match walk_back(state, zone, end, washout, wanted) {
      :found(found) => return found
      :not_found => return none
      :skip_to(earlier) => end = earlier
    }
  }
}

type WalkResult = found(Found) | not_found | skip_to(Moment)

// Reads on through a short stretch, and leaves a long one for the next walk to start beyond.
fn walk_back(
  state: State,
  zone: ZoneKey,
  until: Moment,
  washout: Duration,
  wanted: [Condition],
) -> WalkResult {
  require washout >= 0s
  claim if result is :found(found) {
    found.is_listed(state, zone) and are_met(wanted, washout, found.at)
  }

  claim every at: Moment {
    if is_match(state, zone, washout, wanted, at) and at < until {
      result is :found(_) or (result is :skip_to(end) and at < end)
    }
  }

  var end = until, skipped = 0
  for row in state.exposed.all().under(zone).before(bound(zone, until)).reversed() {
    invariant every at: Moment {
      if is_match(state, zone, washout, wanted, at) and at < until {
        at < end and _rest.rows_left().has((zone.0, zone.1, at))
      }
    }

    at = row.key().2
    prove row.key() == (zone.0, zone.1, at)

    if at < end {
      unmet = wanted.first_where(condition => not condition.holds_at(washout, at))
        else return :found(Found { at, trip: row.value().trip })
      end = unmet.last_end(washout, at) else return :not_found
      skipped = 0
    } else if skipped < max_rows_to_skip {
      skipped += 1
    } else {
      return :skip_to(end)
    }
  }

  :not_found
}

// A proof has to be told where a key of three parts cuts a walk.
fn bound(zone: ZoneKey, until: Moment) -> store.Prefix<RequestKey> {
  claim every at: Moment { result.follows((zone.0, zone.1, at)) == (at < until) }

  key: store.Prefix<RequestKey> = (zone.0, zone.1, until)
  prove every at: Moment { key.follows((zone.0, zone.1, at)) == (at < until) } by {
    prove key.follows((zone.0, zone.1, at)) == (at < until)
  }

  key
}

pub spec fn Found.is_listed(self, state: State, zone: ZoneKey) -> Bool {
  state.exposed.row((zone.0, zone.1, @at)) is some(listed) and listed.trip == @trip
}

spec fn is_match(
  state: State,
  zone: ZoneKey,
  washout: Duration,
  wanted: [Condition],
  at: Moment,
) -> Bool {
  state.exposed.row((zone.0, zone.1, at)) is not none and are_met(wanted, washout, at)
}
