// A request is *exposed* if it was made after the last block of its zone, or of one that touches
// it. Only then could an EXTEND affect its label. Such requests are listed by zone and time, so
// that an EXTEND needn't read every trip, and other requests needn't pay for an index.
import server/rules
import server/store
import ./conditions { Condition, are_met }
import ./events
import ./state { Experiment, Exposed, RequestKey, State, Unlisted, ZoneKey, database }
import ./trips { Request }
import ./validity { is_listed_if_exposed, is_valid, lists_only_requests }
import ./values { Name }

pub fn add(edit state: State, name: Name, id: Name, request: Request) {
  state.exposed.put((name, request.zone, request.at), Exposed { trip: id })
}

// ## Searching

const max_rows_to_skip = 50  // It takes about as long to start another walk.

pub data Found { at: Moment, trip: Name }

// Finds the zone's latest exposed request before `until` at which all of the conditions hold. It
// tries just one of the requests in each stretch of time that a condition rules out.
pub fn find_latest(
  state: State,
  zone: ZoneKey,
  until: Moment,
  washout: Duration,
  wanted: [Condition],
) -> Found? {
  require washout >= 0s
  claim if result is some(found) {
    found.is_listed(state, zone) and are_met(wanted, washout, found.at)
  }

  claim if result is none {
    every at: Moment {
      if is_match(state, zone, washout, wanted, at) { at >= until }
    }
  }

  var end = until
  loop {
    invariant every at: Moment {
      if is_match(state, zone, washout, wanted, at) { not (end <= at < until) }
    }

    match walk_back(state, zone, end, washout, wanted) {
      :found(found) => return found
      :not_found => return none
      :skip_to(earlier) => end = earlier
    }
  }
}

type WalkResult = found(Found) | not_found | skip_to(Moment)

// Reads on through a short stretch, and leaves a long one for the next walk to start beyond.
fn walk_back(
  state: State,
  zone: ZoneKey,
  until: Moment,
  washout: Duration,
  wanted: [Condition],
) -> WalkResult {
  require washout >= 0s
  claim if result is :found(found) {
    found.is_listed(state, zone) and are_met(wanted, washout, found.at)
  }

  claim every at: Moment {
    if is_match(state, zone, washout, wanted, at) and at < until {
      result is :found(_) or (result is :skip_to(end) and at < end)
    }
  }

  var end = until, skipped = 0
  for row in state.exposed.all().under(zone).before(bound(zone, until)).reversed() {
    invariant every at: Moment {
      if is_match(state, zone, washout, wanted, at) and at < until {
        at < end and _rest.rows_left().has((zone.0, zone.1, at))
      }
    }

    at = row.key().2
    prove row.key() == (zone.0, zone.1, at)

    if at < end {
      unmet = wanted.first_where(condition => not condition.holds_at(washout, at))
        else return :found(Found { at, trip: row.value().trip })
      end = unmet.last_end(washout, at) else return :not_found
      skipped = 0
    } else if skipped < max_rows_to_skip {
      skipped += 1
    } else {
      return :skip_to(end)
    }
  }

  :not_found
}

// A proof has to be told where a key of three parts cuts a walk.
fn bound(zone: ZoneKey, until: Moment) -> store.Prefix<RequestKey> {
  claim every at: Moment { result.follows((zone.0, zone.1, at)) == (at < until) }

  key: store.Prefix<RequestKey> = (zone.0, zone.1, until)
  prove every at: Moment { key.follows((zone.0, zone.1, at)) == (at < until) } by {
    prove key.follows((zone.0, zone.1, at)) == (at < until)
  }

  key
}

pub spec fn Found.is_listed(self, state: State, zone: ZoneKey) -> Bool {
  state.exposed.row((zone.0, zone.1, @at)) is some(listed) and listed.trip == @trip
}

spec fn is_match(
  state: State,
  zone: ZoneKey,
  washout: Duration,
  wanted: [Condition],
  at: Moment,
) -> Bool {
  state.exposed.row((zone.0, zone.1, at)) is not none and are_met(wanted, washout, at)
}

// ## Older data

const max_trips_at_once = 5_000

// Lists the exposed requests that an older build saved. If it's stopped, the next start goes on.
pub fn list_old_trips() {
  for name in database.state().experiments.all().keys() {
    while database.state().experiments.get(name)?.unlisted is some(:all_trips | :trips_from(_)) {
      database.change(
        rules.no_caller(),
        (state, _) => list_more(edit state, name, max_trips_at_once),
      )
    }
  }
}

fn list_more(edit state: State, name: Name, limit: Size) {
  claim if is_valid(old state) { is_valid(state) }

  experiment = state.experiments.get(name) else panic("nothing is discarded before serving")
  unlisted = add_unlisted(edit state, name, experiment, limit)
  state.experiments.put(name, Experiment { ..experiment, unlisted })
}

// Goes through at most `limit` of the unlisted trips, and returns which are left.
fn add_unlisted(edit state: State, name: Name, experiment: Experiment, limit: Size) -> Unlisted {
  proved require state.experiments.row(name) == experiment
  claim only_lists_more(old state, state)
  claim every id: Name {
    if experiment.unlisted.has(id) and not result.has(id) {
      is_listed_if_exposed(state, (name, id))
    }
  }

  saved = copy state.trips
  var rows = saved.all().under(name), done = 0
  if experiment.unlisted is :trips_from(first) { rows = rows.from((name, first)) }

  for row in take rows {
    invariant only_lists_more(old state, state)
    invariant every other: Name {
      if experiment.unlisted.has(other) and not _rest.rows_left().has((name, other)) {
        is_listed_if_exposed(state, (name, other))
      }
    }

    id = row.key().1
    if done == limit { return :trips_from(id) }
    done += 1

    request = row.value().request else continue
    if events.find_label(state, name, experiment, request.zone, request.at).is_exposed {
      add(edit state, name, id, request)
    }
  }

  :no_trips
}

spec fn only_lists_more(before: State, after: State) -> Bool {
  identical(after, State { ..before, exposed: after.exposed })
    and (if lists_only_requests(before) { lists_only_requests(after) })
    and every key: RequestKey {
      if before.exposed.row(key) is not none { after.exposed.row(key) is not none }
    }
}
