// Checks that an EXTEND leaves every recorded label right. A label can't be changed, and it mustn't
// disagree with the plan either, so an EXTEND that would call for another one has to be refused.
import ./events
import ./schedule { Arm, Schedule }
import ./state { Experiment, State }
import ./trips { Request }
import ./validity { follows_plan, is_valid }
import ./values { Name }

// Finds a trip that would get another label in `extended`, where the zone has `more` too.
pub fn relabeled_trip(
  state: State,
  extended: State,
  name: Name,
  experiment: Experiment,
  zone: Name,
  more: Schedule,
) -> Name? {
  require experiment.unlisted is :no_trips  // main sees to that before it serves anyone.
  proved require state.experiments.row(name) == experiment
  proved require is_extension(state, extended, name, zone, more)
  claim if is_valid(state) and result is some(id) { is_mislabeled(extended, name, id) }
  claim if is_valid(state) and result is none {
    every id: Name { not is_mislabeled(extended, name, id) }
  }

  prove every id: Name {
    if is_valid(state) and is_mislabeled(extended, name, id) {
      can_be_found(state, extended, name, zone, more, id)
    }
  } by {
    mislabeled_trip_is_listed(state, extended, name, zone, more, id)
  }

  zones = [zone] + state.neighbors_of(name, zone)
  until = (try more.blocks.last()).end + Duration.from_seconds(experiment.washout_seconds)
  for done, near in zones {
    invariant if is_valid(state) {
      every seen: Name, at: Moment {
        if state.exposed.row((name, seen, at)) is some(listed)
            and zones[..done].has(seen)
            and is_in_reach(state, name, zone, more, seen, at) {
          not is_mislabeled(extended, name, listed.trip)
        }
      }
    }

    // To its neighbors the zone was already off, so only an `on` block is news.
    first = more.blocks.first_where(block => near == zone or block.arm is :on) else continue
    prove every at: Moment {
      if is_in_reach(state, name, zone, more, near, at) { first.start <= at < until }
    }

    found = relabeled_in_zone(state, extended, name, experiment, near, first.start, until)
    if found is not none { return found }
  }

  none
}

// Looks at the zone's exposed requests that were made at or after `from`, and before `until`.
fn relabeled_in_zone(
  state: State,
  extended: State,
  name: Name,
  experiment: Experiment,
  zone: Name,
  from: Moment,
  until: Moment,
) -> Name? {
  proved require state.experiments.row(name) == experiment
  proved require identical(extended, State { ..state, schedules: extended.schedules })
  claim if is_valid(state) and result is some(id) { is_mislabeled(extended, name, id) }
  claim if is_valid(state) and result is none {
    every at: Moment {
      if from <= at < until and state.exposed.row((name, zone, at)) is some(listed) {
        not is_mislabeled(extended, name, listed.trip)
      }
    }
  }

  // This goes from the latest, since there are seldom any after `until`. A proof can't follow a
  // walk's own `from` or `before` on a key of three parts.
  for row in state.exposed.all().under((name, zone)).reversed() {
    invariant if is_valid(state) {
      every seen: Moment {
        if from <= seen < until and state.exposed.row((name, zone, seen)) is some(listed) {
          _rest.rows_left().has((name, zone, seen))
            or not is_mislabeled(extended, name, listed.trip)
        }
      }
    }

    at = row.key().2
    prove row.key() == (name, zone, at)

    if at < from { break }
    if at < until and is_relabeled(state, extended, name, experiment, zone, at) {
      return row.value().trip
    }
  }

  none
}

fn is_relabeled(
  state: State,
  extended: State,
  name: Name,
  experiment: Experiment,
  zone: Name,
  at: Moment,
) -> Bool {
  proved require state.experiments.row(name) == experiment
  proved require identical(extended, State { ..state, schedules: extended.schedules })
  claim if is_valid(state) and state.exposed.row((name, zone, at)) is some(listed) {
    result == is_mislabeled(extended, name, listed.trip)
  }

  events.find_label(state, name, experiment, zone, at).label
    != events.find_label(extended, name, experiment, zone, at).label
}

// ## For claims

spec fn is_extension(before: State, after: State, name: Name, zone: Name, more: Schedule) -> Bool {
  identical(after, State { ..before, schedules: after.schedules })
    and after.schedules.differs_only_at(before.schedules, (name, zone))
    and before.schedules.row((name, zone)) is some(was)
    and after.schedules.row((name, zone)) is some(now)
    and now.blocks == was.blocks + more.blocks
}

spec fn is_mislabeled(state: State, name: Name, id: Name) -> Bool {
  opaque
  state.trips.row((name, id))?.request is some(request) and not follows_plan(state, name, request)
}

pub spec fn would_mislabel(state: State, name: Name, zone: Name, more: Schedule, id: Name) -> Bool {
  any after: State {
    is_extension(state, after, name, zone, more) and is_mislabeled(after, name, id)
  }
}

// A new block overlaps the washout of a request in `near`, and is in that zone, or is on beside it.
spec fn is_in_reach(
  state: State,
  name: Name,
  zone: Name,
  more: Schedule,
  near: Name,
  at: Moment,
) -> Bool {
  opaque
  experiment = state.experiments.row(name) else return false
  any block in more.blocks {
    block.start <= at < block.end + Duration.from_seconds(experiment.washout_seconds)
      and (near == zone or (block.arm is :on and state.touches(name, zone, near)))
  }
}

// The trip was requested within reach, and the one that's listed there and then is mislabeled.
spec fn can_be_found(
  before: State,
  after: State,
  name: Name,
  zone: Name,
  more: Schedule,
  id: Name,
) -> Bool {
  before.trips.row((name, id))?.request is some(request)
    and is_in_reach(before, name, zone, more, request.zone, request.at)
    and before.exposed.row((name, request.zone, request.at)) is some(listed)
    and is_mislabeled(after, name, listed.trip)
}

proof fn mislabeled_trip_is_listed(
  before: State,
  after: State,
  name: Name,
  zone: Name,
  more: Schedule,
  id: Name,
) {
  require is_valid(before),
    is_extension(before, after, name, zone, more),
    is_mislabeled(after, name, id)
  require before.experiments.row(name)?.unlisted is some(:no_trips)
  claim can_be_found(before, after, name, zone, more, id)

  request = before.trips.row((name, id))?.request else return
  only_exposed_requests_are_relabeled(before, after, name, zone, more, request)
  listed = before.exposed.row((name, request.zone, request.at)) else return
  validity.group_depends_only_on_request(before, name, id, listed.trip)
}

proof fn only_exposed_requests_are_relabeled(
  before: State,
  after: State,
  name: Name,
  zone: Name,
  more: Schedule,
  request: Request,
) {
  require validity.has_valid_plans(before), is_extension(before, after, name, zone, more)
  require follows_plan(before, name, request)
  claim if is_in_reach(before, name, zone, more, request.zone, request.at) {
    validity.is_exposed(before, name, request.zone, request.at)
  } else {
    follows_plan(after, name, request)
  }

  was = before.schedules.row((name, zone)) else return
  now = after.schedules.row((name, zone)) else return
  experiment = before.experiments.row(name) else return
  since = request.at - Duration.from_seconds(experiment.washout_seconds)
  prove every block in more.blocks { was.is_over_at(block.start) }
  other_times_keep_setting(was, now, more, since, request.at)
}

proof fn other_times_keep_setting(
  was: Schedule,
  now: Schedule,
  more: Schedule,
  first: Moment,
  last: Moment,
) {
  require now.blocks == was.blocks + more.blocks
  claim if every block in more.blocks {
    block.arm is :off or block.end <= first or last < block.start
  } {
    every arm: Arm {
      now.always_had(arm, first, last) == was.always_had(arm, first, last)
    }
  }
}

pub proof fn extension_keeps_state_valid(
  before: State,
  after: State,
  name: Name,
  zone: Name,
  more: Schedule,
) {
  require is_valid(before), is_extension(before, after, name, zone, more)
  require every id: Name { not is_mislabeled(after, name, id) }
  claim validity.has_right_labels(after)
  claim validity.lists_exposed_requests(after)
  claim validity.has_only_scheduled_blocks(after)
}
