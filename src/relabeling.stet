// Checks that an EXTEND leaves every recorded label right. A label can't be changed, and it mustn't
// disagree with the plan either, so an EXTEND that would call for another one has to be refused.
import ./areas
import ./conditions { Condition, are_met }
import ./exposed_search { ExposedRequest, find_latest }
import ./labels { Label }
import ./schedule { Arm, Schedule }
import ./state { Experiment, State }
import ./trips { Request }
import ./validity { follows_plan, is_exposed, is_right_label, is_valid }
import ./values { Name }

// Finds a trip that would get another label in `extended`, where the zone has `more` too.
pub fn relabeled_trip(
  state: State,
  extended: State,
  name: Name,
  experiment: Experiment,
  zone: Name,
  more: Schedule,
) -> Name? {
  require experiment.unlisted is :no_trips  // main sees to that before it serves anyone.
  proved require state.experiments.row(name) == experiment
  proved require is_extension(state, extended, name, zone, more)
  claim if is_valid(state) and result is some(id) { is_mislabeled(extended, name, id) }
  claim if is_valid(state) and result is none {
    every id: Name { not is_mislabeled(extended, name, id) }
  }

  washout = Duration.from_seconds(experiment.washout_seconds)
  prove every id: Name {
    if is_valid(state) and state.trips.row((name, id))?.request is some(request) {
      is_mislabeled(extended, name, id)
          == is_relabeled(state, extended, name, zone, more, washout, request.zone, request.at)
        and if is_mislabeled(extended, name, id) {
          state.exposed.row((name, request.zone, request.at)) is not none
        }
    }
  } by {
    only_these_are_relabeled(state, extended, name, zone, more, washout, id)
  }

  (added, until) = (Frozen.of(more), (try more.blocks.last()).end + washout)
  if find_latest(state, name, zone, until, washout, [:in_block(added)]) is some(found) {
    return found.trip
  }

  // To its neighbors the zone was already off, so only an `on` block is news.
  if more.blocks.all(block => block.arm is :off) { return none }

  neighbors = state.neighbors_of(name, zone)
  for done, neighbor in neighbors {
    invariant if is_valid(state) {
      every seen: Name, at: Moment {
        if state.exposed.row((name, seen, at)) is not none
            and (seen == zone or neighbors[..done].has(seen)) {
          not is_relabeled(state, extended, name, zone, more, washout, seen, at)
        }
      }
    }

    found = relabeled_beside(state, extended, name, neighbor, added, until, washout) else continue
    return found.trip
  }

  none
}

// Looks in a zone that touches the extended one.
fn relabeled_beside(
  state: State,
  extended: State,
  name: Name,
  neighbor: Name,
  added: Frozen<Schedule>,
  until: Moment,
  washout: Duration,
) -> ExposedRequest? {
  require washout >= 0s
  claim if result is some(found) {
    found.is_listed(state, name, neighbor)
      and is_relabeled_beside(state, extended, name, neighbor, added, washout, found.at)
  }

  claim if result is none {
    every at: Moment {
      if at < until and state.exposed.row((name, neighbor, at)) is not none {
        not is_relabeled_beside(state, extended, name, neighbor, added, washout, at)
      }
    }
  }

  // Usually no request is within reach, and there's no need to gather the schedules.
  if find_latest(state, name, neighbor, until, washout, [:was_on(added)]) is none { return none }

  newly_tainted = included_in_reach(state, name, neighbor, added, :off)
  newly_included = included_in_reach(extended, name, neighbor, added, :on)
  later(
    find_latest(state, name, neighbor, until, washout, newly_tainted),
    find_latest(state, name, neighbor, until, washout, newly_included),
  )
}

// What it takes for a request to be included under this setting, with an added `on` block in its
// washout.
fn included_in_reach(
  state: State,
  name: Name,
  zone: Name,
  added: Frozen<Schedule>,
  arm: Arm,
) -> List<Condition> {
  claim every washout: Duration, at: Moment {
    are_met(result, washout, at)
      == (not added.always_had(:off, at - washout, at)
        and is_included(state, name, zone, arm, at - washout, at))
  }

  area = areas.around(state, name, zone) else panic("only zones with schedules can touch")

  // The first is the only one that doesn't go through a whole washout's blocks.
  [:in_block(area.own), :was_on(added), :stayed(area.own, arm)]
    + area.neighbors.map(schedule => Condition.stayed(schedule, arm))
}

fn later(take first: ExposedRequest?, take second: ExposedRequest?) -> ExposedRequest? {
  if first is some(one) and second is some(other) and one.at < other.at {
    second
  } else {
    first else second
  }
}

// ## For claims

spec fn is_extension(before: State, after: State, name: Name, zone: Name, more: Schedule) -> Bool {
  identical(after, State { ..before, schedules: after.schedules })
    and after.schedules.differs_only_at(before.schedules, (name, zone))
    and before.schedules.row((name, zone)) is some(was)
    and after.schedules.row((name, zone)) is some(now)
    and now.blocks == was.blocks + more.blocks
}

spec fn is_mislabeled(state: State, name: Name, id: Name) -> Bool {
  opaque
  state.trips.row((name, id))?.request is some(request) and not follows_plan(state, name, request)
}

pub spec fn would_mislabel(state: State, name: Name, zone: Name, more: Schedule, id: Name) -> Bool {
  any after: State {
    is_extension(state, after, name, zone, more) and is_mislabeled(after, name, id)
  }
}

// This is README.md's list of the requests that stand in an EXTEND's way.
spec fn is_relabeled(
  before: State,
  after: State,
  name: Name,
  zone: Name,
  more: Schedule,
  washout: Duration,
  request_zone: Name,
  at: Moment,
) -> Bool {
  if request_zone == zone {
    any block in more.blocks { block.start <= at < block.end }
  } else {
    before.touches(name, zone, request_zone)
      and is_relabeled_beside(before, after, name, request_zone, more, washout, at)
  }
}

spec fn is_relabeled_beside(
  before: State,
  after: State,
  name: Name,
  neighbor: Name,
  more: Schedule,
  washout: Duration,
  at: Moment,
) -> Bool {
  not more.always_had(:off, at - washout, at)
    and (is_included(before, name, neighbor, :off, at - washout, at)
      or is_included(after, name, neighbor, :on, at - washout, at))
}

spec fn is_included(
  state: State,
  name: Name,
  zone: Name,
  arm: Arm,
  since: Moment,
  at: Moment,
) -> Bool {
  own = state.schedules.row((name, zone)) else return false
  (any block in own.blocks { block.start <= at < block.end })
    and own.always_had(arm, since, at)
    and every other: Name {
      if state.touches(name, zone, other) and state.schedules.row((name, other)) is some(theirs) {
        theirs.always_had(arm, since, at)
      }
    }
}

proof fn only_these_are_relabeled(
  before: State,
  after: State,
  name: Name,
  zone: Name,
  more: Schedule,
  washout: Duration,
  id: Name,
) {
  require is_valid(before), is_extension(before, after, name, zone, more)
  require before.experiments.row(name) is some(experiment)
    and experiment.unlisted is :no_trips
    and washout == Duration.from_seconds(experiment.washout_seconds)
  claim if before.trips.row((name, id))?.request is some(request) {
    is_mislabeled(after, name, id)
        == is_relabeled(before, after, name, zone, more, washout, request.zone, request.at)
      and if is_mislabeled(after, name, id) {
        before.exposed.row((name, request.zone, request.at)) is not none
      }
  }

  request = before.trips.row((name, id))?.request else return
  prove follows_plan(before, name, request)
  if request.zone == zone {
    labels_in_zone(before, after, name, zone, more, washout, request.at, request.label)
  } else {
    labels_elsewhere(before, after, name, zone, more, washout, request)
  }
}

proof fn labels_in_zone(
  before: State,
  after: State,
  name: Name,
  zone: Name,
  more: Schedule,
  washout: Duration,
  at: Moment,
  label: Label,
) {
  require is_extension(before, after, name, zone, more), washout >= 0s
  require is_right_label(before, (name, zone), at - washout, at, label)
  claim if any block in more.blocks { block.start <= at < block.end } {
    is_exposed(before, name, zone, at)
      and not is_right_label(after, (name, zone), at - washout, at, label)
  } else {
    is_right_label(after, (name, zone), at - washout, at, label)
  }

  was = before.schedules.row((name, zone)) else return
  now = after.schedules.row((name, zone)) else return
  prove every block in more.blocks { was.is_over_at(block.start) }
  only_on_blocks_are_news(was, now, more, at - washout, at)
}

proof fn labels_elsewhere(
  before: State,
  after: State,
  name: Name,
  zone: Name,
  more: Schedule,
  washout: Duration,
  request: Request,
) {
  spec key = (name, request.zone)
  spec since = request.at - washout

  require validity.has_valid_plans(before),
    is_extension(before, after, name, zone, more),
    washout >= 0s
  require request.zone != zone, is_right_label(before, key, since, request.at, request.label)

  claim if is_relabeled(before, after, name, zone, more, washout, request.zone, request.at) {
    is_exposed(before, name, request.zone, request.at)
      and not is_right_label(after, key, since, request.at, request.label)
  } else {
    is_right_label(after, key, since, request.at, request.label)
  }

  was = before.schedules.row((name, zone)) else return
  now = after.schedules.row((name, zone)) else return
  only_on_blocks_are_news(was, now, more, since, request.at)
  inclusion_is_label(before, name, request.zone, since, request.at, request.label)
  inclusion_is_label(after, name, request.zone, since, request.at, request.label)
}

proof fn inclusion_is_label(
  state: State,
  name: Name,
  zone: Name,
  since: Moment,
  at: Moment,
  label: Label,
) {
  require since <= at
  claim if is_right_label(state, (name, zone), since, at, label) {
    every arm: Arm {
      is_included(state, name, zone, arm, since, at)
        == (label is :included(block) and block.arm == arm)
    }
  }
}

proof fn only_on_blocks_are_news(
  was: Schedule,
  now: Schedule,
  more: Schedule,
  first: Moment,
  last: Moment,
) {
  require now.blocks == was.blocks + more.blocks
  claim if more.always_had(:off, first, last) {
    every arm: Arm {
      now.always_had(arm, first, last) == was.always_had(arm, first, last)
    }
  } else {
    was.is_over_at(last)
      and not was.always_had(:on, first, last)
      and not now.always_had(:off, first, last)
  }

  prove every block in more.blocks { was.is_over_at(block.start) }
}

pub proof fn extension_keeps_state_valid(
  before: State,
  after: State,
  name: Name,
  zone: Name,
  more: Schedule,
) {
  require is_valid(before), is_extension(before, after, name, zone, more)
  require every id: Name { not is_mislabeled(after, name, id) }
  claim validity.has_right_labels(after)
  claim validity.lists_exposed_requests(after)
  claim validity.has_only_scheduled_blocks(after)
}
