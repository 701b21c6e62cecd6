// Carries out the commands that write. Each makes all of its checks before its first edit, so one
// that's rejected has nothing to undo.
import json
import ./events
import ./extensions
import ./labels { Label }
import ./plans
import ./protocol { Command }
import ./reports
import ./state { State, TripKey, ZoneKey }
import ./validity { flags_corrections, is_valid, keeps_summaries }
import ./values { Name }

pub fn reply(edit state: State, experiment: Name, command: Command) -> Text {
  // A rejected line changes nothing. The store can't undo it, since it shares a change with others.
  claim result.starts_with("OK") or (result.starts_with("ERR") and identical(state, old state))
  claim if is_valid(old state) { is_valid(state) }
  claim state.has_started_plans_of(old state) and state.has_requests_of(old state)

  // An accepted line does what it says, and nothing more.
  claim if result.starts_with("OK") { was_carried_out(command, experiment, old state, state) }
  claim changes_nothing_else(command, experiment, old state, state)

  claim if is_valid(old state) and should_accept(command, experiment, old state) is some(should) {
    result.starts_with("OK") == should
  }

  run(edit state, experiment, command) catch rejection { rejection.reply() }
}

fn run(edit state: State, experiment: Name, command: Command) -> Text {
  claim if fails { identical(state, old state) } else { result.starts_with("OK") }
  claim if is_valid(old state) { is_valid(state) }
  claim state.has_started_plans_of(old state) and state.has_requests_of(old state)
  claim if succeeds { was_carried_out(command, experiment, old state, state) }
  claim changes_nothing_else(command, experiment, old state, state)
  claim if is_valid(old state) and should_accept(command, experiment, old state) is some(should) {
    succeeds == should
  }

  // Only a late event or a REWIND can change a summary.
  claim if is_valid(old state) and not revises_past(command, experiment, old state) {
    keeps_summaries(old state, state)
  }

  claim if is_valid(old state) { flags_corrections(old state, state) }

  // A request's reply has the label that's stored.
  claim if succeeds and command is :request(id, _, _) {
    state.trips.row((experiment, id))?.request is some(stored)
      and result == label_reply(stored.label)
  }

  match command {
    :create(washout, timeout) => plans.create(edit state, experiment, washout, timeout)
    :schedule(zone, schedule) => plans.add_schedule(edit state, experiment, zone, schedule)
    :extend(zone, more) => extensions.extend(edit state, experiment, zone, more)
    :touch(first, second) => plans.touch(edit state, experiment, first, second)
    :start(expected) => plans.start(edit state, experiment, expected)
    :discard => plans.discard(edit state, experiment)
    :request(trip, at, zone) =>
      return label_reply(events.record_request(edit state, experiment, trip, zone, at))
    :pickup(trip, at) => events.record_pickup(edit state, experiment, trip, at)
    :end(trip, ending) => events.record_ending(edit state, experiment, trip, ending)
    :advance_clock(to) => events.advance_clock(edit state, experiment, to)
    :rewind_clock(to) => events.rewind_clock(edit state, experiment, to)
  }

  "OK"
}

fn label_reply(label: Label) -> Text { "OK {json.encode(reports.label_report(label))}" }

// An event or a clock is only refused if the experiment hasn't started, or the trip has a different
// one. This is none for the commands that build or discard a plan. The claims on when those are
// accepted are in plans.stet and extensions.stet.
spec fn should_accept(command: Command, name: Name, state: State) -> Bool? {
  conflicts = match command {
    :request(id, at, zone) =>
      state.trips.row((name, id))?.request is some(first) and (first.at != at or first.zone != zone)
    :pickup(id, at) => state.trips.row((name, id))?.picked_up_at is some(first) and first != at
    :end(id, ending) => state.trips.row((name, id))?.ending is some(first) and first != ending
    :advance_clock(_) | :rewind_clock(_) => false
    :start(expected) => return plans.can_start(state, name, expected)
    :create(_, _) | :schedule(_, _) | :extend(_, _) | :touch(_, _) | :discard => return none
  }

  state.experiments.row(name)?.is_started == true and not conflicts
}

// What the line said is now what's stored.
spec fn was_carried_out(command: Command, name: Name, before: State, after: State) -> Bool {
  (clock, experiment) = (before.experiments.row(name)?.clock, after.experiments.row(name))
  match command {
    :create(washout, timeout) =>
      experiment?.washout_seconds == washout and experiment?.timeout_seconds == timeout
    :schedule(zone, schedule) => after.schedules.row((name, zone)) is some(now)
      and now.original() == schedule.blocks
      and now.blocks == (before.schedules.row((name, zone))?.blocks else schedule.blocks)
    :extend(zone, more) => after.schedules.row((name, zone)) is some(now) and now.has_in_a_row(more)
    :touch(first, second) => after.touches(name, first, second)
    :start(_) => experiment?.is_started == true
    :discard => experiment is none
    :request(id, at, zone) => after.trips.row((name, id))?.request is some(request)
      and request.at == at
      and request.zone == zone
    :pickup(id, at) => after.trips.row((name, id))?.picked_up_at == at
    :end(id, ending) => after.trips.row((name, id))?.ending == ending
    :advance_clock(to) => experiment?.clock == max(clock else to, to)
    :rewind_clock(to) => experiment?.clock == clock.map(now => min(now, to))
  }
}

// Whatever a client has sent can only be changed by a line that's about it.
spec fn changes_nothing_else(command: Command, name: Name, before: State, after: State) -> Bool {
  spares_experiments(command, name, before, after)
    and spares_schedules(command, name, before, after)
    and spares_borders(command, name, before, after)
    and spares_trips(command, name, before, after)
}

spec fn spares_experiments(command: Command, name: Name, before: State, after: State) -> Bool {
  (was, now) = (before.experiments.row(name), after.experiments.row(name))
  after.experiments.differs_only_at(before.experiments, name) and match (was, now) {
    (none, none) => true
    (none, some(created)) => command is :create(_, _) and not created.is_started
    (some(_), none) => command is :discard
    (some(earlier), some(later)) => later.washout_seconds == earlier.washout_seconds
      and later.timeout_seconds == earlier.timeout_seconds
      and (later.is_started == earlier.is_started or command is :start(_))
      and (later.clock == earlier.clock or command is :advance_clock(_) | :rewind_clock(_))
  }
}

spec fn spares_schedules(command: Command, name: Name, before: State, after: State) -> Bool {
  every key: ZoneKey {
    identical(after.schedules.row(key), before.schedules.row(key)) or match command {
      :schedule(zone, _) | :extend(zone, _) => key == (name, zone)
      :discard => key.0 == name
      else => false
    }
  }
}

spec fn spares_borders(command: Command, name: Name, before: State, after: State) -> Bool {
  every experiment: Name, zone: Name, other: Name {
    after.touches(experiment, zone, other) == before.touches(experiment, zone, other)
      or (experiment == name and match command {
        :touch(first, second) =>
          (first, second) == (zone, other) or (first, second) == (other, zone)
        :discard => true
        else => false
      })
  }
}

spec fn spares_trips(command: Command, name: Name, before: State, after: State) -> Bool {
  every key: TripKey {
    (was, now) = (before.trips.row(key), after.trips.row(key))
    (now?.request == was?.request or (command is :request(id, _, _) and key == (name, id)))
      and (now?.picked_up_at == was?.picked_up_at
        or (command is :pickup(id, _) and key == (name, id)))
      and (now?.ending == was?.ending or (command is :end(id, _) and key == (name, id)))
  }
}

spec fn revises_past(command: Command, name: Name, state: State) -> Bool {
  match command {
    :request(_, at, _) | :pickup(_, at) | :rewind_clock(at) => state.is_behind_clock(name, at)
    :end(_, ending) => state.is_behind_clock(name, ending.at)
    else => false
  }
}
