// What a schedule may say of the time at which a request was made. If a condition doesn't hold, the
// schedule also shows when it last did, so a search can skip all of the requests in between.
import ./schedule { Arm, Schedule }

pub type Condition =
  | in_block(Frozen<Schedule>)
  | was_on(Frozen<Schedule>)       // at some time in the washout
  | stayed(Frozen<Schedule>, Arm)  // for all of the washout

pub spec fn Condition.is_met(self, washout: Duration, at: Moment) -> Bool {
  match self {
    :in_block(schedule) => any block in schedule.blocks { block.start <= at < block.end }
    :was_on(schedule) => not schedule.always_had(:off, at - washout, at)
    :stayed(schedule, arm) => schedule.always_had(arm, at - washout, at)
  }
}

pub spec fn are_met(all: [Condition], washout: Duration, at: Moment) -> Bool {
  every condition in all { condition.is_met(washout, at) }
}

pub fn Condition.holds_at(self, washout: Duration, at: Moment) -> Bool {
  require washout >= 0s
  claim result == @is_met(washout, at)

  match self {
    :in_block(schedule) => schedule.block_at(at) is not none
    :was_on(schedule) => not schedule.stays(:off, at - washout, at)
    :stayed(schedule, arm) => schedule.stays(arm, at - washout, at)
  }
}

// Looks back from `until` for when the condition stopped holding. Returns none if it never held.
pub fn Condition.last_end(self, washout: Duration, until: Moment) -> Moment? {
  require washout >= 0s
  claim if result is some(end) { end <= until }
  claim every at: Moment {
    if at < until and @is_met(washout, at) { result is some(end) and at < end }
  }

  match self {
    :in_block(schedule) => min(until, (try schedule.begun_before(until).last()).end)
    :was_on(schedule) => {
      last_on = try schedule.begun_before(until).last_where(block => block.arm is :on)
      min(until, last_on.end + washout)
    }
    :stayed(schedule, :on) => end_of_staying_on(schedule, washout, until)
    :stayed(schedule, :off) => end_of_staying_off(schedule, washout, until)
  }
}

fn end_of_staying_on(schedule: Schedule, washout: Duration, until: Moment) -> Moment? {
  require washout >= 0s
  claim if result is some(end) { end <= until }
  claim every at: Moment {
    if at < until and schedule.always_had(:on, at - washout, at) {
      result is some(end) and at < end
    }
  }

  blocks = schedule.begun_before(until)
  var start = until, end = until  // These bound a run of `on` blocks.
  for done, block in reverse blocks {
    invariant every i in done..schedule.blocks.size {
      if schedule.blocks[i].arm is :on { start <= schedule.blocks[i].start }
    }

    invariant every i in 0..done { blocks[i].start < start }
    invariant start == end or start > end - 1us - washout
    invariant every at: Moment {
      if end <= at < until { not schedule.always_had(:on, at - washout, at) }
    }

    if block.arm is :off { continue }
    prove if block.end < start { schedule.setting_at(start - 1us) is :off }
    if block.end < start { end = block.end }
    start = block.start
    if start <= end - 1us - washout { return end }
  }

  prove every at: Moment {
    if at < end { schedule.setting_at(at - washout) is :off }
  }

  none
}

fn end_of_staying_off(schedule: Schedule, washout: Duration, until: Moment) -> Moment {
  require washout >= 0s
  claim result <= until
  claim every at: Moment {
    if at < until and schedule.always_had(:off, at - washout, at) { at < result }
  }

  var end = until
  for block in reverse schedule.begun_before(until) {
    if block.end < end - washout { break }
    if block.arm is :off { continue }

    prove every at: Moment {
      if block.start <= at < end { schedule.setting_at(max(block.start, at - washout)) is :on }
    }

    end = block.start
  }

  end
}
