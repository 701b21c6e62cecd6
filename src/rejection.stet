// Why a line was rejected. A rejected line changes nothing.
import time { Timestamp }
import ./values { Name }

// Each case is the word that follows ERR. README.md lists them too.
pub table Rejection | word: Str = name {
  unknown_command
  bad_arguments
  bad_name
  bad_seconds
  bad_time
  bad_fare
  bad_count
  bad_schedule
  bad_period(PeriodMistake)
  unknown_experiment
  unknown_zone(zone: Name?)  // A TOUCH doesn't say which.
  unknown_trip
  same_zone
  no_zones
  plan_mismatch(zones: Int, borders: Int)  // These are the plan's own numbers.
  too_large
  started
  not_started
  conflict(Conflict)
}

pub type PeriodMistake = length | empty_range

// The last two are an EXTEND's.
pub type Conflict = earlier_line | too_early(last_end: Moment) | relabels(trip: Name)

pub fn Rejection.reply(self) -> Text { "ERR {@word} {@explanation()}" }

fn Rejection.explanation(self) -> Text {
  match self {
    :unknown_command => "there is no such command"
    :bad_arguments => "the command has the wrong number of arguments"
    :bad_name => "a name is 1 to 64 letters, digits or any of - _ . :"
    :bad_seconds => "a washout is 0 to 2592000 seconds, and a timeout is 1 to 2592000"
    :bad_time => "a time is written as in 2026-03-01T08:00:00Z"
    :bad_fare => "a fare is a whole number from 0 to 1000000000"
    :bad_count => "a number of zones or borders is a whole number from 0 to 1000000"
    :bad_schedule =>
      "a schedule is rising times, with on, off or gap between each two, and has a block"
    :bad_period(:length) => "a period is a whole number of seconds from 1 to 2592000"
    :bad_period(:empty_range) => "the second time must be later than the first"
    :unknown_experiment => "there is no such experiment"
    :unknown_zone(none) => "a zone needs a schedule before it can touch another"
    :unknown_zone(some(zone)) => "the zone {zone} has no schedule"
    :unknown_trip => "there is no such trip"
    :same_zone => "a zone can't touch itself"
    :no_zones => "an experiment needs a schedule before it can start"
    :plan_mismatch(zones, borders) => "the plan has zones={zones} borders={borders}"
    :too_large => "the limits are 10000 zones, 1000000 blocks and 100 neighbors for a zone"
    :started =>
      "a started experiment can't be discarded or gain zones or borders, but EXTEND adds blocks"
    :not_started => "the experiment hasn't started"
    :conflict(:earlier_line) => "this contradicts an earlier line, which stands"
    :conflict(:too_early(end)) =>
      "new blocks can't start before the zone's last one ends, at {Timestamp.of(end)}"
    :conflict(:relabels(trip)) =>
      "these blocks would change the label of the trip {trip}, which stands"
  }
}
