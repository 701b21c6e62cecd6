// Why a line was rejected. A rejected line changes nothing.
import time { Timestamp }
import ./values { Name }

pub table Rejection  | message: Str {
  unknown_command    | "there is no such command"
  bad_arguments      | "the command has the wrong number of arguments"
  bad_name           | "a name is 1 to 64 letters, digits or any of - _ . :"
  bad_seconds        | "a washout is 0 to 2592000 seconds, and a timeout is 1 to 2592000"
  bad_time           | "a time is written as in 2026-03-01T08:00:00Z"
  bad_fare           | "a fare is a whole number from 0 to 1000000000"
  bad_count          | "a number of zones or borders is a whole number from 0 to 1000000"
  bad_schedule       | "a schedule is rising times, with on, off or gap between each two, and has a block"
  bad_period         | "a period is a whole number of seconds from 1 to 2592000"
  empty_range        | "the second time must be later than the first"
  same_zone          | "a zone can't touch itself"
  unknown_zone       | "a zone needs a schedule before it can touch another"
  no_zones           | "an experiment needs a schedule before it can start"
  too_large          | "the limits are 10000 zones, 1000000 blocks and 100 neighbors for a zone"
  started            | "a started experiment can't be discarded or gain zones or borders, but EXTEND adds blocks"
  not_started        | "the experiment hasn't started"
  unknown_trip       | "there is no such trip"
  unknown_experiment | "there is no such experiment"
  conflict           | "this contradicts an earlier line, which stands"
}

pub fn Rejection.reply(self) -> Text { "ERR {@word()} {@message}" }

// Two mistakes share one word, and each has its own explanation.
fn Rejection.word(self) -> Str {
  if self is :empty_range { Rejection.bad_period.name } else { @name }
}

// Rejects a START that expected other numbers. These are the plan's own.
pub data PlanMismatch { zones: Int, borders: Int }

pub fn PlanMismatch.reply(self) -> Text {
  "ERR plan_mismatch the plan has zones={@zones} borders={@borders}"
}

// Rejects an ESTIMATE or an EXTEND that names a zone with no schedule. An ESTIMATE may name
// thousands, so this says which.
pub data UnknownZone { zone: Text }

pub fn UnknownZone.reply(self) -> Text { "ERR unknown_zone the zone {@zone} has no schedule" }

// Rejects an EXTEND that contradicts an earlier line.
pub type ExtendConflict = too_early(last_end: Moment) | relabels(trip: Name)

pub fn ExtendConflict.reply(self) -> Text {
  match self {
    :too_early(end) =>
      "ERR conflict new blocks can't start before the zone's last one ends, at {Timestamp.of(end)}"
    :relabels(trip) =>
      "ERR conflict these blocks would change the label of the trip {trip}, which stands"
  }
}
