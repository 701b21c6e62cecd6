// What clients are sent, as JSON. README.md explains the fields.
import json { Json }
import time { Timestamp }
import ./counts { Counts }
import ./labels { Label }
import ./schedule { Arm }
import ./trips { Trip }
import ./values { Name }

pub type Reason = recent_switch | neighbor | unscheduled

pub data LabelReport { block: Timestamp?, arm: Arm?, included: Bool, reason: Reason? }
pub LabelReport is Json { writes_null = true }

pub fn label_report(label: Label) -> LabelReport {
  // A request is reported as either included or excluded with a reason, and never both.
  claim result.included == (result.reason is none)
  claim result.included == (label is :included(_))

  reason: Reason? = match label {
    :included(_) => none
    :tainted(_, :recent_switch) => :recent_switch
    :tainted(_, :neighbor) => :neighbor
    :unscheduled => :unscheduled
  }

  block = label.block()
  LabelReport { block: timestamp(block?.start), arm: block?.arm, included: reason is none, reason }
}

pub data TripReport { trip: Text, zone: Text?, label: LabelReport?, requested_at: Timestamp? }
pub TripReport is Json { writes_null = true }

pub fn trip_report(id: Name, trip: Trip) -> TripReport {
  TripReport {
    trip: id,
    zone: trip.request?.zone,
    label: trip.request.map(request => label_report(request.label)),
    requested_at: timestamp(trip.request?.at),
  }
}

pub data Excluded is Json { recent_switch: Int, neighbor: Int, unscheduled: Int }

pub fn excluded(counts: Counts) -> Excluded {
  Excluded {
    recent_switch: counts.recent_switch,
    neighbor: counts.neighbor,
    unscheduled: counts.unscheduled,
  }
}

pub fn timestamp(moment: Moment?) -> Timestamp? { moment.map(known => Timestamp.of(known)) }
