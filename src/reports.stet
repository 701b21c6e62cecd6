// What clients are sent, as JSON. README.md explains the fields.
import json { Json }
import time { Timestamp }
import ./blocks { Progress }
import ./comparison { Contrast, Mean, is_nearest }
import ./counts { Counts }
import ./labels { Label }
import ./schedule { Arm }
import ./trips { Outcome, Trip }
import ./values { Name }

pub type Reason = recent_switch | neighbor | unscheduled

pub data LabelReport { block: Timestamp?, arm: Arm?, included: Bool, reason: Reason? }
pub LabelReport is Json { writes_null = true }

pub fn label_report(label: Label) -> LabelReport {
  // A request is reported as either included or excluded with a reason, and never both.
  claim result.included == (result.reason is none)
  claim result.included == (label is :included(_))

  // The block, its setting and the reason are the label's own.
  claim result.block == label.block().map(block => Timestamp.of(block.start))
  claim result.arm == label.block()?.arm
  claim (result.reason == :recent_switch) == (label is :tainted(_, :recent_switch))
  claim (result.reason == :neighbor) == (label is :tainted(_, :neighbor))

  reason: Reason? = match label {
    :included(_) => none
    :tainted(_, :recent_switch) => :recent_switch
    :tainted(_, :neighbor) => :neighbor
    :unscheduled => :unscheduled
  }

  block = label.block()
  LabelReport { block: timestamp(block?.start), arm: block?.arm, included: reason is none, reason }
}

pub type Seconds = Decimal(3)

pub data TripReport {
  trip: Text,
  zone: Text?,
  label: LabelReport?,
  outcome: Outcome,
  requested_at: Timestamp?,
  picked_up_at: Timestamp?,
  ended_at: Timestamp?,
  wait_seconds: Seconds?,
  fare: Int?,
}

pub TripReport is Json { writes_null = true }

pub fn trip_report(id: Name, trip: Trip, clock: Moment?) -> TripReport {
  // A trip is shown with its request's label, whatever became of it.
  claim if trip.request is some(request) {
    result.label == label_report(request.label)
  } else {
    result.label is none
  }

  claim result.trip == id and result.outcome == trip.outcome(clock)

  TripReport {
    trip: id,
    zone: trip.request?.zone,
    label: trip.request.map(request => label_report(request.label)),
    outcome: trip.outcome(clock),
    requested_at: timestamp(trip.request?.at),
    picked_up_at: timestamp(trip.picked_up_at),
    ended_at: timestamp(trip.ending?.at),
    wait_seconds: trip.wait().map(wait => Seconds.units(wait.ms())),
    fare: if trip.ending?.kind is some(:completed(fare)) { fare } else { none },
  }
}

pub data Excluded is Json { recent_switch: Int, neighbor: Int, unscheduled: Int }

pub fn excluded(counts: Counts) -> Excluded {
  Excluded {
    recent_switch: counts.recent_switch,
    neighbor: counts.neighbor,
    unscheduled: counts.unscheduled,
  }
}

// The fields from `completed` to `total_wait_seconds` are about the included trips.
pub data Summary is Json {
  zone: Text,
  start: Timestamp,
  end: Timestamp,
  arm: Arm,
  requests: Int,
  included: Int,
  excluded: Excluded,
  completed: Int,
  cancelled: Int,
  timed_out: Int,
  total_fares: Int,
  pickups: Int,
  total_wait_seconds: Seconds,
  late_events: Int,
}

// Only for a finished block, in which a trip that didn't end has timed out.
pub fn summary(zone: Name, progress: Progress) -> Summary {
  (counts, tally) = (progress.counts, progress.tally)
  Summary {
    zone,
    start: Timestamp.of(progress.block.start),
    end: Timestamp.of(progress.block.end),
    arm: progress.block.arm,
    requests: counts.requests(),
    included: counts.included,
    excluded: excluded(counts),
    completed: tally.completed,
    cancelled: tally.cancelled,
    timed_out: progress.timed_out(),
    total_fares: tally.fares,
    pickups: tally.pickups,
    total_wait_seconds: Seconds.units(tally.wait_ms),
    late_events: progress.late_events,
  }
}

pub data ContrastReport {
  on: Mean?,
  off: Mean?,
  difference: Mean?,
  on_blocks: Int,
  off_blocks: Int,
}

pub ContrastReport is Json { writes_null = true }

pub fn comparison_report(contrasts: [Contrast]) -> Map<Text, ContrastReport> {
  claim every contrast in contrasts { result.has(contrast.measure.name) }
  claim every name, report in result {
    any contrast in contrasts {
      contrast.measure.name == name and report.compares(contrast.on.values, contrast.off.values)
    }
  }

  Map.of(contrasts, contrast => (Text(contrast.measure.name), contrast_report(contrast)))
}

pub fn contrast_report(contrast: Contrast) -> ContrastReport {
  claim result.compares(contrast.on.values, contrast.off.values)

  ContrastReport {
    on: contrast.on.mean(),
    off: contrast.off.mean(),
    difference: contrast.difference(),
    on_blocks: contrast.on.blocks,
    off_blocks: contrast.off.blocks,
  }
}

// Whether it gives the plain mean of each setting's values, and the difference between them.
pub spec fn ContrastReport.compares(self, on_values: [Int], off_values: [Int]) -> Bool {
  opaque
  is_mean_of(@on, on_values)
    and is_mean_of(@off, off_values)
    and @on_blocks == on_values.size
    and @off_blocks == off_values.size
    and if @on is some(on) and @off is some(off) {
      @difference is some(difference) and difference.units == on.units - off.units
    } else {
      @difference is none
    }
}

// So where COMPARE and ESTIMATE have the same values, their five fields are the same.
pub proof fn values_decide_report(
  first: ContrastReport,
  second: ContrastReport,
  on_values: [Int],
  off_values: [Int],
) {
  require first.compares(on_values, off_values), second.compares(on_values, off_values)
  claim first == second
}

spec fn is_mean_of(mean: Mean?, values: [Int]) -> Bool {
  if mean is some(known) {
    is_nearest(known.units, values.sum(), values.size)
  } else {
    values.is_empty()
  }
}

pub fn timestamp(moment: Moment?) -> Timestamp? { moment.map(known => Timestamp.of(known)) }
