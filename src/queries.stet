// Answers the commands that only read.
import json { Json }
import time { Timestamp }
import ./comparison { Contrast, Measure }
import ./protocol { BlockId, Query }
import ./rejection { Rejection }
import ./reports { ContrastReport, Excluded, Summary, TripReport }
import ./state { Experiment, State }
import ./trips { has_reached }
import ./values { Name }

const page_size = 1_000

data Status {
  washout_seconds: Int,
  timeout_seconds: Int,
  zones: Int,
  blocks: Int,
  started: Bool,
  clock: Timestamp?,
  requests: Int,
  included: Int,
  excluded: Excluded,
  awaiting_request: Int,
  late_events: Int,
}

Status is Json { writes_null = true }

// `next` is what to add to the command to get the following page, or none on the last one.
data TripPage { trips: List<TripReport>, next: Text? }
TripPage is Json { writes_null = true }

data SummaryPage { blocks: List<Summary>, next: Text? }
SummaryPage is Json { writes_null = true }

pub fn reply(state: State, name: Name, query: Query) -> Text {
  ("OK {answer(state, name, query)}") catch rejection { rejection.reply() }
}

fn answer(state: State, name: Name, query: Query) -> Text {
  experiment = state.experiment(name)
  match query {
    :status => json.encode(status(state, name, experiment))
    :trip(id) => {
      trip = state.trips.get((name, id)) else fail Rejection.unknown_trip
      json.encode(reports.trip_report(id, trip, experiment.clock))
    }
    :trips(after) => json.encode(trip_page(state, name, experiment.clock, after))
    :summaries(after) => json.encode(summary_page(state, name, experiment.clock, after))
    :compare => json.encode(compare(state, name, experiment.clock))
  }
}

fn status(state: State, name: Name, experiment: Experiment) -> Status {
  Status {
    washout_seconds: experiment.washout_seconds,
    timeout_seconds: experiment.timeout_seconds,
    zones: state.schedules.count_under(name),
    blocks: experiment.block_count,
    started: experiment.is_started,
    clock: reports.timestamp(experiment.clock),
    requests: experiment.counts.requests(),
    included: experiment.counts.included,
    excluded: reports.excluded(experiment.counts),
    awaiting_request: experiment.awaiting_request,
    late_events: experiment.late_events,
  }
}

fn trip_page(state: State, name: Name, clock: Moment?, after: Name?) -> TripPage {
  var rows = state.trips.all().under(name)
  if after is some(id) { rows = rows.after((name, id)) }

  var trips = List<TripReport>()
  for row in take rows {
    if trips.size == page_size { return TripPage { next: trips.last()?.trip, trips } }
    trips.push(reports.trip_report(row.key().1, row.value(), clock))
  }

  TripPage { trips, next: none }
}

// This goes through the schedules, so that a block with no requests is summarized too.
fn summary_page(state: State, name: Name, clock: Moment?, after: BlockId?) -> SummaryPage {
  var rows = state.schedules.all().under(name)
  if after is some(last) { rows = rows.from((name, last.zone)) }

  var blocks = List<Summary>()
  for row in take rows {
    zone = row.key().1
    for block in row.value().blocks {
      if after is some(last) and zone == last.zone and block.start <= last.start { continue }
      if not has_reached(clock, block.end) { break }

      progress = state.blocks.progress_of(name, zone, block)
      if not state.blocks.is_finished(name, zone, progress, clock) { continue }
      if blocks.size == page_size {
        return SummaryPage { next: blocks.last().map(last => "{last.zone} {last.start}"), blocks }
      }

      blocks.push(reports.summary(zone, progress))
    }
  }

  SummaryPage { blocks, next: none }
}

fn compare(state: State, name: Name, clock: Moment?) -> Map<Text, ContrastReport> {
  var contrasts = Measure.all.map(measure => Contrast(measure))
  for row in state.blocks.progress.all().under(name) {
    progress = row.value()
    if not state.blocks.is_finished(name, row.key().1, progress, clock) { continue }
    for edit contrast in contrasts { contrast.add(progress) }
  }

  Map.of(contrasts, contrast => (Text(contrast.measure.name), reports.contrast_report(contrast)))
}
