// Answers the commands that only read.
import json { Json }
import time { Timestamp }
import ./borders
import ./comparison { Measure }
import ./contrasts { block_values, due_blocks }
import ./estimates
import ./protocol { Query }
import ./rejection { Rejection }
import ./reports { ContrastReport, Excluded, Summary, TripReport }
import ./state { Experiment, State }
import ./summaries { Listing, counts_exclusions }
import ./totals { Scope, total }
import ./validity { is_valid }
import ./values { Name }

const page_size = 1_000

data Status {
  washout_seconds: Int,
  timeout_seconds: Int,
  zones: Int,
  blocks: Int,
  borders: Int,
  started: Bool,
  clock: Timestamp?,
  requests: Int,
  included: Int,
  excluded: Excluded,
  awaiting_request: Int,
  late_events: Int,
}

Status is Json { writes_null = true }

// `next` is what to add to the command to get the following page, or none on the last one.
data TripPage { trips: List<TripReport>, next: Text? }
TripPage is Json { writes_null = true }

data SummaryPage { blocks: List<Summary>, next: Text? }
SummaryPage is Json { writes_null = true }

pub fn reply(state: State, name: Name, query: Query) -> Text {
  ("OK {answer(state, name, query)}") catch rejection { rejection.reply() }
}

fn answer(state: State, name: Name, query: Query) -> Text {
  experiment = state.experiment(name)
  match query {
    :status => json.encode(status(state, name, experiment))
    :trip(id) => {
      trip = state.trips.get((name, id)) else fail Rejection.unknown_trip
      json.encode(reports.trip_report(id, trip, experiment.clock))
    }
    :trips(after) => json.encode(trip_page(state, name, experiment.clock, after))
    :summaries(after) =>
      json.encode(summary_page(state, Listing { name, clock: experiment.clock, after }))
    :compare => json.encode(compare(state, name, experiment.clock))
    :estimate(coverage) => json.encode(estimates.estimate(state, name, experiment.clock, coverage))
  }
}

fn status(state: State, name: Name, experiment: Experiment) -> Status {
  spec scope = Scope.experiment(name)
  proved require state.experiments.row(name) == experiment
  claim if is_valid(state) {
    result.requests == total(state.trips, scope, :requests)
      and result.included == total(state.trips, scope, :included)
      and counts_exclusions(result.excluded, state.trips, scope)
      and result.awaiting_request == total(state.trips, scope, :awaiting_request)
  }

  Status {
    washout_seconds: experiment.washout_seconds,
    timeout_seconds: experiment.timeout_seconds,
    zones: state.schedules.count_under(name),
    blocks: experiment.block_count,
    borders: borders.quick_count(state, name),
    started: experiment.is_started,
    clock: reports.timestamp(experiment.clock),
    requests: experiment.counts.requests(),
    included: experiment.counts.included,
    excluded: reports.excluded(experiment.counts),
    awaiting_request: experiment.awaiting_request,
    late_events: experiment.late_events,
  }
}

fn trip_page(state: State, name: Name, clock: Moment?, after: Name?) -> TripPage {
  var rows = state.trips.all().under(name)
  if after is some(id) { rows = rows.after((name, id)) }

  var trips = List<TripReport>()
  for row in take rows {
    if trips.size == page_size { return TripPage { next: trips.last()?.trip, trips } }
    trips.push(reports.trip_report(row.key().1, row.value(), clock))
  }

  TripPage { trips, next: none }
}

fn summary_page(state: State, listing: Listing) -> SummaryPage {
  proved require state.experiments.row(listing.name)?.clock == listing.clock
  claim any summaries.list(searched, wanted, limit) returned listed {
    identical(searched, state)
      and wanted == listing
      and limit == page_size + 1
      and result.blocks == listed.first_items(page_size).map(item => item.summary)
      and (result.next is none) == (listed.size <= page_size)
  }

  items = summaries.list(state, listing, page_size + 1)
  blocks = items.first_items(page_size).map(item => item.summary)
  if items.size <= page_size { return SummaryPage { blocks, next: none } }
  SummaryPage { next: blocks.last().map(last => "{last.zone} {last.start}"), blocks }
}

fn compare(state: State, name: Name, clock: Moment?) -> Map<Text, ContrastReport> {
  spec due = due_blocks(state, name, clock)
  proved require state.experiments.row(name)?.clock == clock
  claim if is_valid(state) {
    every measure in Measure.all {
      result.get(measure.name) is some(report)
        and report.compares(
          block_values(state, due, measure, :on),
          block_values(state, due, measure, :off),
        )
    }
  }

  reports.comparison_report(contrasts.of_blocks(state, name, :finished(clock)))
}
