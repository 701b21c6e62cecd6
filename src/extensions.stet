// Carries out EXTEND, which adds blocks to the end of a zone's schedule.
import ./events
import ./plans { max_blocks }
import ./rejection { ExtendConflict, Rejection, UnknownZone }
import ./schedule { Schedule }
import ./state { Experiment, State }
import ./values { Name }

pub fn extend(edit state: State, name: Name, zone: Name, more: Schedule) {
  experiment = state.experiment(name)
  schedule = state.schedules.get((name, zone)) else fail UnknownZone { zone }
  if schedule.has_in_a_row(more) { return }
  if schedule.overlap_end(more) is some(end) { fail ExtendConflict.too_early(end) }

  // The blocks are tried on a copy, which shares its rows, so a refusal has nothing to undo.
  var extended = copy state
  extended.schedules.put((name, zone), Frozen.of(schedule.followed_by(more)))
  if relabeled_trip(state, extended, name, experiment, zone, more) is some(trip) {
    fail ExtendConflict.relabels(trip)
  }

  block_count = experiment.block_count + more.blocks.size
  if block_count > max_blocks { fail Rejection.too_large }

  state.schedules = take extended.schedules
  state.experiments.put(name, Experiment { ..experiment, block_count })
}

// Finds a trip that would get another label in `extended`, where the zone has `more` too.
fn relabeled_trip(
  state: State,
  extended: State,
  name: Name,
  experiment: Experiment,
  zone: Name,
  more: Schedule,
) -> Name? {
  require experiment.unlisted is :no_trips  // main sees to that before it serves anyone.

  until = (try more.blocks.last()).end + Duration.from_seconds(experiment.washout_seconds)
  for near in [zone] + state.neighbors_of(name, zone) {
    // To its neighbors the zone was already off, so only an `on` block is news.
    first = more.blocks.first_where(block => near == zone or block.arm is :on) else continue
    for row in state.exposed.all().from((name, near, first.start)).before((name, near, until)) {
      at = row.key().2
      label = events.find_label(state, name, experiment, near, at).label
      if events.find_label(extended, name, experiment, near, at).label != label {
        return row.value().trip
      }
    }
  }

  none
}
