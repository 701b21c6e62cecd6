// Carries out EXTEND, which adds blocks to the end of a zone's schedule.
import ./plans { max_blocks }
import ./rejection { ExtendConflict, Rejection, UnknownZone }
import ./schedule { Schedule }
import ./state { State }
import ./values { Name }

pub fn extend(edit state: State, name: Name, zone: Name, more: Schedule) {
  var experiment = state.experiment(name)
  schedule = state.schedules.get((name, zone)) else fail UnknownZone { zone }
  if schedule.has_in_a_row(more) { return }
  if schedule.overlap_end(more) is some(end) { fail ExtendConflict.too_early(end) }
  if experiment.is_started { fail Rejection.started }
  if experiment.block_count + more.blocks.size > max_blocks { fail Rejection.too_large }

  experiment.block_count += more.blocks.size
  state.experiments.put(name, experiment)
  state.schedules.put((name, zone), Frozen.of(schedule.followed_by(more)))
}
