// Carries out EXTEND, which adds blocks to the end of a zone's schedule.
import ./plans { max_blocks }
import ./rejection { Rejection }
import ./relabeling { relabeled_trip, would_mislabel }
import ./schedule { Schedule }
import ./state { Experiment, State }
import ./validity { is_valid }
import ./values { Name }

pub fn extend(edit state: State, name: Name, zone: Name, more: Schedule) {
  spec earlier = (old state).schedules.row((name, zone))

  claim if is_valid(old state) { is_valid(state) }
  claim state.has_started_plans_of(old state)

  // It adds all of its blocks after the zone's own, or changes nothing. Afterward, it's a repeat.
  claim if fails { identical(state, old state) }
  claim if earlier is some(was) and was.has_in_a_row(more) { identical(state, old state) }
  claim if succeeds {
    earlier is some(was)
      and state.schedules.row((name, zone)) is some(now)
      and (was.has_in_a_row(more) or now.blocks == was.blocks + more.blocks)
      and now.has_in_a_row(more)
      and now.original() == was.original()
  }

  claim state.schedules.differs_only_at((old state).schedules, (name, zone))

  // It's only refused for one of these reasons, and the reason that it gives is true.
  claim if is_valid(old state) {
    match ((old state).experiments.row(name), earlier) {
      (none, _) => fails Rejection.unknown_experiment
      (some(_), none) => fails Rejection.unknown_zone(some(_))
      (some(plan), some(was)) => if was.has_in_a_row(more) {
        succeeds
      } else if was.overlap_end(more) is not none {
        fails Rejection.conflict(:too_early(_))
      } else if fails Rejection.conflict(:relabels(trip)) {
        would_mislabel(old state, name, zone, more, trip)
      } else if plan.block_count + more.blocks.size > 1_000_000 {
        fails Rejection.too_large
      } else {
        succeeds
      }
    }
  }

  experiment = state.experiment(name)
  schedule = state.schedules.get((name, zone)) else fail Rejection.unknown_zone(zone)
  if schedule.has_in_a_row(more) { return }
  if schedule.overlap_end(more) is some(end) { fail Rejection.conflict(:too_early(end)) }

  // The blocks are tried on a copy, which shares its rows, so a refusal has nothing to undo.
  var extended = copy state
  extended.schedules.put((name, zone), Frozen.of(schedule.followed_by(more)))
  if relabeled_trip(state, extended, name, experiment, zone, more) is some(trip) {
    fail Rejection.conflict(:relabels(trip))
  }

  block_count = experiment.block_count + more.blocks.size
  if block_count > max_blocks { fail Rejection.too_large }

  spec tried = extended
  state.schedules = take extended.schedules
  state.experiments.put(name, Experiment { ..experiment, block_count })

  prove state.schedules.row((name, zone)) is some(now)
    and now.blocks[schedule.blocks.size..schedule.blocks.size + more.blocks.size] == more.blocks
  proof if is_valid(old state) {
    relabeling.extension_keeps_state_valid(old state, tried, name, zone, more)
    prove validity.has_right_labels(state)
    prove validity.lists_exposed_requests(state)
    prove validity.knows_if_scheduled(state)
  }
}
