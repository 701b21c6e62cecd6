// Adds an experiment's blocks to the comparison.
import ./blocks { BlockKey, Progress }
import ./comparison { Contrast, Measure }
import ./periods { Periods }
import ./schedule { Arm }
import ./state { State }
import ./totals { Scope, Trips, total }
import ./validity { is_due, is_valid }
import ./values { Name }

// COMPARE takes every finished block, and ESTIMATE takes those of its ready periods.
pub type Choice = finished(clock: Moment?) | used(found: read Periods)

pub fn of_blocks(state: State, name: Name, choice: Choice) -> List<Contrast> {
  spec chosen = choice.blocks(state, name)
  claim result.map(contrast => contrast.measure) == Measure.all
  claim if is_valid(state) {
    every contrast in result { has_values_of(contrast, state, chosen) }
  }

  var contrasts = Measure.all.map(measure => Contrast(measure))
  spec var added: List<BlockKey> = []
  for row in state.blocks.progress.all().under(name) {
    invariant if is_valid(state) {
      every contrast in contrasts { has_values_of(contrast, state, added) }
    }

    invariant added.strictly_sorted((first, second) => first < second)
    invariant every done in added {
      every left: BlockKey {
        if _rest.rows_left().has(left) { done < left }
      }
    }

    invariant if is_valid(state) {
      every other: BlockKey {
        added.has(other) == (chosen.has(other) and not _rest.rows_left().has(other))
      }
    }

    (key, progress) = (row.key(), row.value())
    if not choice.has(state, key, progress) { continue }
    spec earlier = contrasts
    add_block(edit contrasts, progress)
    prove every at, contrast in contrasts {
      if is_valid(state) { has_values_of(contrast, state, added + [key]) }
    } by {
      adding_block_adds_its_value(state, added, key, progress, earlier[at], contrast)
    }

    spec added = added + [key]
  }

  proof if is_valid(state) {
    same_members_sorted(added, chosen, (first, second) => first < second)
  }

  contrasts
}

fn Choice.has(self, state: State, key: BlockKey, progress: Progress) -> Bool {
  proved require state.blocks.progress.row(key) == progress
  claim if is_valid(state) { result == @blocks(state, key.0).has(key) }

  match self {
    :finished(clock) => state.is_finished(key.0, key.1, progress, clock)
    :used(found) => found.is_used(key.1, key.2)
  }
}

pub fn add_block(edit contrasts: List<Contrast>, progress: Progress) {
  claim contrasts.size == old contrasts.size
  claim every at, contrast in contrasts {
    contrast.is_one_block_more_than((old contrasts)[at], progress)
  }

  for edit contrast in contrasts { contrast.add(progress) }
}

// ## For claims

pub spec fn Choice.blocks(self, state: State, name: Name) -> [BlockKey] {
  match self {
    :finished(clock) => due_blocks(state, name, clock)
    :used(found) => blocks_in(state, name, found)
  }
}

pub spec fn blocks_in(state: State, name: Name, found: Periods) -> [BlockKey] {
  opaque

  claim result.strictly_sorted((first, second) => first < second)
  claim every key: BlockKey {
    result.has(key)
      == (key.0 == name and state.blocks.progress.row(key) is not none and found.has(key))
  }

  keys = state.blocks.progress.entries().map(row => row.0)
  keys.filter(key => key.0 == name and found.has(key))
}

// Each of the experiment's blocks that's due and has a row, once.
pub spec fn due_blocks(state: State, name: Name, clock: Moment?) -> [BlockKey] {
  opaque

  claim result.strictly_sorted((first, second) => first < second)
  claim every key: BlockKey {
    result.has(key) == (key.0 == name and has_due_row(state, key, clock))
  }

  keys = state.blocks.progress.entries().map(row => row.0)
  keys.filter(key => key.0 == name and has_due_row(state, key, clock))
}

spec fn has_due_row(state: State, key: BlockKey, clock: Moment?) -> Bool {
  progress = state.blocks.progress.row(key) else return false
  is_due(state.trips, key.0, key.1, progress.block, clock)
}

// Each setting has one value from each of its blocks that has anything to measure.
pub spec fn has_values_of(contrast: Contrast, state: State, blocks: [BlockKey]) -> Bool {
  opaque
  contrast.on.values == block_values(state, blocks, contrast.measure, :on)
    and contrast.off.values == block_values(state, blocks, contrast.measure, :off)
}

pub spec fn block_values(state: State, blocks: [BlockKey], measure: Measure, arm: Arm) -> [Int] {
  blocks
    .filter(key => state.blocks.progress.row(key)?.block.arm == arm)
    .flat_map(key => value(state.trips, :block(key), measure))
}

// The measure's value for one block, from its trips.
spec fn value(trips: Trips, block: Scope, measure: Measure) -> [Int] {
  opaque
  measure.value_of(figure => total(trips, block, figure))
}

proof fn adding_block_adds_its_value(
  state: State,
  added: [BlockKey],
  key: BlockKey,
  progress: Progress,
  earlier: Contrast,
  later: Contrast,
) {
  require is_valid(state), state.blocks.progress.row(key) == progress
  require has_values_of(earlier, state, added), later.is_one_block_more_than(earlier, progress)
  claim has_values_of(later, state, added + [key])

  prove later.measure.exact_value_in(progress) == value(state.trips, :block(key), later.measure)
}

// So it does no harm that the comparison only looks at the blocks that have rows.
pub proof fn block_without_row_has_no_value(state: State, key: BlockKey, measure: Measure) {
  require is_valid(state), state.blocks.progress.row(key) is none
  claim value(state.trips, :block(key), measure).is_empty()
}
