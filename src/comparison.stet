// Compares the two settings. Each block gives one value for a measure, however many trips it has,
// and a setting's mean is the plain mean of its blocks' values. The arithmetic is in whole
// millionths, so the order of the blocks can't affect it.
import ./blocks { Progress }
import ./tallies { Total }
import ./totals { Figure }

pub type Mean = Decimal(6)

pub type Measure =
  | completion_rate
  | cancellation_rate
  | timeout_rate
  | fare_per_request
  | wait_seconds

// Returns none if the block has nothing to measure, which isn't the same as a value of zero.
pub fn Measure.value_in(self, progress: Progress) -> Mean? {
  claim units_of(result) == @exact_value_in(progress)

  (included, tally) = (progress.counts.included, progress.tally)
  match self {
    :completion_rate => ratio(tally.completed, included)
    :cancellation_rate => ratio(tally.cancelled, included)
    :timeout_rate => ratio(progress.timed_out(), included)
    :fare_per_request => ratio(tally.fares, included)
    :wait_seconds => ratio(tally.wait_ms, 1_000 * tally.pickups)
  }
}

// The measure's value for a block that has these figures, in millionths. It's a list, so that it
// can be empty if there's nothing to measure.
pub spec fn Measure.value_of(self, figure: fn(Figure) -> Int) -> [Int] {
  match self {
    :completion_rate => millionths(figure(:completed), figure(:included))
    :cancellation_rate => millionths(figure(:cancelled), figure(:included))
    :timeout_rate => millionths(figure(:not_ended_in_time), figure(:included))
    :fare_per_request => millionths(figure(:fares), figure(:included))
    :wait_seconds => millionths(figure(:wait_ms), 1_000 * figure(:pickups))
  }
}

pub spec fn Measure.exact_value_in(self, progress: Progress) -> [Int] {
  opaque
  @value_of(figure => figure.in_block(progress))
}

spec fn millionths(total: Int, count: Int) -> [Int] {
  opaque
  if count <= 0 { [] } else { [(2_000_000 * total + count) / (2 * count)] }
}

spec fn units_of(value: Mean?) -> [Int] {
  if value is some(mean) { [mean.units] } else { [] }
}

fn ratio(total: Total, count: Size) -> Mean? {
  claim units_of(result) == millionths(total, count)
  claim (result is none) == (count == 0)
  claim if result is some(mean) { is_nearest(mean.units, 1_000_000 * total, count) }

  if count == 0 { return none }
  Mean.units(divide_rounding(1_000_000 * i128(total), count))
}

// Halves are rounded up.
fn divide_rounding(total: i128, count: Size) -> Int {
  require total >= 0 and count > 0
  claim is_nearest(result, total, count)

  Int((2 * total + count) / (2 * i128(count)))
}

pub spec fn is_nearest(quotient: Int, total: Int, count: Int) -> Bool {
  -count < 2 * (quotient * count - total) <= count
}

// The values that one setting's blocks have given, in millionths. `values` is only for proofs.
pub type Average {
  pub readonly blocks: Size = 0,
  pub readonly total_units: i128 = 0,
  pub readonly values: ProofOnly<List<Int>> = proof_only([]),
}
  claim @blocks == @values.size and @total_units == @values.sum()

fn Average.add(edit self, value: Mean) {
  claim @values == old @values + [value.units]

  @blocks += 1
  @total_units += value.units
  @values = proof_only(@values + [value.units])
}

pub fn Average.mean(self) -> Mean? {
  claim (result is none) == @values.is_empty()
  claim if result is some(mean) { is_nearest(mean.units, @values.sum(), @values.size) }

  if @blocks == 0 { return none }
  Mean.units(divide_rounding(@total_units, @blocks))
}

pub type Contrast {
  pub readonly measure: Measure,
  pub readonly on: Average = Average {},
  pub readonly off: Average = Average {},
}

pub fn Contrast.new(measure: Measure) -> Contrast { Contrast { measure } }

pub fn Contrast.add(edit self, finished: Progress) {
  claim @is_one_block_more_than(old self, finished)

  value = @measure.value_in(finished) else return
  match finished.block.arm {
    :on => @on.add(value)
    :off => @off.add(value)
  }
}

// A block adds at most one value to its own setting, and none to the other.
pub spec fn Contrast.is_one_block_more_than(self, earlier: Contrast, progress: Progress) -> Bool {
  value = @measure.exact_value_in(progress)
  @measure == earlier.measure and match progress.block.arm {
    :on => @on.values == earlier.on.values + value and @off.values == earlier.off.values
    :off => @off.values == earlier.off.values + value and @on.values == earlier.on.values
  }
}

pub fn Contrast.difference(self) -> Mean? { (try @on.mean()) - (try @off.mean()) }

// **Harm.** A block that's any number of times as busy, with the same mix of trips, gives the same
// value.
pub proof fn size_gives_no_weight(
  total: Total,
  count: Size,
  larger_total: Total,
  larger_count: Size,
  factor: Int,
) {
  require factor >= 1 and larger_total == factor * total and larger_count == factor * count
  claim ratio(larger_total, larger_count) == ratio(total, count)
}
