// Says how sure one measure's difference is, by leaving out each period in turn. Zones that switch
// together share a period's luck, so it's periods that count as independent, and not blocks.
//
// Floats are only used once the totals have been subtracted exactly, since a fare in millionths has
// about as many digits as a float does.
import json { Json }
import ./comparison { Average, Contrast, Mean }
import ./student

pub type Jackknife {
  pub readonly all: Contrast,
  periods: Size = 0,  // These three count the periods that have a value.
  on_periods: Size = 0,
  off_periods: Size = 0,
  squares: F64 = 0.0,
}

pub fn Jackknife.new(all: Contrast) -> Jackknife { Jackknife { all } }

// `period` has the values of one of the periods that make up `all`.
pub fn Jackknife.leave_out(edit self, period: Contrast) {
  if period.on.blocks + period.off.blocks > 0 { @periods += 1 }
  if period.on.blocks > 0 { @on_periods += 1 }
  if period.off.blocks > 0 { @off_periods += 1 }

  // If either is none, a setting has values in no other period, so there's no standard error.
  if shift(@all.on, period.on) is some(on) and shift(@all.off, period.off) is some(off) {
    @squares += (on - off) * (on - off)
  }
}

// How far the mean moves when `part` is left out, in millionths. It's none if no value is left.
fn shift(all: Average, part: Average) -> F64? {
  left = all.blocks - part.blocks
  if left == 0 { return none }
  F64(all.total_units * part.blocks - part.total_units * all.blocks) / F64(all.blocks * left)
}

pub data Uncertainty {
  periods: Int,
  std_error: Mean? = none,
  low: Mean? = none,
  high: Mean? = none,
}

pub Uncertainty is Json { writes_null = true }

// Call this once every period has been left out.
pub fn Jackknife.uncertainty(self) -> Uncertainty {
  if @on_periods < 2 or @off_periods < 2 { return Uncertainty { periods: @periods } }

  std_error = (@squares * F64(@periods - 1) / F64(@periods)).sqrt()
  margin = student.t_value(@periods - 1) * std_error
  difference = unrounded_difference(@all.on, @all.off)
  Uncertainty {
    periods: @periods,
    std_error: rounded(std_error),
    low: rounded(difference - margin),
    high: rounded(difference + margin),
  }
}

fn unrounded_difference(on: Average, off: Average) -> F64 {
  F64(on.total_units * off.blocks - off.total_units * on.blocks) / F64(on.blocks * off.blocks)
}

fn rounded(units: F64) -> Mean {
  Mean.units(units.round().to_int() else panic("an interval is within 100 times the largest fare"))
}
