import math { pi }

expect [1, 3, 335, 999_999].map(degrees => t_value(degrees)) == [12.706, 3.182, 1.967, 1.960]

// The exact chance of a value between -t and t, by Abramowitz and Stegun's 26.7.3 and 26.7.4.
fn chance_within(t: F64, degrees: Int) -> F64 {
  angle = t.atan2(F64(degrees).sqrt())
  (is_odd, cosine) = (degrees % 2 == 1, angle.cos())
  var sum = 0.0, term = if is_odd { cosine } else { 1.0 }
  for power in degrees % 2..degrees - 1 by 2 {
    sum += term
    term *= cosine * cosine * F64(power + 1) / F64(power + 2)
  }

  if is_odd { (angle + angle.sin() * sum) * 2.0 / pi } else { angle.sin() * sum }
}

// From 4,427 on, they're all 1.960.
test "each value is the nearest thousandth to the exact one" {
  for degrees in 1..=5_000 {
    t = t_value(degrees)
    expect chance_within(t - 0.0005, degrees) < 0.95 < chance_within(t + 0.0005, degrees)
  }
}
