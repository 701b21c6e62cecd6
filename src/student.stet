// Student's two-sided 95% values, rounded to three decimals.

// The series below isn't close enough for these degrees of freedom, which start at 1.
const first_values: List<F64> = [12.706, 4.303, 3.182, 2.776, 2.571]

// The series in 1 / degrees, from Abramowitz and Stegun's formula 26.7.5.
const coefficients: List<F64> = [
  1.959963984540, 2.372271230299, 2.822498616, 2.55584968, 1.58953405,
]

pub fn t_value(degrees: Int) -> F64 {
  require degrees >= 1

  if degrees <= first_values.size { return first_values[degrees - 1] }

  var sum = 0.0
  for _, coefficient in reverse coefficients { sum = coefficient + sum / F64(degrees) }
  (1_000.0 * sum).round() / 1_000.0
}
