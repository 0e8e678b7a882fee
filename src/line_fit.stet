// The least-squares line through some points.
import math

// The correlation is Pearson's r.
pub data Line { slope: F64, intercept: F64, correlation: F64 }

// Returns none if x or y never varies, since there's then no correlation.
pub fn fit(xs: [F64], ys: [F64]) -> Line? {
  require xs.size == ys.size

  // A falling line never has a positive correlation.
  claim if result is some(line) and line.correlation > 0.0 { line.slope >= 0.0 }

  if xs.is_empty() { return none }
  (mean_x, mean_y) = (mean(xs), mean(ys))
  (dx, dy) = (xs.map(x => x - mean_x), ys.map(y => y - mean_y))
  (xx, xy, yy) = (math.dot(dx, dx), math.dot(dx, dy), math.dot(dy, dy))
  if xx == 0.0 or yy == 0.0 { return none }

  // Rounding can take a perfect line's correlation just past 1.
  correlation = (xy / xx.sqrt() / yy.sqrt()).clamp(-1.0, 1.0)
  slope = xy / xx
  Line { slope, intercept: mean_y - slope * mean_x, correlation }
}

// Measuring from the first value makes the mean of equal values exact.
fn mean(values: [F64]) -> F64 {
  first = values[0]
  first + math.sum_of(values, value => value - first) / F64(values.size)
}
