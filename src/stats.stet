// Small pieces of statistics.
import sorted

pub fn quantile(values: [F64], fraction: F64) -> F64 {
  require values.size > 0

  found = sorted.quantiles(values, [fraction]) else panic("no value here is ever a NaN")
  found[0]
}

pub fn median(values: [F64]) -> F64 {
  require values.size > 0

  quantile(values, 0.5)
}

expect median([9.0, 1.0, 2.0]) == 2.0

// Of two values in the middle, this takes the one that's nearer to 0.
pub fn mild_median(values: [F64]) -> F64 {
  require values.size > 0

  rising = values.sorted_by(value => value)
  (lower, upper) = (rising[(values.size - 1) / 2], rising[values.size / 2])
  if lower.abs() < upper.abs() { lower } else { upper }
}

expect mild_median([200.0, 1.0]) == 1.0
expect mild_median([-200.0, 1.0, 3.0, -2.0]) == 1.0

pub fn mean(values: [F64]) -> F64 {
  require values.size > 0

  values.sum() / F64(values.size)
}

pub data Line { intercept: F64, slope: F64 }

pub fn Line.at(self, x: F64) -> F64 { @intercept + @slope * x }

// The sum of the squared distances from the mean.
pub fn spread(values: [F64]) -> F64 {
  center = mean(values)
  values.sum(value => (value - center).powi(2))
}

// Least squares. If the xs are all the same, the line is level.
pub fn fit_line(xs: [F64], ys: [F64]) -> Line {
  require xs.size == ys.size and xs.size > 0

  (mean_x, mean_y, spread_x) = (mean(xs), mean(ys), spread(xs))
  var covariance = 0.0
  for at, x in xs { covariance += (x - mean_x) * (ys[at] - mean_y) }
  slope = if spread_x > 0.0 { covariance / spread_x } else { 0.0 }
  Line { intercept: mean_y - slope * mean_x, slope }
}

expect fit_line([0.0, 1.0, 2.0], [5.0, 7.0, 9.0]) == Line { intercept: 5.0, slope: 2.0 }

// Student's t for a two-sided 99% interval. This is at most 1% low, and at most 10% high.
pub fn t_99(degrees_of_freedom: Int) -> F64 {
  require degrees_of_freedom >= 2

  degrees = F64(degrees_of_freedom)
  2.576 + 5.0 / degrees + 19.0 / (degrees * degrees)
}

test "t_99 is near the printed tables" {
  (degrees, printed) = each((2, 9.925), (3, 5.841), (4, 4.604), (8, 3.355), (14, 2.977))
  expect 0.99 * printed <= t_99(degrees) <= 1.1 * printed
}

// How far each value is from the straight line through the two before it.
pub fn bends(values: [F64]) -> List<F64> {
  require values.size >= 2

  List.filled_by(values.size - 2, at => (values[at] - 2.0 * values[at + 1] + values[at + 2]).abs())
}

expect bends([1.0, 2.0, 3.0, 0.0]) == [0.0, 4.0]

// The standard deviation of the noise in these values, which a slope or a few jumps don't affect.
pub fn deviation(values: [F64]) -> F64 {
  require values.size >= 3

  median(bends(values)) / 1.65
}

// Replaces each value by the median of it and `reach` more on each side, or fewer near an end.
pub fn running_median(values: [F64], reach: Int) -> List<F64> {
  List.filled_by(values.size, at => {
    side = min(reach, min(at, values.size - 1 - at))
    median(values[at - side..=at + side])
  })
}

expect running_median([9.0, 2.0, 0.0, 3.0, 4.0], 1) == [9.0, 2.0, 2.0, 3.0, 4.0]
