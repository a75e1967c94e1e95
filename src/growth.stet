// How fast a floor is rising, and how well that's known.
import ./floor { Point, condense, span_hours }
import ./stats

pub const min_points = 4
const max_points = 16

// All three are in KiB an hour.
pub data Growth {
  rate: F64,
  scatter_margin: F64,  // what the scatter of the lows leaves open
  blur_margin: F64,     // what reading only now and then leaves open
}

pub fn Growth.low(self) -> F64 { @rate - @scatter_margin - @blur_margin }
pub fn Growth.high(self) -> F64 { @rate + @scatter_margin + @blur_margin }

pub fn measure_growth(floor: [Point], blur_kib: F64) -> Growth {
  require floor.size >= min_points

  points = condense(floor, max_points)
  hours = points.map(point => point.hour)
  (rate, scatter_margin) = slope_and_margin(hours, points.map(point => point.kib), points.size - 2)

  // If readings fall ever later after each cleanup, a flat floor seems to rise. Errors of between 0
  // and the blur tilt a line most when the first half are 0 and the rest are the blur.
  blur_margin = 1.5 * blur_kib / span_hours(floor)
  Growth { rate, scatter_margin, blur_margin }
}

// How much the rate has fallen from the first low to the last, at the least, in KiB an hour. This
// fits a parabola, by first taking the best straight line out of both sides.
pub fn least_slowdown(floor: [Point]) -> F64 {
  require floor.size > min_points

  points = condense(floor, max_points)
  hours = points.map(point => point.hour - floor[0].hour)
  squares = line_misses(hours, hours.map(hour => hour * hour))
  sizes = line_misses(hours, points.map(point => point.kib))
  (curvature, margin) = slope_and_margin(squares, sizes, points.size - 3)
  -2.0 * (curvature + margin) * span_hours(floor)
}

fn slope_and_margin(xs: [F64], ys: [F64], degrees_of_freedom: Int) -> (F64, F64) {
  misses = line_misses(xs, ys)
  variance = stats.spread(misses) / F64(degrees_of_freedom) / stats.spread(xs)
  margin = stats.t_99(degrees_of_freedom) * (variance * drift_factor(misses)).sqrt()
  (stats.fit_line(xs, ys).slope, margin)
}

fn line_misses(xs: [F64], ys: [F64]) -> List<F64> {
  line = stats.fit_line(xs, ys)
  List.filled_by(xs.size, at => ys[at] - line.at(xs[at]))
}

// How many times less certain the slope is because each miss resembles the one before it.
fn drift_factor(misses: [F64]) -> F64 {
  var shared = 0.0
  for at in 1..misses.size { shared += misses[at] * misses[at - 1] }
  if shared <= 0.0 { return 1.0 }
  correlation = shared / misses.sum(miss => miss * miss)
  (1.0 + correlation) / (1.0 - correlation)
}

// How many times as long a watch has to be to bring the two margins within `margin`. Scatter gains
// from both a longer line and more points on it, and blur only from the first.
pub fn Growth.watch_factor_for(self, margin: F64) -> F64 {
  require margin > 0.0

  var factor = 1.0
  while @scatter_margin / factor.pow(1.5) + @blur_margin / factor > margin { factor *= 1.05 }
  factor
}
