// How fast a floor is rising, and how well that's known.
import ./floor { Point, condense, span_hours }
import ./stats

pub const min_points = 4
const max_points = 16

// All three are in KiB an hour.
pub data Growth {
  rate: F64,
  scatter_margin: F64,  // what the scatter of the lows leaves open
  blur_margin: F64,     // what reading only now and then leaves open
}

pub fn Growth.low(self) -> F64 { @rate - @scatter_margin - @blur_margin }
pub fn Growth.high(self) -> F64 { @rate + @scatter_margin + @blur_margin }

pub fn measure_growth(floor: [Point], blur_kib: F64) -> Growth {
  require floor.size >= min_points

  points = condense(floor, max_points)
  hours = points.map(point => point.hour)
  line = stats.fit_line(hours, points.map(point => point.kib))
  misses = points.map(point => point.kib - line.at(point.hour))
  degrees = points.size - 2
  variance = stats.spread(misses) / F64(degrees) / stats.spread(hours) * drift_factor(misses)

  // If readings fall ever later after each cleanup, a flat floor seems to rise. Errors of between 0
  // and the blur tilt a line most when the first half are 0 and the rest are the blur.
  blur_margin = 1.5 * blur_kib / span_hours(floor)
  Growth { rate: line.slope, scatter_margin: stats.t_99(degrees) * variance.sqrt(), blur_margin }
}

// How many times less certain the slope is because each miss resembles the one before it.
fn drift_factor(misses: [F64]) -> F64 {
  var shared = 0.0
  for at in 1..misses.size { shared += misses[at] * misses[at - 1] }
  if shared <= 0.0 { return 1.0 }
  correlation = shared / misses.sum(miss => miss * miss)
  (1.0 + correlation) / (1.0 - correlation)
}

// How many times as long a watch has to be to bring the two margins within `margin`. Scatter gains
// from both a longer line and more points on it, and blur only from the first.
pub fn Growth.stretch_for(self, margin: F64) -> F64 {
  require margin > 0.0

  var stretch = 1.0
  while @scatter_margin / stretch.pow(1.5) + @blur_margin / stretch > margin { stretch *= 1.05 }
  stretch
}
