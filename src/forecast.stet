// Checks a steady rise against what came later.
import ./floor { Point }
import ./growth { measure_growth }
import ./stats

// A reading is clearly below a line if it's this many times as far off as the lows typically were.
const scatter_factor = 4.0

// The least that the floor will be, if it goes on rising as some lows did.
pub type Forecast { from: Point, rate: F64 }

// `least_kib` is how far two lows may differ when the floor hasn't moved.
pub fn Forecast.new(lows: [Point], blur_kib: F64, least_kib: F64) -> Forecast {
  require lows.size >= growth.min_points

  line = stats.fit_line(lows.map(low => low.hour), lows.map(low => low.kib))
  scatter = stats.mean(lows.map(low => (low.kib - line.at(low.hour)).powi(2))).sqrt()
  hour = lows[lows.size - 1].hour
  Forecast {
    from: Point { hour, kib: line.at(hour) - max(least_kib, scatter_factor * scatter) },
    rate: measure_growth(lows, blur_kib).low(),
  }
}

// The floor is never above a reading, so any reading can show that it has fallen behind.
pub fn Forecast.is_above(self, point: Point) -> Bool {
  @from.kib + @rate * (point.hour - @from.hour) > point.kib
}

test "a forecast goes on at the same rate, less what the lows leave open" {
  lows = List.filled_by(8, at => Point { hour: F64(at), kib: 100.0 * F64(at) })
  forecast = Forecast(lows, 0.0, 50.0)
  expect forecast.is_above(Point { hour: 10.0, kib: 949.0 })
  expect not forecast.is_above(Point { hour: 10.0, kib: 951.0 })
}
