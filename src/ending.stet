// Compares the end of a watch with the same hours of the periods before it.
import ./floor { Point }
import ./stats

// The low before the last has its say if it's within this share of a period of it.
const end_share = 1.0 / 16.0

// A low is clearly above another if it's this many standard deviations of the noise higher.
const noise_factor = 4.0

pub data Ending {
  period_hours: F64,
  quiet_hour: F64,  // when the quiet hours were last seen; nothing since is known to be harmless
  rate: F64,        // how fast the floor is rising anyway, in KiB an hour
  least_kib: F64,   // how far two lows may differ when the floor hasn't moved
}

// Whether the floor ends clearly above the same hours of every earlier period. A big story does
// that, but so does a step, or a leak that has just begun.
pub fn Ending.is_above_earlier(self, floor: [Point]) -> Bool {
  require floor.size >= 3

  spacing = stats.median(List.filled_by(floor.size - 1, at => floor[at + 1].hour - floor[at].hour))
  noise_kib = stats.deviation(floor.map(point => point.kib))
  end_hour = floor[floor.size - 1].hour
  floor.last_items(2)
    .filter(point => end_hour - point.hour <= end_share * @period_hours)
    .all(point => @excess_kib(point, floor, spacing) > max(@least_kib, noise_factor * noise_kib))
}

// Cleanups don't come at just the same times in each period, so the lows on both sides count.
fn Ending.excess_kib(self, point: Point, floor: [Point], spacing_hours: F64) -> F64 {
  earlier = floor.filter(low => low.hour <= min(@quiet_hour, point.hour - @period_hours / 2.0))
  alike = earlier.filter(low => {
    periods = (point.hour - low.hour) / @period_hours
    (periods - periods.round()).abs() * @period_hours < 0.99 * spacing_hours
  })

  // If these hours were never watched before, any others will have to do.
  rivals = if alike.is_empty() { earlier } else { alike }
  highest = rivals.max_by(low => low.kib) else return 0.0
  point.kib - highest.kib - max(@rate, 0.0) * (point.hour - rivals[rivals.size - 1].hour)
}
