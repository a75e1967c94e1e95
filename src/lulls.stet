// A lull is a long stretch with no low in it, because the readings or the cleanups paused.
import ./floor { Point, span_hours }
import ./stats

// A lull is over this many times as long as the usual time between two lows.
const usual_factor = 3.0

// It's also over this share of the floor's whole span. A jump in a shorter one tilts a line no more
// than a jump that was seen.
const least_share = 0.125

// The position of the first low after each lull.
pub fn find_lulls(floor: [Point]) -> List<Int> {
  require floor.size >= 2

  waits = List.filled_by(floor.size - 1, at => floor[at + 1].hour - floor[at].hour)
  least = max(usual_factor * stats.median(waits), least_share * span_hours(floor))
  var ends = List<Int>()
  for at, hours in waits {
    if hours > least { ends.push(at + 1) }
  }

  ends
}

// The floor as if the lull that ends at `end` had taken no time, and had changed nothing.
pub fn close_lull(floor: [Point], end: Int) -> List<Point> {
  (hours, kib) = (floor[end].hour - floor[end - 1].hour, floor[end].kib - floor[end - 1].kib)
  floor[..end] + floor[end..].map(point => Point { hour: point.hour - hours, kib: point.kib - kib })
}
