// The floor under a sawtooth, which has a point for the low that ends each complete cycle.
import ./cycles { Cycle }
import ./hours { ms_per_hour }
import ./series { Sample }
import ./stats

// Memory is counted in pages, so a smaller difference between two lows means nothing.
pub const page_kib = 4.0

pub data Point { hour: F64, kib: F64 }

pub fn extract_floor(samples: [Sample], cycles: [Cycle]) -> List<Point> {
  cycles.map(cycle => as_point(samples[cycle.end], samples[0]))
}

pub fn as_point(sample: Sample, first: Sample) -> Point {
  Point { hour: F64(sample.at_ms - first.at_ms) / ms_per_hour, kib: F64(sample.held_kib) }
}

pub fn span_hours(points: [Point]) -> F64 { points[points.size - 1].hour - points[0].hour }

pub fn later_half(window: [Point]) -> [Point] { window[window.size / 2..] }

// The height at this hour of straight lines between the points. The first and last lines go on.
pub fn kib_between(points: [Point], hour: F64) -> F64 {
  require points.size >= 2

  next = points.partition_point(point => point.hour <= hour).clamp(1, points.size - 1)
  from = points[next - 1]
  from.kib + rate_between(from, points[next]) * (hour - from.hour)
}

// In KiB an hour.
pub fn rate_between(from: Point, to: Point) -> F64 { (to.kib - from.kib) / (to.hour - from.hour) }

// The typical rate from one point to the next.
pub fn median_rate(points: [Point]) -> F64 {
  stats.median(List.filled_by(points.size - 1, at => rate_between(points[at], points[at + 1])))
}

// Replaces each run of neighbors by its median, to leave at most `count` points. Neighboring lows
// tend to err together, so a thousand of them aren't a thousand separate pieces of evidence.
pub fn condense(points: [Point], count: Int) -> List<Point> {
  size = min(count, points.size)
  List.filled_by(size, index => {
    run = points[index * points.size / size..(index + 1) * points.size / size]
    Point {
      hour: stats.median(run.map(point => point.hour)),
      kib: stats.median(run.map(point => point.kib)),
    }
  })
}

test "condensing ignores a stray point" {
  points = [1.0, 2.0, 90.0, 4.0, 5.0, 6.0].map(kib => Point { hour: kib, kib })
  expect condense(points, 2).map(point => point.kib) == [2.0, 5.0]
  expect condense(points, 9) == points
}
