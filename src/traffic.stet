// Takes a floor apart into a swing, which repeats, and the baseline beneath it.
import ./baseline { Baseline, draw_baseline }
import ./floor { Point, condense, median_rate, page_kib, span_hours }
import ./growth { measure_growth }
import ./moves { MoveSearch }
import ./periods { required_periods }
import ./quiet { Quiet, find_quiet, quiet_share }
import ./stats
import ./swing { Swing, thin_out }

// The swing is measured from the baseline, and says where the baseline's quiet hours are. So each
// is found from the other, this many times over.
const rounds = 4

// A period isn't typical if its growth differs from the usual by over this share of the swing.
const typical_share = 0.5

// The floor has kept up with the baseline if it's off by no more than this share of the rise.
const kept_up_share = 0.1

// A drop stands out from the noise if it's this many standard deviations.
const flush_noise_factor = 5.0

pub type Traffic {
  pub readonly period_hours: F64,
  pub readonly points: List<Point>,  // the floor, thinned out
  pub readonly quiet: List<Quiet>,
  pub readonly baseline: Baseline,
  pub readonly swing: Swing,
}

// Returns none if the floor has no swing that stands out from its noise and blur.
pub fn find_traffic(floor: [Point], period_hours: F64, blur_kib: F64) -> Traffic? {
  points = thin_out(floor, period_hours)
  if points.size < 3 { return none }

  line = stats.fit_line(points.map(point => point.hour), points.map(point => point.kib))
  baseline = Baseline([0.0, 1.0].map(hour => Point { hour, kib: line.at(hour) }), [])
  swing = Swing(heights_above(baseline, points), period_hours)
  var traffic = Traffic { period_hours, points, quiet: [], baseline, swing }
  for _ in 0..rounds { traffic = traffic.refine(blur_kib) else break }

  least = traffic.swing.height_of_noise(traffic.noise_kib(points))
  if traffic.swing.height_kib > max(least, max(blur_kib, page_kib)) { traffic } else { none }
}

fn heights_above(baseline: Baseline, points: [Point]) -> List<Point> {
  points.map(point => Point { ..point, kib: point.kib - baseline.at(point.hour) })
}

// How far each of these is above what a typical period would have.
fn Traffic.misses(self, points: [Point]) -> List<F64> {
  points.map(point => point.kib - @baseline.at(point.hour) - @swing.at(point.hour))
}

fn Traffic.noise_kib(self, points: [Point]) -> F64 { stats.deviation(@misses(points)) }

// Where a few neighboring points would be without the typical swing.
fn Traffic.level_of(self, points: [Point]) -> Point {
  condense(points.map(point => Point { ..point, kib: point.kib - @swing.at(point.hour) }), 1)[0]
}

// Returns none if there are too few quiet hours to draw a baseline through.
fn Traffic.refine(self, blur_kib: F64) -> Traffic? {
  scatter_kib = 2.0 * @noise_kib(@points)
  unmoved =
    @points.map(point => Point { ..point, kib: point.kib - @baseline.moved_kib(point.hour) })
  quiet = find_quiet(unmoved, @baseline.usual_rate(), @swing, scatter_kib)
  if quiet.size < 2 { return none }

  levels = quiet.map(one => Point {
    ..one.level,
    kib: one.level.kib + @baseline.moved_kib(one.level.hour),
  })

  least_kib = max(2.0 * max(scatter_kib, blur_kib), max(quiet_share * @swing.height_kib, page_kib))
  search = MoveSearch(@points, @period_hours, least_kib)
  baseline = draw_baseline(
    levels,
    search,
    @level_of(@points.first_items(3)),
    @level_of(@points.last_items(3)),
  )

  // A straight line is a poor guess for the period of a warm-up, so that's no guide to the swing.
  usual_rate = baseline.usual_rate()
  typical = @points.filter(point => {
    (baseline.rate_at(point.hour) - usual_rate).abs() * @period_hours
      <= typical_share * @swing.height_kib + 2.0 * scatter_kib
  })

  // It takes more than one period to show what repeats.
  guide = if span_hours(typical) >= 2.0 * @period_hours { typical[..] } else { @points[..] }
  Traffic {
    ..copy self,
    quiet,
    baseline,
    swing: Swing(heights_above(baseline, guide), @period_hours),
  }
}

// The floor as it would be with no swing. It keeps the scatter of the lows, but where they stay
// above or below a typical period's, that's put down to a busy or a quiet time.
pub fn Traffic.without_swing(self, floor: [Point], blur_kib: F64) -> List<Point> {
  claim result.size == floor.size

  misses = @misses(floor)
  scatter_kib = 2.0 * stats.deviation(misses)
  near_kib = max(scatter_kib, blur_kib)
  lasting = stats.running_median(misses, 2)
  List.filled_by(floor.size, at => {
    miss = if lasting[at].abs() <= near_kib { misses[at] } else { misses[at] - lasting[at] }

    // An abrupt swing may come a cycle early or late, which leaves one low far off.
    kept = if miss.abs() <= near_kib + scatter_kib { miss } else { 0.0 }

    // However quiet it is, a swing is never less than nothing.
    Point { ..floor[at], kib: min(@baseline.at(floor[at].hour) + kept, floor[at].kib) }
  })
}

// How far off a quiet level typically is.
pub fn Traffic.error_kib(self) -> F64 {
  @noise_kib(@points) + @quiet.sum(one => one.allowed_kib) / F64(max(@quiet.size, 1))
}

// How many more periods' quiet hours have to be seen. An estimate from busier hours will do for
// one.
pub fn Traffic.quiet_periods_missing(self) -> Int {
  seen = @quiet.count(one => one.allowed_kib <= @swing.height_kib / 4.0)
  max(required_periods - min(seen + 1, @quiet.size), 0)
}

// The baseline is straight from one quiet level to the next, whatever the floor did, so a single
// rise would pass for steady growth. Growth since `from_hour` has to have been seen twice over.
pub fn Traffic.has_risen_twice(self, from_hour: F64, least_rate: F64, kept_share: F64) -> Bool {
  if @quiet.count(one => one.level.hour >= from_hour) >= 3 { return true }
  [earlier, later] = @baseline.rates().last_items(2) else return false
  min(earlier, later) > least_rate and (later >= kept_share * earlier or @has_kept_up(later))
}

// Whether the floor has gone on at just this rate for a good while since the last quiet hours.
fn Traffic.has_kept_up(self, rate: F64) -> Bool {
  end = @level_of(@points.last_items(3))
  hours = end.hour - @quiet[@quiet.size - 1].level.hour
  hours >= @period_hours / 3.0
    and (end.kib - @baseline.at(end.hour)).abs() <= kept_up_share * rate * hours
}

// Whether the floor has been clearly below its last quiet level since. No quiet time explains that.
pub fn Traffic.has_sunk_since_quiet(self, least_kib: F64) -> Bool {
  last = @quiet.last()?.level.hour else return false
  heights = @points
    .filter(point => point.hour >= last)
    .map(point => point.kib - min(@baseline.at(last), @baseline.at(point.hour)))
  stats.running_median(heights, 1).any(kib => kib < -least_kib)
}

// Whether the floor has dropped suddenly of late, to below a typical period's,
// and has gained on that ever since. After busy hours that end early, it catches up all at once.
pub fn Traffic.is_regaining_flush(self, least_kib: F64, tolerance: F64) -> Bool {
  // The flush itself may have been taken for the last quiet hours.
  from = @quiet.last_items(2).first()?.level.hour else return false
  lows = @points.filter(point => point.hour >= from)
  misses = @misses(lows)
  unusual = List.filled_by(lows.size, at => Point { ..lows[at], kib: misses[at] })
  least = max(least_kib, flush_noise_factor * @noise_kib(@points))
  for at in 1..=lows.size - growth.min_points {
    is_flush = lows[at - 1].kib - lows[at].kib >= least
      and misses[at - 1] - misses[at] >= least
      and max(misses[at], misses[at + 1]) <= -least
    if is_flush
        and min(measure_growth(unusual[at..], 0.0).low(), median_rate(unusual[at..])) > tolerance {
      return true
    }
  }

  false
}
