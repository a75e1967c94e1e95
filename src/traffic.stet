// Takes a floor apart into a swing, which repeats, and the baseline beneath it.
import ./baseline { Baseline }
import ./floor { Point }
import ./quiet { Quiet, find_quiet }
import ./stats
import ./swing { Swing, thin_out }

// The swing is measured from the baseline, and says where the baseline's quiet hours are. So each
// is found from the other, this many times over.
const rounds = 4

// Noise alone gives a swing of up to about this many standard deviations of one of its points.
const noise_factor = 8.0

// A period isn't typical if its growth differs from the usual by over this share of the swing.
const typical_share = 0.5

const page_kib = 4.0

pub type Traffic {
  pub readonly period_hours: F64,
  pub readonly points: List<Point>,  // the floor, thinned out
  pub readonly quiet: List<Quiet>,
  pub readonly baseline: Baseline,
  pub readonly swing: Swing,
}

// Returns none if the floor has no swing that stands out from its noise and blur.
pub fn find_traffic(floor: [Point], period_hours: F64, blur_kib: F64) -> Traffic? {
  points = thin_out(floor, period_hours)
  if points.size < 3 { return none }

  line = stats.fit_line(points.map(point => point.hour), points.map(point => point.kib))
  baseline = Baseline([0.0, 1.0].map(hour => Point { hour, kib: line.at(hour) }))
  swing = Swing(heights_above(baseline, points), period_hours)
  var traffic = Traffic { period_hours, points, quiet: [], baseline, swing }
  for _ in 0..rounds { traffic = traffic.refine() else break }

  least = noise_factor * traffic.noise_kib(points) / traffic.swing.votes.sqrt()
  if traffic.swing.height_kib > max(least, max(blur_kib, page_kib)) { traffic } else { none }
}

fn heights_above(baseline: Baseline, points: [Point]) -> List<Point> {
  points.map(point => Point { ..point, kib: point.kib - baseline.at(point.hour) })
}

// How far each of these is above what a typical period would have.
fn Traffic.misses(self, points: [Point]) -> List<F64> {
  points.map(point => point.kib - @baseline.at(point.hour) - @swing.at(point.hour))
}

fn Traffic.noise_kib(self, points: [Point]) -> F64 { stats.deviation(@misses(points)) }

// Returns none if there are too few quiet hours to draw a baseline through.
fn Traffic.refine(self) -> Traffic? {
  scatter_kib = 2.0 * @noise_kib(@points)
  quiet = find_quiet(@points, @baseline.usual_rate(), @swing, scatter_kib)
  if quiet.size < 2 { return none }

  // A straight line is a poor guess for the period of a warm-up, so that's no guide to the swing.
  baseline = Baseline(quiet.map(one => one.level))
  usual_rate = baseline.usual_rate()
  typical = @points.filter(point => {
    (baseline.rate_at(point.hour) - usual_rate).abs() * @period_hours
      <= typical_share * @swing.height_kib + 2.0 * scatter_kib
  })

  Traffic { ..self, quiet, baseline, swing: Swing(heights_above(baseline, typical), @period_hours) }
}
