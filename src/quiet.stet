// Finds the floor's level in the quiet hours of each period. Busy hours differ from one period to
// the next, but only the service itself moves these.
import ./floor { Point }
import ./periods { required_periods }
import ./stats
import ./swing { Swing }

// An hour is quiet if it's typically within this share of the swing of the quietest.
pub const quiet_share = 1.0 / 32.0

// Quiet hours are looked for within this share of a period of the quietest, on each side.
const window_share = 0.25

// If the very quietest time wasn't seen, the level is an estimate that takes `allowed_kib` off.
pub data Quiet { level: Point, allowed_kib: F64 }

// A period whose quiet hours were missed is left out, unless too few would be left. `rate` is how
// fast the floor usually grows, and `scatter_kib` how far a point may be off.
pub fn find_quiet(floor: [Point], rate: F64, swing: Swing, scatter_kib: F64) -> List<Quiet> {
  near_kib = quiet_share * swing.height_kib + scatter_kib
  found = floor
    .filter(point => {
      periods = swing.periods_from_quietest(point.hour)
      (periods - periods.round()).abs() <= window_share
    })
    .chunks_by(point => swing.periods_from_quietest(point.hour).round())
    .map(around => quietest_of(around, rate, swing, near_kib))
  if found.size <= required_periods { return found }

  // With long cycles, it's usual for the nearest low to be some way off.
  allowed = found.map(quiet => quiet.allowed_kib).sorted_by(kib => kib)
  most = max(max(near_kib, 2.0 * stats.mild_median(allowed)), allowed[required_periods - 1])
  found.filter(quiet => quiet.allowed_kib <= most)
}

// The lowest that the floor held for half of the quiet hours, so that a stray low can't set it.
fn quietest_of(around: [Point], rate: F64, swing: Swing, near_kib: F64) -> Quiet {
  allowed_kib =
    around.map(point => swing.above_quietest(point.hour)).min() else panic("a chunk has points")
  quiet = around.filter(point => swing.above_quietest(point.hour) <= allowed_kib + near_kib)
  held = stats.running_median(quiet.map(point => point.kib - rate * point.hour), quiet.size / 4)
  at = held.find_min_by(kib => kib) else panic("the quietest is one")
  hour = quiet[at].hour
  Quiet { level: Point { hour, kib: held[at] + rate * hour - allowed_kib }, allowed_kib }
}
