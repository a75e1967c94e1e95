// A leak is growth that's steady, clearly above the tolerance, and past the floor's earlier height.
import /src/assessment { Assessment, Verdict }
import /src/bursts { flatten_bursts }
import /src/cycles { watched }
import /src/evidence { Evidence }
import /src/floor { Point, as_point, condense, later_half }
import /src/forecast { Forecast }
import /src/growth { least_slowdown, measure_growth }
import /src/hidden_fall { low_since_cycles }
import /src/jumps
import /src/shapes { Contest, compare_shapes }
import /src/stats
import ./lulls { find_lulls }

// Growth is steady if its later half is known to keep this share of its earlier half's rate. More
// is asked once a warm-up has been left out, since the tail of any curve looks straighter.
const kept_share = 0.6
const kept_share_after_warm_up = 0.8

// It isn't steady if it's known to have lost more than this share of its rate along the way.
pub const lost_share = 0.1

// The whole floor has risen steadily, with no fall or lull, and is clearly above the tolerance.
pub spec fn is_plain_leak(evidence: Evidence) -> Bool {
  evidence.fall is none
    and find_lulls(evidence.floor).is_empty()
    and compare_shapes(evidence.floor).winner == :growth
    and evidence.trend(evidence.floor).growth.low() > F64(evidence.criteria.tolerance)
    and is_steady(evidence.floor, kept_share)
    and not was_given_back(evidence, evidence.floor)
    and not has_fallen_behind(evidence, evidence.floor)
}

// A warm-up, or a quiet start, can hide a leak in the floor as a whole. So the later half is also
// tried alone, if it has the required number of cycles by itself.
pub fn find_leak(evidence: Evidence, contest: Contest) -> Assessment? {
  if judge_growth(evidence, evidence.floor, contest, kept_share) is some(found) { return found }
  later = later_half(evidence.floor)
  if later.size < evidence.criteria.required_cycles { return none }
  if not reaches_new_heights(floor_without_bursts(evidence)) { return none }
  judge_growth(evidence, later, compare_shapes(later), kept_share_after_warm_up)
}

// Tries just the floor since the last sudden fall. `contest` is for those lows alone.
pub fn find_leak_since_fall(evidence: Evidence, contest: Contest) -> Assessment? {
  judge_growth(evidence, evidence.since_fall(), contest, kept_share_after_warm_up)
}

// A rise that only regains what an earlier cleanup gave back may be the next tooth of a slow cycle.
fn reaches_new_heights(floor: [Point]) -> Bool {
  later = stats.median(later_half(floor).map(point => point.kib))
  condense(floor[..floor.size / 2], 8).all(point => point.kib < later)
}

fn judge_growth(evidence: Evidence, window: [Point], contest: Contest, share: F64) -> Assessment? {
  claim if result is some(found) {
    found.cycles == evidence.cycles
      and found.verdict is not :no_leak
      and found.trend is some(shown)
      and identical(shown, evidence.trend(window))
      and shown.growth.low() > evidence.tolerance()
  }

  trend = evidence.trend(window)
  is_growing = contest.winner == :growth and trend.growth.low() > evidence.tolerance()
  if not is_growing or not is_steady(window, share) { return none }

  verdict: Verdict = if was_given_back(evidence, window) {
    evidence.unsure(:given_back, watched(evidence.samples) / 2)
  } else {
    :leak
  }

  if verdict == :leak
      and (kib_below_earlier_height(evidence) is not none or has_fallen_behind(evidence, window)) {
    return none
  }

  Assessment { verdict, cycles: evidence.cycles, trend, contest }
}

// Blur is left out here. It's already been shown not to explain the rise, and so little of the
// floor goes into each part that it would hide any slowing.
fn is_steady(window: [Point], share: F64) -> Bool {
  early = measure_growth(window[..window.size / 2], 0.0)
  late = measure_growth(later_half(window), 0.0)
  late.low() > max(share * early.rate, 0.0)
    and least_slowdown(window) <= lost_share * early.rate
    and not has_stalled(window, early.low())
}

// A cache that has only just reached its limit shows in the last lows alone.
fn has_stalled(window: [Point], earlier_rate: F64) -> Bool {
  [4, 8, 16].any(parts => {
    tail = window.last_items(max(window.size / parts, growth.min_points))
    measure_growth(tail, 0.0).high() < earlier_rate / 2.0
  })
}

// Whether memory has fallen clearly below the middle of the window's rise.
fn was_given_back(evidence: Evidence, window: [Point]) -> Bool {
  lows = window.map(point => point.kib)
  limit = stats.median(lows) - 2.0 * stats.median(stats.bends(lows))
  evidence.floor[evidence.floor.size - 1].kib < limit
    or later_readings(evidence).any(reading => reading.kib < limit)
}

// Whether the last lows, or the readings since, are clearly below the rise that came before them.
fn has_fallen_behind(evidence: Evidence, window: [Point]) -> Bool {
  var count = 1
  while count <= window.size / 4 {
    early = Forecast(window[..window.size - count], evidence.blur_kib, evidence.least_jump_kib())
    if window.last_items(count).count(low => early.is_above(low)) > count / 2 { return true }
    count *= 2
  }

  whole = Forecast(window, evidence.blur_kib, evidence.least_jump_kib())
  later_readings(evidence).any(reading => whole.is_above(reading))
}

// The readings after the last low. Those within a cycle of the end are left out, since they may
// have caught the service shutting down, apart from a low that's known not to have.
fn later_readings(evidence: Evidence) -> List<Point> {
  Evidence { samples, cycles, .. } = evidence
  until_ms = samples[samples.size - 1].at_ms - evidence.usual_cycle_time().ms()
  var later = samples[cycles[cycles.size - 1].end + 1..].filter(sample => sample.at_ms <= until_ms)
  if low_since_cycles(evidence) is some(low) { later.push(samples[low]) }
  later.map(sample => as_point(sample, samples[0]))
}

// How far the floor has yet to climb after a sudden fall, if it hasn't passed its earlier height.
pub fn kib_below_earlier_height(evidence: Evidence) -> F64? {
  fall = try evidence.fall
  jumps.left_to_regain(floor_without_bursts(evidence), fall, evidence.least_jump_kib())
}

// A brief burst of work doesn't set the earlier height that a leak has to pass.
fn floor_without_bursts(evidence: Evidence) -> List<Point> {
  flatten_bursts(evidence.samples, evidence.cycles, evidence.floor, evidence.least_jump_kib())
}
