// Clears a floor in which no leak was found, or says why it can't be cleared.
import /src/assessment { Assessment, Trend, Verdict }
import /src/cycles { watched }
import /src/evidence { Evidence }
import /src/floor { Point, later_half }
import /src/growth { Growth }
import /src/hours { from_hours }
import /src/promises { agrees_with_range }
import /src/shapes { Contest, Shape, compare_shapes }
import ./leak { kib_below_earlier_height }
import ./lulls { find_lulls }
import ./peaks { above_recent_peaks }
import ./stairs { pending_steps }
import ./too_wide { too_wide }

// The floor is flat or has leveled off, with no fall or lull, and nothing has climbed lately.
pub spec fn has_plainly_settled(evidence: Evidence) -> Bool {
  has_settled_as(evidence, compare_shapes(evidence.floor).winner)
}

spec fn has_settled_as(evidence: Evidence, winner: Shape) -> Bool {
  later = later_half(evidence.floor)
  evidence.fall is none
    and (winner == :leveling or (winner == :flat and is_within_tolerance(evidence, evidence.floor)))
    and is_within_tolerance(evidence, later)
    and above_recent_peaks(evidence) is none
    and upturn(evidence, later) is none
}

spec fn is_within_tolerance(evidence: Evidence, window: [Point]) -> Bool {
  (range, tolerance) = (evidence.trend(window).growth, F64(evidence.criteria.tolerance))
  find_lulls(window).is_empty() and -tolerance <= range.low() <= range.high() <= tolerance
}

// What counts is whether the floor is rising now. So this goes by its later half, unless the whole
// floor is flat, which gives a narrower range. Neither reaches back past a sudden fall.
pub fn rule_out_leak(evidence: Evidence, contest: Contest) -> Assessment {
  claim result.cycles == evidence.cycles and result.verdict is not :leak
  claim agrees_with_range(result, evidence.criteria)
  claim if result.verdict is :no_leak {
    result.trend is some(trend)
      and evidence.is_latest(trend)
      and trend.cycle_count <= evidence.since_fall().size
  }

  claim if evidence.floor.size >= shapes.min_points and has_settled_as(evidence, contest.winner) {
    result.verdict is :no_leak
      and result.trend is some(trend)
      and trend.growth.low() >= -evidence.tolerance()
      and find_lulls(evidence.floor.last_items(trend.cycle_count)).is_empty()
  }

  claim if result.verdict is :unsure(:stepping, _) { evidence.sudden_rises().size > 0 }

  since = evidence.since_fall()
  window = evidence.recent_lows()
  recent = evidence.trend(window)
  is_flat = contest.winner == :flat and recent.growth.rate.abs() <= evidence.tolerance()
  trend = if is_flat { evidence.trend(since) } else { recent }
  verdict: Verdict = if trend.growth.high() <= evidence.tolerance() {
    pending_steps(evidence, contest) else above_recent_peaks(evidence) else :no_leak
  } else {
    explain_doubt(evidence, contest, trend.growth)
  }

  if verdict == :no_leak and upturn(evidence, window) is some(climb) {
    return Assessment {
      verdict: evidence.unsure(:turned_up, watched(evidence.samples) / 2),
      cycles: evidence.cycles,
      trend: climb,
      contest,
    }
  }

  Assessment { verdict, cycles: evidence.cycles, trend, contest }
}

// A recent trend that's clearly above the tolerance. A fall that was too slow, small or brief to
// count can hide one, so this tries the floor since its lowest point. So can a long flat past, so
// it also tries ever longer stretches at the end.
fn upturn(evidence: Evidence, window: [Point]) -> Trend? {
  lowest = window.find_min_by(point => point.kib) else panic("there are cycles")
  if clear_climb(evidence, window[lowest..]) is some(trend) { return trend }

  var count: Int = evidence.criteria.required_cycles
  while count < window.size {
    if clear_climb(evidence, window.last_items(count)) is some(trend) { return trend }
    count += count / 2
  }

  none
}

fn clear_climb(evidence: Evidence, lows: [Point]) -> Trend? {
  if lows.size < growth.min_points { return none }
  trend = evidence.trend(lows)
  if trend.growth.low() > evidence.tolerance() { trend } else { none }
}

fn explain_doubt(evidence: Evidence, contest: Contest, growth: Growth) -> Verdict {
  if contest.winner == :steps and evidence.sudden_rises().last() is some(last_rise) {
    // After this many more cycles, the last step has passed into the earlier half.
    count = 2 * evidence.floor.count(low => low.hour <= last_rise) - evidence.floor.size
    if count > 0 {
      return evidence.unsure(:stepping, evidence.usual_cycle_time() * count)
    }
  }

  if growth.low() > evidence.tolerance() and kib_below_earlier_height(evidence) is some(kib) {
    return evidence.unsure(:regaining, from_hours(kib / growth.rate))
  }

  has_risen = evidence.trend(evidence.since_fall()).growth.low() > evidence.tolerance()
  is_still_warming =
    contest.winner == :leveling and has_risen and growth.rate > evidence.tolerance()
  if is_still_warming or growth.low() > evidence.tolerance() {
    return evidence.unsure(:unsteady, watched(evidence.samples))
  }

  too_wide(evidence, growth)
}
