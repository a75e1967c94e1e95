// With a period, only the quiet hours show where the floor is. So they have to have been seen often
// enough, and nothing that has happened since may cast doubt on them.
import /src/assessment { Trend, Verdict, as_wait }
import /src/evidence { Evidence }
import /src/floor { Point, as_point }
import /src/hours { from_hours, in_hours }
import /src/periods { Period }
import /src/stats
import /src/swing { thin_out }

// The low before the last has its say if it's within this share of a period of it.
const end_share = 1.0 / 16.0

// A low is clearly above another if it's this many standard deviations of the noise higher.
const noise_factor = 4.0

// It takes this many cycles to see that the quiet hours have come.
const cycles_to_see_quiet = 3

// Gaps can leave three periods' worth of readings with few quiet hours among them.
pub fn rare_quiet(evidence: Evidence, period: Period) -> Verdict? {
  missing = try evidence.traffic?.quiet_periods_missing()
  if missing > 0 { :unsure(:rarely_quiet, as_wait(period * missing)) } else { none }
}

// A fall in the last quiet hours may have too few lows after it to be seen as sudden, and the
// baseline then sinks smoothly to it.
pub fn low_quiet(evidence: Evidence, period: Period) -> Verdict? {
  [earlier, later] = (try evidence.traffic?.quiet[..]).last_items(2) else return none
  tolerated = evidence.tolerance() * (later.level.hour - earlier.level.hour)
  has_fallen = earlier.level.kib - later.level.kib > tolerated + evidence.least_jump_kib()
  if has_fallen { :unsure(:low_quiet, as_wait(period)) } else { none }
}

// A flush in the busy hours leaves no trace in the baseline once the floor has climbed back.
pub fn regained_flush(evidence: Evidence, period: Period) -> Verdict? {
  is_regaining =
    try evidence.traffic?.is_regaining_flush(evidence.least_jump_kib(), evidence.tolerance())
  if is_regaining { :unsure(:turned_up, as_wait(period)) } else { none }
}

// Since the last quiet hours, a rise can't be told from a busy time, nor a fall be measured.
pub fn odd_ending(evidence: Evidence, trend: Trend, period: Period) -> Verdict? {
  claim result is none | some(:unsure(:ends_high | :ends_low, _))

  has_sunk = evidence.traffic?.has_sunk_since_quiet(evidence.least_jump_kib()) else false
  if not has_sunk and not ends_high(evidence, trend, period) { return none }

  end_hour = as_point(evidence.samples[evidence.samples.size - 1], evidence.samples[0]).hour
  until_quiet =
    from_hours(evidence.traffic?.swing.hours_to_quietest(end_hour) else in_hours(period))
  wait = until_quiet + min(evidence.usual_cycle_time() * cycles_to_see_quiet, period / 4)
  :unsure(if has_sunk { :ends_low } else { :ends_high }, as_wait(wait))
}

// The periods before a sudden fall are no excuse for a high ending.
fn ends_high(evidence: Evidence, trend: Trend, period: Period) -> Bool {
  since = evidence.since_fall()
  lows = if evidence.traffic is some(traffic) {
    traffic.points.filter(point => point.hour >= since[0].hour)
  } else {
    thin_out(since, in_hours(period))
  }

  if lows.size < 3 { return false }

  ending = Ending {
    period_hours: in_hours(period),
    quiet_hour: evidence.traffic?.quiet.last()?.level.hour else lows[lows.size - 1].hour,
    rate: trend.growth.rate,
    least_kib: evidence.least_jump_kib(),
  }

  ending.is_above_earlier(lows)
}

// Compares the end of a watch with the same hours of the periods before it.
data Ending {
  period_hours: F64,
  quiet_hour: F64,  // when the quiet hours were last seen; nothing since is known to be harmless
  rate: F64,        // how fast the floor is rising anyway, in KiB an hour
  least_kib: F64,   // how far two lows may differ when the floor hasn't moved
}

// Whether the floor ends clearly above the same hours of every earlier period. A big story does
// that, but so does a step, or a leak that has just begun.
fn Ending.is_above_earlier(self, floor: [Point]) -> Bool {
  require floor.size >= 3

  spacing = stats.median(List.filled_by(floor.size - 1, at => floor[at + 1].hour - floor[at].hour))
  noise_kib = stats.deviation(floor.map(point => point.kib))
  end_hour = floor[floor.size - 1].hour
  floor.last_items(2)
    .filter(point => end_hour - point.hour <= end_share * @period_hours)
    .all(point => @excess_kib(point, floor, spacing) > max(@least_kib, noise_factor * noise_kib))
}

// Cleanups don't come at just the same times in each period, so the lows on both sides count.
fn Ending.excess_kib(self, point: Point, floor: [Point], spacing_hours: F64) -> F64 {
  earlier = floor.filter(low => low.hour <= min(@quiet_hour, point.hour - @period_hours / 2.0))
  alike = earlier.filter(low => {
    periods = (point.hour - low.hour) / @period_hours
    (periods - periods.round()).abs() * @period_hours < 0.99 * spacing_hours
  })

  // If these hours were never watched before, any others will have to do.
  rivals = if alike.is_empty() { earlier } else { alike }
  highest = rivals.max_by(low => low.kib) else return 0.0
  point.kib - highest.kib - max(@rate, 0.0) * (point.hour - rivals[rivals.size - 1].hour)
}
